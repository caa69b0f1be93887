// A post in its thread, with what the reader may do about it.
import icons { Icon }
import ../../share/post_ids { number_of }
import ../../src/discussion { ShownPost }
import ./mask { MaskPicture }
import ./parts { Day }
import ./post_menu { PostMenu }

pub view PostCard(post: ShownPost, answered: ShownPost?, is_by_starter: Bool, on.reply) {
  live number = number_of(post.id)

  <article class="card post" id="post-{@number}">
    <header>
      <MaskPicture mask={post.mask}/>
      <strong class="alias">{post.mask.name}</strong>
      if is_by_starter { <span class="badge">"Started this"</span> }
      if post.is_mine { <span class="badge primary">"You"</span> }
      if post.has_strike { <span class="badge danger">"Strike"</span> }
      <small class="muted end"><Day at={post.hour}/></small>
    </header>
    if answered is some(earlier) {
      <a class="answered" href="#post-{number_of(earlier.id)}">
        <strong>"{earlier.mask.name}: "</strong>
        {earlier.text}
      </a>
    }
    <p class="words">{post.text}</p>
    <footer>
      <button class="ghost small" aria-label="Reply to post {@number}" on.click={on.reply()}>
        <Icon name={icons.reply}/>
        "Reply"
      </button>
      if not post.is_mine { <PostMenu post={post}/> }
    </footer>
  </article>
}
