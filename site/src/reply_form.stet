// The form for replying in a thread, to everyone or to one post.
import icons { Icon }
import ../../share/post_ids { number_of }
import ../../src/discussion { ShownPost }
import ../../src/posting
import ../../src/shown { Mask }
import ./mask { MaskPicture, UnknownMask }

pub view ReplyForm(thread: Int, my_mask: Mask?, replied_to: ShownPost?, may_post: Bool, on.done) {
  <form
    class="card reply"
    key={thread}
    on.submit={
      _ = await Server.posting.reply(thread, replied_to.map(post => number_of(post.id)), form)
      form.reset()
      on.done()
    }
  >
    if replied_to is some(post) {
      <p class="row muted">
        "Replying to {post.mask.name}"
        <button
          type="button"
          class="ghost icon small"
          aria-label="Reply to everyone instead"
          on.click={on.done()}
        >
          <Icon name={icons.x}/>
        </button>
      </p>
    }
    <div>
      <textarea
        id="reply"
        name="text"
        aria-label="Your reply"
        placeholder="Add your voice…"
        required
        autocomplete="off"
      ></textarea>
    </div>
    <div class="row">
      if my_mask is some(mask) {
        <MaskPicture mask={mask}/>
        <span class="muted">"As {mask.name}"</span>
      } else {
        <UnknownMask/>
        <span class="muted">"Under a new mask"</span>
      }
      <button class="primary end" disabled={not may_post}>"Post reply"</button>
    </div>
  </form>
}
