// A post in its thread, with what the reader may do about it.
import icons { Icon }
import widgets/dialog
import ../../share/post_ids { number_of, PostId }
import ../../src/agreeing
import ../../src/discussion { ShownPost }
import ../../src/posting
import ../../src/readable { Body }
import ./mask { MaskPicture }
import ./moderating { case_address }
import ./parts { Day, TypedText }
import ./post_menu { PostMenu }
import ./thread_posts { is_shown }

pub view PostCard(
  post: ShownPost,
  replied_to: ShownPost?,
  is_by_starter: Bool,
  has_shown_reply: Bool,
  on.reply,
  on.hide_with_replies,
) {
  live number = number_of(post.id)

  <article class="card post" id="post-{@number}">
    <header>
      <MaskPicture mask={post.mask}/>
      <strong class="alias">{post.mask.name}</strong>
      if is_by_starter { <span class="badge">"Started this"</span> }
      if post.is_mine { <span class="badge primary">"You"</span> }
      if post.has_strike and not post.is_strike_lifted {
        <span class="badge danger">"Strike"</span>
      }
      <small class="muted end"><Day at={post.hour}/></small>
    </header>
    if replied_to is some(earlier) {
      <a class="replied-to" href="#post-{number_of(earlier.id)}">
        <strong>"{earlier.mask.name}: "</strong>
        {text_of(earlier.body)}
      </a>
    }
    <TypedText class="words" class.gone={not is_shown(post)} text={text_of(post.body)}/>
    if is_shown(post) {
      <footer>
        <AgreeButton post={post}/>
        <button class="ghost small" aria-label="Reply to post {@number}" on.click={on.reply()}>
          <Icon name={icons.reply}/>
          "Reply"
        </button>
        if post.is_mine {
          <WithdrawButton id={post.id}/>
        } else {
          <PostMenu
            post={post}
            has_shown_reply={has_shown_reply}
            on.hide_with_replies={on.hide_with_replies()}
          />
        }
      </footer>
    } else if post.body is :hidden and post.is_mine {
      <footer><WithdrawButton id={post.id}/></footer>
    } else if post.may_moderate {
      <footer><a href={case_address(:post(post.id))}>"Open in moderation"</a></footer>
    }
  </article>
}

fn text_of(body: Body) -> Text {
  match body {
    :words(text) => text
    :withdrawn => "Withdrawn by its writer."
    :hidden => "Hidden by a moderator."
  }
}

view AgreeButton(post: ShownPost) {
  <button
    class="ghost small agree"
    aria-pressed={post.i_agree}
    disabled={post.is_mine}
    on.click={await Server.agreeing.set(post.id, not post.i_agree)}
  >
    <Icon name={icons.heart_handshake}/>
    "Same here"
    if post.agreements > 0 { <b>"{post.agreements}"</b> }
  </button>
}

view WithdrawButton(id: PostId) {
  action withdraw() {
    skip if running

    detail = "This can't be undone. Moderators can still read it if it's hidden, has an open report or has ever had a strike."
    if await dialog.confirm(
      "Withdraw this post?",
      detail: detail,
      accept: "Withdraw it",
      is_destructive: true,
    ) {
      await Server.posting.withdraw(id)
    }
  }

  <button class="ghost small end" aria-label="Withdraw post {number_of(id)}" on.click={withdraw()}>
    "Withdraw"
  </button>
}
