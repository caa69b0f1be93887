// One thread, with the form for replying in it.
import icons { Icon }
import widgets/dialog
import ../../share/branches { branch_from, Link }
import ../../share/house_rules { full_thread_message, max_thread_posts }
import ../../share/post_ids { number_of }
import ../../src/crowd
import ../../src/discussion { Discussion, ShownPost }
import ../../src/moderation
import ../../src/my_strikes
import ../../src/posting
import ../../src/shown { Mask }
import ./answer_card { AnswerCard }
import ./answer_form { AnswerBox }
import ./layout { Shell }
import ./mask { MaskPicture, UnknownMask }
import ./parts { SmallCrowdWarning, StatusBadge, TopicBadge }
import ./post_card { PostCard }
import ./starter_box { StarterBox }
import ./strike_parts { PauseNotice }

view ThreadScreen(id: Int) at "/threads/{id}" in Shell {
  live thread = await Server.discussion.read(id)
  live paused_until = await Server.my_strikes.paused_until()
  live is_crowd_small = await Server.crowd.is_small()
  live my_mask = @thread.posts.first_where(post => post.is_mine)?.mask
  live is_full = @thread.posts.count(post => post.body is :words(_)) >= max_thread_posts
  live with_shown_reply = posts_with_shown_reply(@thread.posts)
  var reply_to: Int? = none

  // This isn't in the post's menu, which goes if the post is withdrawn while the question is open.
  action hide_with_replies(number: Int) {
    overlap if running

    counted = shown_in_branch(@thread.posts, number)
    if await dialog.confirm(
      "Hide {counted.size.with_noun("post", "posts")}?",
      detail: "That's this post and the replies under it. Nobody gets a strike, and each can be shown again by itself.",
      accept: "Hide them",
      is_destructive: true,
    ) {
      await Server.moderation.hide_with_replies((id, number), counted)
    }
  }

  <title>{@thread.title}</title>
  <div class="thread-heading">
    <a href="/" class="back"><Icon name={icons.arrow_left}/>"All threads"</a>
    <h1>{@thread.title}</h1>
    <div class="row"><TopicBadge topic={@thread.topic}/><StatusBadge status={@thread.status}/></div>
  </div>
  <div class="with-aside">
    <div class="stack">
      for post in @thread.posts {
        <PostCard
          post={post}
          replied_to={numbered(@thread.posts, post.reply_to)}
          is_by_starter={@thread.posts.first()?.mask == post.mask}
          has_shown_reply={@with_shown_reply.has(number_of(post.id))}
          on.hide_with_replies={hide_with_replies(number_of(post.id))}
          on.reply={
            @reply_to = number_of(post.id)
            Window.focus("reply")
          }
        />
        if number_of(post.id) == 1 { <Answers thread={@thread} opening={post}/> }
      }
      <PauseNotice until={@paused_until}/>
      if @is_crowd_small { <SmallCrowdWarning/> }
      if @is_full {
        <div class="alert warning" role="status">
          <Icon name={icons.lock}/>
          <p>{full_thread_message}</p>
        </div>
      }
      <ReplyForm
        thread={id}
        my_mask={@my_mask}
        replied_to={numbered(@thread.posts, @reply_to)}
        may_post={@paused_until is none and not @is_full}
        on.done={@reply_to = none}
      />
    </div>
    <aside>
      <MyMask mask={@my_mask}/>
      <Voices posts={@thread.posts}/>
    </aside>
  </div>
}

view Answers(thread: Discussion, opening: ShownPost) {
  live shows_opening = opening.body is :words(_)

  for answer in thread.answers {
    <AnswerCard answer={answer} is_moderator={thread.is_moderator}/>
  }
  if opening.is_mine {
    <StarterBox thread={thread} shows_opening={@shows_opening}/>
  }
  <AnswerBox thread={thread.id} office={thread.my_office} shows_opening={@shows_opening}/>
}

fn numbered(posts: [ShownPost], number: Int?) -> ShownPost? { posts.get((try number) - 1) }

// The numbers of the posts that have a shown reply under them, at any depth.
fn posts_with_shown_reply(posts: [ShownPost]) -> Set<Int> {
  var found = Set<Int>()
  for post in reverse posts {
    earlier = post.reply_to else continue
    if post.body is :words(_) or found.has(number_of(post.id)) { found.add(earlier) }
  }

  found
}

fn shown_in_branch(posts: [ShownPost], top: Int) -> List<Int> {
  branch =
    branch_from(top, posts.map(it => Link { number: number_of(it.id), reply_to: it.reply_to }))
  posts.filter(it => it.body is :words(_)).map(it => number_of(it.id)).filter(it => branch.has(it))
}

view ReplyForm(thread: Int, my_mask: Mask?, replied_to: ShownPost?, may_post: Bool, on.done) {
  <form
    class="card reply"
    key={thread}
    on.submit={
      _ = await Server.posting.reply(thread, replied_to.map(post => number_of(post.id)), form)
      form.reset()
      on.done()
    }
  >
    if replied_to is some(post) {
      <p class="row muted">
        "Replying to {post.mask.name}"
        <button
          type="button"
          class="ghost icon small"
          aria-label="Reply to everyone instead"
          on.click={on.done()}
        >
          <Icon name={icons.x}/>
        </button>
      </p>
    }
    <div>
      <textarea
        id="reply"
        name="text"
        aria-label="Your reply"
        placeholder="Add your voice…"
        required
        autocomplete="off"
      ></textarea>
    </div>
    <div class="row">
      if my_mask is some(mask) {
        <MaskPicture mask={mask}/>
        <span class="muted">"As {mask.name}"</span>
      } else {
        <UnknownMask/>
        <span class="muted">"Under a new mask"</span>
      }
      <button class="primary end" disabled={not may_post}>"Post reply"</button>
    </div>
  </form>
}

view MyMask(mask: Mask?) {
  <section class="card my-mask">
    if mask is some(mine) {
      <MaskPicture mask={mine}/>
      <h2>"You're {mine.name} here"</h2>
      <p>"Only you can see that. In any other thread, you're someone else."</p>
    } else {
      <UnknownMask/>
      <h2>"You have no mask here yet"</h2>
      <p>"You'll get one when you reply, and keep it for this thread only."</p>
    }
  </section>
}

view Voices(posts: [ShownPost]) {
  <section>
    <h2>"In this thread"</h2>
    <ul class="voices">
      for (mask, count) in post_counts(posts) key mask.name {
        <li>
          <MaskPicture mask={mask}/>
          <span>{mask.name}</span>
          <small class="muted end">{count.with_noun("post", "posts")}</small>
        </li>
      }
    </ul>
  </section>
}

fn post_counts(posts: [ShownPost]) -> List<(Mask, Int)> {
  var counts = Map<Mask, Int>()
  for post in posts { counts.get_or_insert(post.mask, 0) += 1 }
  counts.map((mask, count) => (mask, count))
}
