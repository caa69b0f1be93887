// One thread: its posts and answers, with the form for replying below them.
import icons { Icon }
import widgets/dialog
import ../../share/house_rules { full_thread_message, max_thread_posts }
import ../../share/post_ids { number_of }
import ../../src/crowd
import ../../src/discussion { Discussion, ShownPost }
import ../../src/moderation
import ../../src/my_strikes
import ./answer_card { AnswerCard }
import ./answer_form { AnswerBox }
import ./layout { Shell }
import ./parts { SmallCrowdWarning, StatusBadge, TopicBadge }
import ./post_card { PostCard }
import ./reply_form { ReplyForm }
import ./side_panel { SidePanel }
import ./starter_box { StarterBox }
import ./strike_parts { PauseNotice }
import ./thread_posts { is_shown, numbered, posts_with_shown_reply, shown_in_branch }

view ThreadScreen(id: Int) at "/threads/{id}" in Shell {
  live thread = await Server.discussion.read(id)
  live paused_until = await Server.my_strikes.paused_until()
  live is_crowd_small = await Server.crowd.is_small()
  live my_mask = @thread.posts.first_where(post => post.is_mine)?.mask
  live is_full = @thread.posts.count(is_shown) >= max_thread_posts
  live with_shown_reply = posts_with_shown_reply(@thread.posts)
  var reply_to: Int? = none

  // This isn't in the post's menu, which goes if the post is withdrawn while the question is open.
  action hide_with_replies(number: Int) {
    overlap if running

    counted = shown_in_branch(@thread.posts, number)
    if await dialog.confirm(
      "Hide {counted.size.with_noun("post", "posts")}?",
      detail: "That's this post and the replies under it. Nobody gets a strike, and each can be shown again by itself.",
      accept: "Hide them",
      is_destructive: true,
    ) {
      await Server.moderation.hide_with_replies((id, number), counted)
    }
  }

  <title>{@thread.title}</title>
  <div class="thread-heading">
    <a href="/" class="back"><Icon name={icons.arrow_left}/>"All threads"</a>
    <h1>{@thread.title}</h1>
    <div class="row"><TopicBadge topic={@thread.topic}/><StatusBadge status={@thread.status}/></div>
  </div>
  <div class="with-aside">
    <div class="stack">
      for post in @thread.posts {
        <PostCard
          post={post}
          replied_to={numbered(@thread.posts, post.reply_to)}
          is_by_starter={@thread.posts.first()?.mask == post.mask}
          has_shown_reply={@with_shown_reply.has(number_of(post.id))}
          on.hide_with_replies={hide_with_replies(number_of(post.id))}
          on.reply={
            @reply_to = number_of(post.id)
            Window.focus("reply")
          }
        />
        if number_of(post.id) == 1 { <Answers thread={@thread} opening={post}/> }
      }
      <PauseNotice until={@paused_until}/>
      if @is_crowd_small { <SmallCrowdWarning/> }
      if @is_full {
        <div class="alert warning" role="status">
          <Icon name={icons.lock}/>
          <p>{full_thread_message}</p>
        </div>
      }
      <ReplyForm
        thread={id}
        my_mask={@my_mask}
        replied_to={numbered(@thread.posts, @reply_to)}
        may_post={@paused_until is none and not @is_full}
        on.done={@reply_to = none}
      />
    </div>
    <SidePanel my_mask={@my_mask} posts={@thread.posts}/>
  </div>
}

view Answers(thread: Discussion, opening: ShownPost) {
  live shows_opening = is_shown(opening)

  for answer in thread.answers {
    <AnswerCard answer={answer} is_moderator={thread.is_moderator}/>
  }
  if opening.is_mine {
    <StarterBox thread={thread} shows_opening={@shows_opening}/>
  }
  <AnswerBox thread={thread.id} office={thread.my_office} shows_opening={@shows_opening}/>
}
