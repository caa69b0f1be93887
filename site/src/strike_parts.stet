// How a strike is drawn, both for its writer and for moderators.
import icons { Icon }
import locale
import ../../share/post_ids { number_of, thread_of }
import ../../src/shown { Quote, ShownStrike }
import ./mask { MaskPicture }
import ./parts { Day }

// A post outside its thread. `children` are badges for its heading.
pub view QuotedPost(post: Quote, children: view()) {
  <header>
    <MaskPicture mask={post.mask}/>
    <div class="byline">
      <strong class="alias">{post.mask.name}</strong>
      <a href="/threads/{thread_of(post.id)}#post-{number_of(post.id)}">{post.title}</a>
    </div>
    children()
  </header>
  <p class="words">{post.text}</p>
}

pub view StrikeStory(strike: ShownStrike) {
  <ol class="story">
    for i, reason in strike.reasons key i {
      <li>
        <Icon name={icons.gavel}/>
        <div>
          if i == 0 {
            <strong>"Strike: {reason.ground.label}"</strong>
            <Day at={strike.given}/>
          } else {
            <strong>"Another moderator: {reason.ground.label}"</strong>
            <small>"still one strike"</small>
          }
          <p>{reason.note}</p>
        </div>
      </li>
    }
  </ol>
}

pub view PauseNotice(until: Moment?) {
  end = until else return

  <div class="alert warning" role="status">
    <Icon name={icons.circle_pause}/>
    <p>"Your posting is paused until {locale.date_time(end)}. " <a href="/strikes">"See why"</a></p>
  </div>
}
