// How a strike is drawn, both for its writer and for moderators.
import icons { Icon }
import locale
import ../../share/post_ids { number_of, thread_of }
import ../../src/shown { Quote, ShownStrike }
import ./mask { MaskPicture }
import ./parts { Day, TypedText }

// A post outside its thread. `children` are badges for its heading.
pub view QuotedPost(post: Quote, children: view()) {
  <header>
    <MaskPicture mask={post.mask}/>
    <div class="byline">
      <strong class="alias">{post.mask.name}</strong>
      <a href="/threads/{thread_of(post.id)}#post-{number_of(post.id)}">{post.title}</a>
    </div>
    if post.is_withdrawn {
      <span class="badge">"Withdrawn"</span>
    } else if post.is_hidden {
      <span class="badge">"Hidden"</span>
    }
    children()
  </header>
  <TypedText class="words" text={post.text}/>
}

pub view StrikeStory(strike: ShownStrike, alias: Str) {
  <ol class="story">
    for i, reason in strike.reasons key i {
      lead = if i == 0 { "Strike" } else { "Another moderator" }
      <Step icon={icons.gavel} heading="{lead}: {reason.ground.label}" text={reason.note}>
        if i == 0 { <Day at={strike.given}/> } else { "still one strike" }
      </Step>
    }
    if strike.contest is some(contest) {
      <Step icon={icons.hand} heading="Contested by {alias}" text={contest}>
        if strike.ruling is none { "not decided yet" }
      </Step>
    }
    if strike.ruling is some(ruling) {
      <Step
        icon={icons.scale}
        heading="A moderator {ruling.verdict.name} the strike"
        text={ruling.note}
      >
        <Day at={ruling.at}/>
      </Step>
    }
  </ol>
}

view Step(icon: icons.Drawing, heading: Str, text: Str, children: view()) {
  <li>
    <Icon name={icon}/>
    <div><strong>{heading}</strong><small>children()</small><TypedText text={text}/></div>
  </li>
}

pub view PauseNotice(until: Moment?) {
  end = until else return

  <div class="alert warning" role="status">
    <Icon name={icons.circle_pause}/>
    <p>"Your posting is paused until {locale.date_time(end)}. " <a href="/strikes">"See why"</a></p>
  </div>
}
