// Small pieces that several screens draw.
import icons { Icon }
import locale
import ../../share/statuses { kind_of, Status }
import ../../share/topics { Topic }

var now = Clock.now()

task keep_time {
  loop {
    await sleep(1m)
    @now = Clock.now()
  }
}

// A day, and never the time of day, which could be matched with who was at their desk.
pub view Day(at: Moment) {
  if @now - at < 144h
      and locale.local_date(at) is some(day)
      and locale.local_date(@now) is some(today) {
    <time>{locale.relative_date(day, max(day, today))}</time>
  } else {
    <time>{locale.moment_date(at)}</time>
  }
}

pub view TopicBadge(topic: Topic) { <span class="badge topic {topic.hue}">{topic.label}</span> }

pub view StatusBadge(status: Status?) {
  known = status else return

  <span class="badge thread-status {kind_of(known).tone}">
    {kind_of(known).label}
    if known is :awaiting(since) { " since {locale.moment_date(since)}" }
  </span>
}

// Like `layout.Field`, for text of several lines.
pub view LongField(label: Str, ...textarea) {
  <div><label>{label} <textarea ...></textarea></label></div>
}

pub view SmallCrowdWarning() {
  <div class="alert warning" role="status">
    <Icon name={icons.users}/>
    <p>"Fewer than ten people can sign in, so it's easier to guess who you are."</p>
  </div>
}
