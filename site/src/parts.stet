// Small pieces that several screens draw.
import icons { Icon }
import locale
import ../../share/statuses { kind_of, Status }
import ../../share/topics { Topic }

var now = Clock.now()

task keep_time {
  loop {
    await sleep(1m)
    @now = Clock.now()
  }
}

// A day, and never the time of day, which could be matched with who was at their desk.
pub view Day(at: Moment) {
  if @now - at < 144h
      and locale.local_date(at) is some(day)
      and locale.local_date(@now) is some(today) {
    <time>{locale.relative_date(day, max(day, today))}</time>
  } else {
    <time>{locale.moment_date(at)}</time>
  }
}

pub view TopicBadge(topic: Topic) { <span class="badge topic {topic.hue}">{topic.label}</span> }

pub view StatusBadge(status: Status?) {
  known = status else return

  <span class="badge thread-status {kind_of(known).tone}">
    {kind_of(known).label}
    if known is :awaiting(since) { " since {locale.moment_date(since)}" }
  </span>
}

// What someone wrote, with its line breaks. A browser stops drawing a page past a certain height,
// so a very tall text scrolls in a box of its own.
pub view TypedText(text: Str, ...p) {
  live is_folded = is_very_tall(text)

  <p class="typed" class.folded={@is_folded} tabindex={if @is_folded { 0 }} ...>
    <span>{text}</span>
  </p>
  if @is_folded {
    <small class="muted">"This text is very tall, so it scrolls in its box."</small>
  }
}

// Whether it takes over 150 lines on a phone, at about 40 bytes to a line. That's only a guess, so
// style.css also caps the texts that aren't folded.
fn is_very_tall(text: Str) -> Bool { text.bytes.count(it => it == '\n') + text.size / 40 > 150 }

pub view SmallCrowdWarning() {
  <div class="alert warning" role="status">
    <Icon name={icons.users}/>
    <p>"Fewer than ten people can sign in, so it's easier to guess who you are."</p>
  </div>
}
