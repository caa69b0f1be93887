// What several screens are sent. These are kept apart from the saved types, so that a field which
// is added to one of those isn't sent by mistake.
import ../share/aliases { Alias, Color, Feature }
import ../share/house_rules { Ground, Verdict }
import ../share/post_ids { PostId }
import ./access
import ./forum { Forum, Post }
import ./readable
import ./strikes { Strike }

// An alias, and how to draw it.
pub data Mask { key name: Text, color: Color, feature: Feature }

pub fn Mask.new(alias: Alias) -> Mask {
  Mask { name: alias.name(), color: alias.color, feature: alias.animal.feature }
}

// A post outside its thread, for its writer or a moderator. They can read it even if it's hidden.
pub data Quote {
  id: PostId,
  mask: Mask,
  title: Text,
  text: Text,
  is_withdrawn: Bool,
  is_hidden: Bool,
}

pub fn Quote.new(forum: Forum, id: PostId) -> Quote {
  post = access.post_on_record(forum, id)
  Quote {
    id,
    mask: Mask(post.alias),
    title: title_for(forum, id),
    text: post.text,
    is_withdrawn: post.is_withdrawn,
    is_hidden: post.is_hidden,
  }
}

// A post that has a strike or a report, and so is on record.
pub fn Quote.on_record(forum: Forum, id: PostId) -> Quote {
  claim result == quote_of(id, forum.posts.row(id), quoted_title(forum, id))

  Quote(forum, id) catch _ { panic("a strike or a report has its post") }
}

pub spec fn quote_of(id: PostId, found: Post?, title: Text?) -> Quote? {
  opaque
  post = try found
  Quote {
    id,
    mask: Mask(post.alias),
    title: try title,
    text: post.text,
    is_withdrawn: post.is_withdrawn,
    is_hidden: post.is_hidden,
  }
}

pub spec fn quoted_title(forum: Forum, id: PostId) -> Text? {
  opening = try forum.posts.row((id.0, 1))
  if id.1 != 1 and (opening.is_withdrawn or opening.is_hidden) { return "Untitled thread" }
  (try forum.threads.row(id.0)).title
}

// Whoever may read an opening post may read the title that was written with it.
fn title_for(forum: Forum, id: PostId) -> Text {
  (thread, number) = id
  if number == 1 {
    access.thread(forum, thread).title
  } else {
    readable.thread(forum, thread).title
  }
}

pub data ShownReason { ground: Ground, note: Text }
pub data ShownRuling { verdict: Verdict, note: Text, at: Moment }

// This leaves out when the contest was made, which could be matched with another's.
pub data ShownStrike {
  given: Moment,
  reasons: List<ShownReason>,
  contest: Text?,
  ruling: ShownRuling?,
}

pub fn ShownStrike.new(strike: Strike) -> ShownStrike {
  ShownStrike {
    given: strike.given,
    reasons: strike.reasons.map(reason => ShownReason { ground: reason.ground, note: reason.note }),
    contest: strike.contest?.text,
    ruling: strike.ruling.map(it => ShownRuling { verdict: it.verdict, note: it.note, at: it.at }),
  }
}

const excerpt_bytes = 280

pub fn excerpt(text: Str) -> Text {
  if text.size <= excerpt_bytes { text } else { "{text.first_bytes(excerpt_bytes).trim()}…" }
}

expect excerpt("a".repeat(280)) == "a".repeat(280)
expect excerpt("€".repeat(100)) == "€".repeat(93) + "…"
