// What several screens are sent. These are kept apart from the saved types, so that a field which
// is added to one of those isn't sent by mistake.
import ../share/aliases { Alias, Color, Feature }
import ../share/house_rules { Ground, Verdict }
import ../share/post_ids { PostId, thread_of }
import ./access
import ./forum { Forum }
import ./strikes { Strike }

// An alias, and how to draw it.
pub data Mask { key name: Text, color: Color, feature: Feature }

pub fn Mask.new(alias: Alias) -> Mask {
  Mask { name: alias.name(), color: alias.color, feature: alias.animal.feature }
}

// A post outside its thread, whose title it has.
pub data Quote { id: PostId, mask: Mask, title: Text, text: Text }

pub fn Quote.new(forum: Forum, id: PostId) -> Quote {
  post = access.post(forum, id)
  Quote {
    id,
    mask: Mask(post.alias),
    title: access.thread(forum, thread_of(id)).title,
    text: post.text,
  }
}

pub data ShownReason { ground: Ground, note: Text }
pub data ShownRuling { verdict: Verdict, note: Text, at: Moment }

// This leaves out when the contest was made, which could be matched with another's.
pub data ShownStrike {
  given: Moment,
  reasons: List<ShownReason>,
  contest: Text?,
  ruling: ShownRuling?,
}

pub fn ShownStrike.new(strike: Strike) -> ShownStrike {
  ShownStrike {
    given: strike.given,
    reasons: strike.reasons.map(reason => ShownReason { ground: reason.ground, note: reason.note }),
    contest: strike.contest?.text,
    ruling: strike.ruling.map(it => ShownRuling { verdict: it.verdict, note: it.note, at: it.at }),
  }
}

const excerpt_bytes = 280

pub fn excerpt(text: Str) -> Text {
  if text.size <= excerpt_bytes { text } else { "{text.first_bytes(excerpt_bytes).trim()}…" }
}

expect excerpt("a".repeat(280)) == "a".repeat(280)
expect excerpt("€".repeat(100)) == "€".repeat(93) + "…"
