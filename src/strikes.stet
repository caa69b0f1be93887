// A strike as it's saved. It belongs to a post, and names neither the writer nor the moderator.
import server/store
import ../share/house_rules { Ground, Verdict }
import ../share/post_ids { PostId }

pub type Note = Text
  where not it.is_blank() and it.char_count() <= 1_000, "Say why, in up to 1,000 characters."

pub data Reason { ground: Ground, note: Note }

// Moderators know nothing of a contest until it `arrives`.
pub data Contest { text: Note, arrives: Moment }

pub data Ruling { verdict: Verdict, note: Note, at: Moment }

// However many moderators strike a post, it has one Strike, with a reason from each.
pub data Strike {
  given: Moment,
  reasons: List<Reason>,
  contest: Contest? = none,
  ruling: Ruling? = none,
} where reasons.size >= 1

pub fn Strike.lifted_at(self) -> Moment? {
  if @ruling is some(ruling) and ruling.verdict is :lifted { ruling.at } else { none }
}

pub fn Strike.held_until(self, now: Moment) -> Moment? {
  if @contest is some(contest) and now < contest.arrives { contest.arrives } else { none }
}

pub spec fn without_held_contest(row: Strike?, now: Moment) -> Strike? {
  opaque

  claim result?.contest
    == if row?.contest is some(it) and it.arrives <= now { some(it) } else { none }

  claim result?.given == row?.given
    and result?.reasons == row?.reasons
    and result?.ruling == row?.ruling

  strike = try row
  is_held = strike.contest is some(contest) and now < contest.arrives
  if is_held { Strike { ..strike, contest: none } } else { strike }
}

pub fn Strike.as_moderators_see_it(self, now: Moment) -> Strike {
  claim result == without_held_contest(self, now)

  if @held_until(now) is none { self } else { Strike { ..self, contest: none } }
}

pub data StrikeIndexes { open_contest: store.Index<Moment> }

pub StrikeIndexes is store.Indexes<PostId, Strike> {
  fn add_keys(edit self, _id: PostId, strike: Strike) {
    if strike.contest is some(contest) and strike.ruling is none {
      @open_contest.add(contest.arrives)
    }
  }
}
