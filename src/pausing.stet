// Proves the pause from end to end: from the saved strikes to whether a post is refused. These
// claims don't ask the tally, so they'd notice a slip that it shared with the rules. Nothing calls
// this code.
part proofs/pausing

import server/backend { Tx }
import ../share/post_ids { PostId }
import ../share/topics { Topic }
import ./diaries { Diary }
import ./forum { count_shown, Forum, PostText, Title }
import ./posting
import ./standing { Standing, StrikeDates }
import ./state { State }

const week = 24h * 7

pub type Attempt =
  | start(title: Title, topic: Topic, text: PostText, also_ask: Bool)
  | reply(thread: Int, reply_to: Int?, text: PostText)

// Returns whether the post was accepted.
pub fn try_to_post(edit db: State, edit tx: Tx, attempt: Attempt) -> Bool {
  spec writer = Writer {
    diary: (old db).diaries.of(old tx.user_id),
    forum: old db.forum,
    now: old tx.now,
  }

  spec is_in_order = attempt.is_valid(writer.forum) and writer.has_real_dates()

  // Someone who has had just three strikes can't post for a week from the third, and then they can.
  claim every three: Three {
    if is_in_order and writer.has(three) and writer.has_had_only(three) {
      result == (writer.now >= three.third.given + week and writer.has_posts_left())
    }
  }

  // Whatever came before, nobody posts with three strikes unless a pause could have ended since the
  // first of them.
  claim every three: Three {
    if is_in_order and writer.has(three) and result {
      writer.may_have_served_since(three.first.given)
    }
  }

  // Nobody with fewer than three is paused, however many they've had lifted.
  claim every one: PostId {
    every other: PostId {
      if is_in_order and writer.has_at_most(one, other) and writer.has_posts_left() { result }
    }
  }

  proof if is_in_order { tally_decides(writer) }
  is_accepted(edit db, edit tx, attempt)
}

fn is_accepted(edit db: State, edit tx: Tx, attempt: Attempt) -> Bool {
  spec diary = (old db).diaries.of_actor(old tx)
  spec tally = diary.standing(old db.forum, old tx.now)
  spec has_posts_left = diary.added_today(old tx.now).posts < 200
  claim result == (attempt.is_valid(old db.forum) and tally.paused_until is none and has_posts_left)

  match attempt {
    :start(title, topic, text, ask) => _ = posting.start(
      edit db,
      edit tx,
      title,
      topic,
      text,
      ask,
    ) catch _ {
      return false
    }
    :reply(thread, to, text) => _ = posting.reply(edit db, edit tx, thread, to, text) catch _ {
      return false
    }
  }

  true
}

spec fn Attempt.is_valid(self, forum: Forum) -> Bool {
  :reply(thread, reply_to, _) = self else return true
  has_parent = if reply_to is some(number) { forum.posts.row((thread, number)) is not none }
  forum.threads.row(thread) is not none and has_parent and count_shown(forum.posts, thread) < 1_000
}

data Writer { diary: Diary, forum: Forum, now: backend.Now }
data Three { first: StrikeDates, second: StrikeDates, third: StrikeDates }

// Under any of their aliases.
spec fn Writer.was_given(self, strike: StrikeDates) -> Bool {
  @diary.dates_on(@forum, strike.post) == strike
}

// They were given these in this order, on different posts, and none has been lifted.
spec fn Writer.has(self, three: Three) -> Bool {
  Three { first, second, third } = three
  first.post != second.post
    and first.post != third.post
    and second.post != third.post
    and first.given <= second.given <= third.given
    and @still_has(first)
    and @still_has(second)
    and @still_has(third)
}

spec fn Writer.still_has(self, strike: StrikeDates) -> Bool {
  @was_given(strike) and strike.lifted is none
}

spec fn Writer.has_had_only(self, three: Three) -> Bool {
  every strike: StrikeDates {
    if @was_given(strike) {
      strike == three.first or strike == three.second or strike == three.third
    }
  }
}

spec fn Writer.has_at_most(self, one: PostId, other: PostId) -> Bool {
  every strike: StrikeDates {
    if @still_has(strike) { strike.post == one or strike.post == other }
  }
}

spec fn Writer.may_have_served_since(self, moment: Moment) -> Bool {
  any strike: StrikeDates { @was_given(strike) and moment < strike.given + week <= @now }
}

spec fn Writer.has_real_dates(self) -> Bool { @diary.has_real_dates(@forum) }
spec fn Writer.has_posts_left(self) -> Bool { @diary.added_today(@now).posts < 200 }
