// Adds up one person's strikes. A pause is never saved. It's worked out from the strikes whenever
// its writer calls, so giving or lifting a strike doesn't have to find out whose it is.
part proofs/standing

import ../share/house_rules { pause_length, strikes_for_a_pause }
import ../share/post_ids { PostId }

// When the strike on a post was given, and when it was lifted.
pub data StrikeDates { post: PostId, given: Moment, lifted: Moment? = none }

// `counted` has the posts whose strikes count now, and `served` has the end of each past pause.
pub type Standing {
  pub readonly counted: Set<PostId> = Set(),
  pub readonly paused_until: Moment? = none,
  pub readonly served: ProofOnly<List<Moment>> = proof_only([]),
}
  // Someone is paused exactly when three or more different posts count against them.
  claim (@paused_until is not none) == (@counted.size >= 3)

// What the rules say that these strikes come to. It doesn't go through them in order, as the code
// does, so a mistake in that order would show.
pub spec fn Standing.is_right_for(self, strikes: [StrikeDates], now: Moment) -> Bool {
  // A strike counts until it's lifted, or a pause is served.
  counts_them = every strike in strikes {
    @counted.has(strike.post) == (strike.lifted is none and strike.is_since(@served))
  }

  // Nothing counts against someone but the strikes that they were given.
  counts_no_others = every post in @counted {
    any strike in strikes { strike.post == post }
  }

  // No pause outlasts its date.
  is_in_date = if @paused_until is some(end) { now < end }

  // No pause is over early.
  were_served = every end in @served { end <= now }

  counts_them and counts_no_others and is_in_date and were_served and @pauses_are_earned(strikes)
}

// Each pause, past or present, ends a week after a third strike.
spec fn Standing.pauses_are_earned(self, strikes: [StrikeDates]) -> Bool {
  is_earned = if @paused_until is some(end) { earns_pause(strikes, @served, end) }
  is_earned and every i, end in @served { earns_pause(strikes, @served[..i], end) }
}

// A week before `end`, a strike was given while those on two other posts counted.
spec fn earns_pause(strikes: [StrikeDates], served: [Moment], end: Moment) -> Bool {
  opaque
  any third in strikes {
    any first in strikes {
      any second in strikes {
        are_three(first, second, third, served) and end == third.given + 24h * 7
      }
    }
  }
}

spec fn are_three(
  first: StrikeDates,
  second: StrikeDates,
  third: StrikeDates,
  served: [Moment],
) -> Bool {
  first.post != second.post
    and first.post != third.post
    and second.post != third.post
    and first.counts_at(third.given, served)
    and second.counts_at(third.given, served)
    and third.is_since(served)
}

spec fn StrikeDates.counts_at(self, moment: Moment, served: [Moment]) -> Bool {
  @is_since(served) and @given <= moment <= max(@given, @lifted else moment)
}

spec fn StrikeDates.is_since(self, served: [Moment]) -> Bool {
  every end in served { end <= @given }
}

// They're on different posts, and none is dated at the very end of time, 18,000 years from now.
pub spec fn can_be_tallied(strikes: [StrikeDates]) -> Bool {
  every strike in strikes {
    strike.given < strike.given + 24h * 7
      and every other in strikes { other.post != strike.post or other == strike }
  }
}

pub fn work_out(strikes: [StrikeDates], now: Moment) -> Standing {
  claim if can_be_tallied(strikes) { result.is_right_for(strikes, now) }

  // No pause outlasts its date.
  claim if result.paused_until is some(until) { now < until }

  // Nothing counts against someone but the strikes that they were given.
  claim every post in result.counted {
    any strike in strikes { strike.post == post }
  }

  events = history(strikes)
  var standing = Standing {}
  for done, event in events {
    invariant standing.is_within(strikes, events[..done], now)
    invariant if can_be_tallied(strikes) { standing.has_followed(strikes, events[..done], now) }

    // An event is dated in the future if the server's clock has been set back since.
    standing.advance_to(min(event.at, now))
    proof if can_be_tallied(strikes) and not event.is_lift {
      third_earns_pause(strikes, standing, event)
    }

    if event.is_lift { standing.lift(event.post) } else { standing.add(event.post, event.at) }
  }

  standing.advance_to(now)
  standing
}

spec fn has_given(events: [Event], post: PostId) -> Bool {
  any event in events { event.post == post and not event.is_lift }
}

spec fn has_lifted(events: [Event], post: PostId) -> Bool {
  any event in events { event.post == post and event.is_lift }
}

data Event { post: PostId, at: Moment, is_lift: Bool }

spec fn Event.is_of(self, strike: StrikeDates) -> Bool {
  @post == strike.post
    and if @is_lift {
      strike.lifted is some(lifted) and @at == max(lifted, strike.given)
    } else {
      @at == strike.given
    }
}

// A lift follows any strike that has the same time. It also follows its own strike if the server's
// clock was set back between them.
fn history(strikes: [StrikeDates]) -> List<Event> {
  claim every event in result {
    any strike in strikes { event.is_of(strike) }
  }

  claim every strike in strikes { has_given(result, strike.post) }
  claim every strike in strikes { strike.lifted is none or has_lifted(result, strike.post) }
  claim every j, later in result {
    every i in 0..j {
      (result[i].at, result[i].is_lift) <= (later.at, later.is_lift)
    }
  }

  var events = strikes.map(strike => Event { post: strike.post, at: strike.given, is_lift: false })
  for strike in strikes {
    lifted = strike.lifted else continue
    events.push(Event { post: strike.post, at: max(lifted, strike.given), is_lift: true })
  }

  events.sorted_by(event => (event.at, event.is_lift))
}

// A pause that has been served wipes the slate.
fn Standing.advance_to(edit self, now: Moment) {
  spec is_served = old @paused_until is some(end) and end <= now
  claim if is_served { @counted.size == 0 } else { identical(self, old self) }
  claim if old @paused_until is some(end) and is_served { @served == old @served + [end] }

  if @paused_until is some(until) and until <= now {
    self = Standing { served: proof_only(@served + [until]) }
  }
}

fn Standing.add(edit self, post: PostId, at: Moment) {
  // The third strike starts a week's pause, and no other strike starts or lengthens one.
  spec is_third = (old @counted).size == 2 and not (old @counted).has(post)
  claim @paused_until == if is_third { some(at + 24h * 7) } else { old @paused_until }

  // The other strikes go on counting.
  claim every id: PostId { @counted.has(id) == (id == post or (old @counted).has(id)) }
  claim @served == old @served

  @counted.add(post)
  if @paused_until is none and @counted.size >= strikes_for_a_pause {
    @paused_until = at + pause_length
  }
}

fn Standing.lift(edit self, post: PostId) {
  // Winning a contest never starts or lengthens a pause.
  claim @paused_until is none or @paused_until == old @paused_until

  // The other strikes go on counting.
  claim every id: PostId { @counted.has(id) == (id != post and (old @counted).has(id)) }
  claim @served == old @served

  @counted.swap_remove(post)
  if @counted.size < strikes_for_a_pause { @paused_until = none }
}
