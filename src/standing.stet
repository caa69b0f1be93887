// Adds up one person's strikes. A pause is never saved. It's worked out from the strikes whenever
// its writer calls, so giving or lifting a strike doesn't have to find out whose it is.
import ../share/house_rules { pause_length, strikes_for_a_pause }
import ../share/post_ids { PostId }

// When the strike on a post was given, and when it was lifted.
pub data StrikeDates { post: PostId, given: Moment, lifted: Moment? = none }

// `counted` has the posts whose strikes count now.
pub type Standing {
  pub readonly counted: Set<PostId> = Set(),
  pub readonly paused_until: Moment? = none,
}
  // Someone is paused exactly when three or more different posts count against them.
  claim (@paused_until is not none) == (@counted.size >= 3)

data Event { post: PostId, at: Moment, is_lift: Bool }

pub fn work_out(strikes: [StrikeDates], now: Moment) -> Standing {
  // No pause outlasts its date.
  claim if result.paused_until is some(until) { now < until }

  // Nothing counts against someone but the strikes that they were given.
  claim every post in result.counted {
    any strike in strikes { strike.post == post }
  }

  var standing = Standing {}
  for event in history(strikes) {
    standing.advance_to(event.at)
    if event.is_lift { standing.lift(event.post) } else { standing.add(event.post, event.at) }
  }

  standing.advance_to(now)
  standing
}

// The sort is stable, so a lift follows any strike that has the same time. It also follows its own
// strike if the server's clock was set back between them.
fn history(strikes: [StrikeDates]) -> List<Event> {
  claim every event in result {
    any strike in strikes { strike.post == event.post }
  }

  var events = strikes.map(strike => Event { post: strike.post, at: strike.given, is_lift: false })
  for strike in strikes {
    lifted = strike.lifted else continue
    events.push(Event { post: strike.post, at: max(lifted, strike.given), is_lift: true })
  }

  events.sorted_by(event => event.at)
}

// A pause that has been served wipes the slate.
fn Standing.advance_to(edit self, now: Moment) {
  spec is_served = old @paused_until is some(end) and end <= now
  claim if is_served { @counted.size == 0 } else { identical(self, old self) }

  if @paused_until is some(until) and until <= now { self = Standing {} }
}

fn Standing.add(edit self, post: PostId, at: Moment) {
  // The third strike starts a week's pause, and no other strike starts or lengthens one.
  spec is_third = (old @counted).size == 2 and not (old @counted).has(post)
  claim @paused_until == if is_third { some(at + 24h * 7) } else { old @paused_until }
  claim @counted.has(post)

  @counted.add(post)
  if @paused_until is none and @counted.size >= strikes_for_a_pause {
    @paused_until = at + pause_length
  }
}

fn Standing.lift(edit self, post: PostId) {
  // Winning a contest never starts or lengthens a pause.
  claim @paused_until is none or @paused_until == old @paused_until
  claim not @counted.has(post)

  @counted.swap_remove(post)
  if @counted.size < strikes_for_a_pause { @paused_until = none }
}
