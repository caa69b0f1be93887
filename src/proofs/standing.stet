// What `work_out` knows partway through a person's history, where `done` has the events so far.
part of standing

spec fn Standing.is_within(self, strikes: [StrikeDates], done: [Event], now: Moment) -> Bool {
  only_theirs = every post in @counted {
    any strike in strikes { strike.post == post }
  }

  only_theirs
    and every end in @served { done.last() is some(latest) and end <= min(latest.at, now) }
}

spec fn Standing.has_followed(self, strikes: [StrikeDates], done: [Event], now: Moment) -> Bool {
  counts_them = every strike in strikes {
    stands = has_given(done, strike.post) and not has_lifted(done, strike.post)
    @counted.has(strike.post) == (stands and strike.is_since(@served))
  }

  pause_covers_them = if @paused_until is some(end) {
    now < end or every event in done { event.is_lift or event.at < end }
  }

  counts_them and pause_covers_them and @pauses_are_earned(strikes)
}

proof fn third_earns_pause(strikes: [StrikeDates], standing: Standing, event: Event) {
  require not event.is_lift and any strike in strikes { event.is_of(strike) }
  require every end in standing.served { end <= event.at }
  require every post in standing.counted {
    any strike in strikes { strike.post == post }
  }

  require every strike in strikes {
    if standing.counted.has(strike.post) { strike.counts_at(event.at, standing.served) }
  }

  claim if standing.counted.size == 2 and not standing.counted.has(event.post) {
    earns_pause(strikes, standing.served, event.at + 24h * 7)
  }
}
