// Why each claim of `try_to_post` follows from the tally's being right for a writer's strikes.
part of pausing

proof fn tally_decides(writer: Writer) {
  require writer.has_real_dates()

  spec tally = writer.diary.standing(writer.forum, writer.now)
  claim every three: Three {
    if writer.has(three) and writer.has_had_only(three) {
      (tally.paused_until is none) == (writer.now >= three.third.given + week)
    }
  } by {
    first_pause_lasts_a_week(writer, writer.diary.strike_dates(writer.forum), tally, three)
  }

  claim every three: Three {
    if writer.has(three) and tally.paused_until is none {
      writer.may_have_served_since(three.first.given)
    }
  } by {
    three_strikes_are_served(writer, writer.diary.strike_dates(writer.forum), tally, three)
  }

  claim every one: PostId {
    every other: PostId {
      if writer.has_at_most(one, other) { tally.paused_until is none }
    }
  } by {
    two_strikes_are_free(writer, writer.diary.strike_dates(writer.forum), tally, one, other)
  }
}

spec fn Writer.is_tallied(self, strikes: [StrikeDates], tally: Standing) -> Bool {
  are_theirs = every strike in strikes { @was_given(strike) }
  are_all = every strike: StrikeDates {
    if @was_given(strike) { strikes.has(strike) }
  }

  are_theirs and are_all and tally.is_right_for(strikes, @now)
}

proof fn first_pause_lasts_a_week(
  writer: Writer,
  strikes: [StrikeDates],
  tally: Standing,
  three: Three,
) {
  require writer.is_tallied(strikes, tally)
  require writer.has(three) and writer.has_had_only(three)
  claim (tally.paused_until is none) == (writer.now >= three.third.given + week)
}

proof fn three_strikes_are_served(
  writer: Writer,
  strikes: [StrikeDates],
  tally: Standing,
  three: Three,
) {
  require writer.is_tallied(strikes, tally) and writer.has(three)
  claim if tally.paused_until is none {
    any end in tally.served { three.first.given < end <= writer.now }
  }

  claim if tally.paused_until is none { writer.may_have_served_since(three.first.given) }
}

proof fn two_strikes_are_free(
  writer: Writer,
  strikes: [StrikeDates],
  tally: Standing,
  one: PostId,
  other: PostId,
) {
  require writer.is_tallied(strikes, tally) and writer.has_at_most(one, other)
  claim tally.paused_until is none

  pigeonhole(tally.counted.keys(), post => post, [one, other])
}
