fn day(number: Int) -> Moment { Moment.epoch() + 24h * number }

// Strikes on different posts, given on these days.
fn given_on(days: [Int]) -> List<StrikeDates> {
  List.filled_by(days.size, i => StrikeDates { post: (i, 1), given: day(days[i]) })
}

fn Standing.is_clean(self) -> Bool { @counted.is_empty() and @paused_until is none }

test "the third strike pauses for exactly a week, however old the others are" {
  expect work_out([], day(0)).paused_until is none
  expect work_out(given_on([0, 1]), day(1)).paused_until is none
  strikes = given_on([900, 0, 1])
  expect work_out(strikes, day(907) - 1ms).paused_until == day(907)
  expect work_out(strikes, day(907)).is_clean()
}

test "it takes three new strikes to be paused again" {
  expect work_out(given_on([0, 0, 0, 6, 7, 8]), day(9)).counted.size == 2
  expect work_out(given_on([0, 0, 0, 6, 7, 8, 9]), day(9)).paused_until == day(16)
}

test "lifting one of three ends the pause, and lifting one of four leaves its end alone" {
  var three = given_on([0, 1, 2]), four = given_on([0, 1, 2, 5])
  three[0].lifted = day(6)
  four[0].lifted = day(6)
  expect work_out(three, day(6)).paused_until is none and work_out(three, day(20)).counted.size == 2
  expect work_out(four, day(6)).paused_until == day(9)
}

test "lifting a strike that has been served doesn't make a later one the third" {
  var strikes = given_on([0, 1, 2, 30])
  strikes[0].lifted = day(31)
  expect work_out(strikes, day(31)).counted == Set.of([(3, 1)])
}

test "a strike is lifted even if the clock went back" {
  expect work_out([StrikeDates { post: (1, 1), given: day(5), lifted: day(4) }], day(6)).is_clean()
}

type Day = Int where 0 <= it < 30

test "it agrees with going through a calendar a day at a time" (
  days: List<(Day, Day?)>,
  wait: Day,
) {
  var strikes = given_on(days.map(pair => Int(pair.0))), last_day = 0
  for i, (given, lifted_after) in days {
    strikes[i].lifted = lifted_after.map(after => day(given + after))
    last_day = max(last_day, given + (lifted_after else 0))
  }

  today = last_day + wait % 9
  var wiped_on = 0, pause_ends: Int? = none
  for date in 0..=today {
    if pause_ends == date { (wiped_on, pause_ends) = (date, none) }
    count = days.count(
      ((given, lifted_after)) => wiped_on <= given <= date < given + (lifted_after else 999)
    )
    pause_ends = if count < 3 { none } else { some(pause_ends else date + 7) }
  }

  expect work_out(strikes, day(today)).paused_until == pause_ends.map(day)
}
