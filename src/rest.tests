fn hours(from: Int, to: Int) -> Span { Span { start: from * hour, end: to * hour } }

// Day shifts, from 06:00 to 14:00 on two days running.
fn shifts() -> List<Span> { [hours(6, 14), hours(30, 38)] }

test "a worker can stay on or come in early, for a day of up to 12 hours" {
  expect is_kept(11 * hour, shifts(), hours(14, 18))
  expect is_kept(11 * hour, shifts(), hours(26, 30))
  expect not is_kept(11 * hour, shifts(), Span { start: 14 * hour, end: 18 * hour + 1 })
}

test "a break counts as part of the day" {
  expect is_kept(11 * hour, shifts(), hours(15, 18))
  expect not is_kept(11 * hour, shifts(), hours(15, 19))
}

test "the rest may be exact, but not a minute short" {
  expect is_kept(12 * hour, shifts(), hours(14, 18))
  expect not is_kept(12 * hour + 1, shifts(), hours(14, 18))
}

test "a shift that's made longer at one end still needs its rest at the other" {
  expect not is_kept(11 * hour, shifts() + [hours(14, 18), hours(38, 40)], hours(28, 30))
  expect not is_kept(13 * hour, shifts() + [hours(14, 18)], hours(38, 39))
}

test "short duties can't be chained around the clock" {
  expect not is_kept(8 * hour, [hours(0, 4), hours(8, 12)], hours(16, 20))
}
