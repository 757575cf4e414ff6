import ./spans { day, hour }

fn on_day(number: Int, hours: Int) -> Span {
  Span { start: number * day, end: number * day + hours * hour }
}

test "the cap can be reached, but not passed by a minute" {
  overtime = [on_day(10, 4), on_day(12, 4)]
  expect is_within(480, overtime, overtime[1])
  expect not is_within(479, overtime, overtime[1])
}

test "a week may begin at any minute, and hours that come later count too" {
  early = on_day(10, 4)
  a_week_on = Span { start: early.start + week, end: early.end + week }
  expect is_within(240, [early, a_week_on], early)

  sooner = Span { start: a_week_on.start - 1, end: a_week_on.end - 1 }
  expect not is_within(240, [early, sooner], early)
  expect not is_within(240, [early, sooner], sooner)
}

test "a week that was over the cap doesn't bar other weeks" {
  overtime = [on_day(10, 12), on_day(30, 4)]
  expect is_within(240, overtime, overtime[1])
}
