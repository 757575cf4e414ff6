fn detroit(work_days: Int = 5, holidays: Str = "2027-12-24") -> Timetable {
  Timetable {
    zone: "America/Detroit",
    day_shift_starts: parse_start("06:00") else panic("that's a time"),
    work_days,
    holidays: parse_dates(holidays) else panic("those are dates"),
  }
}

// One crew's shifts around noon UTC on a date, each as its start in UTC and its length in hours.
fn shifts(plant: Timetable, crew: Crew, date: Str) -> List<Text> {
  start = minute_of(time.parse("{date}T12:00:00Z") else panic("that's a date"))
  plant.shifts_near(Span { start, end: start + 60 })
    .filter(shift => shift.crew == crew)
    .map(
      shift => "{zone.format("%a %H:%M", moment_of(shift.hours.start))} {shift.hours.minutes() / 60}"
    )
}

test "crews work from Monday to Friday, by the plant's clock" {
  expect shifts(detroit(), :day, "2027-03-06")
    == ["Wed 11:00 8", "Thu 11:00 8", "Fri 11:00 8", "Mon 11:00 8", "Tue 11:00 8"]
  expect shifts(detroit(), :evening, "2027-03-06")[2] == "Fri 19:00 8"
  expect shifts(detroit(), :night, "2027-03-06")[2] == "Sat 03:00 8"
}

test "a night is shorter or longer when the clocks change" {
  expect shifts(detroit(work_days: 6), :night, "2027-03-13")[3] == "Sun 03:00 7"
  expect shifts(detroit(work_days: 6), :night, "2027-11-06")[3] == "Sun 02:00 9"
}

test "no shift is worked on a holiday" {
  expect shifts(detroit(holidays: "2027-03-04, 2027-03-08"), :day, "2027-03-06")
    == ["Wed 11:00 8", "Fri 11:00 8", "Tue 11:00 8"]
}

test "a new timetable keeps a shift that's under way, and a plain restart adds nothing" {
  friday = minute_of(time.parse("2027-03-05T11:00:00Z") else panic("that's a time"))
  shorter = detroit(work_days: 4)
  replaced = shorter.replacing(detroit(), friday)
  expect shifts(replaced, :day, "2027-03-06").has("Fri 11:00 8")
  expect not shifts(replaced, :evening, "2027-03-06").has("Fri 19:00 8")
  expect shorter.replacing(detroit(), friday - 1) == shorter
  expect shorter.replacing(replaced, friday + 600) == replaced
}

expect parse_dates("2027-02-30") is none
expect parse_start("06:00:30") is none
expect parse_zone("America/Motown") is none
