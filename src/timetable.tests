fn detroit(work_days: Int = 5, holidays: Str = "2027-12-24") -> Timetable {
  Timetable {
    zone: tzdata.load("America/Detroit") else panic("that's a zone"),
    day_shift_starts: parse_start("06:00") else panic("that's a time"),
    work_days,
    holidays: parse_dates(holidays) else panic("those are dates"),
  }
}

// One crew's shifts around noon UTC on a date, each as its start in UTC and its length in hours.
fn shifts(plant: Timetable, crew: Crew, date: Str) -> List<Text> {
  start = minute_of(time.parse("{date}T12:00:00Z") else panic("that's a date"))
  plant.shifts_near(Span { start, end: start + 60 })
    .filter(shift => shift.crew == crew)
    .map(
      shift => "{zone.format("%a %H:%M", moment_of(shift.hours.start))} {shift.hours.minutes() / 60}"
    )
}

test "crews work from Monday to Friday, by the plant's clock" {
  expect shifts(detroit(), :day, "2027-03-06")
    == ["Wed 11:00 8", "Thu 11:00 8", "Fri 11:00 8", "Mon 11:00 8", "Tue 11:00 8"]
  expect shifts(detroit(), :evening, "2027-03-06")[2] == "Fri 19:00 8"
  expect shifts(detroit(), :night, "2027-03-06")[2] == "Sat 03:00 8"
}

test "a night is shorter or longer when the clocks change" {
  expect shifts(detroit(work_days: 6), :night, "2027-03-13")[3] == "Sun 03:00 7"
  expect shifts(detroit(work_days: 6), :night, "2027-11-06")[3] == "Sun 02:00 9"
}

test "no shift is worked on a holiday" {
  expect shifts(detroit(holidays: "2027-03-04, 2027-03-08"), :day, "2027-03-06")
    == ["Wed 11:00 8", "Fri 11:00 8", "Tue 11:00 8"]
}

expect parse_dates("2027-02-30") is none
expect parse_start("06:00:30") is none
