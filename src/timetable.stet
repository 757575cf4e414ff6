// The regular shifts. Three crews each work eight hours by the plant's clock, one after another.
import json { Json }
import settings
import time { Date, TimeOfDay }
import tzdata
import zone { LocalTime, Zone }
import ./spans { Minute, Span, minute_of, moment_of }

pub table Crew | hours_after_day_shift: Int {
  day          | 0
  evening      | 8
  night        | 16
}

pub Crew is Json

pub data Shift { crew: Crew, hours: Span }

pub data Timetable {
  zone: Text,  // its name, since a zone's rules can't be saved
  day_shift_starts: TimeOfDay,
  work_days: Int,  // in each week, counting from Monday
  holidays: List<Date>,
  earlier_shifts: List<Shift> = [],  // the last to begin under each timetable that it replaced
}

pub fn from_settings() -> Timetable {
  zone = settings.parsed("PLANT_ZONE", parse_zone, "a time zone such as America/Detroit")
    else fail settings.invalid("PLANT_ZONE", "it isn't set")
  starts = settings.parsed("DAY_SHIFT_STARTS", parse_start, "a time such as 06:00")
  holidays = settings.parsed("HOLIDAYS", parse_dates, "dates such as 2027-12-24,2027-12-31")
  Timetable {
    zone,
    day_shift_starts: starts else TimeOfDay { hour: 6, minute: 0, second: 0, ms: 0 },
    work_days: settings.int("WORK_DAYS", 1, 7) else 5,
    holidays: holidays else [],
  }
}

fn parse_zone(name: Str) -> Text? {
  if tzdata.load(name) is none { none } else { Text(name) }
}

fn parse_start(text: Str) -> TimeOfDay? {
  if text.size == "06:00".size { TimeOfDay.parse(text) } else { none }
}

fn parse_dates(text: Str) -> List<Date>? {
  var dates = List<Date>()
  for part in text.split(',') { dates.push(try Date.parse(part.trim())) }
  dates
}

// A new timetable can't undo a shift that has been worked or is under way, so it keeps those that
// could still call for someone's rest.
pub fn Timetable.replacing(self, earlier: Timetable, now: Minute) -> Timetable {
  own = @regular_shifts_near(now)
  begun = earlier.regular_shifts_near(now).filter(it => it.hours.start <= now and not own.has(it))
  Timetable { ..self, earlier_shifts: earlier.earlier_shifts + begun }
}

// Every shift that could bear on someone's rest around `hours`.
pub fn Timetable.shifts_near(self, hours: Span) -> List<Shift> {
  @earlier_shifts.filter(it => (it.hours.start - hours.start).abs() <= days_around * spans.day)
    + @regular_shifts_near(hours.start)
}

// A working day and the longest rest together reach 36 hours, so this many days each way is enough.
const days_around = 3

fn Timetable.regular_shifts_near(self, minute: Minute) -> List<Shift> {
  plant_zone = tzdata.load(@zone) else panic("a zone's name is checked, and never goes out of use")
  middle = plant_zone.to_local(moment_of(minute)).date
  var shifts = List<Shift>()
  for offset in -days_around..=days_around {
    date = middle.plus_days(offset) else panic("overtime isn't posted at the ends of the calendar")
    if date.weekday() > @work_days or @holidays.has(date) { continue }

    for crew in Crew.all {
      start = @minute_at(plant_zone, date, crew.hours_after_day_shift)
      end = @minute_at(plant_zone, date, crew.hours_after_day_shift + 8)
      shifts.push(Shift { crew, hours: Span { start, end } })
    }
  }

  shifts
}

// This goes by the clock on the wall, so a shift is longer or shorter when the clocks change.
fn Timetable.minute_at(self, plant_zone: Zone, date: Date, hours_after_day_shift: Int) -> Minute {
  wall = LocalTime { date, time: @day_shift_starts }.plus(1h * hours_after_day_shift)
    else panic("overtime isn't posted at the ends of the calendar")
  match plant_zone.to_moment(wall) {
    :unique(moment) | :ambiguous(moment, _) | :skipped(_, moment) => minute_of(moment)
  }
}
