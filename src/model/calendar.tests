// The model's own timetable, for a plant in Detroit in 2027. Times are minutes since 1970 began,
// and dates are days since then.
import ../timetable { Crew }

// The Sundays on which the clocks go forward and back.
pub const spring = 20_891
pub const fall = 21_129

pub fn moment(minute: Int) -> Moment { Moment.from_seconds(minute * 60) }

expect "{moment(spring * 1440)}".starts_with("2027-03-14")
expect "{moment(fall * 1440)}".starts_with("2027-11-07")

// `starts` is the day shift's start, in minutes after midnight.
pub data Calendar { starts: Int = 360, work_days: Int = 5, holidays: List<Int> = [] }

// When a crew's shift of that date begins and ends, if it has one.
pub fn Calendar.shift(self, date: Int, crew: Crew) -> (Int, Int)? {
  days_after_monday = (date - spring - 1).floor_mod(7)
  if days_after_monday >= @work_days or @holidays.has(date) { return none }

  wall = date * 1440 + @starts + match crew {
    :day => 0
    :evening => 480
    :night => 960
  }

  (from_wall(wall), from_wall(wall + 480))
}

// The clocks skip from 02:00 to 03:00, and go back from 02:00 to 01:00. A time that's skipped or
// comes twice is read as if they hadn't changed yet.
fn from_wall(wall: Int) -> Int {
  is_summer = spring * 1440 + 180 <= wall < fall * 1440 + 120
  wall + if is_summer { 240 } else { 300 }
}
