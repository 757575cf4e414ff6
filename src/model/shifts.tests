// Checks the service's timetable against the model's.
import random
import ../timetable { Crew, Shift }
import ./actions { timetable_of }
import ./calendar { fall, spring }
import ./draws { any_calendar, one_of, span }

// A working day of 12 hours and a rest of 24 reach 36 hours from the far end of a posting.
test "a posting has the model's shifts, as far as any could bear on it" {
  var rng = random.new(each(0..300))
  start = 1440 * (one_of(edit rng, [spring, fall]) - 4) + rng.below(8 * 1440)
  days = any_calendar(edit rng, start / 1440 - 2)
  var expected = List<Shift>()
  for date in start / 1440 - 7..start / 1440 + 7 {
    for crew in Crew.all {
      (from, to) = days.shift(date, crew) else continue
      expected.push(Shift { crew, hours: span(from, to) })
    }
  }

  found = timetable_of(days).shifts_near(span(start, start + 1))
  expect found.all(shift => expected.has(shift))
  expect expected.all(shift => {
    found.has(shift) or shift.hours.end < start - 36 * 60 or shift.hours.start > start + 36 * 60
  })
}
