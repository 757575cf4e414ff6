// Rest between shifts. Overtime may join other duties to make one working day, such as a shift and
// four hours after it. That day has a longest length, and the worker's rest on each side of it.
import ./spans { Span, hour }

// From the start of the first duty to the end of the last, with any breaks.
pub const longest_day = 12 * hour

// Whether `from..to` is a working day around `hours`, and every other duty is `rest` minutes away.
pub spec fn is_rested_day(rest: Int, duties: [Span], hours: Span, from: Int, to: Int) -> Bool {
  from <= hours.start and hours.end <= to and to - from <= 720 and every duty in duties {
    (from <= duty.start and duty.end <= to) or duty.end + rest <= from or to + rest <= duty.start
  }
}

// Whether someone who has these duties can work `hours` too, and still get their rest.
pub fn is_kept(rest: Int, duties: [Span], hours: Span) -> Bool {
  claim result == any from: Int {
    any to: Int { is_rested_day(rest, duties, hours, from, to) }
  }

  // A duty that's too near to rest before or after has to be part of the same working day.
  var workday = hours
  while workday.minutes() <= longest_day {
    // Any day that would do contains this one, so once this is too long, there is none.
    invariant every from: Int {
      every to: Int {
        if is_rested_day(rest, duties, hours, from, to) {
          from <= workday.start and workday.end <= to
        }
      }
    }

    near = duties.first_where(duty => is_too_near(rest, workday, duty)) else {
      prove is_rested_day(rest, duties, hours, workday.start, workday.end)
      return true
    }

    workday = Span { start: min(workday.start, near.start), end: max(workday.end, near.end) }
  }

  false
}

fn is_too_near(rest: Int, workday: Span, duty: Span) -> Bool {
  is_inside = workday.start <= duty.start and duty.end <= workday.end
  not is_inside and workday.start - duty.end < rest and duty.start - workday.end < rest
}
