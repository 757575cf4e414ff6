// The fatigue cap limits a worker's overtime in any week: any 168 hours in a row, wherever they
// begin.
import ./spans { Span, week }

// The minutes of `overtime` that fall in the week which begins at minute `from`.
pub spec fn minutes_in_week(overtime: [Span], from: Int) -> Int {
  overtime.sum(span => max(0, min(span.end, from + week) - max(span.start, from)))
}

// Whether `overtime` is within the cap in every week that has some of `hours` in it. Other weeks
// don't count, so a worker who once stayed too long isn't barred for good.
pub fn is_within(cap: Int, overtime: [Span], hours: Span) -> Bool {
  claim result
    == every from in hours.start - week + 1..hours.end { minutes_in_week(overtime, from) <= cap }

  (first, last) = (hours.start - week + 1, hours.end - 1)
  if total(overtime, first) > cap or total(overtime, last) > cap { return false }

  // Between those two, the fullest week begins as some span begins or ends as one ends.
  for span in overtime {
    for_start = span.start
    for_end = span.end - week
    if first <= for_start <= last and total(overtime, for_start) > cap { return false }
    if first <= for_end <= last and total(overtime, for_end) > cap { return false }
  }

  prove every from in first..last + 1 { minutes_in_week(overtime, from) <= cap } by {
    corners_suffice(cap, overtime, first, last, from)
  }

  true
}

fn total(overtime: [Span], from: Int) -> Int {
  claim result == minutes_in_week(overtime, from)

  var minutes = 0
  for span in overtime {
    if span.end > from and span.start < from + week {
      minutes += min(span.end, from + week) - max(span.start, from)
    }
  }

  minutes
}

// ## Why it's enough to try those weeks

spec fn corners_fit(cap: Int, overtime: [Span], span: Span, first: Int, last: Int) -> Bool {
  (not first <= span.start <= last or minutes_in_week(overtime, span.start) <= cap)
    and (not first <= span.end - week <= last or minutes_in_week(overtime, span.end - week) <= cap)
}

spec fn tried_weeks_fit(cap: Int, overtime: [Span], first: Int, last: Int) -> Bool {
  minutes_in_week(overtime, first) <= cap
    and minutes_in_week(overtime, last) <= cap
    and every i in 0..overtime.size { corners_fit(cap, overtime, overtime[i], first, last) }
}

// Away from a corner, a week holds no more than the average of its two neighbors.
proof fn no_peak(overtime: [Span], from: Int) {
  require every span in overtime { from != span.start and from != span.end - week }
  claim 2 * minutes_in_week(overtime, from)
    <= minutes_in_week(overtime, from - 1) + minutes_in_week(overtime, from + 1)

  if overtime.size > 0 { no_peak(overtime[..overtime.size - 1], from) }
}

// So a week over the cap has a neighbor that's as full, and so on, until one is a week that was
// tried.
proof fn corners_suffice(cap: Int, overtime: [Span], first: Int, last: Int, from: Int) {
  require tried_weeks_fit(cap, overtime, first, last), first <= from <= last
  claim minutes_in_week(overtime, from) <= cap

  if minutes_in_week(overtime, from) > cap {
    no_peak(overtime, from)
    climb(cap, overtime, first, last, from, 1)
    climb(cap, overtime, first, last, from, -1)
  }
}

proof fn climb(cap: Int, overtime: [Span], first: Int, last: Int, from: Int, step: Int) {
  require tried_weeks_fit(cap, overtime, first, last),
    first <= from <= last,
    step == 1 or step == -1
  claim minutes_in_week(overtime, from) <= cap
    or minutes_in_week(overtime, from + step) < minutes_in_week(overtime, from)
  decreases if step == 1 { last - from } else { from - first }

  if first < from < last and minutes_in_week(overtime, from + step) > cap {
    climb(cap, overtime, first, last, from + step, step)
    if first < from + step < last { no_peak(overtime, from + step) }
  }
}
