// Whether a worker may work a posting's hours.
import ./cap
import ./postings { Posting }
import ./rest
import ./spans { Span }
import ./timetable { Crew, Shift }
import ./workers { Station, Worker }

pub type Obstacle = has_left | other_crew | unqualified | on_leave | on_duty | rest | cap

// Returns none if the worker is eligible. `overtime` is what else they've worked, accepted or been
// offered, for a week on either side.
pub fn obstacle(worker: Worker, posting: Posting, station: Station, overtime: [Span]) -> Obstacle? {
  claim (result is none)
    == (worker.terms.stations.has(station)
      and is_candidate(worker, posting)
      and is_safe(worker, posting, overtime))

  // Whatever else is so, nobody has to be in two places, or works a week that's over their cap.
  claim if result is none {
    (every other in overtime {
      other.end <= posting.hours.start or posting.hours.end <= other.start
    }) and posting.hours.minutes() <= min(worker.terms.cap_minutes, 720)
  }

  hours = posting.hours
  if worker.has_left { return :has_left }
  if posting.crew is some(crew) and crew != worker.crew { return :other_crew }
  if not worker.terms.stations.has(station) { return :unqualified }
  if worker.terms.is_on_leave(hours) { return :on_leave }

  duties = duties_of(worker, posting, overtime)
  if duties.any(duty => duty.overlaps(hours)) { return :on_duty }
  if not rest.is_kept(worker.terms.rest_minutes, duties, hours) { return :rest }
  if not cap.is_within(worker.terms.cap_minutes, overtime + [hours], hours) { return :cap }
  none
}

pub spec fn is_candidate(worker: Worker, posting: Posting) -> Bool {
  not worker.has_left
    and (posting.crew is none or posting.crew == worker.crew)
    and every leave in worker.terms.leave {
      leave.end <= posting.hours.start or posting.hours.end <= leave.start
    }
}

pub spec fn is_safe(worker: Worker, posting: Posting, overtime: [Span]) -> Bool {
  (hours, terms) = (posting.hours, worker.terms)
  duties = all_duties(worker, posting, overtime)
  is_free = every duty in duties { duty.end <= hours.start or hours.end <= duty.start }
  is_rested = any from: Int {
    any to: Int {
      rest.is_rested_day(terms.rest_minutes, duties, hours, from, to)
    }
  }

  is_within_cap = every from in hours.start - spans.week + 1..hours.end {
    cap.minutes_in_week(overtime + [hours], from) <= terms.cap_minutes
  }

  is_free and is_rested and is_within_cap
}

// Their regular shifts around a posting, along with `overtime`.
pub fn duties_of(worker: Worker, posting: Posting, overtime: [Span]) -> List<Span> {
  claim result == all_duties(worker, posting, overtime)

  posting.shifts.filter(shift => works(worker, shift)).map(shift => shift.hours) + overtime
}

// A shift is a worker's if they were in its crew for any part of it. So the last shift before a
// transfer still calls for its rest.
fn works(worker: Worker, shift: Shift) -> Bool {
  claim result == has_shift(worker, shift)

  // Nobody is taken to be off duty while their crew is at work, even if the clock was set back
  // between two of their transfers.
  claim every minute in shift.hours.start..shift.hours.end {
    if crew_at(worker, minute) == shift.crew { result }
  }

  var since = 0
  for stint, past in worker.past_crews {
    invariant since == if stint == 0 { 0 } else { worker.past_crews[stint - 1].until }

    if past.crew == shift.crew and since < shift.hours.end and shift.hours.start < past.until {
      return true
    }

    since = past.until
  }

  worker.crew == shift.crew and since < shift.hours.end
}

spec fn all_duties(worker: Worker, posting: Posting, overtime: [Span]) -> [Span] {
  posting.shifts.filter(shift => has_shift(worker, shift)).map(shift => shift.hours) + overtime
}

pub spec fn has_shift(worker: Worker, shift: Shift) -> Bool {
  any stint in 0..worker.past_crews.size + 1 { is_in_stint(worker, stint, shift) }
}

// The first stint has no beginning, and the present one has no end.
spec fn is_in_stint(worker: Worker, stint: Int, shift: Shift) -> Bool {
  if worker.past_crews.get(stint - 1) is some(last) and shift.hours.end <= last.until {
    return false
  }

  match worker.past_crews.get(stint) {
    some(past) => past.crew == shift.crew and shift.hours.start < past.until
    none => worker.crew == shift.crew
  }
}

spec fn crew_at(worker: Worker, minute: Int) -> Crew {
  at = worker.past_crews.find_where(past => minute < past.until) else return worker.crew
  worker.past_crews[at].crew
}

// ## Why overtime that's over a week away can be left out

// `near` is part of `all`, and has whatever is within a week of `hours`.
pub spec fn is_all_that_matters(near: [Span], all: [Span], hours: Span) -> Bool {
  is_part = every span in near { all.has(span) }
  misses_none = every span in all {
    span.end <= hours.start - spans.week or hours.end + spans.week <= span.start or near.has(span)
  }

  is_part and misses_none and every from in hours.start - spans.week + 1..hours.end {
    cap.minutes_in_week(near, from) == cap.minutes_in_week(all, from)
  }
}

pub proof fn near_is_enough(worker: Worker, posting: Posting, near: [Span], all: [Span]) {
  require is_all_that_matters(near, all, posting.hours)
  claim is_safe(worker, posting, near) == is_safe(worker, posting, all)

  (few, many) = (all_duties(worker, posting, near), all_duties(worker, posting, all))
  (hours, needed) = (posting.hours, worker.terms.rest_minutes)
  prove every duty in many {
    duty.end <= hours.start - spans.week or hours.end + spans.week <= duty.start or few.has(duty)
  }

  prove every from: Int {
    every to: Int {
      rest.is_rested_day(needed, few, hours, from, to)
        == rest.is_rested_day(needed, many, hours, from, to)
    }
  }
}
