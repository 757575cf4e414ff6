// Finding a worker's other overtime. The code reads two weeks of an index, and its claims are about
// every offer that's stored.
part of state

// What keeps a worker from a posting, given all of their other overtime.
pub fn State.obstacle(
  self,
  worker_id: Str,
  posting_id: Str,
  posting: Posting,
  station: Station,
) -> Obstacle? {
  claim if @has_short_duties() {
    (result is none)
      == (@is_qualified(worker_id, station) and @is_available(worker_id, posting_id, posting))
  }

  overtime = @overtime_near(worker_id, posting.hours, except: Set.of([Text(posting_id)]))
  proof {
    if @has_short_duties() and @workers.row(worker_id) is some(worker) {
      all = @all_overtime(worker_id, Set.of([Text(posting_id)]))
      eligibility.near_is_enough(worker, posting, overtime, all)
    }
  }

  @workers.read(worker_id, worker => eligibility.obstacle(worker, posting, station, overtime))
    else panic("a worker is missing")
}

// A worker's overtime within a week of `hours`, apart from some postings.
pub fn State.overtime_near(self, worker_id: Str, hours: Span, except: Set<Text>) -> List<Span> {
  claim if @has_short_duties() {
    eligibility.is_all_that_matters(result, @all_overtime(worker_id, except), hours)
  }

  keys = @duties_beginning(worker_id, hours.start - week - day, hours.end + week)
  near = keys.map(key => (key, @offer(key)))
  found = near.filter_map(row => if except.has(row.0.0) { none } else { row.1.duty() })
  prove if @has_short_duties() {
    eligibility.is_all_that_matters(found, @all_overtime(worker_id, except), hours)
  } by {
    rows = @offers.entries()
    prove every row in near { row.0.1 == worker_id }

    // A duty is a day long at most, so one that reaches the week before began within the range.
    prove every row in rows {
      if duty_in(row, worker_id, except) is some(duty)
          and hours.start - week < duty.end
          and duty.start < hours.end + week {
        near.has(row)
      }
    }

    rows_are_enough(near, rows, worker_id, except, hours)
  }

  found
}

// A worker's open and accepted offers whose hours haven't begun, with the earliest first. Hours
// that are on a timesheet were worked, even if the clock has since been set back.
pub fn State.offers_to_come(self, worker_id: Text, now: Moment) -> List<((Text, Text), Offer)> {
  claim every (key, offer) in result {
    key.1 == worker_id and @offers.row(key) == offer and offer.is_to_come(now)
  }

  claim every key: (Text, Text) {
    if key.1 == worker_id and @offers.row(key) is some(offer) and offer.is_to_come(now) {
      result.has((key, offer))
    }
  }

  @duties_beginning(worker_id, spans.minute_of(now) + 1, Int.max_value())
    .map(key => (key, @offer(key)))
    .filter(((_, offer)) => offer.status is :open | :accepted)
}

// Whether `worked` runs out of a posting's hours and into the worker's regular shift, or into other
// hours that they've accepted and that have no timesheet.
pub fn State.runs_into_duty(self, posting_id: Str, worker_id: Text, worked: Span) -> Bool {
  claim if @has_short_duties() {
    result
      == any minute in worked.start..worked.end { @is_other_duty(posting_id, worker_id, minute) }
  }

  (posting, worker) = (@posting(posting_id), @worker(worker_id))
  accepted = @accepted_during(worker_id, worked)
  reaches_outside(worked, posting.hours, eligibility.duties_of(worker, posting, accepted))
}

// Has at least those of a worker's accepted hours that overlap `span`.
fn State.accepted_during(self, worker_id: Text, span: Span) -> List<Span> {
  claim if @has_short_duties() {
    every minute in span.start..span.end {
      @has_accepted(worker_id, minute) == any hours in result { is_during(minute, hours) }
    }
  }

  @duties_beginning(worker_id, span.start - day, span.end)
    .map(key => @offer(key))
    .filter(offer => offer.status is :accepted)
    .map(offer => offer.hours)
}

// Whether `worked` shares a minute with one of `duties`, outside `hours`.
fn reaches_outside(worked: Span, hours: Span, duties: [Span]) -> Bool {
  claim result == any minute in worked.start..worked.end {
    not is_during(minute, hours) and any duty in duties { is_during(minute, duty) }
  }

  for duty in duties {
    (from, to) = (max(duty.start, worked.start), min(duty.end, worked.end))
    if from < to and (from < hours.start or hours.end < to) {
      prove is_during(from, duty) and is_during(to - 1, duty)
      return true
    }
  }

  false
}

// The keys of a worker's offers that hold hours which begin in `from..before`.
fn State.duties_beginning(self, worker_id: Text, from: Int, before: Int) -> List<(Text, Text)> {
  claim every key in result { key.1 == worker_id and @begins_in(key, from, before) }
  claim every a in 0..result.size {
    every b in 0..a { result[a] != result[b] }
  }

  claim every key: (Text, Text) {
    if key.1 == worker_id and @begins_in(key, from, before) { result.has(key) }
  }

  keys = @offers.all_by(it => it.duty).from((worker_id, from)).before((worker_id, before)).keys()
  prove every key in keys { key.1 == worker_id }
  prove every key in keys { @begins_in(key, from, before) }
  prove every key: (Text, Text) {
    if key.1 == worker_id and @begins_in(key, from, before) { keys.has(key) }
  } by {
    if @offers.row(key) is some(offer) and offer.duty() is some(duty) {
      prove @offers.rows_with(it => it.duty, (worker_id, Int(duty.start))).has(key)
    }
  }

  Set.of(keys).keys()  // The store doesn't claim that an index gives each row only once.
}

// ## What the claims mean

type Row = ((Text, Text), Offer)

// No duty is over a day long, which `State.rules` checks of every offer that's saved.
pub spec fn State.has_short_duties(self) -> Bool {
  every key: (Text, Text) {
    if @offers.row(key) is some(offer) and offer.duty() is some(duty) {
      duty.end - duty.start <= 1440
    }
  }
}

pub spec fn State.is_qualified(self, worker_id: Str, station: Station) -> Bool {
  @workers.row(worker_id) is some(worker) and worker.terms.stations.has(station)
}

// They may work any of the posting's stations that they're qualified for.
pub spec fn State.is_available(self, worker_id: Str, posting_id: Str, posting: Posting) -> Bool {
  opaque
  @workers.row(worker_id) is some(worker)
    and eligibility.is_candidate(worker, posting)
    and eligibility.is_safe(worker, posting, @all_overtime(worker_id, Set.of([Text(posting_id)])))
}

// The minute is outside the posting's hours, and in a regular shift of the worker's, or in hours
// that they've accepted and that have no timesheet.
pub spec fn State.is_other_duty(self, posting_id: Str, worker_id: Text, minute: Int) -> Bool {
  (some(posting), some(worker)) =
    (@postings.row(posting_id), @workers.row(worker_id)) else return false
  is_in_shift = any shift in posting.shifts {
    eligibility.has_shift(worker, shift) and is_during(minute, shift.hours)
  }

  not is_during(minute, posting.hours) and (is_in_shift or @has_accepted(worker_id, minute))
}

spec fn State.has_accepted(self, worker_id: Text, minute: Int) -> Bool {
  any posting_id: Text {
    @offers.row((posting_id, worker_id)) is some(offer)
      and offer.status is :accepted
      and is_during(minute, offer.hours)
  }
}

spec fn is_during(minute: Int, span: Span) -> Bool { span.start <= minute < span.end }

spec fn State.begins_in(self, key: (Text, Text), from: Int, before: Int) -> Bool {
  @offers.row(key) is some(offer) and offer.duty() is some(duty) and from <= duty.start < before
}

spec fn State.all_overtime(self, worker_id: Str, except: Set<Text>) -> [Span] {
  duties_in(@offers.entries(), worker_id, except)
}

spec fn duties_in(rows: [Row], worker_id: Str, except: Set<Text>) -> [Span] {
  rows.filter_map(row => duty_in(row, worker_id, except))
}

spec fn duty_in(row: Row, worker_id: Str, except: Set<Text>) -> Span? {
  ((posting, worker), offer) = row
  if worker != worker_id or except.has(posting) { return none }
  if offer.status is :recorded(timesheet) { return timesheet.worked }
  if offer.status is :open | :accepted { offer.hours } else { none }
}

// ## Why the index finds enough

spec fn has_no_repeats(rows: [Row]) -> Bool {
  every a in 0..rows.size {
    every b in 0..a { rows[a].0 != rows[b].0 }
  }
}

proof fn rows_are_enough(near: [Row], rows: [Row], worker_id: Str, except: Set<Text>, hours: Span) {
  require has_no_repeats(near), has_no_repeats(rows), every row in near { rows.has(row) }
  require every row in rows {
    if duty_in(row, worker_id, except) is some(duty)
        and hours.start - week < duty.end
        and duty.start < hours.end + week {
      near.has(row)
    }
  }

  claim eligibility.is_all_that_matters(
    duties_in(near, worker_id, except),
    duties_in(rows, worker_id, except),
    hours,
  )

  prove every from in hours.start - week + 1..hours.end {
    cap.minutes_in_week(duties_in(near, worker_id, except), from)
      == cap.minutes_in_week(duties_in(rows, worker_id, except), from)
  } by {
    week_by_rows(near, worker_id, except, from)
    same_total(near, rows, row => share(duty_in(row, worker_id, except), from))
  }
}

spec fn share(duty: Span?, from: Int) -> Int {
  if duty is some(span) { max(0, min(span.end, from + week) - max(span.start, from)) } else { 0 }
}

proof fn week_by_rows(rows: [Row], worker_id: Str, except: Set<Text>, from: Int) {
  claim cap.minutes_in_week(duties_in(rows, worker_id, except), from)
    == rows.sum(row => share(duty_in(row, worker_id, except), from))

  if rows.size > 0 { week_by_rows(rows[..rows.size - 1], worker_id, except, from) }
}

proof fn same_total(near: [Row], rows: [Row], amount: fn(Row) -> Int) {
  require has_no_repeats(near), has_no_repeats(rows), every row in near { rows.has(row) }
  require every row in rows { amount(row) == 0 or near.has(row) }
  claim near.sum(amount) == rows.sum(amount)

  if near.last() is some(last) and rows.find(last) is some(at) {
    same_total(near[..near.size - 1], rows.without(at), amount)
  }
}
