// What becomes of an offer as it's made, given the worker's sign-ups.
part of state

// The status that the worker's offer of the posting would have at once.
pub fn State.first_status(self, worker_id: Text, posting: Posting) -> Status {
  claim result == @status_due(worker_id, posting)
  claim if result is :accepted | :declined {
    is_signed_for(@sheets.row(worker_id), result, posting.hours)
  }

  hours = posting.hours
  signups = @signups_of(worker_id)
  if signups.any(signup => signup.answer is :no and signup.hours.overlaps(hours)) {
    return :declined
  }

  has_yes = signups.any(signup => @is_yes_to(worker_id, signup, hours))
  if has_yes and not @has_backed_out(worker_id, hours) { return :accepted }
  if posting.answer_minutes == 0 { :lapsed } else { :open }
}

// The keys of a worker's declined offers that overlap `hours`.
pub fn State.declines_during(self, worker_id: Text, hours: Span) -> List<(Text, Text)> {
  claim if @has_short_offers() { result.is_empty() == not @has_declined(worker_id, hours) }

  // An offer is a day long at most, so one that overlaps began within this range.
  near = @answers_beginning(worker_id, hours.start - day, hours.end)
  var declines = List<(Text, Text)>()
  for done, key in near {
    invariant every earlier in near[..done] {
      not @is_decline_during(earlier, hours) or not declines.is_empty()
    }

    offer = @offer(key)
    if offer.status is :declined and offer.hours.overlaps(hours) { declines.push(key) }
  }

  declines
}

// Whether the worker has backed out of any of these hours, and that offer still stands declined.
fn State.has_backed_out(self, worker_id: Text, hours: Span) -> Bool {
  claim result == @stands_backed_out(worker_id, hours)

  keys = @offers
    .all_by(it => it.backed_out)
    .from((worker_id, hours.start + 1))
    .before((worker_id, Int.max_value()))
    .keys()
  prove every key in keys { key.1 == worker_id }
  prove every key in keys { @offers.row(key)?.is_backed_out == true }
  prove every key: (Text, Text) {
    if key.1 == worker_id and @is_backed_out_during(key, hours) { keys.has(key) }
  } by {
    if @offers.row(key) is some(offer) {
      prove @offers.rows_with(it => it.backed_out, (worker_id, Int(offer.hours.end))).has(key)
    }
  }

  keys.any(key => @offer(key).hours.overlaps(hours))
}

fn State.signups_of(self, worker_id: Str) -> List<Signup> {
  @sheets.get(worker_id)?.signups else []
}

fn State.is_yes_to(self, worker_id: Text, signup: Signup, hours: Span) -> Bool {
  claim result == @is_covered_by_yes(worker_id, signup, hours)

  :yes(up_to_minutes) = signup.answer else return false
  if not signup.hours.contains(hours) { return false }
  limit = up_to_minutes else return true
  @minutes_taken_in(worker_id, signup.hours) + hours.minutes() <= limit
}

// The posted lengths of the hours that a worker has taken, of those that lie wholly inside `span`.
fn State.minutes_taken_in(self, worker_id: Text, span: Span) -> Int {
  claim result == @total_taken(worker_id, span)

  near = @answers_beginning(worker_id, span.start, span.end).map(key => (key, @offer(key)))
  proof same_total(near, @offers.entries(), row => length_if_taken(row, worker_id, span))
  var minutes = 0
  for (key, offer) in near {
    prove key.1 == worker_id
    if offer.is_taken() and span.contains(offer.hours) { minutes += offer.hours.minutes() }
  }

  minutes
}

// The keys of a worker's offers that stand accepted or declined, and begin in `from..before`.
fn State.answers_beginning(self, worker_id: Text, from: Int, before: Int) -> List<(Text, Text)> {
  claim every key in result { key.1 == worker_id and @is_answer_in(key, from, before) }
  claim every a in 0..result.size {
    every b in 0..a { result[a] != result[b] }
  }

  claim every key: (Text, Text) {
    if key.1 == worker_id and @is_answer_in(key, from, before) { result.has(key) }
  }

  keys =
    @offers.all_by(it => it.answered).from((worker_id, from)).before((worker_id, before)).keys()
  prove every key in keys { key.1 == worker_id }
  prove every key in keys { @is_answer_in(key, from, before) }
  prove every key: (Text, Text) {
    if key.1 == worker_id and @is_answer_in(key, from, before) { keys.has(key) }
  } by {
    if @offers.row(key) is some(offer) {
      prove @offers.rows_with(it => it.answered, (worker_id, Int(offer.hours.start))).has(key)
    }
  }

  Set.of(keys).keys()  // The store doesn't claim that an index gives each row only once.
}

// ## What the claims mean

pub spec fn State.status_due(self, worker_id: Text, posting: Posting) -> Status {
  if @says_no(worker_id, posting.hours) { return :declined }
  if @says_yes(worker_id, posting.hours) and not @stands_backed_out(worker_id, posting.hours) {
    return :accepted
  }

  if posting.answer_minutes == 0 { :lapsed } else { :open }
}

pub spec fn State.says_no(self, worker_id: Text, hours: Span) -> Bool {
  opaque
  @sheets.row(worker_id) is some(sheet)
    and any signup in sheet.signups { signup.answer is :no and share_a_minute(signup.hours, hours) }
}

spec fn State.says_yes(self, worker_id: Text, hours: Span) -> Bool {
  opaque
  @sheets.row(worker_id) is some(sheet)
    and any signup in sheet.signups { @is_covered_by_yes(worker_id, signup, hours) }
}

spec fn State.is_covered_by_yes(self, worker_id: Text, signup: Signup, hours: Span) -> Bool {
  :yes(limit) = signup.answer else return false
  is_inside(hours, signup.hours)
    and (limit is not some(most)
      or @total_taken(worker_id, signup.hours) + hours.end - hours.start <= most)
}

// The sheet gives that answer to these hours, whatever its limit.
pub spec fn is_signed_for(sheet: Sheet?, status: Status, hours: Span) -> Bool {
  opaque
  sheet is some(Sheet { signups }) and any signup in signups {
    match signup.answer {
      :yes(_) => status is :accepted and is_inside(hours, signup.hours)
      :no => status is :declined and share_a_minute(hours, signup.hours)
    }
  }
}

// Their no would charge them again for some of these hours.
pub spec fn State.is_spared(self, worker_id: Text, hours: Span) -> Bool {
  @says_no(worker_id, hours) and @has_declined(worker_id, hours)
}

pub spec fn State.has_declined(self, worker_id: Text, hours: Span) -> Bool {
  opaque
  any posting_id: Text { @is_decline_during((posting_id, worker_id), hours) }
}

spec fn State.stands_backed_out(self, worker_id: Text, hours: Span) -> Bool {
  opaque
  any posting_id: Text { @is_backed_out_during((posting_id, worker_id), hours) }
}

spec fn State.is_backed_out_during(self, key: (Text, Text), hours: Span) -> Bool {
  @offers.row(key) is some(offer) and offer.is_backed_out and share_a_minute(offer.hours, hours)
}

spec fn State.is_decline_during(self, key: (Text, Text), hours: Span) -> Bool {
  @offers.row(key) is some(offer)
    and offer.status is :declined
    and share_a_minute(offer.hours, hours)
}

// No offer or duty is over a day long, which `State.rules` checks of every offer that's saved.
pub spec fn State.has_short_offers(self) -> Bool {
  @has_short_duties() and every key: (Text, Text) {
    if @offers.row(key) is some(offer) { offer.hours.end - offer.hours.start <= 1440 }
  }
}

spec fn State.total_taken(self, worker_id: Text, span: Span) -> Int {
  @offers.entries().sum(row => length_if_taken(row, worker_id, span))
}

spec fn length_if_taken(row: Row, worker_id: Text, span: Span) -> Int {
  ((_, worker), Offer { hours, status, .. }) = row
  counts = worker == worker_id and status is :accepted | :recorded(_) and is_inside(hours, span)
  if counts { hours.end - hours.start } else { 0 }
}

spec fn State.is_answer_in(self, key: (Text, Text), from: Int, before: Int) -> Bool {
  @offers.row(key) is some(offer) and offer.is_answered() and from <= offer.hours.start < before
}

spec fn share_a_minute(a: Span, b: Span) -> Bool { max(a.start, b.start) < min(a.end, b.end) }

spec fn is_inside(part: Span, whole: Span) -> Bool {
  whole.start <= part.start and part.end <= whole.end
}
