// What becomes of an offer as it's made, given the worker's sign-ups.
part of state

// The status that the worker's offer of the posting would have at once.
pub fn State.first_status(self, worker_id: Text, posting: Posting) -> Status {
  hours = posting.hours
  signups = @signups_of(worker_id)
  if signups.any(signup => signup.answer is :no and signup.hours.overlaps(hours)) {
    return :declined
  }

  if signups.any(signup => @is_yes_to(worker_id, signup, hours)) { return :accepted }
  if posting.answer_minutes == 0 { :lapsed } else { :open }
}

// The keys of a worker's declined offers that overlap `hours`.
pub fn State.declines_during(self, worker_id: Text, hours: Span) -> List<(Text, Text)> {
  @offers
    .all_by(it => it.declined)
    .from((worker_id, hours.start - day))
    .before((worker_id, Int(hours.end)))
    .keys()
    .filter(key => @offer(key).hours.overlaps(hours))
}

pub fn State.signups_of(self, worker_id: Str) -> List<Signup> {
  @sheets.get(worker_id)?.signups else []
}

fn State.is_yes_to(self, worker_id: Text, signup: Signup, hours: Span) -> Bool {
  :yes(up_to_minutes) = signup.answer else return false
  if not signup.hours.contains(hours) { return false }
  limit = up_to_minutes else return true
  @minutes_taken_in(worker_id, signup.hours) + hours.minutes() <= limit
}

// The posted lengths of the hours that a worker has taken, of those that lie wholly inside `span`.
fn State.minutes_taken_in(self, worker_id: Text, span: Span) -> Int {
  @offers
    .all_by(it => it.taken)
    .from((worker_id, Int(span.start)))
    .before((worker_id, Int(span.end)))
    .map(row => row.value().hours)
    .sum(hours => if span.contains(hours) { hours.minutes() } else { 0 })
}
