// What's stored about an offer of one place to one worker.
import server/store
import ./spans { Minute, Span }
import ./workers { Station }

// `worked` is none for an absence. Missed minutes that are excused, as when the line stops early,
// aren't charged.
pub data Timesheet { worked: Span?, is_excused: Bool }

pub type Status = open | accepted | declined | lapsed | withdrawn | canceled | recorded(Timesheet)

pub table Status.word(self) -> Str {
  :open        => "open"
  :accepted    => "accepted"
  :declined    => "declined"
  :lapsed      => "lapsed"
  :withdrawn   => "withdrawn"
  :canceled    => "canceled"
  :recorded(_) => "recorded"
}

// `hours` are the posting's.
pub data Offer {
  station: Station,
  hours: Span,
  offered_at: Moment,
  answer_by: Moment,
  is_pick: Bool = false,  // the supervisor named the worker
  status: Status = :open,
  stint: Int = 0,               // the worker's when they answered
  by_signup: Bool = false,      // a sign-up gave the first answer
  is_backed_out: Bool = false,  // it stands declined, and had been accepted
}

// The hours that count toward the worker's cap and rest. An open offer holds its hours, so that a
// worker can always accept all that they've been offered.
pub fn Offer.duty(self) -> Span? {
  match @status {
    :open | :accepted => @hours
    :recorded(timesheet) => timesheet.worked
    :declined | :lapsed | :withdrawn | :canceled => none
  }
}

// The minutes that count toward the worker's tally.
pub fn Offer.charge(self) -> Int {
  // Saying no costs just what saying yes does, and brings nobody nearer to their cap.
  claim if @status is :declined { result == @hours.minutes() and @duty() is none }

  match @status {
    :open | :lapsed | :withdrawn | :canceled => 0
    :accepted | :declined => @hours.minutes()
    :recorded(timesheet) => {
      worked = timesheet.worked?.minutes() else 0
      if timesheet.is_excused { worked } else { max(worked, @hours.minutes()) }
    }
  }
}

pub fn Offer.is_taken(self) -> Bool { @status is :accepted | :recorded(_) }
pub fn Offer.is_passed_up(self) -> Bool { @status is :declined | :lapsed }
pub fn Offer.is_answered(self) -> Bool { @status is :declined or @is_taken() }
pub fn Offer.is_unanswered(self) -> Bool { @status is :open | :lapsed }
pub fn Offer.holds_place(self) -> Bool { @status is :open or @is_taken() }

// It lapsed as it was made, and hasn't been taken since.
pub fn Offer.lapsed_at_once(self) -> Bool { @status is :lapsed and @answer_by == @offered_at }

pub fn Offer.is_to_come(self, now: Moment) -> Bool {
  @status is :open | :accepted and now < spans.moment_of(@hours.start)
}

// Whether this has just been made, if it's saved in place of `earlier`.
pub fn Offer.is_new(self, earlier: Offer?) -> Bool {
  was = earlier else return true
  @status is :open or (was.status is :withdrawn and @status is not (:withdrawn | :canceled))
}

// Whether this may be saved in place of `earlier`. A withdrawn offer can be made again, on new
// terms. One that's taken late can move to another station, unless it's a pick's.
pub fn Offer.can_follow(self, earlier: Offer?) -> Bool {
  was = earlier else return @can_begin()
  if @is_new(was) { return was.status is :withdrawn and @can_begin() }
  may_move = was.is_passed_up() and @status is :accepted and not was.is_pick
  self == Offer {
    ..was,
    station: if may_move { @station } else { was.station },
    status: @status,
    stint: if was.is_unanswered() { @stint } else { was.stint },
    is_backed_out: was.status is :accepted and @status is :declined,
  } and leads_to(was.status, @status)
}

fn Offer.can_begin(self) -> Bool {
  if @is_backed_out { return false }
  if @by_signup { return @status is :accepted | :declined }
  @status is :open or @lapsed_at_once()
}

table leads_to(from: Status, to: Status) -> Bool {
  :accepted or :recorded(_) | :recorded(_)            => true
  _                         | :recorded(_)            => false
  :recorded(_)              | _                       => false
  :open                     | _                       => true
  :accepted                 | :declined or :withdrawn => true
  :declined                 | :accepted or :withdrawn => true
  :lapsed                   | :accepted               => true
  _                         | :canceled               => true
  _                         | _                       => false
}

pub data OfferIndexes {
  place: store.Index<(Text, Text)>,      // by posting and station
  duty: store.Index<(Text, Int)>,        // by worker and start
  worker: store.Index<(Text, Int)>,      // the same, whatever came of it
  answered: store.Index<(Text, Int)>,    // the same, if it stands accepted or declined
  backed_out: store.Index<(Text, Int)>,  // by worker and end
  taken_pick: store.Index<Text>,         // by posting
  lapses: store.Due,
}

// An offer's key is its posting and its worker, so nobody has two offers of the same posting.
pub OfferIndexes is store.Indexes<(Text, Text), Offer> {
  fn add_keys(edit self, key: (Text, Text), offer: Offer) {
    (posting, worker) = key
    @worker.add((worker, offer.hours.start))
    if offer.status is :open { @lapses.add(offer.answer_by) }
    if offer.holds_place() { @place.add((posting, offer.station)) }
    if offer.is_answered() { @answered.add((worker, offer.hours.start)) }
    if offer.is_backed_out { @backed_out.add((worker, offer.hours.end)) }
    if offer.is_pick and offer.is_taken() { @taken_pick.add(posting) }
    if offer.duty() is some(duty) { @duty.add((worker, duty.start)) }
  }
}
