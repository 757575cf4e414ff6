// What's stored about an offer of one place to one worker.
import server/store
import ./spans { Minute, Span }
import ./workers { Station }

pub type Status = open | accepted | declined | lapsed | withdrawn | canceled

// `hours` are the posting's.
pub data Offer {
  station: Station,
  hours: Span,
  offered_at: Moment,
  answer_by: Moment,
  status: Status = :open,
  stint: Int = 0,  // the worker's when they answered
}

// The hours that count toward the worker's cap and rest. An open offer holds its hours, so that a
// worker can always accept all that they've been offered.
pub fn Offer.duty(self) -> Span? {
  match @status {
    :open | :accepted => @hours
    :declined | :lapsed | :withdrawn | :canceled => none
  }
}

// The minutes that count toward the worker's tally.
pub fn Offer.charge(self) -> Int {
  // Saying no costs just what saying yes does, and brings nobody nearer to their cap.
  claim if @status is :declined { result == @hours.minutes() and @duty() is none }

  match @status {
    :open | :lapsed | :withdrawn | :canceled => 0
    :accepted | :declined => @hours.minutes()
  }
}

pub fn Offer.is_taken(self) -> Bool { @status is :accepted }
pub fn Offer.holds_place(self) -> Bool { @status is :open or @is_taken() }

pub data OfferIndexes {
  place: store.Index<(Text, Text)>,  // by posting and station
  duty: store.Index<(Text, Int)>,    // by worker and start
  worker: store.Index<(Text, Int)>,  // the same, whatever came of it
  lapses: store.Due,
}

// An offer's key is its posting and its worker, so nobody has two offers of the same posting.
pub OfferIndexes is store.Indexes<(Text, Text), Offer> {
  fn add_keys(edit self, key: (Text, Text), offer: Offer) {
    (posting, worker) = key
    @worker.add((worker, offer.hours.start))
    if offer.status is :open { @lapses.add(offer.answer_by) }
    if offer.holds_place() { @place.add((posting, offer.station)) }
    if offer.duty() is some(duty) { @duty.add((worker, duty.start)) }
  }
}
