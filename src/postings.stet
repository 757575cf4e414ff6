// What's stored about posted overtime.
import server/store
import ./spans { Span, moment_of }
import ./timetable { Crew, Shift }
import ./workers { Station }

pub const max_places = 500
pub type Places = Int where 1 <= it <= max_places

// With 0, only sign-ups can answer.
pub type AnswerMinutes = Int where 0 <= it <= spans.week

// `picks` are workers whom the supervisor wants asked first, whatever their tallies.
pub data Need { station: Station, places: Places, picks: List<Text> = [] }

pub data Posting {
  hours: Span,
  needs: List<Need>,
  crew: Crew?,  // none if it's for the whole plant
  answer_minutes: AnswerMinutes,
  shifts: List<Shift>,  // the regular shifts around its hours, from the timetable
  posted_by: Text,
  is_canceled: Bool = false,
}

pub fn Posting.can_be_offered(self, now: Moment) -> Bool {
  not @is_canceled and now < moment_of(@hours.start)
}

pub data PostingIndexes { start: store.Index<Int> }

pub PostingIndexes is store.Indexes<Text, Posting> {
  fn add_keys(edit self, _id: Text, posting: Posting) { @start.add(posting.hours.start) }
}

// A posting with a vacant place has a time at which the service next looks for someone to fill it.
pub data RetryIndexes { due: store.Due }

pub RetryIndexes is store.Indexes<Text, Moment> {
  fn add_keys(edit self, _posting: Text, at: Moment) { @due.add(at) }
}
