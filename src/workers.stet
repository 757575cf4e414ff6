// What's stored about a worker.
import server/store
import ./spans { Minute, Span, day, week }
import ./timetable { Crew }

// A station has one spelling, so that a posting for "Weld" can't miss those who have "weld".
pub type Station = Text
  where 1 <= it.size <= 40 and it.bytes.all(c => c is 'a'..='z' | '0'..='9' | '-'),
    "has to be 1 to 40 lower-case letters, digits or dashes"

pub type CapMinutes = Int where 0 <= it <= week
pub type RestMinutes = Int where 1 <= it <= day

pub data Terms {
  stations: List<Station>,  // those that they're qualified for
  cap_minutes: CapMinutes,
  rest_minutes: RestMinutes,
  leave: List<Span> = [],
}

pub fn Terms.is_on_leave(self, hours: Span) -> Bool { @leave.any(leave => leave.overlaps(hours)) }

pub data PastCrew { crew: Crew, until: Minute }

pub data Worker {
  seniority: Int,  // 0 for the first to be enrolled
  crew: Crew,
  terms: Terms,
  past_crews: List<PastCrew> = [],  // oldest first
  has_left: Bool = false,
}

// Stints are numbered from 0, and each transfer begins a new one.
pub fn Worker.stint(self) -> Int { @past_crews.size }

// Those who have left the plant aren't in any crew.
pub data WorkerIndexes { crew: store.Index<Text> }

pub WorkerIndexes is store.Indexes<Text, Worker> {
  fn add_keys(edit self, _id: Text, worker: Worker) {
    if worker.has_left { return }
    @crew.add(worker.crew.name)
  }
}
