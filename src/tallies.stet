// Tallies of charged overtime. A worker has one for each stint, which is their time with one crew.
import ./offers { Status }
import ./timetable { Crew }

pub data Tally {
  crew: Crew,
  since: Moment,
  starting_minutes: Int,
  minutes: Int,
  is_carried: Bool = false,  // it took over from the stint before, charges and all
} where starting_minutes >= 0 and minutes >= 0

// A worker's place in line. The lower tally goes first, and then whoever was enrolled first.
pub data Rank { tally: Int, seniority: Int }
pub Rank is Ordered

// An entry in a worker's ledger. A refund has negative minutes.
pub data Charge {
  worker: Text,
  stint: Int,
  posting: Text,
  minutes: Int,
  status: Status,  // what the offer had just become
  at: Moment,
  by: Text,
}

// The average to the nearest minute, with a half rounded up. An empty crew has none.
pub fn average(tallies: [Int]) -> Int? {
  claim (result is none) == tallies.is_empty()
  claim if result is some(mean) {
    -tallies.size < 2 * (mean * tallies.size - tallies.sum()) <= tallies.size
  }

  if tallies.is_empty() { return none }
  (2 * tallies.sum() + tallies.size).floor_div(2 * tallies.size)
}

expect average([60, 61]) == 61
expect average([60, 60, 61]) == 60
