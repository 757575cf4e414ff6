// The stewards' record of each worker whose turn went by.
import ./eligibility { Obstacle }
import ./workers { Station }

pub type Reason = ineligible(Obstacle) | no_answer

pub table Reason.word(self) -> Str {
  :ineligible(obstacle) => obstacle.name
  :no_answer            => "no_answer"
}

// `tally` is the worker's at that time.
pub data Skip { station: Station, reason: Reason, tally: Int, at: Moment }
