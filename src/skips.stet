// The stewards' record of each worker whose turn went by.
import sha256
import server/store
import ./eligibility { Obstacle }
import ./workers { Station }

// `out_of_turn` has the workers behind them in the line whom the supervisor picked.
pub type Reason = ineligible(Obstacle) | no_answer | out_of_turn(List<Text>) | said_no

pub table Reason.word(self) -> Str {
  :ineligible(obstacle) => obstacle.name
  :no_answer            => "no_answer"
  :out_of_turn(_)       => "out_of_turn"
  :said_no              => "said_no"
}

pub data Settlement { note: Text, by: Text, at: Moment }

// `tally` is the worker's at that time.
pub data Skip {
  station: Station,
  reason: Reason,
  tally: Int,
  at: Moment,
  settlement: Settlement? = none,
}

// The skips for which hours may be owed, by posting and a hash of the picks that they name. One
// that never comes to be owed stays here.
pub data SkipIndexes { unsettled: store.Index<(Text, [u8; 32])> }

pub SkipIndexes is store.Indexes<(Text, Text), Skip> {
  fn add_keys(edit self, key: (Text, Text), skip: Skip) {
    if skip.reason is :out_of_turn(picks) and skip.settlement is none {
      @unsettled.add((key.0, sha256.sha256(picks.join(" "))))
    }
  }
}
