// What's stored about the answers that a worker gives in advance.
import ./spans { Span }

pub type UpToMinutes = Int where 1 <= it

// A yes may limit how many minutes it takes on.
pub type Answer = yes(UpToMinutes?) | no

pub data Signup { hours: Span, answer: Answer }

// A worker's sign-ups, with the earliest first.
pub data Sheet { signups: List<Signup> }
