// Random values for the model's tests.
import random { Rng }
import ../postings { AnswerMinutes }
import ../signups { Answer, Signup, UpToMinutes }
import ../spans { Span }
import ../timetable { Crew }
import ../workers { CapMinutes, RestMinutes, Station, Terms }
import ./calendar { Calendar }
import ./rules { Model }

pub const stations: List<Station> = ["weld", "paint"]

pub fn one_of<T: Copy + Owned>(edit rng: Rng, choices: [T]) -> T {
  choices[rng.below(choices.size)]
}

pub fn span(start: Int, end: Int) -> Span { Span { start, end } }

// Most are whole hours, so that limits are often met exactly. Some miss that by a minute.
pub fn about(edit rng: Rng, hours: Int) -> Int {
  60 * hours + one_of(edit rng, [0, 0, 0, 0, 0, 0, -1, 1, 23, 30])
}

// A time that's about this many hours after the next whole hour.
pub fn hours_on(edit rng: Rng, now: Int, hours: Int) -> Int {
  now.round_up(60) + about(edit rng, hours)
}

pub fn any_terms(edit rng: Rng) -> Terms {
  Terms {
    stations: if rng.below(2) == 0 { stations } else { [one_of(edit rng, stations)] },
    cap_minutes: CapMinutes(about(edit rng, 4 + rng.below(14))),
    rest_minutes: if rng.below(12) == 0 {
      1440
    } else {
      RestMinutes(about(edit rng, 8 + rng.below(6)))
    },
  }
}

pub fn any_answer(edit rng: Rng) -> Answer {
  match rng.below(4) {
    0 => :yes(none)
    1 => :yes(UpToMinutes(about(edit rng, 1 + rng.below(8))))
    else => :no
  }
}

// Entries of a few hours or a few days, which often touch.
pub fn any_signups(edit rng: Rng, now: Int) -> List<Signup> {
  var signups = List<Signup>(), end = hours_on(edit rng, now, -24)
  for _ in 0..rng.below(9) {
    start = end + one_of(edit rng, [0, 0, 60, 600])
    end = start.round_up(60) + about(edit rng, 1 + rng.below(one_of(edit rng, [6, 100])))
    signups.push(Signup { hours: span(start, end), answer: any_answer(edit rng) })
  }

  signups
}

// From 01:30 or 02:30, a change of shift falls in the hour that the clocks repeat or skip.
pub fn any_calendar(edit rng: Rng, today: Int) -> Calendar {
  Calendar {
    starts: one_of(edit rng, [360, 360, 360, 420, 0, 90, 150, 1439]),
    work_days: 4 + rng.below(4),
    holidays: List.filled_by(rng.below(3), _ => today + rng.below(5)),
  }
}

// Most postings are for the whole plant.
pub fn any_crew(edit rng: Rng) -> Crew? {
  if rng.below(5) == 0 { some(one_of(edit rng, Crew.all)) } else { none }
}

// Short notice is only given once someone has signed up.
pub fn any_answer_minutes(edit rng: Rng, model: Model) -> AnswerMinutes {
  has_sheets = model.members.any((_, member) => not member.signups.is_empty())
  if has_sheets and rng.below(3) == 0 { 0 } else { 600 }
}
