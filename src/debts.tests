import sim
import server/saved_state
import ./crews
import ./ledger
import ./offers { Status }
import ./postings { Need, Posting }
import ./rotation
import ./spans { Span }
import ./state { Person }
import ./workers { Terms }

const now = Moment.epoch()

// Each of three postings picks the second in line and the last, who answer with `near` and `far`.
fn plant(size: Int, near: Status, far: Status) -> State {
  var state = State {}, tx = saved_state.fake_tx("office", now)
  names = List.filled_by(size, number => number.zero_pad(3))
  terms = Terms { stations: ["weld"], cap_minutes: 1200, rest_minutes: 660 }
  for number, name in names {
    state.people.insert(name, Person { name, roles: [] })
    crews.enroll(edit state, tx, name, :day, terms, 1000 * number)
  }

  for day in 1..=3 {
    (id, picks) = ("day {day}", [names[1], names[size - 1]])
    rotation.post(edit state, edit tx, id, Posting {
      hours: Span { start: 1440 * day, end: 1440 * day + 60 },
      needs: [Need { station: "weld", places: 2, picks: copy picks[..] }],
      crew: none,
      answer_minutes: 60,
      shifts: [],
      posted_by: "sam",
    })

    ledger.set_status(edit state, edit tx, id, picks[0], near)
    ledger.set_status(edit state, edit tx, id, picks[1], far)
  }

  state
}

// Reading a row allocates, so this measures the work in a way that doesn't depend on the machine.
test "entries whose picks haven't taken the hours add no work, however many there are" {
  not_taken: List<Status> = [:open, :declined, :lapsed, :withdrawn, :canceled]
  (near, far) = (each(not_taken + [Status.accepted]), each(not_taken))
  costs = [5, 50].map(size => {
    state = plant(size, near, far)
    expect state.skips.size() == 3 * (size - 2)
    sim.bytes_allocated(() => {
      expect page(state, "", 100).items.size == if near is :accepted { 3 } else { 0 }
    })
  })

  expect costs[1] <= 2 * costs[0]
}

test "a cursor that no page gave is the first page's" {
  state = plant(5, :accepted, :accepted)
  expect page(state, each("junk", ".", "a.b", "day 2.", "day 2.x"), 4) == page(state, "", 4)
}
