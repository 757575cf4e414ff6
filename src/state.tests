// These break each of `State.rules` on purpose. The routes never do, so nothing else would notice
// if a rule were weakened.
import ./crews
import ./ledger
import ./offers { Status, Timesheet }
import ./retries
import ./rotation
import ./signups { Answer, Signup }
import ./skips { Settlement }
import ./stewards_list
import ./workers { CapMinutes, Terms }

const now = Moment.epoch()

// Ann has an open offer of the only place in posting "p". Bo is eligible, and Cy has no room.
fn plant() -> State {
  var state = State {}
  for (name, cap_minutes) in [("cy", 0), ("ann", 600), ("bo", 600)] {
    state.people.insert(name, Person { name, roles: [] })
    terms = Terms { stations: ["weld"], cap_minutes: CapMinutes(cap_minutes), rest_minutes: 660 }
    crews.enroll(edit state, saved_state.fake_tx("office", now), name, :day, terms, 0)
  }

  posting = Posting {
    hours: Span { start: 600, end: 840 },
    needs: [Need { station: "weld", places: 1 }],
    crew: none,
    answer_minutes: 60,
    shifts: [],
    posted_by: "sam",
  }

  var tx = saved_state.fake_tx("sam", now)
  rotation.post(edit state, edit tx, "p", posting)
  state
}

// The name of the rule that `user` breaks by this edit, or "" if it's allowed.
fn broken_by(
  user: Str,
  change: fn(edit State, edit Tx),
  from: State? = none,
  at: Moment = now,
) -> Text {
  before = from else plant()
  var after = copy before
  var tx = saved_state.fake_tx(user, at, role: if user == "office" { office_role } else { 0 })
  change(edit after, edit tx)
  saved_state.run_rules(before, after, edit tx)
  tx.broken_rule.map(rule => "{rule}") else ""
}

fn decline(edit state: State, edit tx: Tx) {
  ledger.set_status(edit state, edit tx, "p", "ann", :declined)
  retries.try_soon(edit state, tx.now, "p")
}

fn lower_cap(edit state: State, edit _tx: Tx) {
  _ = state.workers.update("ann", ann => { ann.terms.cap_minutes = 239 })
}

fn accepted() -> State {
  var state = plant(), tx = saved_state.fake_tx("ann", now)
  ledger.set_status(edit state, edit tx, "p", "ann", :accepted)
  state
}

test "only the office sets roles and terms" {
  for user in ["office", "bo"] {
    promoted = broken_by(user, (state, _) => state.people.put("bo", Person {
      name: "bo",
      roles: [:steward],
    }))

    raised = broken_by(user, (state, _) => {
      _ = state.workers.update("bo", bo => { bo.terms.cap_minutes = 900 })
    })

    expect promoted == raised and (raised == "") == (user == "office")
  }
}

fn sign_up(edit state: State, name: Str, answer: Answer, start: Int = 600, end: Int = 840) {
  state.sheets.put(name, Sheet { signups: [Signup { hours: Span { start, end }, answer }] })
}

test "only the worker changes their sign-ups" {
  user = each("ann", "bo", "office", "")
  var signed = plant()
  sign_up(edit signed, "ann", :no)
  for broken in [
    broken_by(user, (state, _) => sign_up(edit state, "ann", :no)),
    broken_by(user, (state, _) => sign_up(edit state, "ann", :yes(none)), copy signed),
    broken_by(user, (state, _) => state.sheets.remove("ann"), signed),
  ] {
    expect if user == "ann" { broken == "" } else { broken.contains("their sign-ups") }
  }
}

test "no duty is over a day long" {
  for minutes in [1440, 1441] {
    timesheet = Timesheet { worked: Span { start: 600, end: 600 + minutes }, is_excused: false }
    broken = broken_by("sam", from: accepted(), at: now + 48h, change: (state, tx) => {
      ledger.set_status(edit state, edit tx, "p", "ann", :recorded(timesheet))
    })

    expect if minutes == 1440 { broken == "" } else { broken.contains("over a day") }
  }
}

test "no offer is over a day long, even if it holds no hours" {
  expect broken_by("sam", from: declined(), change: (state, _) => {
    _ = state.offers.update(("p", "ann"), offer => { offer.hours.end = 600 + 1441 })
  }).contains("over a day")
}

test "an offer has to be workable, now and after a change of terms" {
  expect broken_by("sam", (state, _) => state.offers.put(("p", "cy"), state.offer(("p", "ann"))))
    .contains("may not work")
  expect broken_by("office", lower_cap).contains("can't be worked")
}

test "a place is never promised to two people" {
  expect broken_by("sam", (state, _) => state.offers.put(("p", "bo"), state.offer(("p", "ann"))))
    .contains("two people")
}

test "a charge needs the worker's own answer, in time, to an offer that they could accept" {
  expect broken_by("ann", decline) == ""
  expect broken_by("sam", decline).contains("only the worker")
  expect broken_by("ann", decline, at: now + 1h).contains("couldn't accept")

  var ineligible = plant(), tx = saved_state.fake_tx("office", now)
  lower_cap(edit ineligible, edit tx)
  expect broken_by("ann", decline, from: ineligible).contains("couldn't accept")
}

// Posts the hours of "p" again, later by `delay`, and answers them for Ann as if by her sign-up.
fn answer_for_ann(edit state: State, edit tx: Tx, status: Status, delay: Int = 1440) {
  hours = Span { start: 600 + delay, end: 840 + delay }
  state.postings.insert("q", Posting { ..state.posting("p"), hours })
  state.offers.insert(("q", "ann"), Offer {
    ..state.offer(("p", "ann")),
    hours,
    status,
    by_signup: true,
    is_backed_out: false,
  })

  ledger.charge_new_offers(edit state, edit tx, "q", ["ann"])
  for name in ["cy", "bo"] {
    stewards_list.record(edit state, tx.now, "q", name, "weld", :ineligible(:cap))
  }

  retries.try_soon(edit state, tx.now, "q")
}

fn broken_by_signup(from: State, status: Status, delay: Int = 1440, user: Str = "sam") -> Text {
  broken_by(
    user,
    (state, tx) => answer_for_ann(edit state, edit tx, status, delay),
    copy from,
    now + 1s,
  )
}

test "only a yes around all of the hours accepts, and only as the offer is made" {
  (start, end, user) = (each(2040, 2041), each(2279, 2280), each("sam", "ann"))
  var from = plant()
  expect broken_by_signup(from, :accepted, user: user).contains("only the worker")
  sign_up(edit from, "ann", :no, start, end)
  expect broken_by_signup(from, :accepted, user: user).contains("only the worker")

  sign_up(edit from, "ann", :yes(none), start, end)
  broken = broken_by_signup(from, :accepted, user: user)
  expect if end - start == 240 { broken == "" } else { broken.contains("only the worker") }

  sign_up(edit from, "ann", :yes(none))
  expect broken_by("sam", from: from, change: (state, tx) => {
    ledger.set_status(edit state, edit tx, "p", "ann", :accepted)
    _ = state.offers.update(("p", "ann"), offer => { offer.by_signup = true })
  }).contains("only the worker")
}

test "only a no that overlaps the hours declines" {
  start = each(2279, 2280)
  var from = plant()
  sign_up(edit from, "ann", :yes(none), 0, 3000)
  expect broken_by_signup(from, :declined).contains("only the worker")

  sign_up(edit from, "ann", :no, start, 3000)
  broken = broken_by_signup(from, :declined)
  expect if start == 2279 { broken == "" } else { broken.contains("only the worker") }
}

test "a sign-up never charges twice for declining a minute" {
  delay = each(-240, -239, 239, 240)
  var from = declined()
  sign_up(edit from, "ann", :no, 0, 3000)
  broken = broken_by_signup(from, :declined, delay)
  expect if delay.abs() == 240 { broken == "" } else { broken.contains("charges twice") }
}

test "a sign-up never accepts past its limit" {
  limit = each(479, 480)
  var from = accepted()
  sign_up(edit from, "ann", :yes(limit), 0, 3000)
  broken = broken_by_signup(from, :accepted)
  expect if limit == 480 { broken == "" } else { broken.contains("past its limit") }
}

test "a sign-up never accepts a minute that was backed out of" {
  (delay, has_backed_out) = (each(-240, -239, 239, 240), each(false, true))
  var from = if has_backed_out { accepted() } else { plant() }
  var tx = saved_state.fake_tx("ann", now)
  decline(edit from, edit tx)
  sign_up(edit from, "ann", :yes(none), 0, 3000)
  broken = broken_by_signup(from, :accepted, delay)
  expect if has_backed_out and delay.abs() < 240 {
    broken.contains("backed out of")
  } else {
    broken == ""
  }
}

test "backing out is recorded, and no other decline passes for it" {
  expect broken_by("ann", from: each(plant(), accepted()), change: (state, tx) => {
    decline(edit state, edit tx)
    _ = state.offers.update(("p", "ann"), offer => {
      offer.is_backed_out = not offer.is_backed_out
    })
  }).contains("keeps its terms")
}

test "a sign-up only answers hours that could be worked, and haven't begun" {
  var from = accepted()
  sign_up(edit from, "ann", :yes(none), 0, 3000)
  expect broken_by_signup(from, :accepted, delay: 239).contains("may not work")
  expect broken_by(
    "sam",
    (state, tx) => answer_for_ann(edit state, edit tx, :accepted),
    from,
    now + 2040m,
  ).contains("couldn't accept")
}

test "an offer that a sign-up answers still has to list those whom it passes over" {
  var from = plant()
  sign_up(edit from, "ann", :yes(none), 0, 3000)
  expect broken_by("sam", from: from, change: (state, tx) => {
    answer_for_ann(edit state, edit tx, :accepted)
    state.skips.remove(("q", "cy"))
  }).contains("passed over")
}

fn declined() -> State {
  var state = plant(), tx = saved_state.fake_tx("ann", now)
  decline(edit state, edit tx)
  state
}

fn lapsed() -> State {
  var state = plant(), tx = saved_state.fake_tx("", now)
  ledger.set_status(edit state, edit tx, "p", "ann", :lapsed)
  stewards_list.record(edit state, now, "p", "ann", "weld", :no_answer)
  state
}

fn accept(edit state: State, edit tx: Tx) {
  ledger.set_status(edit state, edit tx, "p", "ann", :accepted)
}

test "a place is only taken late by its worker, while it's vacant and can still be worked" {
  // A lapsed offer is charged too, so an earlier rule stops it.
  (from, rule) = each((declined(), "taken late"), (lapsed(), "couldn't accept"))
  expect broken_by("ann", accept, copy from, now + 599m) == ""
  expect broken_by("sam", accept, copy from, now + 599m).contains("only the worker")
  expect broken_by("ann", accept, copy from, now + 600m).contains(rule)

  var ineligible = copy from, filled = copy from, tx = saved_state.fake_tx("", now + 1s)
  lower_cap(edit ineligible, edit tx)
  expect broken_by("ann", accept, ineligible, now + 1m).contains(rule)
  rotation.fill(edit filled, edit tx, "p")
  expect broken_by("ann", accept, filled, now + 1m).contains("two people")
}

// Adds a paint place to "p", and gives Ann these stations.
fn with_paint(take from: State, stations: List<Station>) -> State {
  _ = from.postings.update("p", p => p.needs.push(Need { station: "paint", places: 1 }))
  _ = from.workers.update("ann", ann => { ann.terms.stations = stations })
  from
}

fn accept_paint(edit state: State, edit tx: Tx) {
  _ = state.offers.update(("p", "ann"), offer => { offer.station = "paint" })
  accept(edit state, edit tx)
}

test "only a late taker who isn't a pick changes station, to a vacant one that they can work" {
  (from, rule) = each((declined(), "taken late"), (lapsed(), "couldn't accept"))
  var painter = with_paint(copy from, ["paint"])
  expect broken_by("ann", accept_paint, copy painter, now + 1m) == ""
  expect broken_by("ann", accept_paint, with_paint(from, ["weld"]), now + 1m).contains(rule)
  expect broken_by("ann", accept_paint, with_paint(plant(), ["weld", "paint"]))
    .contains("keeps its terms")

  var picked = copy painter
  _ = picked.offers.update(("p", "ann"), offer => { offer.is_pick = true })
  expect broken_by("ann", accept_paint, picked, now + 1m).contains("keeps its terms")

  painter.offers.put(("p", "bo"), Offer { ..plant().offer(("p", "ann")), station: "paint" })
  expect broken_by("ann", accept_paint, painter, now + 1m).contains("two people")
}

fn give_leave(edit state: State, start: Int) {
  _ = state.workers.update("ann", ann => ann.terms.leave.push(Span { start, end: 900 }))
}

test "a decline never overlaps leave, whichever came first" {
  start = each(839, 840)
  var on_leave = accepted()
  give_leave(edit on_leave, start)
  for broken in [
    broken_by("office", (state, _) => give_leave(edit state, start), declined()),
    broken_by("ann", decline, on_leave),
  ] {
    expect if start == 840 { broken == "" } else { broken.contains("in their leave") }
  }
}

test "a decline is only withdrawn for leave that overlaps it" {
  start = each(839, 840)
  broken = broken_by("office", from: declined(), at: now + 1s, change: (state, tx) => {
    give_leave(edit state, start)
    ledger.set_status(edit state, edit tx, "p", "ann", :withdrawn)
  })

  expect if start == 839 { broken == "" } else { broken.contains("only withdrawn for leave") }
}

test "a decline that an earlier release left in someone's leave waits for that to be sent again" {
  var state = declined(), tx = saved_state.fake_tx("office", now + 1s, role: office_role)
  give_leave(edit state, 600)
  before = copy state
  is_leave_sent = each(false, true)
  terms = Terms { ..state.worker("ann").terms, cap_minutes: 0 }
  crews.set_terms(edit state, edit tx, "ann", terms, is_leave_sent)
  saved_state.run_rules(before, state, edit tx)
  expect tx.broken_rule is none and state.rank("ann").tally == if is_leave_sent { 0 } else { 240 }
}

test "tallies, charges and offers have to agree, and the past is fixed" {
  expect broken_by("office", (state, _) => {
    _ = state.tallies.update(("ann", 0), tally => { tally.minutes += 1 })
  }).contains("plus its charges")

  expect broken_by("office", (state, _) => {
    state.tallies.put(("ann", 0), Tally {
      ..state.tally("ann", 0),
      starting_minutes: 1,
      minutes: 1,
    })
  }).contains("never changes")

  expect broken_by("ann", (state, _) => {
    _ = state.offers.update(("p", "ann"), offer => { offer.status = :declined })
  }).contains("what it costs")

  var charged = plant(), tx = saved_state.fake_tx("ann", now)
  decline(edit charged, edit tx)
  expect broken_by("office", from: charged, change: (state, _) => {
    for key in state.charges.all().keys() {
      _ = state.charges.update(key, charge => { charge.by = "bo" })
    }
  }).contains("never changes")
}

test "a tally is carried whole, and nothing is refunded to the one that it leaves" {
  expect broken_by("office", from: declined(), change: (state, _) => {
    state.tallies.insert(("ann", 1), Tally { ..state.tally("bo", 0), is_carried: true })
  }).contains("carried tally")

  var carried = declined(), moving = saved_state.fake_tx("office", now)
  crews.transfer(edit carried, edit moving, "ann", :night) catch _ { panic("that crew is empty") }
  expect broken_by("office", from: copy carried, change: (state, _) => {
    _ = state.tallies.update(("ann", 1), tally => { tally.is_carried = false })
  }).contains("never changes")

  expect broken_by("office", from: carried, change: (state, _) => {
    charge = state.charges.all().values()[0]
    state.charges.insert(("ann", "refund"), Charge { ..charge, minutes: -240 })
    _ = state.tallies.update(("ann", 0), tally => { tally.minutes = 0 })
  }).contains("carried tally")
}

test "nobody is taken off the stewards' list" {
  expect broken_by("sam", (state, _) => state.skips.remove(("p", "cy"))).contains("stewards' list")
}

fn broken_by_posting(from: State, change: fn(edit Posting)) -> Text {
  broken_by("sam", (state, _) => { _ = state.postings.update("p", change) }, copy from)
}

fn with_shift(from: State, start: Int) -> Text {
  broken_by_posting(from, p => p.shifts.push(Shift {
    crew: :day,
    hours: Span { start, end: start + 480 },
  }))
}

test "a posting can't change under its open or accepted offers" {
  from = each(plant(), accepted())
  expect with_shift(from, 840) == ""
  expect with_shift(from, 839).contains("can't be worked")
  expect with_shift(from, 841).contains("can't be worked")
  expect broken_by_posting(from, p => { p.crew = :night }).contains("can't be worked")
  expect broken_by_posting(from, p => { p.needs[0].station = "paint" }).contains("two people")
  expect broken_by_posting(from, p => { p.hours.end -= 1 }).contains("posting's hours")
  expect broken_by_posting(from, p => { p.is_canceled = true }).contains("canceled with it")
  expect broken_by("sam", (state, _) => state.postings.remove("p"), from)
    .contains("posting's hours")
}

test "an offer can't be moved or canceled apart from its posting" {
  expect broken_by("sam", from: accepted(), change: (state, _) => {
    _ = state.offers.update(("p", "ann"), offer => { offer.hours = Span { start: 601, end: 841 } })
  }).contains("posting's hours")

  expect broken_by(
    "sam",
    (state, tx) => ledger.set_status(edit state, edit tx, "p", "ann", :canceled),
  ).contains("canceled with it")
}

test "an offer only takes certain steps, and only accepted hours get a timesheet" {
  recorded = Status.recorded(Timesheet { worked: none, is_excused: true })
  statuses = [Status.open, :accepted, :declined, :lapsed, :withdrawn, recorded]
  var allowed = List<Text>()
  for first in statuses {
    var from = plant(), setting_up = saved_state.fake_tx("ann", now)
    ledger.set_status(edit from, edit setting_up, "p", "ann", first)
    for second in statuses {
      user = if second == recorded { "sam" } else { "ann" }
      broken = broken_by(user, from: copy from, at: now + 1s, change: (state, tx) => {
        ledger.set_status(edit state, edit tx, "p", "ann", second)
        stewards_list.record(edit state, tx.now, "p", "ann", "weld", :no_answer)
        retries.try_soon(edit state, tx.now, "p")
      })

      if first != second and broken == "" { allowed.push("{first.word()} {second.word()}") }
    }
  }

  expect allowed == [
    "open accepted", "open declined", "open lapsed", "open withdrawn", "accepted declined",
    "accepted withdrawn", "accepted recorded", "declined accepted", "lapsed accepted",
    "withdrawn open",
  ]
}

test "an offer begins open, keeps its terms and is never removed" {
  expect broken_by("sam", (state, _) => {
    state.offers.put(("p", "bo"), Offer { ..state.offer(("p", "ann")), status: :lapsed })
  }).contains("begins open")

  expect broken_by("sam", from: accepted(), change: (state, _) => {
    _ = state.offers.update(("p", "ann"), offer => { offer.is_pick = true })
  }).contains("keeps its terms")

  expect broken_by("sam", (state, _) => state.offers.remove(("p", "ann")))
    .contains("only allowed steps")
}

test "an offer only lapses as it's made if there was no time to answer" {
  time_to_answer = each(0s, 1ms)
  broken = broken_by("sam", (state, _) => {
    offer = Offer { ..state.offer(("p", "ann")), status: :lapsed, answer_by: now + time_to_answer }
    state.offers.put(("p", "bo"), offer)
    stewards_list.record(edit state, now, "p", "bo", "weld", :no_answer)
  })

  expect if time_to_answer == 0s { broken == "" } else { broken.contains("begins open") }
}

fn settle(edit state: State, edit tx: Tx) {
  _ = state.skips.update(("p", "cy"), skip => {
    skip.settlement = Settlement { note: "paid", by: tx.user_id, at: tx.now }
  })
}

test "a skip only changes when a steward settles it, and that's once" {
  var from = plant(), tx = saved_state.fake_tx("stu", now)
  from.people.insert("stu", Person { name: "stu", roles: [:steward] })
  expect broken_by("stu", settle, copy from) == ""
  expect broken_by("bo", settle, copy from).contains("steward settles")
  expect broken_by("stu", from: copy from, change: (state, _) => {
    _ = state.skips.update(("p", "cy"), skip => { skip.reason = :no_answer })
  }).contains("steward settles")

  settle(edit from, edit tx)
  expect broken_by("stu", settle, from, now + 1s).contains("steward settles")
}

test "nobody records or corrects their own timesheet" {
  var from = accepted()
  for is_excused in [false, true] {
    status = Status.recorded(Timesheet { worked: none, is_excused })
    for user in ["ann", "sam"] {
      broken = broken_by(user, from: copy from, at: now + 24h, change: (state, tx) => {
        ledger.set_status(edit state, edit tx, "p", "ann", status)
      })

      expect if user == "sam" { broken == "" } else { broken.contains("their own timesheet") }
    }

    var recording = saved_state.fake_tx("sam", now + 23h)
    ledger.set_status(edit from, edit recording, "p", "ann", status)
  }
}

test "nobody settles their own debt" {
  var from = plant()
  for name in ["bo", "cy"] { from.people.put(name, Person { name, roles: [:steward] }) }
  expect broken_by("bo", settle, copy from) == ""
  expect broken_by("cy", settle, from).contains("their own debt")
}

test "whoever is passed over, or doesn't answer, has to be listed" {
  listed = ["cy", "ann"].filter(_ => each(false, true))
  broken = broken_by("sam", (state, _) => {
    state.postings.insert("q", state.posting("p"))
    state.offers.insert(("q", "bo"), state.offer(("p", "ann")))
    for name in listed {
      stewards_list.record(edit state, now, "q", name, "weld", :ineligible(:cap))
    }
  })

  expect if listed.size == 2 { broken == "" } else { broken.contains("passed over") }
  expect broken_by("", (state, tx) => ledger.set_status(edit state, edit tx, "p", "ann", :lapsed))
    .contains("passed over")
}

test "a vacant place is tried again until its hours begin" {
  expect broken_by(
    "",
    (state, tx) => ledger.set_status(edit state, edit tx, "p", "ann", :withdrawn),
  ).contains("tried again")
  expect broken_by("sam", (state, _) => state.postings.insert("q", state.posting("p")))
    .contains("tried again")

  var vacant = plant(), answering = saved_state.fake_tx("ann", now)
  decline(edit vacant, edit answering)
  expect broken_by("", (state, _) => state.retries.remove("p"), copy vacant, now + 599m)
    .contains("tried again")
  expect broken_by("", (state, _) => state.retries.remove("p"), vacant, now + 600m) == ""
}
