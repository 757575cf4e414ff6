// A slow model of the plant's rules. It's written from SPEC.md and NOTES.md, counts minute by
// minute, keeps its own records, and shares only their types with the service.
import ../eligibility { Obstacle }
import ../offers { Offer, Status, Timesheet }
import ../postings { Posting }
import ../signups { Signup }
import ../skips { Settlement, Skip }
import ../spans { Span }
import ../timetable { Crew, Shift }
import ../workers { Station, Terms }
import ./calendar { Calendar }

pub data Stint { crew: Crew, since: Int, starting: Int, is_carried: Bool = false }

pub data Member {
  stints: List<Stint>,
  terms: Terms,
  has_left: Bool = false,
  signups: List<Signup> = [],
}

pub fn Member.crew(self) -> Crew { @stints[@stints.size - 1].crew }

fn Member.was_in(self, crew: Crew, from: Int, to: Int) -> Bool {
  @stints.last_where(stint => stint.since <= from)?.crew == crew
    or @stints.any(stint => stint.crew == crew and from < stint.since < to)
}

pub data Model {
  calendar: Calendar = Calendar {},
  begun: List<Shift> = [],               // under earlier calendars
  replaced: List<(Calendar, Int)> = [],  // those calendars, and when each gave way
  members: Map<Text, Member> = Map(),    // in the order that they were enrolled
  postings: Map<Text, Posting> = Map(),
  offers: Map<(Text, Text), Offer> = Map(),
  skips: Map<(Text, Text), Skip> = Map(),
}

pub fn Model.offer(self, id: Str, name: Str) -> Offer? { @offers.get((Text(id), Text(name))) }

pub fn Model.has_offer(self, id: Str, name: Str) -> Bool {
  @offer(id, name) is some(offer) and offer.status != :withdrawn
}

// No calendar can undo the shifts that people have already turned up for.
pub fn Model.change_calendar(edit self, next: Calendar, now: Int) {
  for date in now / 1440 - 7..=now / 1440 {
    for crew in Crew.all {
      (start, end) = @calendar.shift(date, crew) else continue
      if start <= now {
        @begun.push_unique(Shift { crew, hours: Span { start, end } })
      }
    }
  }

  @replaced.push((@calendar, now))
  @calendar = next
}

// ## Who is eligible

fn share_a_minute(a: Span, b: Span) -> Bool { max(a.start, b.start) < min(a.end, b.end) }

// Only this many minutes on each side of a posting's start are looked at.
const reach = 8 * 1440

pub fn Model.is_eligible(self, name: Str, id: Str, station: Station) -> Bool {
  @obstacle(name, id, station) is none
}

pub fn Model.obstacle(self, name: Str, id: Str, station: Station) -> Obstacle? {
  posting = @postings[id]
  member = @members[name]
  terms = member.terms
  if member.has_left { return :has_left }
  if posting.crew is some(crew) and crew != member.crew() { return :other_crew }
  if not terms.stations.has(station) { return :unqualified }
  if terms.leave.any(leave => share_a_minute(leave, posting.hours)) { return :on_leave }

  origin = posting.hours.start - reach
  var busy = List.filled(2 * reach, false), overtime = List.filled(2 * reach, 0)
  for date in origin / 1440 + 1..origin / 1440 + 13 {
    for crew in Crew.all {
      (start, end) = @calendar.shift(date, crew) else continue
      if not member.was_in(crew, start, end) { continue }
      for minute in start - origin..end - origin { busy[minute] = true }
    }
  }

  for Shift { crew, hours } in @begun {
    if hours.start < origin or not member.was_in(crew, hours.start, hours.end) { continue }
    for minute in hours.start - origin..min(hours.end - origin, 2 * reach) { busy[minute] = true }
  }

  for (other, worker), offer in @offers {
    if worker != name or other == id { continue }
    hours = match offer.status {
      :open | :accepted => offer.hours
      :recorded(timesheet) => timesheet.worked else continue
      :declined | :lapsed | :withdrawn | :canceled => continue
    }

    for minute in max(hours.start - origin, 0)..min(hours.end - origin, 2 * reach) {
      busy[minute] = true
      overtime[minute] += 1
    }
  }

  (from, to) = (reach, posting.hours.end - origin)
  for minute in from..to {
    if busy[minute] { return :on_duty }
    overtime[minute] += 1
  }

  // The working day runs on in each direction until there's a whole rest.
  rest = Int(terms.rest_minutes)
  var first = from, last = to
  while last - first <= 720 and busy[first - rest..first].find(true) is some(at) {
    first -= rest - at
  }

  while last - first <= 720 and busy[last..last + rest].find(true) is some(at) { last += at + 1 }
  if last - first > 720 { return :rest }

  week = 168 * 60
  var in_week = overtime[from - week..from].sum()
  for start in from - week + 1..to {
    in_week += overtime[start + week - 1] - overtime[start - 1]
    if in_week > terms.cap_minutes { return :cap }
  }

  none
}

// ## Sign-ups

fn minutes_shared(a: Span, b: Span) -> Int { max(0, min(a.end, b.end) - max(a.start, b.start)) }

fn is_inside(hours: Span, entry: Span) -> Bool {
  minutes_shared(hours, entry) == hours.end - hours.start
}

// What a new offer of the posting becomes at once.
pub fn Model.first_status(self, name: Str, id: Str) -> Status {
  hours = @postings[id].hours
  for entry in @members[name].signups {
    if entry.answer == :no and share_a_minute(hours, entry.hours) { return :declined }
    :yes(limit) = entry.answer else continue
    if not is_inside(hours, entry.hours) or @has_backed_out(name, hours) { continue }

    var total = hours.end - hours.start
    for (other, worker), offer in @offers {
      if other != id
          and worker == name
          and offer.status is :accepted | :recorded(_)
          and is_inside(offer.hours, entry.hours) {
        total += offer.hours.end - offer.hours.start
      }
    }

    if limit is not some(most) or total <= most { return :accepted }
  }

  if @postings[id].answer_minutes == 0 { :lapsed } else { :open }
}

fn Model.has_backed_out(self, name: Str, hours: Span) -> Bool {
  @offers.any(
    (key, offer) => key.1 == name and offer.is_backed_out and share_a_minute(offer.hours, hours)
  )
}

// Their no would charge them for a minute that they've declined already.
pub fn Model.is_spared(self, name: Str, id: Str) -> Bool {
  @first_status(name, id) == :declined and @offers.any((key, offer) => {
    key.1 == name and offer.status == :declined and share_a_minute(offer.hours, @postings[id].hours)
  })
}

pub fn Model.can_be_asked(self, name: Str, id: Str, station: Station) -> Bool {
  @is_eligible(name, id, station) and not @is_spared(name, id)
}

pub fn Model.takes_a_place(self, name: Str, id: Str) -> Bool {
  @first_status(name, id) is :open | :accepted
}

// ## Tallies and turns

fn cost(offer: Offer) -> Int {
  posted = offer.hours.end - offer.hours.start
  match offer.status {
    :accepted | :declined => posted
    :open | :lapsed | :withdrawn | :canceled => 0
    :recorded(timesheet) => {
      worked = if timesheet.worked is some(hours) { hours.end - hours.start } else { 0 }
      if timesheet.is_excused or worked > posted { worked } else { posted }
    }
  }
}

// Stints that were joined by carrying a tally count as one. The last has the total, and the others
// stay as they were left.
pub fn Model.tally_of(self, name: Str, stint: Int) -> Int {
  stints = @members[name].stints
  if stints.get(stint + 1) is some(next) and next.is_carried { return next.starting }

  var first = stint
  while stints[first].is_carried { first -= 1 }
  var tally = stints[first].starting
  for (_, worker), offer in @offers {
    if worker == name and first <= offer.stint <= stint { tally += cost(offer) }
  }

  tally
}

pub fn Model.tally(self, name: Str) -> Int { @tally_of(name, @members[name].stints.size - 1) }

pub fn Model.average(self, crew: Crew) -> Int? {
  tallies = @line().filter(name => @members[name].crew() == crew).map(name => @tally(name))
  if tallies.is_empty() { none } else { (F64(tallies.sum()) / F64(tallies.size)).round().to_int() }
}

// The sort is stable, so equal tallies stay in the order of enrollment.
pub fn Model.line(self) -> List<Text> {
  @members.keys().filter(name => not @members[name].has_left).sorted_by(name => @tally(name))
}

pub fn Model.holders(self, id: Str, station: Station) -> List<Text> {
  @members.keys().filter(name => {
    @offer(id, name) is some(offer)
      and offer.station == station
      and offer.status is :open | :accepted
  })
}

fn Model.has_vacancy(self, id: Str, station: Station) -> Bool {
  places =
    @postings[id].needs.sum(need => if need.station == station { Int(need.places) } else { 0 })
  @holders(id, station).size < places
}

// Tries every way of giving each worker one of their choices, with no place used twice.
pub fn can_all_sit(choices: [List<Station>], places: [Station]) -> Bool {
  first = choices.first() else return true
  for at, place in places {
    if first.has(place) and can_all_sit(choices[1..], places[..at] + places[at + 1..]) {
      return true
    }
  }

  false
}

// ## What becomes of an offer
// Those that return a Bool return false, and change nothing, if the service has to refuse.

pub fn Model.set_status(edit self, id: Str, name: Str, status: Status) {
  edit offer = @offers.get((Text(id), Text(name))) else panic("that's an offer")
  if offer.status is :open | :lapsed { offer.stint = @members[name].stints.size - 1 }
  offer.is_backed_out = (offer.status, status) is (:accepted, :declined)
  offer.status = status
}

pub fn Model.answer(edit self, id: Str, name: Str, answer: Status, now: Moment) -> Bool {
  offer = @offer(id, name) else return false
  var station = offer.station
  is_allowed = match offer.status {
    :open => now < offer.answer_by
    :accepted => answer == :declined and now < calendar.moment(offer.hours.start)
    :declined | :lapsed => {
      var choices: List<Station> = [offer.station]
      if not offer.is_pick { choices += @postings[id].needs.map(need => need.station) }
      station = choices.first_where(it => @has_vacancy(id, it) and @is_eligible(name, id, it))
        else return false
      answer == :accepted and now < calendar.moment(offer.hours.start)
    }
    else => false
  }

  if not is_allowed { return false }
  @set_status(id, name, answer)
  @offers[(Text(id), Text(name))].station = station
  true
}

pub fn Model.cancel(edit self, id: Str, now: Int) -> Bool {
  edit posting = @postings.get(id) else return false
  if posting.is_canceled or posting.hours.start <= now { return false }
  posting.is_canceled = true
  for (other, name) in @offers.keys() {
    if other == id { @set_status(id, name, :canceled) }
  }

  true
}

pub fn Model.record(edit self, id: Str, name: Str, timesheet: Timesheet, now: Int) -> Bool {
  offer = @offer(id, name) else return false
  if offer.status is not (:accepted | :recorded(_)) or now < offer.hours.start { return false }
  if timesheet.worked is some(worked) {
    if now < worked.end or not share_a_minute(worked, offer.hours) { return false }
    for (other, worker), earlier in @offers {
      :recorded(Timesheet { worked: some(hours), .. }) = earlier.status else continue
      if other != id and worker == name and share_a_minute(hours, worked) { return false }
    }

    duties = @other_duties(id, name)
    for minute in worked.start..worked.end {
      if offer.hours.start <= minute < offer.hours.end { continue }
      if duties.any(duty => duty.start <= minute < duty.end) { return false }
    }
  }

  @set_status(id, name, :recorded(timesheet))
  @withdraw_unworkable(name, now)
  true
}

// The worker's other accepted hours, and their regular shifts around a posting. A calendar has no
// say in shifts that begin after it's replaced. One that came in once the posting had begun has
// none in those that were already over.
fn Model.other_duties(self, id: Str, name: Str) -> List<Span> {
  var duties = List<Span>(), since = 0
  for (other, worker), offer in @offers {
    if other != id and worker == name and offer.status == :accepted { duties.push(offer.hours) }
  }

  posted = @postings[id].hours.start
  for (calendar, until) in @replaced + [(@calendar, Int.max_value())] {
    for date in posted / 1440 - 4..=posted / 1440 + 2 {
      for crew in Crew.all {
        (start, end) = calendar.shift(date, crew) else continue
        if start <= until and since < max(posted, end) and @members[name].was_in(crew, start, end) {
          duties.push(Span { start, end })
        }
      }
    }

    since = until
  }

  duties
}

// Leave takes back each decline that it shares a minute with, however long ago that was.
pub fn Model.set_terms(edit self, name: Str, terms: Terms, now: Int) {
  @members[name].terms = terms
  for (id, worker), offer in copy @offers {
    if worker != name or offer.status != :declined { continue }
    if terms.leave.any(leave => share_a_minute(leave, offer.hours)) {
      @set_status(id, name, :withdrawn)
    }
  }

  @withdraw_unworkable(name, now)
}

// Takes back all of a worker's hours to come, and returns those that fit: accepted before offered,
// and earlier before later.
pub fn Model.withdraw_unworkable(edit self, name: Str, now: Int) {
  var to_come = List<(Text, Offer)>()
  for (id, worker), offer in @offers {
    if worker == name and offer.status is :open | :accepted and now < offer.hours.start {
      to_come.push((id, offer))
    }
  }

  to_come.sort_by(((_, offer)) => (offer.status == :open, offer.hours.start))
  for (id, _) in to_come { @set_status(id, name, :withdrawn) }
  for (id, offer) in to_come {
    if @is_eligible(name, id, offer.station) { @offers[(id, Text(name))] = offer }
  }
}

// ## The hours owed

pub fn Model.minutes_owed(self, id: Text, name: Text) -> Int {
  skip = @skips.get((id, name)) else return 0
  :out_of_turn(picks) = skip.reason else return 0
  had_no_time = @postings[id].answer_minutes == 0 and @offer(id, name)?.status == some(:lapsed)
  if @has_offer(id, name) and not had_no_time { return 0 }

  is_owed = skip.settlement is none and picks.any(pick => {
    @offer(id, pick) is some(Offer { is_pick: true, status: :accepted | :recorded(_), .. })
  })

  if is_owed { @postings[id].hours.end - @postings[id].hours.start } else { 0 }
}

pub fn Model.settle(edit self, id: Text, name: Text, settlement: Settlement) -> Bool {
  if @minutes_owed(id, name) == 0 { return false }
  @skips[(id, name)].settlement = settlement
  true
}
