// A slow model of the plant's rules. It's written from SPEC.md and NOTES.md, counts hour by hour,
// and shares no code with the service.
import time
import ../offers { Offer }
import ../spans { Span }
import ../state { State }
import ../timetable { Crew }
import ../workers { Station }

// Hour 0 is the start of a Monday in UTC, and everything happens on the hour.
const monday = 29_000 * 24 + 5 * 24
pub const horizon = 24 * 42

pub fn span(from: Int, to: Int) -> Span {
  Span { start: (monday + from) * 60, end: (monday + to) * 60 }
}

pub fn hour_of(minute: Int) -> Int { minute / 60 - monday }
pub fn moment(hour: Int) -> Moment { Moment.from_seconds((monday + hour) * 3600) }

expect time.date(moment(0)).weekday() == 1

// `crew_at` has the worker's crew in each hour, and `charged` their minutes for each posting since
// they joined the present one.
pub data Member { crew_at: List<Crew>, starting: Int, charged: Map<Text, Int> = Map() }

pub fn Member.tally(self) -> Int { @starting + @charged.values().sum() }

fn regular_hours(member: Member) -> List<Bool> {
  var busy = List.filled(horizon, false)
  for date in 0..horizon / 24 - 2 {
    if date % 7 >= 5 { continue }
    for (crew, from) in [(Crew.day, 6), (Crew.evening, 14), (Crew.night, 22)] {
      start = date * 24 + from
      if member.crew_at[start..start + 8].has(crew) {
        for hour in start..start + 8 { busy[hour] = true }
      }
    }
  }

  busy
}

pub fn is_eligible(state: State, member: Member, name: Str, id: Str, station: Station) -> Bool {
  (posting, terms) = (state.posting(id), state.worker(name).terms)
  (from, to) = (hour_of(posting.hours.start), hour_of(posting.hours.end))
  if not terms.stations.has(station) { return false }
  if posting.crew is some(crew) and crew != member.crew_at[horizon - 1] { return false }

  var busy = regular_hours(member), overtime = List.filled(horizon, 0)
  for ((other, worker), offer) in state.offers.all().to_list() {
    if worker != name or other == id { continue }
    hours = match offer.status {
      :open | :accepted => offer.hours
      :recorded(timesheet) => timesheet.worked else continue
      :declined | :lapsed | :withdrawn | :canceled => continue
    }

    for hour in hour_of(hours.start)..hour_of(hours.end) {
      busy[hour] = true
      overtime[hour] += 60
    }
  }

  for hour in from..to {
    if busy[hour] { return false }
    overtime[hour] += 60
  }

  for start in from - 167..to {
    if overtime[start..start + 168].sum() > terms.cap_minutes { return false }
  }

  // The working day runs on in each direction until there's a whole rest.
  rest = terms.rest_minutes / 60
  var first = from, last = to
  while busy[first - rest..first].has(true) and last - first <= 12 { first -= 1 }
  while busy[last..last + rest].has(true) and last - first <= 12 { last += 1 }
  last - first <= 12
}

pub fn cost(offer: Offer) -> Int {
  posted = offer.hours.end - offer.hours.start
  match offer.status {
    :accepted | :declined => posted
    :open | :lapsed | :withdrawn | :canceled => 0
    :recorded(timesheet) => {
      worked = if timesheet.worked is some(hours) { hours.end - hours.start } else { 0 }
      if timesheet.is_excused or worked > posted { worked } else { posted }
    }
  }
}

pub fn has_offer(state: State, id: Str, name: Str) -> Bool {
  state.offers.get((id, name)) is some(offer) and offer.status != :withdrawn
}

// Tries every way of giving each worker one of their choices, with no place used twice.
pub fn can_all_sit(choices: [List<Station>], places: [Station]) -> Bool {
  first = choices.first() else return true
  for at, place in places {
    if first.has(place) and can_all_sit(choices[1..], places[..at] + places[at + 1..]) {
      return true
    }
  }

  false
}
