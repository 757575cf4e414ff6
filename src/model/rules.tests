// A slow model of the plant's rules. It's written from SPEC.md and NOTES.md, counts minute by
// minute, and shares no code with the service.
import ../offers { Offer }
import ../state { State }
import ../timetable { Crew }
import ../workers { Station }
import ./calendar { Calendar }

// `joined` has each crew that they've been in, and since when. `charged` has their minutes for each
// posting since they joined the last.
pub data Member { joined: List<(Int, Crew)>, starting: Int, charged: Map<Text, Int> = Map() }

pub fn Member.tally(self) -> Int { @starting + @charged.values().sum() }
pub fn Member.crew(self) -> Crew { @joined[@joined.size - 1].1 }

fn Member.was_in(self, crew: Crew, from: Int, to: Int) -> Bool {
  @joined.last_where(((since, _)) => since <= from)?.1 == crew
    or @joined.any(((since, joined)) => joined == crew and from < since < to)
}

pub data Model { calendar: Calendar = Calendar {}, members: Map<Text, Member> = Map() }

// Only this many minutes on each side of a posting's start are looked at.
const reach = 8 * 1440

pub fn Model.is_eligible(self, state: State, name: Str, id: Str, station: Station) -> Bool {
  (posting, terms, member) = (state.posting(id), state.worker(name).terms, @members[name])
  if not terms.stations.has(station) { return false }
  if posting.crew is some(crew) and crew != member.crew() { return false }

  origin = posting.hours.start - reach
  var busy = List.filled(2 * reach, false), overtime = List.filled(2 * reach, 0)
  for date in origin / 1440 + 1..origin / 1440 + 13 {
    for crew in Crew.all {
      (start, end) = @calendar.shift(date, crew) else continue
      if not member.was_in(crew, start, end) { continue }
      for minute in start - origin..end - origin { busy[minute] = true }
    }
  }

  for ((other, worker), offer) in state.offers.all().to_list() {
    if worker != name or other == id { continue }
    hours = match offer.status {
      :open | :accepted => offer.hours
      :recorded(timesheet) => timesheet.worked else continue
      :declined | :lapsed | :withdrawn | :canceled => continue
    }

    for minute in max(hours.start - origin, 0)..min(hours.end - origin, 2 * reach) {
      busy[minute] = true
      overtime[minute] += 1
    }
  }

  (from, to) = (reach, posting.hours.end - origin)
  for minute in from..to {
    if busy[minute] { return false }
    overtime[minute] += 1
  }

  // The working day runs on in each direction until there's a whole rest.
  rest = Int(terms.rest_minutes)
  var first = from, last = to
  while last - first <= 720 and busy[first - rest..first].find(true) is some(at) {
    first -= rest - at
  }

  while last - first <= 720 and busy[last..last + rest].find(true) is some(at) { last += at + 1 }
  if last - first > 720 { return false }

  week = 168 * 60
  var in_week = overtime[from - week..from].sum()
  for start in from - week + 1..to {
    in_week += overtime[start + week - 1] - overtime[start - 1]
    if in_week > terms.cap_minutes { return false }
  }

  true
}

pub fn cost(offer: Offer) -> Int {
  posted = offer.hours.end - offer.hours.start
  match offer.status {
    :accepted | :declined => posted
    :open | :lapsed | :withdrawn | :canceled => 0
    :recorded(timesheet) => {
      worked = if timesheet.worked is some(hours) { hours.end - hours.start } else { 0 }
      if timesheet.is_excused or worked > posted { worked } else { posted }
    }
  }
}

pub fn has_offer(state: State, id: Str, name: Str) -> Bool {
  state.offers.get((id, name)) is some(offer) and offer.status != :withdrawn
}

// Tries every way of giving each worker one of their choices, with no place used twice.
pub fn can_all_sit(choices: [List<Station>], places: [Station]) -> Bool {
  first = choices.first() else return true
  for at, place in places {
    if first.has(place) and can_all_sit(choices[1..], places[..at] + places[at + 1..]) {
      return true
    }
  }

  false
}
