// Fits workers into a posting's vacant places, one at a time. Someone who has been seated may be
// moved to make room for a later worker, but never loses their place. Stations are numbered from 0.

// `who` is the caller's number for the worker, and `is_qualified` has an entry for each station.
pub data Seat { who: Size, is_qualified: List<Bool>, station: Size }

// How a station can take one more worker: it has a vacant place, or one of its workers can move to
// another station that has room.
type Room = full | vacant | by_moving(seat: Size, to: Size)

pub type Seating { places: List<Size>, pub readonly seats: List<Seat>, room: List<Room> }

// `places` has the number of vacant places at each station.
pub fn Seating.new(places: [Size]) -> Seating {
  Seating { places, seats: [], room: find_room(places, []) }
}

// A station at which this worker can be added. There is one exactly when they and all who are
// seated can have separate places that they're qualified for.
pub fn Seating.station_for(self, is_qualified: [Bool]) -> Size? {
  for station, room in @room {
    if is_qualified[station] and room is not :full { return station }
  }

  none
}

// The newcomer's station has to come from `station_for`.
pub fn Seating.add(edit self, newcomer: Seat) {
  require @room[newcomer.station] is not :full

  var station = newcomer.station
  @seats.push(newcomer)
  while @room[station] is :by_moving(seat, to) {
    @seats[seat].station = to
    station = to
  }

  @room = find_room(@places, @seats)
}

// Searches backward from the vacant places. This runs once for each worker who is seated, so the
// thousands who may be turned away need no search of their own.
fn find_room(places: [Size], seats: [Seat]) -> List<Room> {
  var room = List.filled(places.size, Room.full), to_visit = List<Size>()
  for station, count in places {
    if seats.count(seat => seat.station == station) < count {
      room[station] = :vacant
      to_visit.push(station)
    }
  }

  while to_visit.pop() is some(to) {
    for at, seat in seats {
      if room[seat.station] is :full and seat.is_qualified[to] {
        room[seat.station] = :by_moving(at, to)
        to_visit.push(seat.station)
      }
    }
  }

  room
}
