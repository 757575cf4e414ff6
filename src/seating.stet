// Fits workers into a posting's vacant places, one at a time. Someone who has been seated may be
// moved to make room for a later worker, but never loses their place. Stations are numbered from 0.

// `who` is the caller's number for the worker, and `is_qualified` has an entry for each station.
pub data Seat { who: Size, is_qualified: List<Bool>, station: Size }

// How a station can take one more worker: it has a vacant place, or one of its workers can move to
// another station that has room. `moves` counts all who have to move, which shows the prover that a
// chain of moves never comes back on itself.
type Room = full | vacant | by_moving(seat: Size, to: Size, moves: Int)

fn Room.moves(self) -> Int {
  if self is :by_moving(_, _, moves) { moves } else { 0 }
}

pub type Seating {
  pub readonly places: List<Size>,
  pub readonly seats: List<Seat>,
  room: List<Room>,
}
  claim is_valid(@places, @seats)
  claim finds_only_room(@places, @seats, @room)
  claim misses_no_room(@places, @seats, @room)

// `places` has the number of vacant places at each station.
pub fn Seating.new(places: [Size]) -> Seating {
  claim result.places == places and result.seats.is_empty()

  Seating { places, seats: [], room: find_room(places, []) }
}

// A station at which this worker can be added. There is one exactly when they and all who are
// seated can have separate places that they're qualified for, as `add` and `no_seating_fits` prove.
pub fn Seating.station_for(self, is_qualified: [Bool]) -> Size? {
  claim if result is some(station) { can_work(is_qualified, station) and @has_room(station) }
  claim if result is none {
    every station in 0..@places.size {
      not (can_work(is_qualified, station) and @has_room(station))
    }
  }

  for station in 0..@places.size {
    if is_qualified[station] and @has_room(station) { return station }
  }

  none
}

pub fn Seating.has_room(self, station: Size) -> Bool { @room[station] is not :full }

// The newcomer's station has to come from `station_for`.
pub fn Seating.add(edit self, newcomer: Seat) {
  require newcomer.is_qualified[newcomer.station] and @has_room(newcomer.station)
  claim @places == old @places and same_workers(@seats, old @seats + [newcomer])

  var station = newcomer.station
  @seats.push(newcomer)
  spec start = @seats
  while @room[station] is :by_moving(seat, to, _) {
    invariant station < @places.size and @room[station] is not :full
    invariant every each in @seats {
      each.station < @places.size and can_work(each.is_qualified, each.station)
    }

    invariant every other in 0..@places.size {
      seated_at(@seats, other) == seated_at(old @seats, other) + Int(other == station)
    }

    invariant every at in 0..start.size {
      @seats[at].station == start[at].station
        or @room[start[at].station].moves() > @room[station].moves()
    }

    @seats[seat].station = to
    station = to
  }

  @room = find_room(@places, @seats)
}

// Searches backward from the vacant places. This runs once for each worker who is seated, so the
// thousands who may be turned away need no search of their own.
fn find_room(places: [Size], seats: [Seat]) -> List<Room> {
  proved require every seat in seats { seat.station < places.size }
  claim finds_only_room(places, seats, result)
  claim misses_no_room(places, seats, result)

  var room = List.filled(places.size, Room.full), to_visit = List<Size>()
  for station, count in places {
    invariant every other in to_visit { other < places.size and room[other] is not :full }

    if seats.count(seat => seat.station == station) < count {
      room[station] = :vacant
      to_visit.push(station)
    }
  }

  while to_visit.pop() is some(to) {
    invariant is_searching(places, seats, room, to_visit)
    invariant every other in 0..places.size {
      room[other] is :full or to_visit.has(other) or is_visited(seats, room, other, seats.size)
    }

    for at, seat in seats {
      invariant to < places.size and room[to] is not :full and is_visited(seats, room, to, at)
      invariant every other in 0..places.size {
        other == to
          or room[other] is :full
          or to_visit.has(other)
          or is_visited(seats, room, other, seats.size)
      }

      if room[seat.station] is :full and seat.is_qualified[to] {
        room[seat.station] = :by_moving(at, to, room[to].moves() + 1)
        to_visit.push(seat.station)
      }
    }
  }

  room
}

// ## What the claims mean

pub spec fn can_work(is_qualified: [Bool], station: Int) -> Bool {
  0 <= station < is_qualified.size and is_qualified[station]
}

pub spec fn seated_at(seats: [Seat], station: Int) -> Int {
  seats.count(seat => seat.station == station)
}

// Everyone has a separate place that they're qualified for.
pub spec fn is_valid(places: [Size], seats: [Seat]) -> Bool {
  (every seat in seats {
    seat.station < places.size and can_work(seat.is_qualified, seat.station)
  }) and every station in 0..places.size { seated_at(seats, station) <= places[station] }
}

// Whether the worker `who` and those seated who have lower numbers could all have separate places,
// in any seating at all.
pub spec fn fits_in(places: [Size], seats: [Seat], who: Int, is_qualified: List<Bool>) -> Bool {
  opaque
  any other: AnySeating {
    is_valid(places, other.seats)
      and qualifications(other.seats) == qualifications(ahead_of(seats, who)) + [is_qualified]
  }
}

spec data AnySeating { seats: List<Seat> }

spec fn ahead_of(seats: [Seat], who: Int) -> [Seat] { seats.filter(seat => seat.who < who) }
spec fn qualifications(seats: [Seat]) -> [List<Bool>] { seats.map(seat => seat.is_qualified) }

spec fn same_workers(a: [Seat], b: [Seat]) -> Bool {
  a.size == b.size and every at in 0..a.size {
    a[at].who == b[at].who and a[at].is_qualified == b[at].is_qualified
  }
}

spec fn is_searching(places: [Size], seats: [Seat], room: [Room], to_visit: [Size]) -> Bool {
  finds_only_room(places, seats, room)
    and every station in to_visit { station < places.size and room[station] is not :full }
}

// Each entry of `room` agrees with who is seated where.
spec fn finds_only_room(places: [Size], seats: [Seat], room: [Room]) -> Bool {
  room.size == places.size and every station in 0..places.size {
    match room[station] {
      :full => seated_at(seats, station) >= places[station]
      :vacant => seated_at(seats, station) < places[station]
      :by_moving(at, to, moves) => at < seats.size
        and seats[at].station == station
        and can_work(seats[at].is_qualified, to)
        and to < room.size
        and room[to] is not :full
        and room[to].moves() < moves
    }
  }
}

spec fn is_full(room: [Room], station: Int) -> Bool {
  0 <= station < room.size and room[station] is :full
}

// None of the first `count` workers could leave a full station for `to`.
spec fn is_visited(seats: [Seat], room: [Room], to: Int, count: Int) -> Bool {
  every at, seat in seats {
    if at < count and can_work(seat.is_qualified, to) { not is_full(room, seat.station) }
  }
}

spec fn misses_no_room(places: [Size], seats: [Seat], room: [Room]) -> Bool {
  every station in 0..places.size {
    is_full(room, station) or is_visited(seats, room, station, seats.size)
  }
}

// ## Why nobody is turned away needlessly

// Someone who is turned away can't be fitted in, however everyone is seated. Those at the full
// stations can work nowhere else, and nor can the newcomer, so those stations would have one too
// many.
pub proof fn no_seating_fits(seating: Seating, newcomer: Seat, other: [Seat]) {
  require newcomer.is_qualified.size == seating.places.size
  require seating.station_for(newcomer.is_qualified) is none
  require qualifications(other) == qualifications(seating.seats) + [newcomer.is_qualified]
  claim not is_valid(seating.places, other)

  if is_valid(seating.places, other) {
    (seats, room) = (seating.seats, seating.room)
    prove other.size == seats.size + 1
    full_hold_no_more(seats, other, room, room.size)
    prove every at in 0..seats.size {
      if is_full(room, seats[at].station) { is_full(room, other[at].station) }
    }

    prove is_full(room, other[seats.size].station)  // The newcomer is the one too many.
  }
}

pub proof fn is_turned_away(seating: Seating, who: Size, is_qualified: List<Bool>) {
  require is_qualified.size == seating.places.size, seating.station_for(is_qualified) is none
  require every seat in seating.seats { seat.who < who }
  claim not fits_in(seating.places, seating.seats, who, is_qualified)

  prove every other: AnySeating {
    if qualifications(other.seats) == qualifications(seating.seats) + [is_qualified] {
      not is_valid(seating.places, other.seats)
    }
  } by {
    no_seating_fits(seating, Seat { who, is_qualified, station: 0 }, other.seats)
  }
}

pub proof fn later_workers_dont_matter(
  places: [Size],
  before: [Seat],
  after: [Seat],
  newcomer: Seat,
  who: Int,
  is_qualified: List<Bool>,
) {
  require same_workers(after, before + [newcomer]), who <= newcomer.who
  claim fits_in(places, after, who, is_qualified) == fits_in(places, before, who, is_qualified)

  same_ahead(after, before + [newcomer], who)
}

// A worker fits in if a place that they could work is vacant, or has gone to someone behind them.
pub proof fn could_take_place(
  places: [Size],
  seats: [Seat],
  who: Size,
  is_qualified: List<Bool>,
  station: Size,
) {
  require is_valid(places, seats), station < places.size, can_work(is_qualified, station)
  require seated_at(seats, station) < places[station]
    or any seat in seats { seat.station == station and who < seat.who }
  claim fits_in(places, seats, who, is_qualified)

  ahead = ahead_of(seats, who)
  other = AnySeating { seats: ahead + [Seat { who, is_qualified, station }] }
  prove every each in 0..places.size {
    seated_at(ahead, each) + Int(each == station) <= places[each]
  } by {
    fewer_ahead(seats, who, each)
  }

  prove is_valid(places, other.seats)
  prove qualifications(other.seats) == qualifications(ahead) + [is_qualified]
}

// A station that has room would have had it for anyone earlier, too.
pub proof fn fits_where_there_is_room(
  seating: Seating,
  who: Size,
  is_qualified: List<Bool>,
  station: Size,
) {
  require station < seating.places.size, seating.has_room(station), can_work(is_qualified, station)
  claim fits_in(seating.places, seating.seats, who, is_qualified)

  moved = vacating(seating.places, seating.seats, seating.room, station)
  could_take_place(seating.places, moved, who, is_qualified, station)
  same_ahead(moved, seating.seats, who)
}

// The same workers, after the moves that leave a place vacant at `station`.
spec fn vacating(places: [Size], seats: [Seat], room: [Room], station: Size) -> [Seat] {
  require is_valid(places, seats), finds_only_room(places, seats, room)
  require station < places.size and room[station] is not :full
  claim same_workers(result, seats) and is_valid(places, result)
  claim seated_at(result, station) < places[station]
  claim every at in 0..seats.size {
    result[at].station == seats[at].station
      or room[seats[at].station].moves() <= room[station].moves()
  }

  decreases room[station].moves() - Int.min_value()

  :by_moving(at, to, _) = room[station] else return seats
  var moved = vacating(places, seats, room, to)
  moved[at].station = to
  moved
}

proof fn fewer_ahead(seats: [Seat], who: Int, station: Int) {
  claim seated_at(ahead_of(seats, who), station)
      + Int(any seat in seats { seat.station == station and who < seat.who })
    <= seated_at(seats, station)

  if seats.size > 0 { fewer_ahead(seats[..seats.size - 1], who, station) }
}

proof fn same_ahead(a: [Seat], b: [Seat], who: Int) {
  require same_workers(a, b)
  claim qualifications(ahead_of(a, who)) == qualifications(ahead_of(b, who))

  if a.size > 0 { same_ahead(a[..a.size - 1], b[..b.size - 1], who) }
}

spec fn at_full(seats: [Seat], room: [Room], below: Int) -> Int {
  seats.count(seat => seat.station < below and is_full(room, seat.station))
}

proof fn full_hold_no_more(seats: [Seat], other: [Seat], room: [Room], below: Int) {
  require every station in 0..below {
    if is_full(room, station) { seated_at(other, station) <= seated_at(seats, station) }
  }

  claim at_full(other, room, below) <= at_full(seats, room, below)

  if below > 0 {
    full_hold_no_more(seats, other, room, below - 1)
    one_more_station(seats, room, below - 1)
  }
}

proof fn one_more_station(seats: [Seat], room: [Room], station: Int) {
  claim at_full(seats, room, station + 1)
    == at_full(seats, room, station)
      + if is_full(room, station) { seated_at(seats, station) } else { 0 }

  if seats.size > 0 { one_more_station(seats[..seats.size - 1], room, station) }
}
