// Finds the trip that a rider should take. It keeps nothing between calls, so its answer depends
// only on the notices that it's given.
part planner_claims

import time { Date }
import ../share/clock { ClockTime, Minute }
import ../share/line { Direction, Line, Pier, PierId }
import ../share/notice { Notice }
import ../share/trip { Sailing, Stop, Trip }
import ./rulebook {
  blocks, closes, comes_at, is_best, is_no_worse, is_of_use, is_possible, without,
}
import ./sailings

// A journey on one day. `reaches` is when the rider gets to the pier `from`.
pub data Request { from: Pier, to: Pier, day: Date, reaches: ClockTime }

pub fn Request.ready(self) -> Minute { clock.minute(@day, @reaches) }

pub fn best_trip(line: Line, notices: [Notice], request: Request) -> Trip? {
  // Nobody is told to board or land at a pier while it's closed.
  claim if result is some(trip) {
    rulebook.is_open(notices, trip.boards.pier, trip.boards.at)
      and rulebook.is_open(notices, trip.lands.pier, trip.lands.at)
  }

  // The trip can be made, and of all that can, none is better or as good.
  claim is_best(line, notices, request, result)
  claim every other: Trip? {
    if is_best(line, notices, request, other) { other == result }
  }

  first_in_rank(all_trips(line, notices, request))
}

pub fn all_trips(line: Line, notices: [Notice], request: Request) -> List<Trip> {
  claim every trip: Trip {
    result.has(trip) == is_possible(line, notices, request, trip)
  }

  boats = sailings_for(line, request)
  var trips = List<Trip>()
  for done, sailing in boats {
    invariant every trip: Trip {
      trips.has(trip)
        == (is_possible(line, notices, request, trip) and boats[..done].has(trip.sailing))
    }

    trips.append(trips_on(line, notices, request, sailing))
  }

  trips
}

fn first_in_rank(trips: [Trip]) -> Trip? {
  claim if result is some(best) { trips.has(best) }
  claim every trip in trips { result is some(best) and is_no_worse(best, trip) }

  trips.min_by(rank)
}

// In a tie, the boat that's nearer to its timetable wins. So a rider isn't moved off their usual
// boat just because an earlier one is late enough to arrive with it. No two trips rank the same,
// so the winner doesn't depend on the order that they're found in.
pub fn rank(trip: Trip) -> [Int; 8] {
  Trip { sailing, boards, lands } = trip
  [
    trip.arrives(), boards.walk + lands.walk, lands.at - lands.due,
    sailing.departs, sailing.boat, boards.pier, lands.pier, boards.walk,
  ]
}

// A boat that set out the evening before may still be on the water after midnight.
pub fn sailings_for(line: Line, request: Request) -> List<Sailing> {
  claim every sailing: Sailing {
    result.has(sailing) == rulebook.serves(line, request, sailing)
  }

  direction: Direction = if request.from.mark < request.to.mark { :outbound } else { :inbound }
  same_day = sailings.on_day(line, request.day, direction)
  day_before = request.day.plus_days(-1) else return same_day
  sailings.on_day(line, day_before, direction) + same_day
}

pub fn trips_on(line: Line, notices: [Notice], request: Request, sailing: Sailing) -> List<Trip> {
  proved require rulebook.serves(line, request, sailing)
  claim every trip in result { is_possible(line, notices, request, trip) }
  claim every trip: Trip {
    if trip.sailing == sailing and is_possible(line, notices, request, trip) { result.has(trip) }
  }

  has_gone = stop_at(line, notices, sailing, request.from, walk: 0).at < request.ready()
  if has_gone or sailings.is_canceled(sailing, notices) { return [] }

  landings = open_stops(line, notices, sailing, request.to)
  boardings = open_stops(line, notices, sailing, request.from)
    .filter(boards => request.ready() + boards.walk <= boards.at)
  rides(sailing, boardings, landings)
}

// Each way to get on at one stop and off at a later one.
fn rides(sailing: Sailing, boardings: [Stop], landings: [Stop]) -> List<Trip> {
  claim every trip: Trip {
    result.has(trip)
      == (trip.sailing == sailing
        and boardings.has(trip.boards)
        and landings.has(trip.lands)
        and trip.boards.due < trip.lands.due)
  }

  var trips = List<Trip>()
  for boards in boardings {
    for lands in landings {
      if boards.due < lands.due { trips.push(Trip { sailing, boards, lands }) }
    }
  }

  trips
}

// The rider's own pier if it's open when this boat comes, or else the open ones a walk away.
fn open_stops(line: Line, notices: [Notice], sailing: Sailing, own_pier: Pier) -> List<Stop> {
  claim every stop in result { rulebook.may_use(line, notices, sailing, own_pier, stop) }
  claim every stop: Stop {
    if rulebook.may_use(line, notices, sailing, own_pier, stop) { result.has(stop) }
  }

  own = stop_at(line, notices, sailing, own_pier, walk: 0)
  if not sailings.is_closed(notices, own.pier, own.at) { return [own] }

  line.footpaths.filter_map(path => {
    pier = try line.pier(try path.other_end(own_pier.id))
    stop = stop_at(line, notices, sailing, pier, walk: path.minutes)
    if sailings.is_closed(notices, stop.pier, stop.at) { none } else { stop }
  })
}

pub fn stop_at(line: Line, notices: [Notice], sailing: Sailing, pier: Pier, walk: Int) -> Stop {
  due = sailings.due_at(sailing, line, pier)
  Stop { pier: pier.id, due, at: due + sailings.minutes_late(sailing, line, notices, pier), walk }
}
