// Finds the trip that a rider should take. It keeps nothing between calls, so its answer depends
// only on the notices that it's given.
part planner_claims

import time { Date }
import ../share/clock { ClockTime, Minute }
import ../share/line { Direction, Line, Pier, PierId }
import ../share/notice { Notice }
import ../share/trip { Sailing, Stop, Trip }
import ./rulebook {
  blocks, closes, comes_at, is_best, is_no_worse, is_of_use, is_possible, without,
}
import ./sailings

// A journey on one day. `reaches` is when the rider gets to the pier `from`.
pub data Request { from: Pier, to: Pier, day: Date, reaches: ClockTime }

pub fn Request.ready(self) -> Minute { clock.minute(@day, @reaches) }

pub fn best_trip(line: Line, notices: [Notice], request: Request) -> Trip? {
  // Nobody is told to board or land at a pier while it's closed.
  claim if result is some(trip) {
    rulebook.is_open(notices, trip.boards.pier, trip.boards.at)
      and rulebook.is_open(notices, trip.lands.pier, trip.lands.at)
  }

  // The trip can be made, and of all that can, none is better or as good.
  claim is_best(line, notices, request, result)
  claim every other: Trip? {
    if is_best(line, notices, request, other) { other == result }
  }

  first_in_rank(all_trips(line, notices, request))
}

pub fn all_trips(line: Line, notices: [Notice], request: Request) -> List<Trip> {
  claim every trip: Trip {
    result.has(trip) == is_possible(line, notices, request, trip)
  }

  possible_trips(line, notices, request, sailings_for(line, request))
}

// The last minute at which a rider can be at their own pier, and still make this trip. They have to
// finish any walk in time, and aren't sent after a boat that has passed them.
pub fn last_start(line: Line, notices: [Notice], own_pier: Pier, trip: Trip) -> Minute {
  claim result == latest_for(line, notices, own_pier, trip)

  passes = stop_at(line, notices, trip.sailing, own_pier, walk: 0).at
  min(passes, trip.boards.at - trip.boards.walk)
}

// Whether the best trip would be another without one of the notices. This is asked of each in turn,
// so it only looks again at the boats that the notice concerns.
pub fn depends_on(
  line: Line,
  notices: [Notice],
  index: Int,
  request: Request,
  best: Trip?,
) -> Bool {
  proved require 0 <= index < notices.size and is_best(line, notices, request, best)
  claim result != is_best(line, without(notices, index), request, best)

  boats = boats_concerned(line, notices, index, request)
  if boats.is_empty() { return false }

  others = notices[..index] + notices[index + 1..]
  boats.any(it => rules_out(line, others, request, it, best))
}

// The boats that a notice concerns. The rest have the same trips without it.
pub fn boats_concerned(
  line: Line,
  notices: [Notice],
  index: Int,
  request: Request,
) -> List<Sailing> {
  proved require 0 <= index < notices.size
  claim every sailing in result { rulebook.serves(line, request, sailing) }
  claim every trip: Trip {
    if not result.has(trip.sailing) {
      is_possible(line, notices, request, trip)
        == is_possible(line, without(notices, index), request, trip)
    }
  }

  boats =
    sailings_for(line, request).filter(it => concerns(line, notices, request, notices[index], it))
  prove every trip: Trip {
    if not boats.has(trip.sailing) {
      is_possible(line, notices, request, trip)
        == is_possible(line, without(notices, index), request, trip)
    }
  } by {
    if rulebook.serves(line, request, trip.sailing) {
      untouched_trip_stays(line, notices, index, request, trip)
    }
  }

  boats
}

// Those of the boats that rule the answer out.
pub fn ruling_out(
  line: Line,
  notices: [Notice],
  request: Request,
  boats: [Sailing],
  answer: Trip?,
) -> List<Sailing> {
  proved require every boat in boats { rulebook.serves(line, request, boat) }
  claim every boat in result {
    boats.has(boat) and is_ruled_out(line, notices, request, boat, answer)
  }

  boats.filter(it => rules_out(line, notices, request, it, answer))
}

// Whether this one boat shows that the answer isn't the best: it has a better trip, or the answer
// is on it and can't be made.
pub fn rules_out(
  line: Line,
  notices: [Notice],
  request: Request,
  sailing: Sailing,
  answer: Trip?,
) -> Bool {
  proved require rulebook.serves(line, request, sailing)
  claim result == is_ruled_out(line, notices, request, sailing, answer)

  trips = trips_on(line, notices, request, sailing)
  best = answer else return not trips.is_empty()
  (best.sailing == sailing and not trips.has(best)) or trips.any(it => rank(it) < rank(best))
}

// If this is false, the notice makes no difference to any trip on that boat. `notices` say how late
// the boat is.
pub fn concerns(
  line: Line,
  notices: [Notice],
  request: Request,
  notice: Notice,
  sailing: Sailing,
) -> Bool {
  claim result or leaves_alone(line, notices, request, notice, sailing)

  match notice.effect {
    :closure(closure) => shuts(line, notices, notice, sailing, request.from)
      or shuts(line, notices, notice, sailing, request.to)
      or (a_walk_away(line, request, closure.pier) is some(pier)
        and shuts(line, notices, notice, sailing, pier))
    :cancellation(boats) => sailings.is_among(sailing, boats, notice.dates)
    :delay(delay) => sailings.figure_for(sailing, notice, delay) is not none
  }
}

// Whether the notice closes this pier just when the boat is there.
fn shuts(line: Line, notices: [Notice], notice: Notice, sailing: Sailing, pier: Pier) -> Bool {
  notice.effect is :closure(closure)
    and closure.pier == pier.id
    and sailings.is_during(
      stop_at(line, notices, sailing, pier, walk: 0).at,
      notice.dates,
      closure.hours,
    )
}

// The pier with this id, if a footpath leads there from one of the rider's own.
fn a_walk_away(line: Line, request: Request, id: PierId) -> read Pier? {
  has_path = line.footpaths.any(
    it => it.other_end(request.from.id) == id or it.other_end(request.to.id) == id
  )
  if has_path { line.pier(id) } else { none }
}

fn possible_trips(line: Line, notices: [Notice], request: Request, boats: [Sailing]) -> List<Trip> {
  proved require every sailing in boats { rulebook.serves(line, request, sailing) }
  claim every trip in result { is_possible(line, notices, request, trip) }
  claim every trip: Trip {
    if is_possible(line, notices, request, trip) and boats.has(trip.sailing) { result.has(trip) }
  }

  var trips = List<Trip>()
  for sailing in boats { trips.append(trips_on(line, notices, request, sailing)) }

  trips
}

fn first_in_rank(trips: [Trip]) -> Trip? {
  claim if result is some(best) { trips.has(best) }
  claim every trip in trips { result is some(best) and is_no_worse(best, trip) }

  trips.min_by(rank)
}

// In a tie, the boat that's nearer to its timetable wins. So a rider isn't moved off their usual
// boat just because an earlier one is late enough to arrive with it. No two trips rank the same,
// so the winner doesn't depend on the order that they're found in.
fn rank(trip: Trip) -> [Int; 8] {
  Trip { sailing, boards, lands } = trip
  [
    trip.arrives(), boards.walk + lands.walk, lands.at - lands.due,
    sailing.departs, sailing.boat, boards.pier, lands.pier, boards.walk,
  ]
}

// A boat that set out the evening before may still be on the water after midnight.
fn sailings_for(line: Line, request: Request) -> List<Sailing> {
  claim every sailing: Sailing {
    result.has(sailing) == rulebook.serves(line, request, sailing)
  }

  direction: Direction = if request.from.mark < request.to.mark { :outbound } else { :inbound }
  same_day = sailings.on_day(line, request.day, direction)
  day_before = request.day.plus_days(-1) else return same_day
  sailings.on_day(line, day_before, direction) + same_day
}

fn trips_on(line: Line, notices: [Notice], request: Request, sailing: Sailing) -> List<Trip> {
  proved require rulebook.serves(line, request, sailing)
  claim every trip in result { is_possible(line, notices, request, trip) }
  claim every trip: Trip {
    if trip.sailing == sailing and is_possible(line, notices, request, trip) { result.has(trip) }
  }

  has_gone = stop_at(line, notices, sailing, request.from, walk: 0).at < request.ready()
  if has_gone or sailings.is_canceled(sailing, notices) { return [] }

  landings = open_stops(line, notices, sailing, request.to)
  boardings = open_stops(line, notices, sailing, request.from)
    .filter(boards => request.ready() + boards.walk <= boards.at)
  rides(sailing, boardings, landings)
}

// Each way to get on at one stop and off at a later one.
fn rides(sailing: Sailing, boardings: [Stop], landings: [Stop]) -> List<Trip> {
  claim every trip: Trip {
    result.has(trip)
      == (trip.sailing == sailing
        and boardings.has(trip.boards)
        and landings.has(trip.lands)
        and trip.boards.due < trip.lands.due)
  }

  var trips = List<Trip>()
  for boards in boardings {
    for lands in landings {
      if boards.due < lands.due { trips.push(Trip { sailing, boards, lands }) }
    }
  }

  trips
}

// The rider's own pier if it's open when this boat comes, or else the open ones a walk away.
fn open_stops(line: Line, notices: [Notice], sailing: Sailing, own_pier: Pier) -> List<Stop> {
  claim every stop in result { rulebook.may_use(line, notices, sailing, own_pier, stop) }
  claim every stop: Stop {
    if rulebook.may_use(line, notices, sailing, own_pier, stop) { result.has(stop) }
  }

  own = stop_at(line, notices, sailing, own_pier, walk: 0)
  if not sailings.is_closed(notices, own.pier, own.at) { return [own] }

  line.footpaths.filter_map(path => {
    pier = try line.pier(try path.other_end(own_pier.id))
    stop = stop_at(line, notices, sailing, pier, walk: path.minutes)
    if sailings.is_closed(notices, stop.pier, stop.at) { none } else { stop }
  })
}

fn stop_at(line: Line, notices: [Notice], sailing: Sailing, pier: Pier, walk: Int) -> Stop {
  due = sailings.due_at(sailing, line, pier)
  Stop { pier: pier.id, due, at: due + sailings.minutes_late(sailing, line, notices, pier), walk }
}
