// Finds the trip that a rider should take. It keeps nothing between calls, so its answer depends
// only on the notices that it's given.
part planner_claims

import time { Date }
import ../share/clock { ClockTime, Minute }
import ../share/line { Direction, Line, Pier }
import ../share/notice { Notice }
import ../share/trip { Sailing, Stop, Trip }
import ./rulebook
import ./sailings

// A journey on one day. `reaches` is when the rider gets to the pier `from`.
pub data Request { from: Pier, to: Pier, day: Date, reaches: ClockTime }

pub fn Request.ready(self) -> Minute { clock.minute(@day, @reaches) }

pub fn best_trip(line: Line, notices: [Notice], request: Request) -> Trip? {
  // Nobody is sent to a closed pier, to a canceled boat, or to one that they can't reach in time.
  claim if result is some(trip) { is_possible(notices, request, trip) }

  // Nobody is stranded or kept waiting while a boat runs between their own two piers.
  claim every sailing in sailings_for(line, request) {
    if is_possible(notices, request, direct_trip(line, notices, request, sailing)) {
      result is some(trip)
        and trip.arrives() <= direct_trip(line, notices, request, sailing).arrives()
    }
  }

  trips = sailings_for(line, request).flat_map(sailing => trips_on(line, notices, request, sailing))
  trips.min_by(rank)
}

// In a tie, the boat that's nearer to its timetable wins. So a rider isn't moved off their usual
// boat just because an earlier one is late enough to arrive with it.
fn rank(trip: Trip) -> (Minute, Int, Int) {
  (trip.arrives(), trip.boards.walk + trip.lands.walk, trip.lands.at - trip.lands.due)
}

// A boat that set out the evening before may still be on the water after midnight.
fn sailings_for(line: Line, request: Request) -> List<Sailing> {
  direction: Direction = if request.from.mark < request.to.mark { :outbound } else { :inbound }
  same_day = sailings.on_day(line, request.day, direction)
  day_before = request.day.plus_days(-1) else return same_day
  sailings.on_day(line, day_before, direction) + same_day
}

fn trips_on(line: Line, notices: [Notice], request: Request, sailing: Sailing) -> List<Trip> {
  spec direct = direct_trip(line, notices, request, sailing)
  claim every trip in result { is_possible(notices, request, trip) }
  claim if is_possible(notices, request, direct) { result.has(direct) }

  has_gone = stop_at(line, notices, sailing, request.from, walk: 0).at < request.ready()
  if has_gone or sailings.is_canceled(sailing, notices) { return [] }

  landings = open_stops(line, notices, sailing, request.to)
  open_stops(line, notices, sailing, request.from)
    .filter(boards => request.ready() + boards.walk <= boards.at)
    .flat_map(boards => landings
      .filter(lands => boards.due < lands.due)
      .map(lands => Trip { sailing, boards, lands }))
}

// The rider's own pier if it's open when this boat comes, or else the open ones a walk away.
fn open_stops(line: Line, notices: [Notice], sailing: Sailing, own_pier: Pier) -> List<Stop> {
  claim every stop in result { is_open(notices, stop) }

  own = stop_at(line, notices, sailing, own_pier, walk: 0)
  if not sailings.is_closed(notices, own.pier, own.at) { return [own] }

  line.footpaths.filter_map(path => {
    pier = try line.pier(try path.other_end(own_pier.id))
    stop = stop_at(line, notices, sailing, pier, walk: path.minutes)
    if sailings.is_closed(notices, stop.pier, stop.at) { none } else { stop }
  })
}

fn stop_at(line: Line, notices: [Notice], sailing: Sailing, pier: Pier, walk: Int) -> Stop {
  due = sailings.due_at(sailing, line, pier)
  Stop { pier: pier.id, due, at: due + sailings.minutes_late(sailing, line, notices, pier), walk }
}
