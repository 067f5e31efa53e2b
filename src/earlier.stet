// Works out whether coming to the pier earlier would get a rider there on time.
import ../share/clock { ClockTime, Minute }
import ../share/journey { EarlierMinutes }
import ../share/line { Line }
import ../share/notice { Notice }
import ../share/trip { Trip }
import ./planner { Request, best_trip }
import ./replay { Replay }

// The time that a rider has, at each end of their journey.
pub data Leeway { arrive_by: ClockTime?, can_come_earlier: EarlierMinutes, now: Minute }

// `start` is when to be at the rider's own pier. `minutes_to_spare` is negative if they'd still be
// late, and none if the journey has no target.
pub data Offer { start: ClockTime, minutes_earlier: Int, trip: Trip, minutes_to_spare: Int? }

pub type Advice = not_needed | wont_help | come_earlier(Offer)

// `shown` is the replay for the rider's usual time.
pub fn advise(
  line: Line,
  notices: [Notice],
  request: Request,
  leeway: Leeway,
  shown: Replay,
) -> Advice {
  target = match leeway.arrive_by {
    some(latest) => some(clock.minute(request.day, latest))
    none => shown.usual?.arrives()
  }

  if shown.trip is some(suggested) and meets(suggested, target) { return :not_needed }

  midnight = request.ready() - clock.since_midnight(request.reaches)
  earliest = max(request.ready() - leeway.can_come_earlier, max(midnight, leeway.now))
  if earliest >= request.ready() { return :wont_help }

  // A rider can wait, so the earliest start has every trip that a later one has. That saves
  // planning the journey again for each minute.
  trips = planner.all_trips(line, notices, starting_at(request, earliest))
  soonest = trips.map(it => it.arrives()).min() else return :wont_help
  if shown.trip is some(suggested) and suggested.arrives() <= soonest { return :wont_help }

  start = trips
      .filter(it => meets(it, target) or it.arrives() == soonest)
      .map(it => planner.last_start(line, notices, request.from, it))
      .max()
    else panic("the soonest trip is missing")
  trip = best_trip(line, notices, starting_at(request, start)) else panic("a start has no trip")
  :come_earlier(Offer {
    start: clock.time_at(start),
    minutes_earlier: request.ready() - start,
    trip,
    minutes_to_spare: target.map(it => it - trip.arrives()),
  })
}

fn meets(trip: Trip, target: Minute?) -> Bool {
  latest = target else return true
  trip.arrives() <= latest
}

// The minute has to be on the request's day.
fn starting_at(request: Request, start: Minute) -> Request {
  Request { ..request, reaches: clock.time_at(start) }
}
