// Works out whether coming to the pier earlier would get a rider there on time.
import ../share/clock { ClockTime, Minute }
import ../share/journey { EarlierMinutes }
import ../share/line { Line, Pier }
import ../share/notice { Notice }
import ../share/trip { Trip }
import ./planner { Request, best_trip }
import ./replay { Replay }
import ./rulebook { is_allowed, is_best, is_on_time, is_possible, is_sooner }

// The time that a rider has, at each end of their journey.
pub data Leeway { arrive_by: ClockTime?, can_come_earlier: EarlierMinutes, now: Minute }

// `start` is when to be at the rider's own pier. `minutes_to_spare` is negative if they'd still be
// late, and none if the journey has no target.
pub data Offer { start: ClockTime, minutes_earlier: Int, trip: Trip, minutes_to_spare: Int? }

pub type Advice = not_needed | wont_help | come_earlier(Offer)

// `shown` is the replay for the rider's usual time.
pub fn advise(
  line: Line,
  notices: [Notice],
  request: Request,
  leeway: Leeway,
  shown: Replay,
) -> Advice {
  proved require is_best(line, notices, request, shown.trip)

  spec goal = rulebook.target_for(request.day, leeway.arrive_by, shown.usual)
  claim rulebook.is_good_advice(line, notices, request, leeway, goal, shown.trip, result)

  // Nobody comes earlier than they need to: any later, and they'd be late and arrive later.
  claim every later: ClockTime {
    every other: Trip {
      if result is :come_earlier(offer)
          and offer.start < later
          and is_possible(line, notices, Request { ..request, reaches: later }, other) {
        not is_on_time(other, goal) and is_sooner(offer.trip, other)
      }
    }
  }

  // Nobody is told that it won't help if there's any way to arrive sooner.
  claim every allowed: ClockTime {
    every other: Trip {
      if result is :wont_help
          and is_allowed(request, leeway, allowed)
          and is_possible(line, notices, Request { ..request, reaches: allowed }, other) {
        not is_sooner(other, shown.trip)
      }
    }
  }

  target = match leeway.arrive_by {
    some(latest) => some(clock.minute(request.day, latest))
    none => shown.usual?.arrives()
  }

  if shown.trip is some(suggested) and meets(suggested, target) { return :not_needed }

  midnight = request.ready() - clock.since_midnight(request.reaches)
  earliest = max(request.ready() - leeway.can_come_earlier, max(midnight, leeway.now))
  if earliest >= request.ready() { return :wont_help }

  // A rider can wait, so the earliest start has every trip that a later one has. That saves
  // planning the journey again for each minute.
  trips = planner.all_trips(line, notices, starting_at(request, earliest))
  proof planner.coming_later(line, notices, starting_at(request, earliest))
  soonest = trips.map(it => it.arrives()).min() else return :wont_help
  if shown.trip is some(suggested) and suggested.arrives() <= soonest { return :wont_help }

  // If no trip is on time, the soonest arrival becomes the one to aim for.
  aim = target.map(it => max(it, soonest))
  start = start_to_offer(line, notices, request.from, trips, aim)
    else panic("the soonest trip is missing")
  prove earliest <= start < request.ready()
  trip = best_trip(line, notices, starting_at(request, start)) else panic("a start has no trip")
  prove is_on_time(trip, aim)
  :come_earlier(Offer {
    start: clock.time_at(start),
    minutes_earlier: request.ready() - start,
    trip,
    minutes_to_spare: target.map(it => it - trip.arrives()),
  })
}

// The last minute from which one of these trips meets the target.
fn start_to_offer(
  line: Line,
  notices: [Notice],
  own_pier: Pier,
  trips: [Trip],
  target: Minute?,
) -> Minute? {
  claim every trip in trips {
    if is_on_time(trip, target) {
      result is some(start) and rulebook.deadline_for(line, notices, own_pier, trip) <= start
    }
  }

  claim if result is some(start) {
    any trip in trips {
      is_on_time(trip, target) and rulebook.deadline_for(line, notices, own_pier, trip) == start
    }
  }

  trips.filter(it => meets(it, target)).map(it => deadline_for(line, notices, own_pier, it)).max()
}

// The last minute at which a rider can be at their own pier, and still make this trip. They have to
// finish any walk in time, and aren't sent after a boat that has passed them.
fn deadline_for(line: Line, notices: [Notice], own_pier: Pier, trip: Trip) -> Minute {
  claim result == rulebook.deadline_for(line, notices, own_pier, trip)

  passes = planner.stop_at(line, notices, trip.sailing, own_pier, walk: 0).at
  min(passes, trip.boards.at - trip.boards.walk)
}

fn meets(trip: Trip, target: Minute?) -> Bool {
  latest = target else return true
  trip.arrives() <= latest
}

fn starting_at(request: Request, start: Minute) -> Request {
  proved require 0 <= start - request.day.day_number() * 1440 < 1440
  claim rulebook.minute_on(request.day, result.reaches) == start

  Request { ..request, reaches: clock.time_at(start) }
}
