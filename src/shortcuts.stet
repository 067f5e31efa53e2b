// Quick answers to the two questions that replay.stet asks of hundreds of notices: would the trip
// change without this one, and could that one take its place? Planning the whole day for each would
// be too slow, so these look at single boats. Their claims say that the answers are the same.
part shortcuts_claims

import ../share/line { Line, Pier, PierId }
import ../share/notice { Notice }
import ../share/trip { Sailing, Trip }
import ./planner { Request, best_trip, rank, sailings_for, stop_at, trips_on }
import ./rulebook { closes, comes_at, is_best, is_no_worse, is_possible, swapped, without }
import ./sailings

// Whether the best trip would be another without the notice at `index`.
pub fn changes_without(
  line: Line,
  notices: [Notice],
  index: Int,
  request: Request,
  best: Trip?,
) -> Bool {
  proved require 0 <= index < notices.size and is_best(line, notices, request, best)
  claim result != is_best(line, without(notices, index), request, best)

  boats = boats_to_recheck(line, notices, index, request)
  if boats.is_empty() { return false }

  others = notices[..index] + notices[index + 1..]
  boats.any(it => disproves(line, others, request, it, best))
}

// The spares that would lead to the same trip in the place of the needed notice at `index`.
pub fn stand_ins_for(
  line: Line,
  spares: [Notice],
  needed: [Notice],
  index: Int,
  request: Request,
  trip: Trip?,
) -> List<Notice> {
  proved require 0 <= index < needed.size
  claim every notice in spares {
    result.has(notice) == is_best(line, swapped(needed, index, notice), request, trip)
  }

  // Without the needed notice, each of these boats is enough to change the trip. A spare can only
  // stand in if none of them still does. The tests below go from the quickest to the slowest.
  others = needed[..index] + needed[index + 1..]
  boats = boats_to_recheck(line, needed, index, request)
  in_the_way = boats.filter(it => disproves(line, others, request, it, trip))
  prove every boat in in_the_way {
    boats.has(boat) and is_counterexample(line, others, request, boat, trip)
  }

  var trial: List<Notice> = needed, found = List<Notice>()
  for spare in spares {
    // A boat that the spare doesn't touch keeps all its trips, so it's still in the way.
    missed = in_the_way.first_where(it => not may_touch(line, others, request, spare, it))
    if missed is some(boat) {
      proof still_disproves(line, others, swapped(needed, index, spare), index, request, boat, trip)
      continue
    }

    // Touching a boat may not be enough, as with a short delay. So plan just those boats again.
    trial[index] = spare
    if in_the_way.any(it => disproves(line, trial, request, it, trip)) { continue }

    // The spare may bring some other boat into it, so only planning the whole day can accept one.
    if best_trip(line, trial, request) == trip { found.push(spare) }
  }

  found
}

// Only these boats can have other trips without the notice at `index`.
fn boats_to_recheck(line: Line, notices: [Notice], index: Int, request: Request) -> List<Sailing> {
  proved require 0 <= index < notices.size
  claim every sailing in result { rulebook.serves(line, request, sailing) }
  claim every trip: Trip {
    if not result.has(trip.sailing) {
      is_possible(line, notices, request, trip)
        == is_possible(line, without(notices, index), request, trip)
    }
  }

  boats =
    sailings_for(line, request).filter(it => may_touch(line, notices, request, notices[index], it))
  prove every trip: Trip {
    if not boats.has(trip.sailing) {
      is_possible(line, notices, request, trip)
        == is_possible(line, without(notices, index), request, trip)
    }
  } by {
    if rulebook.serves(line, request, trip.sailing) {
      untouched_trip_stays(line, notices, index, request, trip)
    }
  }

  boats
}

// Whether this one boat shows that the answer isn't the best: it has a better trip, or the answer
// is on it and can't be made.
fn disproves(
  line: Line,
  notices: [Notice],
  request: Request,
  sailing: Sailing,
  answer: Trip?,
) -> Bool {
  proved require rulebook.serves(line, request, sailing)
  claim result == is_counterexample(line, notices, request, sailing, answer)

  trips = trips_on(line, notices, request, sailing)
  best = answer else return not trips.is_empty()
  (best.sailing == sailing and not trips.has(best)) or trips.any(it => rank(it) < rank(best))
}

// If this is false, the notice makes no difference to any trip on that boat. `notices` say how late
// the boat is.
fn may_touch(
  line: Line,
  notices: [Notice],
  request: Request,
  notice: Notice,
  sailing: Sailing,
) -> Bool {
  claim result or leaves_alone(line, notices, request, notice, sailing)

  match notice.effect {
    :closure(closure) => shuts(line, notices, notice, sailing, request.from)
      or shuts(line, notices, notice, sailing, request.to)
      or (a_walk_away(line, request, closure.pier) is some(pier)
        and shuts(line, notices, notice, sailing, pier))
    :cancellation(boats) => sailings.is_among(sailing, boats, notice.dates)
    :delay(delay) => sailings.figure_for(sailing, notice, delay) is not none
  }
}

// Whether the notice closes this pier just when the boat is there.
fn shuts(line: Line, notices: [Notice], notice: Notice, sailing: Sailing, pier: Pier) -> Bool {
  notice.effect is :closure(closure)
    and closure.pier == pier.id
    and sailings.is_during(
      stop_at(line, notices, sailing, pier, walk: 0).at,
      notice.dates,
      closure.hours,
    )
}

// The pier with this id, if a footpath leads there from one of the rider's own.
fn a_walk_away(line: Line, request: Request, id: PierId) -> read Pier? {
  has_path = line.footpaths.any(
    it => it.other_end(request.from.id) == id or it.other_end(request.to.id) == id
  )
  if has_path { line.pier(id) } else { none }
}
