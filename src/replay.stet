// Replays a journey with the notices and without them, and works out which ones made the
// difference.
part replay_claims

import ../share/line { Line }
import ../share/notice { Notice }
import ../share/trip { Trip }
import ./planner { Request, best_trip }
import ./rulebook { explains, is_best, shares_blame, swapped, without }

// A trip is none if there's no boat to take.
pub data Replay { usual: Trip?, trip: Trip?, causes: List<Notice> }

pub fn run(line: Line, notices: [Notice], request: Request) -> Replay {
  claim result.usual == best_trip(line, [], request)
  claim result.trip == best_trip(line, notices, request)
  claim result.causes.is_empty() == (result.trip == result.usual)
  claim is_right(line, notices, request, result)

  // Nobody is told of a closure at a pier that they'd only pass.
  claim every cause in result.causes {
    if cause.effect is :closure(closure) {
      rulebook.is_of_use(line, result.causes, request, closure.pier)
    }
  }

  (usual, trip) = (best_trip(line, [], request), best_trip(line, notices, request))
  if trip == usual {
    unchanged = Replay { usual, trip, causes: [] }
    prove is_fair_blame(line, notices, request, unchanged.causes, unchanged)
    return unchanged
  }

  needed = pare_down(line, notices, request, trip)
  causes = notices.filter(it => can_stand_in(line, needed, request, it, trip))
  prove every notice in needed { causes.has(notice) } by {
    needed_share_blame(line, needed, request, trip, notice)
  }

  prove needed.size > 0 and causes.has(needed[0])
  prove every cause in causes {
    if cause.effect is :closure(closure) { rulebook.is_of_use(line, needed, request, closure.pier) }
  } by {
    passed_pier_is_blameless(line, needed, request, trip, cause)
  }

  changed = Replay { usual, trip, causes }
  prove is_fair_blame(line, notices, request, needed, changed)
  changed
}

pub spec fn is_right(line: Line, notices: [Notice], request: Request, replay: Replay) -> Bool {
  opaque

  is_best(line, [], request, replay.usual)
    and is_best(line, notices, request, replay.trip)
    and any needed: List<Notice> { is_fair_blame(line, notices, request, needed, replay) }
}

// The blame goes to a set that explains the trip, and to any that could stand in for one of them.
spec fn is_fair_blame(
  line: Line,
  notices: [Notice],
  request: Request,
  needed: [Notice],
  replay: Replay,
) -> Bool {
  explains(line, needed, request, replay.trip)
    and (every notice in needed { replay.causes.has(notice) })
    and replay.causes == notices.filter(it => shares_blame(line, needed, request, replay.trip, it))
}

// Drops notices for as long as the trip stays the same. It isn't enough to ask of each notice
// whether the trip would differ without it, since two that cancel one boat would both be let off.
fn pare_down(line: Line, notices: [Notice], request: Request, trip: Trip?) -> List<Notice> {
  proved require is_best(line, notices, request, trip)
  claim explains(line, result, request, trip)
  claim every notice in result { notices.has(notice) }

  var kept: List<Notice> = notices, index = 0
  while index < kept.size {
    invariant 0 <= index <= kept.size and is_best(line, kept, request, trip)

    rest = kept[..index] + kept[index + 1..]
    if leads_to(line, rest, request, trip) {
      kept = rest
      index = 0  // An earlier notice may only have been needed to undo this one.
    } else {
      index += 1
    }
  }

  kept
}

// Whether this notice would lead to the same trip in the place of a needed one. A rider whose two
// piers are both closed should hear of both, though either is enough to strand them.
fn can_stand_in(
  line: Line,
  needed: [Notice],
  request: Request,
  notice: Notice,
  trip: Trip?,
) -> Bool {
  proved require is_best(line, needed, request, trip)
  claim result == shares_blame(line, needed, request, trip, notice)

  if needed.has(notice) { return true }

  for i in 0..needed.size {
    if leads_to(line, needed[..i] + [copy notice] + needed[i + 1..], request, trip) { return true }
  }

  false
}

fn leads_to(line: Line, notices: [Notice], request: Request, trip: Trip?) -> Bool {
  claim result == is_best(line, notices, request, trip)

  best_trip(line, notices, request) == trip
}
