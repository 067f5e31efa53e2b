// Replays a journey with the notices and without them, and works out which ones made the
// difference.
part replay_claims

import ../share/line { Line }
import ../share/notice { Notice }
import ../share/trip { Trip }
import ./planner { Request, best_trip }
import ./rulebook { explains, is_best, is_decisive, shares_blame, swapped, without }
import ./shortcuts

// A trip is none if there's no boat to take.
pub data Replay { usual: Trip?, trip: Trip?, causes: List<Notice> }

pub fn run(line: Line, notices: [Notice], request: Request) -> Replay {
  claim result.usual == best_trip(line, [], request)
  claim result.trip == best_trip(line, notices, request)
  claim result.causes.is_empty() == (result.trip == result.usual)
  claim is_right(line, notices, request, result)

  // A changed trip never hangs on a notice that the rider isn't shown.
  claim every notice in notices {
    if result.trip != result.usual and is_decisive(line, notices, request, result.trip, notice) {
      result.causes.has(notice)
    }
  }

  // Nobody is told of a closure at a pier that they'd only pass.
  claim every cause in result.causes {
    if cause.effect is :closure(closure) {
      rulebook.is_of_use(line, result.causes, request, closure.pier)
        or (is_decisive(line, notices, request, result.trip, cause)
          and rulebook.is_of_use(line, notices, request, closure.pier))
    }
  }

  (usual, trip) = (best_trip(line, [], request), best_trip(line, notices, request))
  if trip == usual { return Replay { usual, trip, causes: [] } }

  needed = pare_down(line, notices, request, trip)
  blamed = stand_ins(line, notices, needed, request, trip) + decisive(line, notices, request, trip)
  causes = notices.filter(it => blamed.has(it))
  prove every notice in needed { causes.has(notice) }
  prove needed.size > 0 and causes.has(needed[0])
  prove every cause in causes {
    if cause.effect is :closure(closure) {
      rulebook.is_of_use(line, needed, request, closure.pier)
        or (is_decisive(line, notices, request, trip, cause)
          and rulebook.is_of_use(line, notices, request, closure.pier))
    }
  } by {
    if is_decisive(line, notices, request, trip, cause) {
      passed_pier_decides_nothing(line, notices, request, trip, cause)
    } else {
      passed_pier_is_blameless(line, needed, request, trip, cause)
    }
  }

  changed = Replay { usual, trip, causes }
  prove is_fair_blame(line, notices, request, needed, changed)
  changed
}

pub spec fn is_right(line: Line, notices: [Notice], request: Request, replay: Replay) -> Bool {
  opaque

  is_best(line, [], request, replay.usual)
    and is_best(line, notices, request, replay.trip)
    and any needed: List<Notice> { is_fair_blame(line, notices, request, needed, replay) }
}

// The blame goes to a set that explains the trip, to any that could stand in for one of them, and
// to any that a changed trip hangs on.
spec fn is_fair_blame(
  line: Line,
  notices: [Notice],
  request: Request,
  needed: [Notice],
  replay: Replay,
) -> Bool {
  explains(line, needed, request, replay.trip)
    and (every notice in needed { replay.causes.has(notice) })
    and replay.causes == notices.filter(
      it => shares_blame(line, needed, request, replay.trip, it)
        or (replay.trip != replay.usual and is_decisive(line, notices, request, replay.trip, it))
    )
}

// The notices that would each change the trip if they alone were withdrawn.
fn decisive(line: Line, notices: [Notice], request: Request, trip: Trip?) -> List<Notice> {
  proved require is_best(line, notices, request, trip)
  claim every notice: Notice {
    result.has(notice) == is_decisive(line, notices, request, trip, notice)
  }

  var found = List<Notice>()
  for index, notice in notices {
    invariant every other: Notice {
      found.has(other) == any i in 0..index {
        notices[i] == other and not is_best(line, without(notices, i), request, trip)
      }
    }

    if shortcuts.changes_without(line, notices, index, request, trip) { found.push(notice) }
  }

  found
}

// Drops notices for as long as the trip stays the same. It isn't enough to ask of each notice
// whether the trip would differ without it, since two that cancel one boat would both be let off.
fn pare_down(line: Line, notices: [Notice], request: Request, trip: Trip?) -> List<Notice> {
  proved require is_best(line, notices, request, trip)
  claim explains(line, result, request, trip)
  claim every notice in result { notices.has(notice) }

  var kept: List<Notice> = notices
  loop {
    // It takes another pass if a notice was only needed to undo one that has now gone.
    fewer = drop_spares(line, kept, request, trip)
    if fewer.size == kept.size { return kept }
    kept = fewer
  }
}

fn drop_spares(line: Line, notices: [Notice], request: Request, trip: Trip?) -> List<Notice> {
  proved require is_best(line, notices, request, trip)
  claim is_best(line, result, request, trip)
  claim every notice in result { notices.has(notice) }
  claim if result.size == notices.size { explains(line, notices, request, trip) }

  var kept: List<Notice> = notices, index = 0
  while index < kept.size {
    invariant if kept.size == notices.size {
      kept == notices
        and every i in 0..index { not is_best(line, without(notices, i), request, trip) }
    }

    if shortcuts.changes_without(line, kept, index, request, trip) {
      index += 1
    } else {
      _ = kept.remove(index)
    }
  }

  kept
}

// The needed notices, and any that would lead to the same trip in the place of one. A rider whose
// two piers are both closed should hear of both, though either is enough to strand them.
fn stand_ins(
  line: Line,
  notices: [Notice],
  needed: [Notice],
  request: Request,
  trip: Trip?,
) -> List<Notice> {
  proved require explains(line, needed, request, trip)
  claim every notice in notices {
    result.has(notice) == shares_blame(line, needed, request, trip, notice)
  }

  var spares = notices.filter(it => not needed.has(it))
  prove every notice in needed { shares_blame(line, needed, request, trip, notice) }
  for index in 0..needed.size {
    invariant every notice in notices {
      spares.has(notice)
        != (needed.has(notice)
          or any i in 0..index { is_best(line, swapped(needed, i, notice), request, trip) })
    }

    found = shortcuts.stand_ins_for(line, spares, needed, index, request, trip)
    spares.retain(it => not found.has(it))
  }

  notices.filter(it => not spares.has(it))
}
