// The lemmas for the claims on blame. None of this is built.
part of replay

// Putting such a closure in the place of a needed notice is the same as leaving that one out.
proof fn passed_pier_is_blameless(
  line: Line,
  needed: [Notice],
  request: Request,
  trip: Trip?,
  notice: Notice,
) {
  require explains(line, needed, request, trip)
    and shares_blame(line, needed, request, trip, notice)
  claim if notice.effect is :closure(closure) {
    rulebook.is_of_use(line, needed, request, closure.pier)
  }

  if notice.effect is :closure(closure)
      and not rulebook.is_of_use(line, needed, request, closure.pier) {
    prove every i in 0..needed.size {
      not is_best(line, swapped(needed, i, notice), request, trip)
    } by {
      planner.unused_pier_changes_nothing(line, swapped(needed, i, notice), i, request, trip)
    }
  }
}

proof fn passed_pier_decides_nothing(
  line: Line,
  notices: [Notice],
  request: Request,
  trip: Trip?,
  notice: Notice,
) {
  require is_best(line, notices, request, trip)
    and is_decisive(line, notices, request, trip, notice)
  claim if notice.effect is :closure(closure) {
    rulebook.is_of_use(line, notices, request, closure.pier)
  }

  if notice.effect is :closure(closure)
      and not rulebook.is_of_use(line, notices, request, closure.pier) {
    prove every i in 0..notices.size {
      if notices[i] == notice { is_best(line, without(notices, i), request, trip) }
    } by {
      planner.unused_pier_changes_nothing(line, notices, i, request, trip)
    }
  }
}
