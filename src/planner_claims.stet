// Which notices and starts make no difference to the planner. None of this is built.
part of planner

// A closure that a rider merely passes leaves their trip exactly as it was, wherever it comes among
// the notices, and whatever the others say.
pub proof fn passing_changes_nothing(
  line: Line,
  before: [Notice],
  after: [Notice],
  index: Int,
  request: Request,
) {
  require 0 <= index < after.size and before == without(after, index)
  require rulebook.is_merely_passed(
    line,
    before,
    request,
    best_trip(line, before, request),
    after[index],
  )
  claim best_trip(line, after, request) == best_trip(line, before, request)

  stays_best(line, after, index, request, best_trip(line, before, request))
}

proof fn stays_best(line: Line, after: [Notice], index: Int, request: Request, answer: Trip?) {
  require 0 <= index < after.size
  require rulebook.is_merely_passed(line, without(after, index), request, answer, after[index])
  require is_best(line, without(after, index), request, answer)
  claim is_best(line, after, request, answer)

  prove every trip: Trip {
    is_possible(line, after, request, trip)
      == (is_possible(line, without(after, index), request, trip)
        and not blocks(after[index], trip))
  } by {
    only_blocks(line, after, index, request, trip)
  }
}

// Neither adding nor dropping a closure matters, if the rider has no reason to use its pier.
pub proof fn unused_pier_changes_nothing(
  line: Line,
  after: [Notice],
  index: Int,
  request: Request,
  answer: Trip?,
) {
  require 0 <= index < after.size
  require after[index].effect is :closure(closure)
    and not is_of_use(line, without(after, index), request, closure.pier)
  claim is_best(line, after, request, answer)
    == is_best(line, without(after, index), request, answer)

  prove every trip: Trip {
    is_possible(line, after, request, trip)
      == is_possible(line, without(after, index), request, trip)
  } by {
    only_blocks(line, after, index, request, trip)
  }
}

// A closure that spares a rider's own piers rules out the trips that it blocks, and allows no new
// one.
proof fn only_blocks(line: Line, after: [Notice], index: Int, request: Request, trip: Trip) {
  require 0 <= index < after.size and after[index].effect is :closure(_)
  require rulebook.spares_own_piers(line, without(after, index), request, after[index])
  claim is_possible(line, after, request, trip)
    == (is_possible(line, without(after, index), request, trip) and not blocks(after[index], trip))

  if rulebook.serves(line, request, trip.sailing) {
    boat_runs_the_same(line, after, index, trip.sailing)
  }
}

// A notice that neither cancels nor delays a boat leaves its run as it was, and can only close
// piers along it.
pub proof fn boat_runs_the_same(line: Line, after: [Notice], index: Int, sailing: Sailing) {
  require 0 <= index < after.size and not rulebook.cancels(after[index], sailing)
  require every pier: Pier { rulebook.delay_by(line, after[index], sailing, pier) == 0 }

  spec before = without(after, index)
  claim rulebook.is_running(after, sailing) == rulebook.is_running(before, sailing)
  claim every pier: Pier {
    comes_at(line, after, sailing, pier) == comes_at(line, before, sailing, pier)
  }

  claim every pier: PierId {
    every at: Minute {
      rulebook.is_open(after, pier, at)
        == (rulebook.is_open(before, pier, at) and not closes(after[index], pier, at))
    }
  }
}

// A notice that ended before yesterday says nothing about any boat that a journey can use, from
// today on. So a replay loses nothing by leaving it out.
pub proof fn ended_notice_says_nothing(
  line: Line,
  today: Date,
  notice: Notice,
  request: Request,
  sailing: Sailing,
  pier: Pier,
) {
  require notice.withdrawn_at is none
    and not rulebook.is_standing(notice, rulebook.earliest_in_play(today))
  require today <= request.day and rulebook.serves(line, request, sailing)
  require rulebook.has_piers_in_order(line) and line.piers.has(pier)
  claim not rulebook.cancels(notice, sailing)
    and rulebook.delay_by(line, notice, sailing, pier) == 0
  claim every at: Minute {
    if at >= rulebook.due_at(line, sailing, pier) { not closes(notice, pier.id, at) }
  }
}

// Coming later adds no trip, and only loses those whose deadline has passed.
pub proof fn coming_later(line: Line, notices: [Notice], request: Request) {
  claim every later: Request {
    every trip: Trip {
      if identical(later, Request { ..request, reaches: later.reaches })
          and request.reaches <= later.reaches {
        is_possible(line, notices, later, trip)
          == (is_possible(line, notices, request, trip)
            and rulebook.minute_on(later.day, later.reaches)
              <= rulebook.deadline_for(line, notices, request.from, trip))
      }
    }
  }
}
