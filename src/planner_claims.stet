// Which notices and starts make no difference to the planner. None of this is built.
part of planner

// A closure that a rider merely passes leaves their trip exactly as it was, wherever it comes among
// the notices, and whatever the others say.
pub proof fn passing_changes_nothing(
  line: Line,
  before: [Notice],
  after: [Notice],
  index: Int,
  request: Request,
) {
  require 0 <= index < after.size and before == without(after, index)
  require rulebook.is_merely_passed(
    line,
    before,
    request,
    best_trip(line, before, request),
    after[index],
  )
  claim best_trip(line, after, request) == best_trip(line, before, request)

  stays_best(line, after, index, request, best_trip(line, before, request))
}

proof fn stays_best(line: Line, after: [Notice], index: Int, request: Request, answer: Trip?) {
  require 0 <= index < after.size
  require rulebook.is_merely_passed(line, without(after, index), request, answer, after[index])
  require is_best(line, without(after, index), request, answer)
  claim is_best(line, after, request, answer)

  prove every trip: Trip {
    is_possible(line, after, request, trip)
      == (is_possible(line, without(after, index), request, trip)
        and not blocks(after[index], trip))
  } by {
    only_blocks(line, after, index, request, trip)
  }
}

// Neither adding nor dropping a closure matters, if the rider has no reason to use its pier.
pub proof fn unused_pier_changes_nothing(
  line: Line,
  after: [Notice],
  index: Int,
  request: Request,
  answer: Trip?,
) {
  require 0 <= index < after.size
  require after[index].effect is :closure(closure)
    and not is_of_use(line, without(after, index), request, closure.pier)
  claim is_best(line, after, request, answer)
    == is_best(line, without(after, index), request, answer)

  prove every trip: Trip {
    is_possible(line, after, request, trip)
      == is_possible(line, without(after, index), request, trip)
  } by {
    only_blocks(line, after, index, request, trip)
  }
}

// A closure that spares a rider's own piers rules out the trips that it blocks, and allows no new
// one.
proof fn only_blocks(line: Line, after: [Notice], index: Int, request: Request, trip: Trip) {
  require 0 <= index < after.size and after[index].effect is :closure(_)
  require rulebook.spares_own_piers(line, without(after, index), request, after[index])
  claim is_possible(line, after, request, trip)
    == (is_possible(line, without(after, index), request, trip) and not blocks(after[index], trip))

  if rulebook.serves(line, request, trip.sailing) { only_closes(line, after, index, trip.sailing) }
}

proof fn only_closes(line: Line, after: [Notice], index: Int, sailing: Sailing) {
  require 0 <= index < after.size and not rulebook.cancels(after[index], sailing)
  require every pier: Pier { rulebook.delay_by(line, after[index], sailing, pier) == 0 }

  spec before = without(after, index)
  claim rulebook.is_running(after, sailing) == rulebook.is_running(before, sailing)
  claim every pier: Pier {
    comes_at(line, after, sailing, pier) == comes_at(line, before, sailing, pier)
  }

  claim every pier: PierId {
    every at: Minute {
      rulebook.is_open(after, pier, at)
        == (rulebook.is_open(before, pier, at) and not closes(after[index], pier, at))
    }
  }
}

// It doesn't cancel or delay this boat, or close a pier that the rider could use when it's there.
pub spec fn leaves_alone(
  line: Line,
  notices: [Notice],
  request: Request,
  notice: Notice,
  sailing: Sailing,
) -> Bool {
  opaque

  not rulebook.cancels(notice, sailing)
    and (every pier: Pier { rulebook.delay_by(line, notice, sailing, pier) == 0 })
    and leaves_open(line, notices, request.from, notice, sailing)
    and leaves_open(line, notices, request.to, notice, sailing)
}

spec fn leaves_open(
  line: Line,
  notices: [Notice],
  own: Pier,
  notice: Notice,
  sailing: Sailing,
) -> Bool {
  not closes(notice, own.id, comes_at(line, notices, sailing, own)) and every id: PierId {
    if rulebook.pier_with(line, id) is some(pier)
        and (any path in line.footpaths { rulebook.joins(path, own.id, id) }) {
      not closes(notice, id, comes_at(line, notices, sailing, pier))
    }
  }
}

pub spec fn is_ruled_out(
  line: Line,
  notices: [Notice],
  request: Request,
  sailing: Sailing,
  answer: Trip?,
) -> Bool {
  opaque

  (answer is some(best)
      and best.sailing == sailing
      and not is_possible(line, notices, request, best))
    or any other: Trip {
      other.sailing == sailing
        and is_possible(line, notices, request, other)
        and not (answer is some(best) and is_no_worse(best, other))
    }
}

// A boat that rules an answer out still does, after a notice that leaves that boat alone.
pub proof fn still_ruled_out(
  line: Line,
  before: [Notice],
  after: [Notice],
  index: Int,
  request: Request,
  sailing: Sailing,
  answer: Trip?,
) {
  require 0 <= index < after.size and before == without(after, index)
  require is_ruled_out(line, before, request, sailing, answer)
  require leaves_alone(line, before, request, after[index], sailing)
  claim not is_best(line, after, request, answer)

  prove every trip: Trip {
    if trip.sailing == sailing {
      is_possible(line, after, request, trip) == is_possible(line, before, request, trip)
    }
  } by {
    if trip.sailing == sailing { untouched_trip_stays(line, after, index, request, trip) }
  }
}

proof fn untouched_trip_stays(
  line: Line,
  after: [Notice],
  index: Int,
  request: Request,
  trip: Trip,
) {
  require 0 <= index < after.size
  require leaves_alone(line, after, request, after[index], trip.sailing)
    or leaves_alone(line, without(after, index), request, after[index], trip.sailing)
  claim is_possible(line, after, request, trip)
    == is_possible(line, without(after, index), request, trip)

  only_closes(line, after, index, trip.sailing)
}

// A notice that ended before yesterday says nothing about any boat that a journey can use, from
// today on. So a replay loses nothing by leaving it out.
pub proof fn ended_notice_says_nothing(
  line: Line,
  today: Date,
  notice: Notice,
  request: Request,
  sailing: Sailing,
  pier: Pier,
) {
  require notice.withdrawn_at is none
    and not rulebook.is_standing(notice, rulebook.earliest_in_play(today))
  require today <= request.day and rulebook.serves(line, request, sailing)
  require rulebook.has_piers_in_order(line) and line.piers.has(pier)
  claim not rulebook.cancels(notice, sailing)
    and rulebook.delay_by(line, notice, sailing, pier) == 0
  claim every at: Minute {
    if at >= rulebook.due_at(line, sailing, pier) { not closes(notice, pier.id, at) }
  }
}

// Coming later adds no trip, and only loses those whose last start has passed.
pub proof fn coming_later(line: Line, notices: [Notice], request: Request) {
  claim every later: Request {
    every trip: Trip {
      if identical(later, Request { ..request, reaches: later.reaches })
          and request.reaches <= later.reaches {
        is_possible(line, notices, later, trip)
          == (is_possible(line, notices, request, trip)
            and rulebook.minute_on(later.day, later.reaches)
              <= latest_for(line, notices, request.from, trip))
      }
    }
  }
}

pub spec fn latest_for(line: Line, notices: [Notice], own_pier: Pier, trip: Trip) -> Minute {
  opaque

  min(comes_at(line, notices, trip.sailing, own_pier), trip.boards.at - trip.boards.walk)
}
