// Why it's safe to look at just some of the boats. None of this is built.
part of shortcuts

// It doesn't cancel or delay this boat, or close a pier that the rider could use when it's there.
spec fn leaves_alone(
  line: Line,
  notices: [Notice],
  request: Request,
  notice: Notice,
  sailing: Sailing,
) -> Bool {
  opaque

  not rulebook.cancels(notice, sailing)
    and (every pier: Pier { rulebook.delay_by(line, notice, sailing, pier) == 0 })
    and leaves_open(line, notices, request.from, notice, sailing)
    and leaves_open(line, notices, request.to, notice, sailing)
}

spec fn leaves_open(
  line: Line,
  notices: [Notice],
  own: Pier,
  notice: Notice,
  sailing: Sailing,
) -> Bool {
  not closes(notice, own.id, comes_at(line, notices, sailing, own)) and every id: PierId {
    if rulebook.pier_with(line, id) is some(pier)
        and (any path in line.footpaths { rulebook.joins(path, own.id, id) }) {
      not closes(notice, id, comes_at(line, notices, sailing, pier))
    }
  }
}

// The boat has a better trip than the answer, or the answer is on it and can't be made.
spec fn is_counterexample(
  line: Line,
  notices: [Notice],
  request: Request,
  sailing: Sailing,
  answer: Trip?,
) -> Bool {
  opaque

  (answer is some(best)
      and best.sailing == sailing
      and not is_possible(line, notices, request, best))
    or any other: Trip {
      other.sailing == sailing
        and is_possible(line, notices, request, other)
        and not (answer is some(best) and is_no_worse(best, other))
    }
}

// A boat that disproves an answer still does, after a notice that leaves that boat alone.
proof fn still_disproves(
  line: Line,
  before: [Notice],
  after: [Notice],
  index: Int,
  request: Request,
  sailing: Sailing,
  answer: Trip?,
) {
  require 0 <= index < after.size and before == without(after, index)
  require is_counterexample(line, before, request, sailing, answer)
  require leaves_alone(line, before, request, after[index], sailing)
  claim not is_best(line, after, request, answer)

  prove every trip: Trip {
    if trip.sailing == sailing {
      is_possible(line, after, request, trip) == is_possible(line, before, request, trip)
    }
  } by {
    if trip.sailing == sailing { untouched_trip_stays(line, after, index, request, trip) }
  }
}

proof fn untouched_trip_stays(
  line: Line,
  after: [Notice],
  index: Int,
  request: Request,
  trip: Trip,
) {
  require 0 <= index < after.size
  require leaves_alone(line, after, request, after[index], trip.sailing)
    or leaves_alone(line, without(after, index), request, after[index], trip.sailing)
  claim is_possible(line, after, request, trip)
    == is_possible(line, without(after, index), request, trip)

  planner.boat_runs_the_same(line, after, index, trip.sailing)
}
