// What the planner's claims mean, and the one that compares two calls. None of this is built.
part of planner

spec fn is_possible(notices: [Notice], request: Request, trip: Trip) -> Bool {
  is_open(notices, trip.boards)
    and is_open(notices, trip.lands)
    and not sailings.is_canceled(trip.sailing, notices)
    and request.ready() + trip.boards.walk <= trip.boards.at
    and trip.boards.due < trip.lands.due
}

spec fn is_open(notices: [Notice], stop: Stop) -> Bool {
  every notice in notices {
    if notice.effect is :closure(closure) and closure.pier == stop.pier {
      not rulebook.falls_in(stop.at, notice.dates, closure.hours)
    }
  }
}

spec fn direct_trip(line: Line, notices: [Notice], request: Request, sailing: Sailing) -> Trip {
  Trip {
    sailing,
    boards: stop_at(line, notices, sailing, request.from, walk: 0),
    lands: stop_at(line, notices, sailing, request.to, walk: 0),
  }
}

// While a rider's own piers are open, closing any other leaves their trip exactly as it was.
pub proof fn passing_changes_nothing(
  line: Line,
  before: [Notice],
  added: Notice,
  after: [Notice],
  request: Request,
) {
  require after == before + [added] and added.effect is :closure(_)
  require spares(after, request.from) and spares(after, request.to)
  claim best_trip(line, after, request) == best_trip(line, before, request)

  prove every sailing in sailings_for(line, request) {
    trips_on(line, after, request, sailing) == trips_on(line, before, request, sailing)
  } by {
    same_trips(line, before, added, after, request, sailing)
  }

  prove identical(
    sailings_for(line, request).flat_map(sailing => trips_on(line, after, request, sailing)),
    sailings_for(line, request).flat_map(sailing => trips_on(line, before, request, sailing)),
  )
}

proof fn same_trips(
  line: Line,
  before: [Notice],
  added: Notice,
  after: [Notice],
  request: Request,
  sailing: Sailing,
) {
  require after == before + [added] and added.effect is :closure(_)
  require spares(after, request.from) and spares(after, request.to)
  claim trips_on(line, after, request, sailing) == trips_on(line, before, request, sailing)

  prove stop_at(line, after, sailing, request.from, 0)
    == stop_at(line, before, sailing, request.from, 0)
  prove sailings.is_canceled(sailing, after) == sailings.is_canceled(sailing, before)
  prove open_stops(line, after, sailing, request.from)
    == open_stops(line, before, sailing, request.from)
  prove open_stops(line, after, sailing, request.to)
    == open_stops(line, before, sailing, request.to)
}

spec fn spares(notices: [Notice], pier: Pier) -> Bool {
  every notice in notices {
    if notice.effect is :closure(closure) { closure.pier != pier.id }
  }
}
