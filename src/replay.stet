// Replays a journey with the notices and without them, and works out which ones made the
// difference.
import ../share/line { Line }
import ../share/notice { Notice }
import ../share/trip { Trip }
import ./planner { Request, best_trip }

// A trip is none if there's no boat to take.
pub data Replay { usual: Trip?, trip: Trip?, causes: List<Notice> }

pub fn run(line: Line, notices: [Notice], request: Request) -> Replay {
  claim result.usual == best_trip(line, [], request)
  claim result.trip == best_trip(line, notices, request)
  claim result.causes.is_empty() == (result.trip == result.usual)

  (usual, trip) = (best_trip(line, [], request), best_trip(line, notices, request))
  if trip == usual { return Replay { usual, trip, causes: [] } }

  needed = pare_down(line, notices, request)
  causes = notices.filter(it => needed.has(it) or can_stand_in(line, needed, request, it, trip))
  Replay { usual, trip, causes }
}

// Drops notices for as long as the trip stays the same. It isn't enough to ask of each notice
// whether the trip would differ without it, since two that cancel one boat would both be let off.
fn pare_down(line: Line, notices: [Notice], request: Request) -> List<Notice> {
  claim best_trip(line, result, request) == best_trip(line, notices, request)
  claim every notice in result { notices.has(notice) }

  trip = best_trip(line, notices, request)
  var kept: List<Notice> = notices, index = 0
  while index < kept.size {
    rest = kept[..index] + kept[index + 1..]
    if best_trip(line, rest, request) == trip {
      kept = rest
      index = 0  // An earlier notice may only have been needed to undo this one.
    } else {
      index += 1
    }
  }

  kept
}

// Whether this notice would lead to the same trip in the place of a needed one. A rider whose two
// piers are both closed should hear of both, though either is enough to strand them.
fn can_stand_in(
  line: Line,
  needed: [Notice],
  request: Request,
  notice: Notice,
  trip: Trip?,
) -> Bool {
  needed.any(replaced => {
    swapped = needed.map(it => if it == replaced { copy notice } else { copy it })
    best_trip(line, swapped, request) == trip
  })
}
