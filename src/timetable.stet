// One day's timetable, with the notices applied.
import time { Date }
import server/backend { Now, User }
import ../share/clock { Minute }
import ../share/line { BoatNumber, Direction, Line, Pier, PierId }
import ../share/notice { Notice }
import ../share/trip { Sailing }
import ./access
import ./rulebook
import ./sailings
import ./state { State }

pub data Call { pier: PierId, at: Minute, minutes_late: Int, is_closed: Bool }
pub data BoatTimes { boat: BoatNumber, is_canceled: Bool, calls: List<Call> }

// The piers are in the order that these boats come to them.
pub data Timetable { today: Date, day: Date, piers: List<Pier>, boats: List<BoatTimes> }

export query for_day(
  _: User,
  db: State,
  now: Now,
  wanted: Date?,
  direction: Direction,
) -> Timetable {
  spec saved_line = access.whole_line(db)
  claim succeeds
    and result.boats == sailings.on_day(saved_line, result.day, direction)
      .map(it => times_of(it, saved_line, access.standing_notices(db, result.day.day_number())))

  today = clock.today(now)
  day = clock.day_to_show(today, wanted)
  (line, notices) = (access.whole_line(db), access.standing_notices(db, day.day_number()))
  Timetable {
    today,
    day,
    piers: if direction is :outbound { line.piers } else { line.piers.reversed() },
    boats: sailings.on_day(line, day, direction).map(sailing => times_of(sailing, line, notices)),
  }
}

fn times_of(sailing: Sailing, line: Line, notices: [Notice]) -> BoatTimes {
  claim result.boat == sailing.boat and result.is_canceled != rulebook.is_running(notices, sailing)
  claim result.calls.size == line.piers.size
  claim every i, call in result.calls {
    line.piers.get(i) is some(pier)
      and call.pier == pier.id
      and call.at == rulebook.comes_at(line, notices, sailing, pier)
      and call.minutes_late == rulebook.total_delay(line, notices, sailing, pier)
      and call.is_closed != rulebook.is_open(notices, pier.id, call.at)
  }

  calls = line.piers.map(pier => {
    minutes_late = sailings.minutes_late(sailing, line, notices, pier)
    at = sailings.due_at(sailing, line, pier) + minutes_late
    Call { pier: pier.id, at, minutes_late, is_closed: sailings.is_closed(notices, pier.id, at) }
  })

  BoatTimes { boat: sailing.boat, is_canceled: sailings.is_canceled(sailing, notices), calls }
}
