// The timetable, which a dispatcher enters as a list of boats.
import calls { Edit, Seen }
import server/backend { Staff, Tx }
import ../share/clock { ClockTime, Weekdays }
import ../share/line { Boat, BoatNumber, Direction }
import ../share/notice { Notice }
import ./access
import ./rulebook
import ./state { BoatTable, State }

pub data BoatDetails {
  direction: Direction = :outbound,
  departs: ClockTime,
  days: Weekdays = clock.every_day,
}

pub data NumberedBoat { number: BoatNumber, details: BoatDetails }

pub type Interval = Int where 2 <= it <= 240, "Enter a number of minutes from 2 to 240."
pub data Repeat { interval: Interval, until: ClockTime }

// One boat, or a run of them at even intervals.
pub data Series { first: BoatDetails, repeat: Repeat? = none }

// Returns how many were added. If one of them is refused, none is added.
export mutation add(_: Staff, edit db: State, series: Series) -> Int {
  if db.piers.size() < 2 {
    fail calls.invalid("Add at least two piers before you add a boat.")
  }

  times = departures(series)
  save_each(edit db.boats, edit db.last_boat_number, series.first, times)
  times.size
}

export mutation update(
  _: Staff,
  edit db: State,
  number: BoatNumber,
  change: Edit<BoatDetails>,
) -> BoatDetails {
  details = change.over(details_of(access.boat(db, number)))
  save(edit db.boats, number, details)
  details
}

export mutation remove(_: Staff, edit db: State, edit tx: Tx, seen: Seen<List<NumberedBoat>>) {
  // A notice that can still affect a rider never loses a boat that it names.
  claim every number: Int {
    every boat: BoatNumber {
      if db.notices.row(number) is some(notice)
          and rulebook.names_boat(notice, boat)
          and (old db).boats.row(boat) is not none
          and db.boats.row(boat) is none {
        rulebook.is_spent(notice, clock.today(tx.now))
      }
    }
  }

  numbers = seen.value.map(boat => boat.number)
  seen.check_unchanged(numbers.map(number => NumberedBoat {
    number,
    details: details_of(access.boat(db, number)),
  }))

  check_unnamed(access.notices_in_play(db, clock.today(tx.now)), numbers)
  remove_each(edit db.boats, numbers)
}

// Entering the boat again would give it a new number, which the notice doesn't name.
fn check_unnamed(notices: [Notice], numbers: [BoatNumber]) {
  claim succeeds == every notice in notices {
    every number in numbers { not rulebook.names_boat(notice, number) }
  }

  for notice in notices {
    if notice.effect.boat_numbers().first_where(it => numbers.has(it)) is some(number) {
      fail calls.invalid("Notice {notice.number} names Boat {number}. Withdraw it first.")
    }
  }
}

fn save_each(edit boats: BoatTable, edit last_number: Int, first: BoatDetails, times: [ClockTime]) {
  for departs in times {
    last_number += 1
    save(edit boats, last_number, BoatDetails { ..first, departs })
  }
}

fn remove_each(edit boats: BoatTable, numbers: [BoatNumber]) {
  claim every number: BoatNumber {
    numbers.has(number) or identical(boats.row(number), (old boats).row(number))
  }

  for number in numbers { boats.remove(number) }
}

fn departures(series: Series) -> List<ClockTime> {
  repeat = series.repeat else return [series.first.departs]
  (first, last) = (clock.since_midnight(series.first.departs), clock.since_midnight(repeat.until))
  if last < first {
    fail calls.invalid("The last boat can't set out before the first.")
  }

  List.filled_by(
    (last - first) / repeat.interval + 1,
    i => clock.time_at(first + i * repeat.interval),
  )
}

fn details_of(boat: Boat) -> BoatDetails {
  BoatDetails { direction: boat.direction, departs: boat.departs, days: boat.days }
}

fn save(edit boats: BoatTable, number: BoatNumber, details: BoatDetails) {
  BoatDetails { direction, departs, days } = details
  boat = Boat { number, direction, departs, days }
  if boats.all().values().first_where(other => clashes(boat, other)) is some(twin) {
    fail calls.invalid(
      "Boat {twin.number} already sets out that way at {clock.time_text(departs)}."
    )
  }

  boats.put(number, boat)
}

fn clashes(boat: Boat, other: Boat) -> Bool {
  boat.number != other.number
    and boat.direction == other.direction
    and boat.departs == other.departs
    and boat.days.any(day => other.days.has(day))
}
