// What the timetable and the notices mean, written from NOTES.md for the claims to use. None of
// this is built. It calls none of the app's code, so a slip there can't change a rule as well.
import time { Date, TimeOfDay }
import ../share/clock { Minute, Weekday }
import ../share/line { Direction, Line, Pier, PierId }
import ../share/notice { Boats, Dates, Hours, Notice }
import ../share/trip { Sailing }

// ## The timetable

pub spec fn minute_on(day: Date, at: TimeOfDay) -> Minute {
  day.day_number() * 1440 + at.hour * 60 + at.minute
}

pub spec fn is_one_of(day: Date, weekdays: [Weekday]) -> Bool {
  any weekday in weekdays { Int(weekday) + 1 == day.weekday() }
}

pub spec fn sets_out_on(line: Line, day: Date, sailing: Sailing) -> Bool {
  any boat in line.boats {
    boat.number == sailing.boat
      and boat.direction == sailing.direction
      and minute_on(day, boat.departs) == sailing.departs
      and is_one_of(day, boat.days)
  }
}

pub spec fn pier_with(line: Line, id: PierId) -> Pier? {
  line.piers.first_where(pier => pier.id == id)
}

// How long a boat takes from one pier to another. It's negative if it comes to `to` first.
spec fn run_time(direction: Direction, from: Pier, to: Pier) -> Int {
  if direction is :outbound { to.mark - from.mark } else { from.mark - to.mark }
}

pub spec fn due_at(line: Line, sailing: Sailing, pier: Pier) -> Minute {
  start = if sailing.direction is :outbound { line.piers.first() } else { line.piers.last() }
  sailing.departs + run_time(sailing.direction, start else pier, pier)
}

// ## What one notice says

pub spec fn falls_in(at: Minute, dates: Dates, hours: Hours?) -> Bool {
  at >= dates.first.day_number() * 1440
    and (if dates.last is some(last) { at < (last.day_number() + 1) * 1440 })
    and (if hours is some(part) {
      part.from.hour * 60 + part.from.minute
        <= at.floor_mod(1440)
        <= part.until.hour * 60 + part.until.minute
    })
}

pub spec fn names(boats: Boats, dates: Dates, sailing: Sailing) -> Bool {
  match boats {
    :numbered(numbers) => falls_in(sailing.departs, dates, none) and numbers.has(sailing.boat)
    :matching(filter) => falls_in(sailing.departs, dates, filter.hours)
      and (filter.direction is none or filter.direction == sailing.direction)
  }
}

pub spec fn closes(notice: Notice, pier: PierId, at: Minute) -> Bool {
  notice.effect is :closure(closure)
    and closure.pier == pier
    and falls_in(at, notice.dates, closure.hours)
}

pub spec fn cancels(notice: Notice, sailing: Sailing) -> Bool {
  notice.effect is :cancellation(boats) and names(boats, notice.dates, sailing)
}

// The minutes that it has cost this boat by the time that it's at this pier.
pub spec fn delay_by(line: Line, notice: Notice, sailing: Sailing, pier: Pier) -> Int {
  :delay(delay) = notice.effect else return 0
  has_begun = if delay.from_pier is some(id) {
    pier_with(line, id) is some(start) and run_time(sailing.direction, start, pier) >= 0
  }

  if has_begun and names(delay.boats, notice.dates, sailing) { delay.minutes } else { 0 }
}

// ## What they say together

pub spec fn is_open(notices: [Notice], pier: PierId, at: Minute) -> Bool {
  every notice in notices { not closes(notice, pier, at) }
}

pub spec fn is_running(notices: [Notice], sailing: Sailing) -> Bool {
  every notice in notices { not cancels(notice, sailing) }
}

pub spec fn total_delay(line: Line, notices: [Notice], sailing: Sailing, pier: Pier) -> Int {
  notices.sum(notice => delay_by(line, notice, sailing, pier))
}
