// Where each boat is and when, by the timetable and under the notices.
import time { Date }
import ../share/clock { Minute, Weekday }
import ../share/line { Boat, Direction, Line, Pier, PierId }
import ../share/notice { Boats, Dates, Delay, DelayMinutes, Hours, Notice }
import ../share/trip { Sailing }
import ./rulebook

pub fn on_day(line: Line, day: Date, direction: Direction) -> List<Sailing> {
  claim every sailing: Sailing {
    result.has(sailing)
      == (sailing.direction == direction and rulebook.sets_out_on(line, day, sailing))
  }

  line.boats
    .filter(boat => boat.direction == direction and boat.days.has(clock.weekday(day)))
    .map(boat => sailing_of(boat, day))
}

// The boat's first sailing on one of these days. The timetable repeats each week, so the first
// seven days settle it.
pub fn first_during(boat: Boat, dates: Dates) -> Sailing? {
  claim if result is some(sailing) {
    any day: Date {
      rulebook.is_one_of(day, boat.days) and sailing == sailing_of(boat, day)
    }
  }

  first_weekday = Int(clock.weekday(dates.first))
  for offset in 0..7 {
    if not boat.days.has(Weekday.all[(first_weekday + offset) % 7]) { continue }
    day = try dates.first.plus_days(offset)
    if dates.last is some(last) and last < day { break }
    return sailing_of(boat, day)
  }

  none
}

fn sailing_of(boat: Boat, day: Date) -> Sailing {
  Sailing { boat: boat.number, direction: boat.direction, departs: clock.minute(day, boat.departs) }
}

// When the timetable has it at this pier.
pub fn due_at(sailing: Sailing, line: Line, pier: Pier) -> Minute {
  claim result == rulebook.due_at(line, sailing, pier)

  match sailing.direction {
    :outbound => sailing.departs + pier.mark - (line.piers.first()?.mark else pier.mark)
    :inbound => sailing.departs + (line.piers.last()?.mark else pier.mark) - pier.mark
  }
}

pub fn is_canceled(sailing: Sailing, notices: [Notice]) -> Bool {
  claim result != rulebook.is_running(notices, sailing)

  notices.any(it => it.effect is :cancellation(boats) and is_among(sailing, boats, it.dates))
}

// Delays add up.
pub fn minutes_late(sailing: Sailing, line: Line, notices: [Notice], pier: Pier) -> Int {
  claim result == rulebook.total_delay(line, notices, sailing, pier)

  notices.sum(it => minutes_lost(sailing, line, it, pier))
}

fn minutes_lost(sailing: Sailing, line: Line, notice: Notice, pier: Pier) -> Int {
  claim result == rulebook.delay_by(line, notice, sailing, pier)

  :delay(delay) = notice.effect else return 0
  minutes = figure_for(sailing, notice, delay) else return 0
  if has_met(sailing, line, delay, pier) { minutes } else { 0 }
}

// The minutes that a notice's delay gives for this boat, or none if it's about others.
pub fn figure_for(sailing: Sailing, notice: Notice, delay: Delay) -> DelayMinutes? {
  if is_among(sailing, delay.boats, notice.dates) { return delay.minutes }

  // A changed delay keeps its old figure for the boats that set out on the eve of its first day.
  // Of those that it doesn't cover, they're just the ones that it would if they ran a day later.
  eve_minutes = try notice.replaces?.eve_minutes
  next_day = Sailing { ..sailing, departs: sailing.departs + clock.minutes_per_day }
  if is_among(next_day, delay.boats, notice.dates) { eve_minutes } else { none }
}

// A notice about boats goes by when they're timetabled to set out, so one delay can't move a boat
// into or out of another notice.
pub fn is_among(sailing: Sailing, boats: Boats, dates: Dates) -> Bool {
  match boats {
    :numbered(numbers) => numbers.has(sailing.boat) and is_during(sailing.departs, dates, none)
    :matching(filter) => (filter.direction else sailing.direction) == sailing.direction
      and is_during(sailing.departs, dates, filter.hours)
  }
}

// Whether it has come to where the delay begins, by the time that it's at this pier.
fn has_met(sailing: Sailing, line: Line, delay: Delay, pier: Pier) -> Bool {
  start_id = delay.from_pier else return true
  start = line.pier(start_id) else return false
  due_at(sailing, line, start) <= due_at(sailing, line, pier)
}

pub fn is_closed(notices: [Notice], pier: PierId, at: Minute) -> Bool {
  claim result != rulebook.is_open(notices, pier, at)

  notices.any(
    it => it.effect is :closure(closure)
      and closure.pier == pier
      and is_during(at, it.dates, closure.hours)
  )
}

pub fn is_during(at: Minute, dates: Dates, hours: Hours?) -> Bool {
  claim result == rulebook.falls_in(at, dates, hours)

  (day, of_day) = (at.floor_div(clock.minutes_per_day), at.floor_mod(clock.minutes_per_day))
  if day < dates.first.day_number() { return false }
  if dates.last is some(last) and last.day_number() < day { return false }
  Hours { from, until } = hours else return true
  clock.since_midnight(from) <= of_day <= clock.since_midnight(until)
}
