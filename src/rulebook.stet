// What the timetable and the notices mean, written from NOTES.md for the claims to use. None of
// this is built. It calls none of the app's code, so a slip there can't change a rule as well.
import time { Date, TimeOfDay }
import ../share/clock { ClockTime, Minute, Weekday }
import ../share/line { BoatNumber, Direction, Footpath, Line, Pier, PierId }
import ../share/notice { Boats, Dates, Delay, DelayMinutes, Effect, Hours, Notice }
import ../share/trip { Sailing, Stop, Trip }
import ./earlier { Advice, Leeway, Offer }
import ./planner { Request }

// ## The timetable

pub spec fn minute_on(day: Date, at: TimeOfDay) -> Minute {
  day.day_number() * 1440 + at.hour * 60 + at.minute
}

pub spec fn is_one_of(day: Date, weekdays: [Weekday]) -> Bool {
  any weekday in weekdays { Int(weekday) + 1 == day.weekday() }
}

pub spec fn sets_out_on(line: Line, day: Date, sailing: Sailing) -> Bool {
  any boat in line.boats {
    boat.number == sailing.boat
      and boat.direction == sailing.direction
      and minute_on(day, boat.departs) == sailing.departs
      and is_one_of(day, boat.days)
  }
}

pub spec fn pier_with(line: Line, id: PierId) -> Pier? {
  line.piers.first_where(pier => pier.id == id)
}

pub spec fn has_piers_in_order(line: Line) -> Bool {
  every j in 0..line.piers.size {
    every i in 0..j { line.piers[i].mark <= line.piers[j].mark }
  }
}

// How long a boat takes from one pier to another. It's negative if it comes to `to` first.
spec fn run_time(direction: Direction, from: Pier, to: Pier) -> Int {
  if direction is :outbound { to.mark - from.mark } else { from.mark - to.mark }
}

pub spec fn due_at(line: Line, sailing: Sailing, pier: Pier) -> Minute {
  start = if sailing.direction is :outbound { line.piers.first() } else { line.piers.last() }
  sailing.departs + run_time(sailing.direction, start else pier, pier)
}

// ## What one notice says

// It hasn't been withdrawn, and doesn't end before this day.
pub spec fn is_standing(notice: Notice, day_number: Int) -> Bool {
  notice.withdrawn_at is none
    and (if notice.dates.last is some(last) { day_number <= last.day_number() })
}

// The number of yesterday, which is the earliest day whose notices can still be in play.
pub spec fn earliest_in_play(today: Date) -> Int { today.day_number() - 1 }

pub spec fn falls_in(at: Minute, dates: Dates, hours: Hours?) -> Bool {
  at >= dates.first.day_number() * 1440
    and (if dates.last is some(last) { at < (last.day_number() + 1) * 1440 })
    and is_in_hours(at, hours)
}

spec fn is_in_hours(at: Minute, hours: Hours?) -> Bool {
  if hours is some(part) {
    part.from.hour * 60 + part.from.minute
      <= at.floor_mod(1440)
      <= part.until.hour * 60 + part.until.minute
  }
}

pub spec fn names(boats: Boats, dates: Dates, sailing: Sailing) -> Bool {
  falls_in(sailing.departs, dates, none) and names_on_any_day(boats, sailing)
}

pub spec fn names_any_boat(line: Line, boats: Boats, dates: Dates) -> Bool {
  any day: Date {
    any sailing: Sailing {
      sets_out_on(line, day, sailing) and names(boats, dates, sailing)
    }
  }
}

spec fn names_on_eve(boats: Boats, dates: Dates, sailing: Sailing) -> Bool {
  midnight = dates.first.day_number() * 1440
  midnight - 1440 <= sailing.departs < midnight and names_on_any_day(boats, sailing)
}

spec fn names_on_any_day(boats: Boats, sailing: Sailing) -> Bool {
  match boats {
    :numbered(numbers) => numbers.has(sailing.boat)
    :matching(filter) => is_in_hours(sailing.departs, filter.hours)
      and (filter.direction is none or filter.direction == sailing.direction)
  }
}

pub spec fn closes(notice: Notice, pier: PierId, at: Minute) -> Bool {
  notice.effect is :closure(closure)
    and closure.pier == pier
    and falls_in(at, notice.dates, closure.hours)
}

pub spec fn cancels(notice: Notice, sailing: Sailing) -> Bool {
  notice.effect is :cancellation(boats) and names(boats, notice.dates, sailing)
}

// The minutes that it has cost this boat by the time that it's at this pier.
pub spec fn delay_by(line: Line, notice: Notice, sailing: Sailing, pier: Pier) -> Int {
  :delay(delay) = notice.effect else return 0
  has_begun = if delay.from_pier is some(id) {
    pier_with(line, id) is some(start) and run_time(sailing.direction, start, pier) >= 0
  }

  if not has_begun { return 0 }
  if names(delay.boats, notice.dates, sailing) { return delay.minutes }
  eve_minutes = notice.replaces?.eve_minutes else return 0
  if names_on_eve(delay.boats, notice.dates, sailing) { eve_minutes } else { 0 }
}

// It can no longer affect anyone: it's withdrawn, or it names no boat that may still be running and
// closes no pier from today on.
pub spec fn is_spent(notice: Notice, today: Date) -> Bool {
  notice.withdrawn_at is not none or match notice.effect {
    :closure(closure) => every at: Minute {
      if at >= today.day_number() * 1440 { not closes(notice, closure.pier, at) }
    }
    :cancellation(boats) | :delay(Delay { boats, .. }) => every sailing: Sailing {
      if sailing.departs >= earliest_in_play(today) * 1440 {
        not names(boats, notice.dates, sailing) and not names_on_eve(boats, notice.dates, sailing)
      }
    }
  }
}

pub spec fn names_pier(notice: Notice, pier: PierId) -> Bool {
  (notice.effect is :closure(closure) and closure.pier == pier)
    or (notice.effect is :delay(delay) and delay.from_pier == pier)
}

pub spec fn names_boat(notice: Notice, boat: BoatNumber) -> Bool {
  notice.effect is :cancellation(boats) | :delay(Delay { boats, .. })
    and boats is :numbered(numbers)
    and numbers.has(boat)
}

// Whether it hasn't been withdrawn, and says just this on one of these days. With no last day, they
// never end.
pub spec fn already_says(notice: Notice, effect: Effect, first: Date, last: Date?) -> Bool {
  notice.withdrawn_at is none and notice.effect == effect and any day: Date {
    is_from_to(day, first, last) and is_from_to(day, notice.dates.first, notice.dates.last)
  }
}

spec fn is_from_to(day: Date, first: Date, last: Date?) -> Bool {
  first <= day and (if last is some(end) { day <= end })
}

// ## Changing a delay's minutes

pub spec fn may_change(notice: Notice, today: Date, minutes: DelayMinutes) -> Bool {
  is_standing(notice, today.day_number())
    and notice.effect is :delay(delay)
    and delay.minutes != minutes
}

// Whether `other` says the same as this delay would, on a day that its new figure would cover.
pub spec fn would_repeat(
  notice: Notice,
  today: Date,
  minutes: DelayMinutes,
  other: Notice,
) -> Bool {
  :delay(delay) = notice.effect else return false
  first = if today < notice.dates.first { notice.dates.first } else { today }
  already_says(other, :delay(Delay { ..delay, minutes }), first, notice.dates.last)
}

pub spec fn is_changed_to(was: Notice, today: Date, minutes: DelayMinutes, new: Notice) -> Bool {
  :delay(delay) = was.effect else return false
  new.effect == :delay(Delay { ..delay, minutes })
    and new.dates.first == (if today < was.dates.first { was.dates.first } else { today })
    and new.dates.last == was.dates.last
    and new.reason == was.reason
    and new.withdrawn_at is none
}

// ## What they say together

pub spec fn is_open(notices: [Notice], pier: PierId, at: Minute) -> Bool {
  every notice in notices { not closes(notice, pier, at) }
}

pub spec fn is_running(notices: [Notice], sailing: Sailing) -> Bool {
  every notice in notices { not cancels(notice, sailing) }
}

pub spec fn total_delay(line: Line, notices: [Notice], sailing: Sailing, pier: Pier) -> Int {
  notices.sum(notice => delay_by(line, notice, sailing, pier))
}

// When the boat really comes to this pier.
pub spec fn comes_at(line: Line, notices: [Notice], sailing: Sailing, pier: Pier) -> Minute {
  due_at(line, sailing, pier) + total_delay(line, notices, sailing, pier)
}

// ## Trips

// Whether a rider may be told to make this trip.
pub spec fn is_possible(line: Line, notices: [Notice], request: Request, trip: Trip) -> Bool {
  opaque

  Trip { sailing, boards, lands } = trip
  ready = minute_on(request.day, request.reaches)
  serves(line, request, sailing)
    and is_running(notices, sailing)
    and may_use(line, notices, sailing, request.from, boards)
    and may_use(line, notices, sailing, request.to, lands)
    and ready <= comes_at(line, notices, sailing, request.from)
    and ready + boards.walk <= boards.at
    and boards.due < lands.due
}

// Whether it goes the rider's way, and is in the timetable for their day or the one before.
pub spec fn serves(line: Line, request: Request, sailing: Sailing) -> Bool {
  opaque

  (sailing.direction is :outbound) == (request.from.mark < request.to.mark)
    and (sets_out_on(line, request.day, sailing)
      or (request.day.plus_days(-1) is some(eve) and sets_out_on(line, eve, sailing)))
}

// A stop is at an open pier, at that boat's times. It's the rider's own pier, unless that's closed
// when the boat comes, and then it's one footpath away.
pub spec fn may_use(
  line: Line,
  notices: [Notice],
  sailing: Sailing,
  own: Pier,
  stop: Stop,
) -> Bool {
  opaque

  is_open(notices, stop.pier, stop.at)
    and if is_open(notices, own.id, comes_at(line, notices, sailing, own)) {
      is_call(line, notices, sailing, own, stop) and stop.walk == 0
    } else {
      pier_with(line, stop.pier) is some(pier)
        and is_call(line, notices, sailing, pier, stop)
        and any path in line.footpaths {
          joins(path, own.id, pier.id) and path.minutes == stop.walk
        }
    }
}

spec fn is_call(line: Line, notices: [Notice], sailing: Sailing, pier: Pier, stop: Stop) -> Bool {
  stop.pier == pier.id
    and stop.due == due_at(line, sailing, pier)
    and stop.at == comes_at(line, notices, sailing, pier)
}

pub spec fn joins(path: Footpath, one: PierId, other: PierId) -> Bool {
  (path.from == one and path.to == other) or (path.from == other and path.to == one)
}

// Whether a rider should be given this answer, where none says that there's no boat.
pub spec fn is_best(line: Line, notices: [Notice], request: Request, answer: Trip?) -> Bool {
  opaque

  (if answer is some(trip) { is_possible(line, notices, request, trip) }) and every other: Trip {
    if is_possible(line, notices, request, other) {
      answer is some(trip) and is_no_worse(trip, other)
    }
  }
}

// The earlier arrival wins, then the shorter walk, and then the boat that's less late. The rest
// only leave no tie unbroken.
pub spec fn is_no_worse(a: Trip, b: Trip) -> Bool {
  if arrival(a) != arrival(b) { return arrival(a) < arrival(b) }
  if walking(a) != walking(b) { return walking(a) < walking(b) }
  if lateness(a) != lateness(b) { return lateness(a) < lateness(b) }
  if a.sailing.departs != b.sailing.departs { return a.sailing.departs < b.sailing.departs }
  if a.sailing.boat != b.sailing.boat { return a.sailing.boat < b.sailing.boat }
  if a.boards.pier != b.boards.pier { return a.boards.pier < b.boards.pier }
  if a.lands.pier != b.lands.pier { return a.lands.pier < b.lands.pier }
  a.boards.walk <= b.boards.walk
}

pub spec fn arrival(trip: Trip) -> Minute { trip.lands.at + trip.lands.walk }

spec fn walking(trip: Trip) -> Int { trip.boards.walk + trip.lands.walk }

spec fn lateness(trip: Trip) -> Int { trip.lands.at - trip.lands.due }

// ## Passing a closed pier

pub spec fn without(notices: [Notice], index: Int) -> [Notice] {
  require 0 <= index < notices.size

  notices[..index] + notices[index + 1..]
}

// Whether this is a closure that's nothing to a rider whose answer, under the others, is `answer`.
pub spec fn is_merely_passed(
  line: Line,
  others: [Notice],
  request: Request,
  answer: Trip?,
  notice: Notice,
) -> Bool {
  notice.effect is :closure(_)
    and spares_own_piers(line, others, request, notice)
    and (if answer is some(trip) { not blocks(notice, trip) })
}

// It may close them on another day, or between two boats.
pub spec fn spares_own_piers(
  line: Line,
  others: [Notice],
  request: Request,
  notice: Notice,
) -> Bool {
  every sailing: Sailing {
    if serves(line, request, sailing) {
      not closes(notice, request.from.id, comes_at(line, others, sailing, request.from))
        and not closes(notice, request.to.id, comes_at(line, others, sailing, request.to))
    }
  }
}

pub spec fn blocks(notice: Notice, trip: Trip) -> Bool {
  closes(notice, trip.boards.pier, trip.boards.at) or closes(notice, trip.lands.pier, trip.lands.at)
}

// ## Blame

// Whether withdrawing just this notice would change the answer.
pub spec fn is_decisive(
  line: Line,
  notices: [Notice],
  request: Request,
  answer: Trip?,
  notice: Notice,
) -> Bool {
  any i in 0..notices.size {
    notices[i] == notice and not is_best(line, without(notices, i), request, answer)
  }
}

// Whether these notices lead to the answer, with none to spare.
pub spec fn explains(line: Line, needed: [Notice], request: Request, answer: Trip?) -> Bool {
  is_best(line, needed, request, answer)
    and every i in 0..needed.size { not is_best(line, without(needed, i), request, answer) }
}

// Whether it would lead to the answer in the place of a needed one, as each of those does itself.
pub spec fn shares_blame(
  line: Line,
  needed: [Notice],
  request: Request,
  answer: Trip?,
  notice: Notice,
) -> Bool {
  any i in 0..needed.size { is_best(line, swapped(needed, i, notice), request, answer) }
}

pub spec fn swapped(notices: [Notice], index: Int, notice: Notice) -> [Notice] {
  require 0 <= index < notices.size

  notices[..index] + [notice] + notices[index + 1..]
}

// Whether a rider could have any reason to use this pier: it's their own, or a walk from an own
// pier that one of these notices closes.
pub spec fn is_of_use(line: Line, notices: [Notice], request: Request, pier: PierId) -> Bool {
  can_replace(line, notices, request.from.id, pier)
    or can_replace(line, notices, request.to.id, pier)
}

pub spec fn can_replace(line: Line, notices: [Notice], own: PierId, pier: PierId) -> Bool {
  pier == own
    or ((any path in line.footpaths { joins(path, own, pier) })
      and any notice in notices { notice.effect is :closure(closure) and closure.pier == own })
}

// ## Earlier starts

pub spec fn target_for(day: Date, arrive_by: ClockTime?, usual: Trip?) -> Minute? {
  if arrive_by is some(latest) { return minute_on(day, latest) }
  arrival(try usual)
}

pub spec fn is_on_time(trip: Trip, target: Minute?) -> Bool {
  if target is some(latest) { arrival(trip) <= latest }
}

// Any trip is sooner than no boat.
pub spec fn is_sooner(trip: Trip, suggested: Trip?) -> Bool {
  if suggested is some(other) { arrival(trip) < arrival(other) }
}

// The last minute at which a rider can be at their own pier, and still make this trip.
pub spec fn deadline_for(line: Line, notices: [Notice], own_pier: Pier, trip: Trip) -> Minute {
  opaque

  min(comes_at(line, notices, trip.sailing, own_pier), trip.boards.at - trip.boards.walk)
}

pub spec fn minutes_early(request: Request, start: ClockTime) -> Int {
  minute_on(request.day, request.reaches) - minute_on(request.day, start)
}

// A start is a time on the journey's own day, so none is before 00:00.
pub spec fn is_allowed(request: Request, leeway: Leeway, start: ClockTime) -> Bool {
  0 < minutes_early(request, start) <= leeway.can_come_earlier
    and leeway.now <= minute_on(request.day, start)
}

// Whether a rider should be told this, given the trip that's suggested for their usual time.
pub spec fn is_good_advice(
  line: Line,
  notices: [Notice],
  request: Request,
  leeway: Leeway,
  target: Minute?,
  suggested: Trip?,
  advice: Advice,
) -> Bool {
  opaque

  if suggested is some(trip) and is_on_time(trip, target) { return advice is :not_needed }
  advice is not :not_needed
    and (if advice is :come_earlier(offer) {
      is_allowed(request, leeway, offer.start)
        and is_best(line, notices, Request { ..request, reaches: offer.start }, offer.trip)
        and is_sooner(offer.trip, suggested)
        and offer.minutes_earlier == minutes_early(request, offer.start)
        and offer.minutes_to_spare == time_to_spare(offer.trip, target)
    })
    and every start: ClockTime {
      every trip: Trip {
        if is_allowed(request, leeway, start)
            and is_best(line, notices, Request { ..request, reaches: start }, trip)
            and is_sooner(trip, suggested) {
          advice is :come_earlier(offer) and is_preferred(offer, start, trip, target)
        }
      }
    }
}

pub spec fn time_to_spare(trip: Trip?, target: Minute?) -> Int? { (try target) - arrival(try trip) }

// Of two starts that are on time, or that arrive together, the later wins. Otherwise the one that
// arrives sooner does.
spec fn is_preferred(offer: Offer, start: ClockTime, trip: Trip, target: Minute?) -> Bool {
  if (is_on_time(offer.trip, target) and is_on_time(trip, target))
      or arrival(offer.trip) == arrival(trip) {
    start <= offer.start
  } else {
    arrival(offer.trip) < arrival(trip)
  }
}
