// What a notice says. Every rider may read all of it, so the page is sent it just as it's saved.
import json { Json }
import time { Date }
import ./clock { ClockTime }
import ./line { BoatNumber, Direction, PierId }

// Both ends count, so a pier that's closed until 09:00 is still closed at 09:00.
pub data Hours { from: ClockTime, until: ClockTime }
  where from <= until, "The hours can't end before they begin. Past midnight, post a second notice."

// With no last day, a notice lasts until it's withdrawn.
pub data Dates { first: Date, last: Date? }
  where first <= (last else first), "The last day can't come before the first."

pub type BoatNumbers = List<BoatNumber> where it.size >= 1, "Choose at least one boat."

// The boats that are timetabled to set out that way, in those hours. None stands for any.
pub data BoatFilter { direction: Direction? = none, hours: Hours? = none }

pub type Boats = numbered(BoatNumbers) | matching(BoatFilter)

// With no hours, the pier is closed all day.
pub data Closure { pier: PierId, hours: Hours? = none }

pub type DelayMinutes = Int where 1 <= it <= 180, "Enter a number of minutes from 1 to 180."

// The boats are late at `from_pier` and at each pier after it. With none, they're late all the way.
pub data Delay { boats: Boats, minutes: DelayMinutes, from_pier: PierId? = none }

pub type Effect = closure(Closure) | cancellation(Boats) | delay(Delay)

pub type Reason = Text where it.char_count() <= 200, "Keep the reason to 200 characters."

// The notice that a delay had before its minutes were changed. Boats that set out on the eve of the
// new notice's first day may still be running, so if they were delayed, it keeps their figure.
pub data Replaced { number: Int, eve_minutes: DelayMinutes? }

pub data Notice {
  key number: Int,
  effect: Effect,
  dates: Dates,
  reason: Reason,
  posted_at: Moment,
  withdrawn_at: Moment? = none,
  replaces: Replaced? = none,
}

pub Notice is Json

// ## Which notices still count
// A withdrawn notice never counts. For the rest, the app has these words:
// - Standing on a day: its last day is that day or later, or it has none. So it may be upcoming.
// - Ended: its last day has passed, so it isn't standing today. Its minutes can't be changed.
// - In play: it may still affect a rider. That's one that is standing today, or one about boats
//   that ended yesterday. It can be withdrawn, and keeps its pier and boats from being removed.
// - Spent: it's no longer in play. Withdrawn notices are spent too.

pub type Status = current | upcoming | ended | withdrawn

pub fn Notice.status(self, today: Date) -> Status {
  if @withdrawn_at is not none { return :withdrawn }
  if today < @dates.first { return :upcoming }
  if @dates.last is some(last) and last < today { :ended } else { :current }
}

// A notice about boats outlasts its last day by one, since they may run past midnight.
pub fn Notice.is_in_play(self, today: Date) -> Bool {
  if @withdrawn_at is not none { return false }
  last = @dates.last else return true
  extra_days = if @effect is :closure(_) { 0 } else { 1 }
  today.day_number() <= last.day_number() + extra_days
}

// ## What a notice names

// The pier that it names, if there is one.
pub fn Effect.pier(self) -> PierId? {
  match self {
    :closure(closure) => closure.pier
    :cancellation(_) => none
    :delay(delay) => delay.from_pier
  }
}

// The boats that it names by their numbers.
pub fn Effect.boat_numbers(self) -> List<BoatNumber> {
  match self {
    :cancellation(:numbered(numbers)) | :delay(Delay { boats: :numbered(numbers), .. }) => numbers
    else => []
  }
}
