// A rider's usual journey.
import ./clock { ClockTime, Weekdays }
import ./line { PierId }

pub type JourneyName = Text
  where not it.is_blank() and it.char_count() <= 40, "Enter a name of up to 40 characters."

pub type EarlierMinutes = Int where 0 <= it <= 180, "Enter whole minutes, from 0 to 180."

// `reaches` is when the rider gets to the pier `from`, and `arrive_by` is on the same day.
pub data Journey {
  name: JourneyName,
  from: PierId,
  to: PierId,
  reaches: ClockTime,
  days: Weekdays = clock.work_week,
  arrive_by: ClockTime? = none,
  can_come_earlier: EarlierMinutes = 60,
}
  where from != to, "Choose two different piers.",
    (if arrive_by is some(latest) { reaches < latest } else { true }),
    "Enter a time later than when you reach the pier."
