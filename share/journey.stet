// A rider's usual journey.
import ./clock { ClockTime, Weekdays }
import ./line { PierId }

pub type JourneyName = Text
  where not it.is_blank() and it.char_count() <= 40, "Enter a name of up to 40 characters."

// `reaches` is when the rider gets to the pier `from`.
pub data Journey {
  name: JourneyName,
  from: PierId,
  to: PierId,
  reaches: ClockTime,
  days: Weekdays = clock.work_week,
} where from != to, "Choose two different piers."
