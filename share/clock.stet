// Days and times on the canal. All of them are Bangkok's.
import time { Date, TimeOfDay }

pub const minutes_per_day = 1440

// Thailand has no daylight saving time, so its clocks are always this far ahead of UTC.
const utc_offset = 7h

// A point in time, in minutes since 1970 began in Bangkok. With these, a boat that runs past
// midnight needs no special case.
pub type Minute = Int

pub type ClockTime = TimeOfDay
  where it.second == 0 and it.ms == 0, "Enter a time in hours and minutes."

pub table Weekday | label: Str {
  monday          | "Mon"
  tuesday         | "Tue"
  wednesday       | "Wed"
  thursday        | "Thu"
  friday          | "Fri"
  saturday        | "Sat"
  sunday          | "Sun"
}

pub type Weekdays = List<Weekday> where 1 <= it.size <= 7, "Choose at least one day."

pub const work_week: Weekdays = [:monday, :tuesday, :wednesday, :thursday, :friday]

pub const every_day: Weekdays = [
  :monday, :tuesday, :wednesday, :thursday, :friday, :saturday, :sunday,
]

pub fn today(now: Moment) -> Date {
  // The day changes at 17:00 UTC. A Date stops at the year 9999.
  claim if 0 <= now.ms() < 250_000_000_000_000 {
    result.day_number() == (now.ms() / 3_600_000 + 7) / 24
  }

  time.date(now + utc_offset)
}

// An old link or a page that was left open may ask for a day that has passed, and gets today.
pub fn day_to_show(earliest: Date, wanted: Date?) -> Date {
  if wanted is some(day) and day > earliest { day } else { earliest }
}

// Of the runs of seven days that follow on from `earliest`, the one that has `day` in it.
pub fn week_to_show(earliest: Date, day: Date) -> List<Date> {
  start = time.days_between(earliest, day) / 7 * 7
  [0, 1, 2, 3, 4, 5, 6].filter_map(offset => earliest.plus_days(start + offset))
}

pub fn weekday(day: Date) -> Weekday { Weekday.all[day.weekday() - 1] }

pub fn since_midnight(at: TimeOfDay) -> Int { at.hour * 60 + at.minute }

pub fn minute(day: Date, at: TimeOfDay) -> Minute {
  day.day_number() * minutes_per_day + since_midnight(at)
}

pub fn minute_of(now: Moment) -> Minute {
  claim if 0 <= now.ms() < 250_000_000_000_000 { result == now.ms() / 60_000 + 7 * 60 }

  minute(today(now), time.time_of_day(now + utc_offset))
}

// What a clock shows at that minute.
pub fn time_at(at: Minute) -> ClockTime {
  of_day = at.floor_mod(minutes_per_day)
  TimeOfDay { hour: of_day / 60, minute: of_day % 60, second: 0, ms: 0 }
}

pub fn time_text(at: TimeOfDay) -> Text { "{at.hour.zero_pad(2)}:{at.minute.zero_pad(2)}" }

pub fn days_text(days: [Weekday]) -> Text {
  in_order = Weekday.all.filter(day => days.has(day))
  if in_order == every_day { return "Every day" }
  if in_order == work_week { return "Mon–Fri" }
  in_order.map(day => day.label).join(", ")
}
