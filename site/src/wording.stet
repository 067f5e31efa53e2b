// Notices, days and times in words.
import locale
import time { Date }
import ../../share/clock
import ../../share/line { Line }
import ../../share/notice { Boats, Dates, Effect, Hours }

pub fn headline(line: Line, effect: Effect) -> Text {
  match effect {
    :closure(closure) => "{line.name_of(closure.pier)} closed {hours_text(closure.hours)}"
    :cancellation(boats) => "{boats_text(line, boats)} canceled"
    :delay(delay) => {
      stretch = if delay.from_pier is some(pier) { " from {line.name_of(pier)} onward" } else { "" }
      "{boats_text(line, delay.boats)} delayed {delay.minutes} min{stretch}"
    }
  }
}

fn boats_text(line: Line, boats: Boats) -> Text {
  match boats {
    :numbered([only]) => "Boat {only}"
    :numbered(numbers) => "Boats {locale.list(numbers.sorted().map(number => "{number}"))}"
    :matching(filter) => {
      var text = if filter.hours is none { "All boats" } else { "Boats" }
      if filter.direction is some(direction) { text.add(" to {line.terminus(direction)}") }
      if filter.hours is not none { text.add(" setting out {hours_text(filter.hours)}") }
      text
    }
  }
}

pub fn hours_text(hours: Hours?) -> Text {
  Hours { from, until } = hours else return "all day"
  "{clock.time_text(from)}–{clock.time_text(until)}"
}

pub fn dates_text(dates: Dates) -> Text {
  last = dates.last else return "From {day_text(dates.first)} until further notice"
  if last == dates.first { day_text(last) } else { "{day_text(dates.first)} to {day_text(last)}" }
}

pub fn day_text(day: Date) -> Text { "{clock.weekday(day).label}, {locale.date(day)}" }

pub fn minutes_text(minutes: Int) -> Text { minutes.with_noun("minute", "minutes") }

// `spare` is negative if the rider is late.
pub fn punctuality(spare: Int) -> Text {
  if spare < 0 { return "{minutes_text(-spare)} late" }
  "On time, with {if spare == 0 { "no minutes" } else { minutes_text(spare) }} to spare"
}
