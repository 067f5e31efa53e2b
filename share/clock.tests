// Reads a time such as "07:05".
pub fn at(text: Str) -> ClockTime { TimeOfDay.parse(text) else panic("that isn't a time") }

// A scene starts on Monday, March 1, at 16:00 in Bangkok.
pub fn march(day: Int) -> Date {
  Date.of(2027, 3, day) else panic("that isn't a day in March")
}

test "the day changes at midnight in Bangkok" {
  expect today(march(1).at(at("16:59"))) == march(1)
  expect today(march(1).at(at("17:00"))) == march(2)
}

expect weekday(march(1)) == :monday and weekday(march(7)) == :sunday
expect time_text(time_at(minute(march(1), at("23:50")) + 15)) == "00:05"
expect days_text([:sunday, :saturday, :sunday]) == "Sat, Sun"
expect days_text(every_day) == "Every day"
expect days_text(work_week.reversed()) == "Mon–Fri"
