// A week of days to choose from, with arrows to the weeks on either side.
import icons { Icon }
import time { Date }
import ../../share/clock
import ./wording

// `mark` is drawn under each day's number.
pub view DayPicker(today: Date, chosen: Date, mark: view(Date), on.pick: Date) {
  live week = clock.week_to_show(today, chosen)

  fn move(days: Int) { on.pick(clock.day_to_show(today, chosen.plus_days(days))) }

  <div class="days" role="group" aria-label="Day">
    <button
      class="ghost icon"
      aria-label="Previous week"
      disabled={@week.has(today)}
      on.click={move(-7)}
    >
      <Icon name={icons.chevron_left}/>
    </button>
    for day in @week key day.day_number() {
      <button
        class="plain day"
        aria-pressed={day == chosen}
        title={wording.day_text(day)}
        on.click={on.pick(day)}
      >
        <small>
          if day == today { "Today" } else { {clock.weekday(day).label} }
        </small>
        <strong>"{day.day}"</strong>
        mark(day)
      </button>
    }
    <button class="ghost icon" aria-label="Next week" on.click={move(7)}>
      <Icon name={icons.chevron_right}/>
    </button>
  </div>
}
