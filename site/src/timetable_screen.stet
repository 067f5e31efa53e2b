// Every boat at every pier on one day, for a trip that a rider hasn't saved.
import fields
import time { Date }
import extra/data_table
import widgets/tabs
import ../../share/clock
import ../../share/line { Direction, PierName }
import ../../src/piers
import ../../src/timetable { BoatTimes, Call, Timetable }
import ./day_picker { DayPicker }
import ./layout { Shell }
import ./wording

view TimetableScreen(
  edit day: Date? = none,
  edit direction: Direction = :outbound,
) at "/timetable" in Shell {
  live line = await Server.piers.whole_line()
  live shown = await Server.timetable.for_day(@day, @direction)

  <title>"Timetable"</title>
  <header>
    <hgroup>
      <h1>"Timetable"</h1><p>"{wording.day_text(@shown.day)}, with every notice applied"</p>
    </hgroup>
  </header>
  <DayPicker today={@shown.today} chosen={@shown.day} on.pick={@day = value}/>
  if @line.piers.size >= 2 {
    <tabs.Tabs
      id="direction"
      aria-label="Direction"
      items={Direction.all}
      selected={@direction}
      on.select={@direction = value}
    >
      view label(way) { {@line.heading(way)} }
    </tabs.Tabs>
    <tabs.Panel id="direction"><Times shown={@shown}/></tabs.Panel>
  } else {
    <p class="empty">"The line hasn't been entered yet."</p>
  }
}

data Row { name: Text, times: BoatTimes }

Row is fields.Fields

view Times(shown: Timetable) {
  live rows = shown.boats.map(times => Row { name: "Boat {times.boat}", times })
  live columns = [
    data_table.column("name", "Boat", sortable: false, width: 96, cell_class: "boat wrap"),
  ]
    + shown.piers.map(
      pier => data_table.column(
        "{pier.id}",
        pier.name,
        width: width_for(pier.name),
        cell_class: "call",
        has_data: false,
      )
    )
  live table = data_table.table(@rows, row => row.name, @columns, is_paged: false)

  <data_table.Table
    table={@table}
    label="Timetable"
    empty="No boats run this way on this day."
    cards={false}
    class="pin-first"
    style.max-height="70vh"
  >
    view cell(row, field) {
      if row.times.calls.first_where(it => "{it.pier}" == field) is some(call) {
        <CallTime call={call} is_canceled={row.times.is_canceled}/>
      } else {
        <b>{row.name}</b>
        if row.times.is_canceled { " " <span class="badge danger">"Canceled"</span> }
      }
    }
  </data_table.Table>
}

// This is just enough for a name or a late time, so that as many piers as possible are in view.
fn width_for(name: PierName) -> data_table.Width { max(84, name.char_count() * 7 + 24) }

view CallTime(call: Call, is_canceled: Bool) {
  live text = clock.time_text(clock.time_at(call.at))

  if is_canceled {
    <del class="muted">{@text}</del>
  } else if call.is_closed {
    <span class="danger">"Closed"</span>
  } else if call.minutes_late > 0 {
    <b class="warning">"{@text} +{call.minutes_late}"</b>
  } else {
    {@text}
  }
}
