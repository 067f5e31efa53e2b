// Where a dispatcher enters the timetable.
import calls { Seen }
import fields
import icons { Icon }
import extra/data_table { DataTable }
import widgets/dialog
import ../../share/clock
import ../../share/line { Boat, Line }
import ../../src/boats { BoatDetails, NumberedBoat }
import ../../src/piers
import ./boat_forms { BoatEditor, NewBoats }
import ./forms { EditButton }
import ./layout { DispatchDesk }

view BoatsScreen() at "/boats" in DispatchDesk {
  live line = await Server.piers.whole_line()
  var is_adding = false

  <title>"Boats"</title>
  <header>
    <hgroup>
      <h1>"Boats"</h1><p>"The regular timetable. For a change that won't last, post a notice."</p>
    </hgroup>
    if @line.piers.size >= 2 {
      <button class="primary" on.click={@is_adding = true}>
        <Icon name={icons.plus}/>"Add boats"
      </button>
    }
  </header>
  if @line.piers.size >= 2 {
    <BoatTable line={@line}/>
  } else {
    <div class="empty">
      <p>"A boat needs at least two piers."</p><a href="/piers">"Add the piers"</a>
    </div>
  }
  if @is_adding { <NewBoats line={@line} on.close={@is_adding = false}/> }
}

data BoatRow { name: Text, departs: Text, direction: Text, days: Text, boat: NumberedBoat }

BoatRow is fields.Fields

fn BoatRow.new(line: Line, boat: Boat) -> BoatRow {
  Boat { number, direction, departs, days } = boat
  BoatRow {
    name: "Boat {number}",
    departs: clock.time_text(departs),
    direction: line.heading(direction),
    days: clock.days_text(days),
    boat: NumberedBoat { number, details: BoatDetails { direction, departs, days } },
  }
}

view BoatTable(line: Line) {
  live rows = line.boats.map(boat => BoatRow(line, boat))
  live columns = [
    data_table.column("name", "Boat", cell_class: "boat"),
    data_table.column("departs", "Sets out", cell_class: "departs"),
    data_table.column("direction", "Direction", filter: true, cell_class: "direction"),
    data_table.column("days", "Days", filter: true, cell_class: "days"),
    data_table.actions_column("Edit"),
  ]
  live table =
    data_table.table(@rows, row => row.name, @columns, default_sort: "departs", selectable: true)
  var editing: Int? = none

  action remove_selected() {
    skip if running

    selected = @table.rows_when_selected().map(row => row.boat)
    question = "Remove {selected.size.with_noun("boat", "boats")} from the timetable for good?"
    if await dialog.confirm(question, accept: "Remove", is_destructive: true) {
      // allow(unchecked-edit): these are the rows as they were when they were ticked.
      await Server.boats.remove(Seen.of(selected)) catch refusal {
        @table.clear_selection()  // These rows may be out of date, and would be refused again.
        fail refusal
      }

      @table.clear_selection()
    }
  }

  <DataTable table={@table} label="Boats" empty="The timetable has no boats yet.">
    view cell(row, field) {
      if field == "actions" {
        <EditButton what={row.name} on.click={@editing = row.boat.number}/>
      } else {
        {@table.cell_text(row, field)}
      }
    }
    view buttons() {
      if @table.selected.size > 0 {
        <button class="danger" on.click={remove_selected()}>
          "Remove {@table.selected.size.with_noun("boat", "boats")}"
        </button>
      }
    }
  </DataTable>
  if @rows.first_where(row => row.boat.number == @editing) is some(row) {
    <BoatEditor line={line} boat={row.boat} on.close={@editing = none}/>
  }
}
