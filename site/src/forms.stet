// The parts that the app's forms share.
import editing { Draft }
import icons { Icon }
import widgets/dialog
import ../../share/clock { Weekday, Weekdays }
import ../../share/line { Direction, Line }

// A stray click outside doesn't close this, since that would hide what's been typed.
pub view FormDialog(title: Str, children: view(), on.close) {
  <dialog.AlertDialog aria-labelledby="form-title" class="form-dialog" on.close={on.close()}>
    <h2 id="form-title">{title}</h2>
    children()
  </dialog.AlertDialog>
}

pub view FormButtons(submit: Str = "Save", on.cancel) {
  <footer>
    <button type="button" on.click={on.cancel()}>"Cancel"</button>
    <button class="primary">{submit}</button>
  </footer>
}

pub view EditButton(what: Str, ...button) {
  <button class="ghost icon" aria-label="Edit {what}" ...><Icon name={icons.pencil}/></button>
}

pub view RemoveButton(what: Str, ...button) {
  <button class="ghost icon" aria-label="Remove {what}" ...><Icon name={icons.trash}/></button>
}

pub view PierOptions(line: Line, blank: Str = "Choose a pier") {
  <option value="">{blank}</option>
  for pier in line.piers { <option value={pier.id}>{pier.name}</option> }
}

pub view DirectionOptions(line: Line) {
  for direction in Direction.all {
    <option value={direction.name}>{line.heading(direction)}</option>
  }
}

pub view WeekdayPicker(legend: Str, edit days: Draft<Weekdays>) {
  <fieldset class="choices">
    <legend>{legend}</legend>
    for day in Weekday.all {
      <label><input type="checkbox" value={day.name} checked={edit @days}/>{day.label}</label>
    }
  </fieldset>
}
