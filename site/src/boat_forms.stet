// The forms that add boats and edit one.
import editing { Draft }
import widgets/toasts
import ../../share/line { Line }
import ../../src/boats { BoatDetails, NumberedBoat, Series }
import ./forms { DirectionOptions, FormButtons, FormDialog, WeekdayPicker }
import ./layout { Field }

pub view NewBoats(line: Line, on.close) {
  var draft = Draft<Series>.blank()

  <FormDialog title="Add boats" on.close={on.close()}>
    <form
      edits={edit @draft}
      key="new"
      on.submit={
        count = await Server.boats.add(form)
        toasts.show("Added {count.with_noun("boat", "boats")}.", kind: :success)
        on.close()
      }
    >
      <BoatFields line={line} boat={edit @draft.first}/>
      <label>
        <input type="checkbox" role="switch" checked={edit @draft.repeat}/>"Repeat through the day"
      </label>
      if @draft.repeat.is_on() {
        <div class="pair">
          <Field label="Minutes apart" type="number" value={edit @draft.repeat.interval} required/>
          <Field label="Until" type="time" value={edit @draft.repeat.until} required/>
        </div>
      }
      <FormButtons submit="Add" on.cancel={on.close()}/>
    </form>
  </FormDialog>
}

pub view BoatEditor(line: Line, boat: NumberedBoat, on.close) {
  var draft = Draft.of(boat.details)

  <FormDialog title="Boat {boat.number}" on.close={on.close()}>
    <form
      edits={edit @draft}
      key={boat.number}
      on.submit={
        await Server.boats.update(boat.number, form)
        on.close()
      }
    >
      <BoatFields line={line} boat={edit @draft}/>
      <FormButtons on.cancel={on.close()}/>
    </form>
  </FormDialog>
}

view BoatFields(line: Line, edit boat: Draft<BoatDetails>) {
  <div class="pair">
    <label>
      "Direction" <select value={edit @boat.direction}><DirectionOptions line={line}/></select>
    </label>
    <Field label="Leaves the first pier at" type="time" value={edit @boat.departs} required/>
  </div>
  <WeekdayPicker legend="Runs on" days={edit @boat.days}/>
}
