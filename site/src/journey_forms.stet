// The forms that add a journey and edit one.
import editing { Draft }
import ../../share/journey { Journey }
import ../../share/line { Line }
import ../../src/journeys
import ./forms { FormButtons, FormDialog, PierOptions, WeekdayPicker }
import ./layout { Field }

pub view NewJourney(line: Line, on.close) {
  var draft = Draft<Journey>.blank()

  <FormDialog title="Add a journey" on.close={on.close()}>
    <form
      edits={edit @draft}
      key="new"
      on.submit={
        await Server.journeys.add(form)
        on.close()
      }
    >
      <JourneyFields line={line} journey={edit @draft}/>
      <FormButtons on.cancel={on.close()}/>
    </form>
  </FormDialog>
}

pub view JourneyEditor(line: Line, number: Int, journey: Journey, on.close) {
  var draft = Draft.of(journey)

  <FormDialog title="Edit a journey" on.close={on.close()}>
    <form
      edits={edit @draft}
      key={number}
      on.submit={
        await Server.journeys.update(number, form)
        on.close()
      }
    >
      <JourneyFields line={line} journey={edit @draft}/>
      <FormButtons on.cancel={on.close()}/>
    </form>
  </FormDialog>
}

view JourneyFields(line: Line, edit journey: Draft<Journey>) {
  <Field label="Name" placeholder="To work" value={edit @journey.name} required autofocus/>
  <div class="pair">
    <div>
      <label>
        "From" <select value={edit @journey.from} required><PierOptions line={line}/></select>
      </label>
    </div>
    <div>
      <label>
        "To" <select value={edit @journey.to} required><PierOptions line={line}/></select>
      </label>
    </div>
  </div>
  <Field label="I reach the pier at" type="time" value={edit @journey.reaches} required/>
  <div class="pair">
    <Field label="Must arrive by" hint="Optional" type="time" value={edit @journey.arrive_by}/>
    <Field
      label="Can come earlier by"
      hint="Minutes"
      type="number"
      value={edit @journey.can_come_earlier}
      required
    />
  </div>
  <WeekdayPicker legend="I travel on" days={edit @journey.days}/>
}
