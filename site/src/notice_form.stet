// The form that posts a notice.
import editing { Draft }
import text_search
import time { Date }
import widgets/combobox { MultiSelect, Option }
import widgets/toasts
import ../../share/clock
import ../../share/line { BoatNumber, Line }
import ../../share/notice { BoatNumbers, Boats, Closure, Dates, Delay, Hours }
import ../../src/notices { NewNotice }
import ./forms { DirectionOptions, FormButtons, FormDialog, PierOptions }
import ./layout { Field }
import ./wording

pub view NoticeForm(line: Line, today: Date, on.close) {
  var draft = Draft<NewNotice>.blank()
    .preset((edit new) => { new.dates.set(Dates { first: today, last: today }) })

  <FormDialog title="Post a notice" on.close={on.close()}>
    <form
      edits={edit @draft}
      key="new"
      on.submit={
        number = await Server.notices.post(form)
        toasts.show("Notice {number} is on the board.", kind: :success)
        on.close()
      }
    >
      <fieldset class="choices">
        <legend>"What's happening?"</legend>
        <label>
          <input type="radio" value="closure" checked={edit @draft.effect}/>"Closed pier"
        </label>
        <label>
          <input type="radio" value="cancellation" checked={edit @draft.effect}/>"Canceled boats"
        </label>
        <label><input type="radio" value="delay" checked={edit @draft.effect}/>"Delay"</label>
      </fieldset>
      if @draft.effect.closure.is_on() {
        <ClosureFields line={line} closure={edit @draft.effect.closure}/>
      }
      if @draft.effect.cancellation.is_on() {
        <BoatsFields line={line} boats={edit @draft.effect.cancellation}/>
      }
      if @draft.effect.delay.is_on() {
        <DelayFields line={line} delay={edit @draft.effect.delay}/>
      }
      <DatesFields dates={edit @draft.dates}/>
      <Field label="Reason" placeholder="Pontoon repairs, high water…" value={edit @draft.reason}/>
      if @draft.effect.value() is some(effect) {
        <p class="alert">"Riders will read: {wording.headline(line, effect)}"</p>
      }
      <FormButtons submit="Post" on.cancel={on.close()}/>
    </form>
  </FormDialog>
}

view ClosureFields(line: Line, edit closure: Draft<Closure>) {
  <label>
    "Pier" <select value={edit @closure.pier} required><PierOptions line={line}/></select>
  </label>
  <HoursFields label="Only for part of each day" hours={edit @closure.hours}/>
}

view DelayFields(line: Line, edit delay: Draft<Delay>) {
  <BoatsFields line={line} boats={edit @delay.boats}/>
  <div class="pair">
    <Field label="Minutes late" type="number" value={edit @delay.minutes} required/>
    <label>
      "Late from"
      <select value={edit @delay.from_pier}>
        <PierOptions line={line} blank="The first pier"/>
      </select>
    </label>
  </div>
}

view BoatsFields(line: Line, edit boats: Draft<Boats>) {
  <fieldset class="choices">
    <legend>"Which boats?"</legend>
    <label><input type="radio" value="numbered" checked={edit @boats}/>"Pick them"</label>
    <label>
      <input type="radio" value="matching" checked={edit @boats}/>"By direction and time"
    </label>
  </fieldset>
  if @boats.matching.is_on() {
    <label>
      "Direction"
      <select value={edit @boats.matching.direction}>
        <option value="">"Both ways"</option><DirectionOptions line={line}/>
      </select>
    </label>
    <HoursFields
      label="Only those that set out in certain hours"
      hours={edit @boats.matching.hours}
    />
  } else if @boats.numbered.is_on() {
    <BoatPicker line={line} numbers={edit @boats.numbered}/>
  }
}

view BoatPicker(line: Line, edit numbers: Draft<BoatNumbers>) {
  var search = ""
  live options = line.boats
    .map(boat => boat_option(line, boat.number))
    .filter(it => text_search.contains(it.label, @search))

  fn choose(chosen: [Option]) {
    @numbers.clear()
    for number in chosen.filter_map(it => it.value.to_int()).sorted() { @numbers.add().set(number) }
  }

  <MultiSelect
    aria-label="Boats"
    placeholder="Search by number or time"
    form-part={edit @numbers}
    chosen={@numbers.filter_map(it => it.value()).map(number => boat_option(line, number))}
    options={@options}
    on.search={@search = value}
    on.change={choose(value)}
  />
}

fn boat_option(line: Line, number: BoatNumber) -> Option {
  var label = "Boat {number}"
  if line.boats.first_where(it => it.number == number) is some(boat) {
    label.add(", {clock.time_text(boat.departs)} to {line.terminus(boat.direction)}")
  }

  Option { value: "{number}", label }
}

view HoursFields(label: Str, edit hours: Draft<Hours?>) {
  <label><input type="checkbox" role="switch" checked={edit @hours}/>{label}</label>
  if @hours.is_on() {
    <div class="pair">
      <Field label="From" type="time" value={edit @hours.from} required/>
      <Field label="Until" type="time" value={edit @hours.until} required/>
    </div>
  }
}

view DatesFields(edit dates: Draft<Dates>) {
  var has_own_last = false

  // Most notices are for one day, so the last day follows the first until it's entered.
  fn follow_first() {
    if not @has_own_last and @dates.first.value() is some(first) { @dates.last.set(first) }
  }

  <div class="pair">
    <Field
      label="First day"
      type="date"
      value={edit @dates.first}
      required
      on.change={follow_first()}
    />
    <div>
      <Field label="Last day" type="date" value={edit @dates.last} on.input={@has_own_last = true}/>
      <small class="muted">"Clear it for “until further notice”."</small>
    </div>
  </div>
}
