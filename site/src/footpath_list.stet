// The footpaths, which are listed beside the piers.
import icons { Icon }
import widgets/dialog
import ../../share/line { Footpath, Line }
import ../../src/footpaths
import ./forms { FormButtons, FormDialog, PierOptions, RemoveButton }
import ./layout { Field }

pub view FootpathList(line: Line) {
  var is_adding = false

  <section class="card stack">
    <h2>"Footpaths"</h2>
    <p class="muted">
      "A rider whose pier is closed may be sent along one of these to an open pier. Without one, they have to wait."
    </p>
    <ul class="list footpaths">
      for path in line.footpaths key (path.from, path.to) { <FootpathRow line={line} path={path}/> }
    </ul>
    <button disabled={line.piers.size < 2} on.click={@is_adding = true}>
      <Icon name={icons.footprints}/>"Add a footpath"
    </button>
  </section>
  if @is_adding { <NewFootpath line={line} on.close={@is_adding = false}/> }
}

view FootpathRow(line: Line, path: Footpath) {
  live ends = "{line.name_of(path.from)} – {line.name_of(path.to)}"

  <li>
    <div><strong>{@ends}</strong><small>"{path.minutes} min on foot"</small></div>
    <RemoveButton
      what="the footpath {@ends}"
      on.click={
        if await dialog.confirm(
          "Remove the footpath {@ends}?",
          accept: "Remove",
          is_destructive: true,
        ) {
          await Server.footpaths.remove(path.from, path.to)
        }
      }
    />
  </li>
}

view NewFootpath(line: Line, on.close) {
  <FormDialog title="Add a footpath" on.close={on.close()}>
    <form
      on.submit={
        await Server.footpaths.set(form)
        on.close()
      }
    >
      <div class="pair">
        <div>
          <label>"Between" <select name="from" required><PierOptions line={line}/></select></label>
        </div>
        <div>
          <label>"And" <select name="to" required><PierOptions line={line}/></select></label>
        </div>
      </div>
      <Field label="Minutes on foot" name="minutes" type="number" required/>
      <FormButtons on.cancel={on.close()}/>
    </form>
  </FormDialog>
}
