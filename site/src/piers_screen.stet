// Where a dispatcher enters the piers.
import calls
import editing { Draft }
import icons { Icon }
import widgets/dialog
import ../../share/line { Pier, PierId }
import ../../src/piers { PierDetails }
import ./footpath_list { FootpathList }
import ./forms { EditButton, FormButtons, FormDialog, RemoveButton }
import ./layout { DispatchDesk, Field }

view PiersScreen() at "/piers" in DispatchDesk {
  live line = await Server.piers.whole_line()
  var is_adding = false

  <title>"Piers"</title>
  <header>
    <hgroup>
      <h1>"Piers"</h1><p>"Every boat calls at these, in this order or its reverse."</p>
    </hgroup>
    <button class="primary" on.click={@is_adding = true}>
      <Icon name={icons.plus}/>"Add a pier"
    </button>
  </header>
  <div class="columns">
    <div>
      if @line.piers.is_empty() { <p class="empty">"The line has no piers yet."</p> }
      <ol class="piers">
        for pier in @line.piers { <PierRow pier={pier}/> }
      </ol>
    </div>
    <div><FootpathList line={@line}/></div>
  </div>
  if @is_adding { <NewPier on.close={@is_adding = false}/> }
}

view PierRow(pier: Pier) {
  live details = PierDetails { name: pier.name, mark: pier.mark }
  live decision = calls.deciding_on(@details)
  var is_editing = false

  action remove() {
    skip if running

    detail = "Its footpaths go too, and anyone who uses it will be asked to choose another pier. If it's at an end, boats will set out from the next one. To close it for a while, post a notice instead."
    if await dialog.confirm("Remove {pier.name}?", detail, accept: "Remove", is_destructive: true) {
      await Server.piers.remove(pier.id, @decision.seen)
    }
  }

  <li>
    <span class="mark">"{pier.mark} min"</span>
    <strong>{pier.name}</strong>
    <EditButton what={pier.name} on.click={@is_editing = true}/>
    <RemoveButton what={pier.name} on.click={remove()}/>
    if @is_editing {
      <PierEditor id={pier.id} details={@details} on.close={@is_editing = false}/>
    }
  </li>
}

view NewPier(on.close) {
  var draft = Draft<PierDetails>.blank()

  <FormDialog title="Add a pier" on.close={on.close()}>
    <form
      edits={edit @draft}
      key="new"
      on.submit={
        await Server.piers.add(form)
        on.close()
      }
    >
      <PierFields pier={edit @draft}/>
      <FormButtons on.cancel={on.close()}/>
    </form>
  </FormDialog>
}

view PierEditor(id: PierId, details: PierDetails, on.close) {
  var draft = Draft.of(details)

  <FormDialog title="Edit a pier" on.close={on.close()}>
    <form
      edits={edit @draft}
      key={id}
      on.submit={
        await Server.piers.update(id, form)
        on.close()
      }
    >
      <PierFields pier={edit @draft}/>
      <FormButtons on.cancel={on.close()}/>
    </form>
  </FormDialog>
}

view PierFields(edit pier: Draft<PierDetails>) {
  <Field label="Name" value={edit @pier.name} required autofocus/>
  <Field label="Minutes from the start of the line" type="number" value={edit @pier.mark} required/>
  <p class="muted">
    "These minutes put the piers in order. Start at 0, and go below it to add a pier in front. Boats set out from whichever pier is at the end, so changing an end shifts their times at the others."
  </p>
}
