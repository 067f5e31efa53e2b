// Where a dispatcher enters the piers.
import editing { Draft }
import icons { Icon }
import ../../src/piers { PierDetails }
import ./forms { FormButtons, FormDialog }
import ./layout { DispatchDesk, Field }

view PiersScreen() at "/piers" in DispatchDesk {
  live line = await Server.piers.whole_line()
  var is_adding = false

  <title>"Piers"</title>
  <header>
    <hgroup>
      <h1>"Piers"</h1><p>"Every boat calls at these, in this order or its reverse."</p>
    </hgroup>
    <button class="primary" on.click={@is_adding = true}>
      <Icon name={icons.plus}/>"Add a pier"
    </button>
  </header>
  if @line.piers.is_empty() { <p class="empty">"The line has no piers yet."</p> }
  <ol class="piers">
    for pier in @line.piers {
      <li><span class="mark">"{pier.mark} min"</span><strong>{pier.name}</strong></li>
    }
  </ol>
  if @is_adding { <NewPier on.close={@is_adding = false}/> }
}

view NewPier(on.close) {
  var draft = Draft<PierDetails>.blank()

  <FormDialog title="Add a pier" on.close={on.close()}>
    <form
      edits={edit @draft}
      key="new"
      on.submit={
        await Server.piers.add(form)
        on.close()
      }
    >
      <PierFields pier={edit @draft}/>
      <FormButtons on.cancel={on.close()}/>
    </form>
  </FormDialog>
}

view PierFields(edit pier: Draft<PierDetails>) {
  <Field label="Name" value={edit @pier.name} required autofocus/>
  <Field label="Minutes from the start of the line" type="number" value={edit @pier.mark} required/>
  <p class="muted">"The first pier is at 0. These minutes put the piers in order."</p>
}
