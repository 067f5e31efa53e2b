// One saved journey, and how it will go on the chosen day.
import calls
import widgets/dialog
import ../../share/clock
import ../../share/line { Line }
import ../../src/journeys
import ../../src/outlook { JourneyOutlook }
import ./forms { EditButton, RemoveButton }
import ./journey_forms { JourneyEditor }

pub view JourneyCard(line: Line, item: JourneyOutlook) {
  live journey = item.journey
  live decision = calls.deciding_on(@journey)
  var is_editing = false

  action remove() {
    skip if running

    if await dialog.confirm("Remove “{@journey.name}”?", accept: "Remove", is_destructive: true) {
      await Server.journeys.remove(item.number, @decision.seen)
    }
  }

  <article class="card stack journey">
    <header>
      <hgroup>
        <h2>{@journey.name}</h2>
        <p>
          "{line.name_of(@journey.from)} → {line.name_of(@journey.to)} · at the pier {clock.time_text(@journey.reaches)} · {clock.days_text(@journey.days)}"
        </p>
      </hgroup>
      <EditButton what={@journey.name} on.click={@is_editing = true}/>
      <RemoveButton what={@journey.name} on.click={remove()}/>
    </header>
  </article>
  if @is_editing {
    <JourneyEditor
      line={line}
      number={item.number}
      journey={@journey}
      on.close={@is_editing = false}
    />
  }
}
