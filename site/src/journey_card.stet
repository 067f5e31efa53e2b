// One saved journey, and how it will go on the chosen day.
import calls
import widgets/dialog
import ../../share/clock
import ../../share/line { Line }
import ../../src/journeys
import ../../src/outlook { JourneyOutlook }
import ./forms { EditButton, RemoveButton }
import ./journey_forms { JourneyEditor }
import ./trip_view { ReplayView, Verdict }
import ./wording

pub view JourneyCard(line: Line, item: JourneyOutlook, notice_count: Int) {
  live journey = item.journey
  live decision = calls.deciding_on(@journey)
  var is_editing = false

  action remove() {
    skip if running

    if await dialog.confirm("Remove “{@journey.name}”?", accept: "Remove", is_destructive: true) {
      await Server.journeys.remove(item.number, @decision.seen)
    }
  }

  <section class="card stack journey">
    <header>
      <div class="row">
        <h2>{@journey.name}</h2>
        match item.prospect {
          :day_off => <span class="badge verdict">"Day off"</span>
          :pier_removed => <span class="badge verdict danger">"Needs a new pier"</span>
          :replayed(replay) => <Verdict replay={replay}/>
        }
        if item.has_left { <span class="badge">"This boat has left"</span> }
      </div>
      <EditButton what={@journey.name} on.click={@is_editing = true}/>
      <RemoveButton what={@journey.name} on.click={remove()}/>
      <p class="muted route">
        "{line.name_of(@journey.from)} → {line.name_of(@journey.to)} · at the pier {clock.time_text(@journey.reaches)} · {clock.days_text(@journey.days)}"
      </p>
      if @journey.arrive_by is some(latest) {
        <p class="row arrive-by">
          <span class="muted">"Must arrive by {clock.time_text(latest)}"</span>
          if item.minutes_to_spare is some(spare) {
            <span class="badge punctuality" class.success={spare >= 0} class.danger={spare < 0}>
              {wording.punctuality(spare)}
            </span>
          }
        </p>
      }
    </header>
    if item.prospect is :replayed(replay) {
      <ReplayView
        line={line}
        journey={@journey}
        replay={replay}
        advice={item.advice}
        notice_count={notice_count}
      />
    } else if item.prospect is :pier_removed {
      <p class="alert danger">
        "One of these piers is no longer on the line. Edit the journey to choose another."
      </p>
    }
  </section>
  if @is_editing {
    <JourneyEditor
      line={line}
      number={item.number}
      journey={@journey}
      on.close={@is_editing = false}
    />
  }
}
