// The first screen: what the notices do to the rider's own journeys, day by day.
import icons { Icon }
import router
import time { Date }
import ../../src/account
import ../../src/outlook { Forecast }
import ../../src/piers
import ../../src/sample
import ./day_picker { DayPicker }
import ./journey_card { JourneyCard }
import ./journey_forms { NewJourney }
import ./layout { Shell }
import ./wording

view JourneysScreen(edit day: Date? = none) at "/" in Shell {
  live line = await Server.piers.whole_line()
  live mine = await Server.outlook.mine(@day)
  live is_dispatcher = await Server.account.is_dispatcher()
  var is_adding = false

  <title>"My journeys"</title>
  <header>
    <hgroup><h1>"My journeys"</h1><p>"{wording.day_text(@mine.day)}, Bangkok time"</p></hgroup>
    if @line.piers.size >= 2 {
      <button class.primary={@mine.journeys.is_empty()} on.click={@is_adding = true}>
        <Icon name={icons.plus}/>"Add a journey"
      </button>
    }
  </header>
  if not @mine.journeys.is_empty() {
    <DayPicker today={@mine.today} chosen={@mine.day} on.pick={@day = value}>
      view mark(marked) {
        <ForecastMark
          forecast={@mine.week.first_where(it => it.day == marked)?.forecast else :no_journeys}
        />
      }
    </DayPicker>
    for item in @mine.journeys {
      <JourneyCard line={@line} item={item} notice_count={@mine.notice_count}/>
    }
  } else if @line.piers.size >= 2 {
    <div class="empty">
      <Icon name={icons.route}/>
      <h2>"Which trip do you usually make?"</h2>
      <p>
        "Add it once, and every notice is tested against it. You'll see the boat to take and when you'll arrive. Nobody else can see your journeys."
      </p>
    </div>
  } else {
    <NoLineYet is_dispatcher={@is_dispatcher}/>
  }
  if @is_adding { <NewJourney line={@line} on.close={@is_adding = false}/> }
}

view ForecastMark(forecast: Forecast) {
  match forecast {
    :no_journeys => <span class="forecast muted">
      <Icon name={icons.minus}/><span>"Day off"</span>
    </span>
    :as_usual => <span class="forecast success">
      <Icon name={icons.check}/><span>"As usual"</span>
    </span>
    :changed => <span class="forecast warning">
      <Icon name={icons.triangle_alert}/><span>"Changed"</span>
    </span>
    :late => <span class="forecast danger"><Icon name={icons.hourglass}/><span>"Late"</span></span>
    :no_boat => <span class="forecast danger"><Icon name={icons.ban}/><span>"No boat"</span></span>
  }
}

view NoLineYet(is_dispatcher: Bool) {
  <div class="empty">
    <Icon name={icons.anchor}/>
    <h2>"The line hasn't been entered yet"</h2>
    if is_dispatcher {
      <p>"Riders can save their journeys once it has piers and boats."</p>
      <div class="row">
        <a class="button primary" href="/piers">"Enter the piers"</a><SampleButton/>
      </div>
    } else {
      <p>"You can save your journey as soon as a dispatcher has added the piers."</p>
    }
  </div>
}

view SampleButton() {
  live can_load = Server.sample.can_load()

  if @can_load == true {
    <button on.click={load_sample()}>"Load a sample line"</button>
  }
}

// This is outside the button's view, which goes as soon as the line has piers.
action load_sample() {
  skip if running

  await Server.sample.load()
  router.push("/notices")
}
