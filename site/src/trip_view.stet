// A replayed journey: the boat to take, when it arrives, the notices that changed it, and any
// earlier start that would do better.
import icons { Icon }
import ../../share/clock { ClockTime, Minute }
import ../../share/journey { Journey }
import ../../share/line { Line }
import ../../share/trip { Trip }
import ../../src/earlier { Advice, Offer }
import ../../src/replay { Replay }
import ./notice_card { NoticeCard }
import ./wording

pub view Verdict(replay: Replay) {
  match (replay.usual, replay.trip) {
    (_, none) => <span class="badge verdict danger">"No boat"</span>
    (none, some(_)) => <span class="badge verdict warning">"A late boat will get you there"</span>
    (some(usual), some(trip)) if trip == usual => <span class="badge verdict success">
      "As usual"
    </span>
    (some(usual), some(trip)) => <span class="badge verdict warning">
      {difference(usual, trip)}
    </span>
  }
}

fn difference(usual: Trip, trip: Trip) -> Text {
  minutes = trip.arrives() - usual.arrives()
  if minutes == 0 { return "Changed, same arrival" }
  if minutes > 0 { "{minutes} min later than usual" } else { "{-minutes} min earlier than usual" }
}

// `notice_count` is how many notices the whole line has that day.
pub view ReplayView(
  line: Line,
  journey: Journey,
  replay: Replay,
  advice: Advice,
  notice_count: Int,
) {
  if advice is :come_earlier(offer) {
    <OfferView line={line} journey={journey} offer={offer}/>
    <h3 class="usual-time">"If you come at your usual time, {clock.time_text(journey.reaches)}"</h3>
  }
  if replay.trip is some(trip) {
    <Figures line={line} trip={trip} usual={replay.usual else trip}/>
  } else if replay.usual is some(usual) {
    <p class="alert danger">
      "No boat can make this journey from {clock.time_text(journey.reaches)} on"
      if advice is not :come_earlier(_) { ", so plan another way" }
      ". You'd usually arrive at {at(usual.arrives())} on Boat {usual.sailing.boat}."
    </p>
  } else {
    <p class="alert">
      "The timetable has no boat for this journey from {clock.time_text(journey.reaches)} on that day."
    </p>
  }
  if advice is :wont_help {
    <p class="no-help">"Coming earlier won't help, within the time that you have."</p>
  }
  if not replay.causes.is_empty() {
    <div class="columns">
      if replay.trip is some(trip) {
        <div>
          <h3>
            if advice is :come_earlier(_) { "At your usual time" } else { "What to do" }
          </h3>
          <Steps line={line} journey={journey} start={journey.reaches} trip={trip}/>
        </div>
      }
      <div>
        <h3>"Why"</h3>
        <ul class="list">
          for notice in replay.causes { <NoticeCard line={line} notice={notice}/> }
        </ul>
      </div>
    </div>
  } else if notice_count > 0 and replay.trip is not none {
    <p class="muted checked">
      <Icon name={icons.check}/>
      <span>
        "Tested against "
        <a href="/notices">{notice_count.with_noun("notice", "notices")}</a>
        " for this day. Your trip isn't affected."
      </span>
    </p>
  }
}

view OfferView(line: Line, journey: Journey, offer: Offer) {
  <div class="offer">
    <h3>
      <Icon name={icons.alarm_clock}/>"Come {wording.minutes_text(offer.minutes_earlier)} earlier"
    </h3>
    <p class="start">"Be at {line.name_of(journey.from)} at {clock.time_text(offer.start)}"</p>
    <Steps line={line} journey={journey} start={offer.start} trip={offer.trip}/>
    <p class="outcome">"Arrive at {at(offer.trip.arrives())}{how_late(journey, offer)}"</p>
  </div>
}

fn how_late(journey: Journey, offer: Offer) -> Text {
  spare = offer.minutes_to_spare else return ""
  if spare >= 0 { return ", on time" }
  late = if journey.arrive_by is none { "later than usual" } else { "late" }
  ", still {wording.minutes_text(-spare)} {late}"
}

view Figures(line: Line, trip: Trip, usual: Trip) {
  <dl class="figures">
    <Figure label="Take" shown="Boat {trip.sailing.boat}" usual="Boat {usual.sailing.boat}"/>
    <Figure
      label="Board at {line.name_of(trip.boards.pier)}"
      shown={at(trip.boards.at)}
      usual={at(usual.boards.at)}
    />
    <Figure label="Arrive" shown={at(trip.arrives())} usual={at(usual.arrives())}/>
  </dl>
}

view Figure(label: Str, shown: Str, usual: Str) {
  <div class.changed={shown != usual}>
    <dt>{label}</dt>
    <dd class="figure">{shown}</dd>
    if shown != usual { <dd class="muted">"usually {usual}"</dd> }
  </div>
}

// `start` is when the rider is at their own pier.
view Steps(line: Line, journey: Journey, start: ClockTime, trip: Trip) {
  Trip { sailing, boards, lands } = trip

  <ol class="piers steps">
    if boards.walk > 0 {
      <li class="closed">
        <b>{clock.time_text(start)}</b>
        <span>
          "Walk {boards.walk} min from {line.name_of(journey.from)} to {line.name_of(boards.pier)}"
        </span>
      </li>
    }
    <li>
      <b>{at(boards.at)}</b><span>"Board Boat {sailing.boat} at {line.name_of(boards.pier)}"</span>
    </li>
    <li><b>{at(lands.at)}</b><span>"Get off at {line.name_of(lands.pier)}"</span></li>
    if lands.walk > 0 {
      <li class="closed">
        <b>{at(trip.arrives())}</b>
        <span>"Reach {line.name_of(journey.to)} after {lands.walk} min on foot"</span>
      </li>
    }
  </ol>
}

fn at(minute: Minute) -> Text { clock.time_text(clock.time_at(minute)) }
