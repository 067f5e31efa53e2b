// What the notices do to a rider's journeys. None of this is saved: it's worked out afresh at each
// call, so a withdrawn notice leaves nothing behind.
import time { Date }
import server/backend { Now, User }
import ../share/clock
import ../share/journey { Journey }
import ../share/line { Line }
import ../share/notice { Notice }
import ../share/trip { Trip }
import ./access
import ./earlier { Advice, Leeway }
import ./planner { Request, best_trip }
import ./replay { Replay }
import ./rulebook
import ./state { SavedJourney, State }

// The worst that happens to any of a day's journeys. These go from best to worst.
pub type Forecast = no_journeys | as_usual | changed | late | no_boat

pub data DayForecast { key day: Date, forecast: Forecast }

pub type Prospect = day_off | pier_removed | replayed(Replay)

pub data JourneyOutlook {
  key number: Int,
  journey: Journey,
  prospect: Prospect,
  has_left: Bool = false,

  // This is negative if the trip is late, and none unless there's a trip and a time to arrive by.
  minutes_to_spare: Int? = none,
  advice: Advice = :not_needed,
}

// `journeys` and `notice_count` are for `day`.
pub data Outlook {
  today: Date,
  day: Date,
  week: List<DayForecast>,
  journeys: List<JourneyOutlook>,
  notice_count: Int,
}

export query mine(user: User, db: State, now: Now, wanted: Date?) -> Outlook {
  spec own = access.own_journeys(db, user)
  spec today = clock.today(now)
  spec standing = access.standing_notices(db, rulebook.earliest_in_play(today))
  claim succeeds and result.day == if wanted is some(day) and day >= today { day } else { today }
  claim succeeds and lists_each(own, result.journeys)
  claim succeeds and every item in result.journeys {
    is_replayed(access.whole_line(db), standing, item.journey, result.day, item.prospect)
      and is_advised(access.whole_line(db), standing, item, result.day, now)
  }

  notices = access.standing_since_yesterday(db, clock.today(now))
  outlook_for(access.whole_line(db), notices, access.own_journeys(db, user), now, wanted)
}

spec fn lists_each(saved: [SavedJourney], items: [JourneyOutlook]) -> Bool {
  items.size == saved.size
    and (every it in saved {
      any item in items { item.number == it.number and item.journey == it.journey }
    })
    and (every item in items {
      any it in saved { item.number == it.number and item.journey == it.journey }
    })
}

// Whether this is what should be said of a journey on that day, under those notices.
spec fn is_replayed(
  line: Line,
  notices: [Notice],
  journey: Journey,
  day: Date,
  prospect: Prospect,
) -> Bool {
  from = rulebook.pier_with(line, journey.from) else return prospect is :pier_removed
  to = rulebook.pier_with(line, journey.to) else return prospect is :pier_removed
  if not rulebook.is_one_of(day, journey.days) { return prospect is :day_off }
  request = Request { from, to, day, reaches: journey.reaches }
  prospect is :replayed(shown) and replay.is_right(line, notices, request, shown)
}

// Whether it says the right things about being on time, given its prospect.
spec fn is_advised(
  line: Line,
  notices: [Notice],
  item: JourneyOutlook,
  day: Date,
  now: Moment,
) -> Bool {
  :replayed(shown) =
    item.prospect else return item.advice is :not_needed and item.minutes_to_spare is none
  Journey { reaches, arrive_by, can_come_earlier, .. } = item.journey
  from = rulebook.pier_with(line, item.journey.from) else return false
  to = rulebook.pier_with(line, item.journey.to) else return false
  request = Request { from, to, day, reaches }
  leeway = Leeway { arrive_by, can_come_earlier, now: clock.minute_of(now) }
  target = rulebook.target_for(day, arrive_by, shown.usual)
  rulebook.is_good_advice(line, notices, request, leeway, target, shown.trip, item.advice)
    and item.minutes_to_spare
      == if arrive_by is none { none } else { rulebook.time_to_spare(shown.trip, target) }
}

fn outlook_for(
  line: Line,
  notices: [Notice],
  saved: [SavedJourney],
  now: Moment,
  wanted: Date?,
) -> Outlook {
  claim result.day == clock.day_to_show(clock.today(now), wanted)
  claim lists_each(saved, result.journeys)
  claim every item in result.journeys {
    is_replayed(line, notices, item.journey, result.day, item.prospect)
      and is_advised(line, notices, item, result.day, now)
  }

  today = clock.today(now)
  day = clock.day_to_show(today, wanted)
  journeys = saved.map(it => look_ahead(line, notices, it, day, now))
  Outlook {
    today,
    day,
    week: clock.week_to_show(today, day)
      .map(it => DayForecast { day: it, forecast: forecast(line, notices, saved, it) }),
    journeys: journeys.sorted_by(
      it => (it.prospect is :day_off, clock.since_midnight(it.journey.reaches))
    ),
    notice_count: notices.count(it => it.status(day) is :current),
  }
}

fn look_ahead(
  line: Line,
  notices: [Notice],
  saved: SavedJourney,
  day: Date,
  now: Moment,
) -> JourneyOutlook {
  claim result.number == saved.number and result.journey == saved.journey
  claim is_replayed(line, notices, result.journey, day, result.prospect)
  claim is_advised(line, notices, result, day, now)

  SavedJourney { number, journey } = saved
  request = request_for(line, journey, day)
    else return JourneyOutlook { number, journey, prospect: :pier_removed }

  if not journey.days.has(clock.weekday(day)) {
    return JourneyOutlook { number, journey, prospect: :day_off }
  }

  shown = replay.run(line, notices, request)
  Journey { arrive_by, can_come_earlier, .. } = journey
  leeway = Leeway { arrive_by, can_come_earlier, now: clock.minute_of(now) }
  JourneyOutlook {
    number,
    journey,
    prospect: :replayed(shown),
    has_left: shown.trip is some(trip) and trip.boards.at < clock.minute_of(now),
    minutes_to_spare: minutes_to_spare(journey, day, shown.trip),
    advice: earlier.advise(line, notices, request, leeway, shown),
  }
}

fn minutes_to_spare(journey: Journey, day: Date, trip: Trip?) -> Int? {
  clock.minute(day, try journey.arrive_by) - (try trip).arrives()
}

fn forecast(line: Line, notices: [Notice], saved: [SavedJourney], day: Date) -> Forecast {
  forecasts = saved
    .filter(it => it.journey.days.has(clock.weekday(day)))
    .map(it => forecast_one(line, notices, it.journey, day))
  forecasts.max_by(it => Int(it)) else :no_journeys
}

fn forecast_one(line: Line, notices: [Notice], journey: Journey, day: Date) -> Forecast {
  // The week's marks never disagree with what the rider finds on opening that day.
  claim every shown: Replay {
    if is_replayed(line, notices, journey, day, :replayed(shown)) {
      result == summary(journey, day, shown)
    }
  }

  claim if is_replayed(line, notices, journey, day, :pier_removed) { result is :no_boat }

  request = request_for(line, journey, day) else return :no_boat
  trip = best_trip(line, notices, request) else return :no_boat
  if minutes_to_spare(journey, day, trip) is some(spare) and spare < 0 { return :late }
  if best_trip(line, [], request) == trip { :as_usual } else { :changed }
}

spec fn summary(journey: Journey, day: Date, shown: Replay) -> Forecast {
  trip = shown.trip else return :no_boat
  if journey.arrive_by is some(latest)
      and rulebook.arrival(trip) > rulebook.minute_on(day, latest) {
    return :late
  }

  if shown.trip == shown.usual { :as_usual } else { :changed }
}

// Returns none if one of its piers has been removed.
fn request_for(line: Line, journey: Journey, day: Date) -> Request? {
  Request {
    from: try line.pier(journey.from),
    to: try line.pier(journey.to),
    day,
    reaches: journey.reaches,
  }
}
