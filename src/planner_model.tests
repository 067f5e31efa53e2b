// Tries the planner on random lines and notices, against a model that follows each boat from pier
// to pier. The model shares none of the planner's code.
import random
import ../share/clock { march }
import ../share/line { Boat, Direction, Footpath, Line, Pier }
import ../share/notice {
  BoatFilter, Boats, Closure, Dates, Delay, DelayMinutes, Effect, Hours, Notice, Replaced, closed,
}
import ./earlier { Advice, Leeway }
import ./planner { Request, best_trip }
import ./replay

data World { line: Line, notices: List<Notice>, request: Request, leeway: Leeway }

const worlds_per_seed = 10

test "the planner's arrival is the model's" (seed: u64) {
  for world in random_worlds(seed) {
    expect best_trip(world.line, world.notices, world.request)?.arrives() == earliest_arrival(world)
  }
}

test "closing a pier that a trip doesn't use leaves it as it was" (seed: u64) {
  for world in random_worlds(seed) {
    World { line, notices, request, .. } = world
    trip = best_trip(line, notices, request) else continue
    used = [request.from.id, request.to.id, trip.boards.pier, trip.lands.pier]
    for pier in line.piers.filter(it => not used.has(it.id)) {
      closure = numbered(99, closed(pier.id), Dates { first: march(1), last: none })
      expect best_trip(line, notices + [closure], request) == trip
    }
  }
}

test "a trip is blamed on some notices just when it has changed" (seed: u64) {
  for world in random_worlds(seed) {
    result = replay.run(world.line, world.notices, world.request)
    expect result.causes.is_empty() == (result.trip == result.usual)
  }
}

test "the blame is what planning afresh for each set of notices would give" (seed: u64) {
  for world in random_worlds(seed) {
    expect replay.run(world.line, world.notices, world.request).causes == plain_blame(world)
  }
}

test "the advice is what trying every minute would give" (seed: u64) {
  for world in random_worlds(seed) {
    found: ModelAdvice = match advice_in(world) {
      :not_needed => :not_needed
      :wont_help => :wont_help
      :come_earlier(offer) => {
        saved = Request { ..world.request, reaches: offer.start }
        expect best_trip(world.line, world.notices, saved) == offer.trip
        :come_earlier(Start {
          minutes_earlier: offer.minutes_earlier,
          arrives: offer.trip.arrives(),
        })
      }
    }

    expect found == model_advice(world)
  }
}

test "closing a pier that neither trip uses leaves an offer as it was" (seed: u64) {
  for world in random_worlds(seed) {
    World { line, notices, request, .. } = world
    :come_earlier(offer) = advice_in(world) else continue
    suggested = best_trip(line, notices, request) else offer.trip
    used = [
      request.from.id, offer.trip.boards.pier, suggested.boards.pier,
      request.to.id, offer.trip.lands.pier, suggested.lands.pier,
    ]
    for pier in line.piers.filter(it => not used.has(it.id)) {
      closure = numbered(99, closed(pier.id), Dates { first: march(1), last: none })
      expect advice_in(World { ..world, notices: notices + [closure] }) == :come_earlier(offer)
    }
  }
}

fn advice_in(world: World) -> Advice {
  World { line, notices, request, leeway } = world
  earlier.advise(line, notices, request, leeway, replay.run(line, notices, request))
}

// This takes the planner's word for each trip, but nothing from shortcuts.stet.
fn plain_blame(world: World) -> List<Notice> {
  if has_same_trip(world, []) { return [] }

  var needed = copy world.notices
  loop {
    before = copy needed
    for notice in before {
      fewer = needed.filter(it => it != notice)
      if has_same_trip(world, fewer) { needed = fewer }
    }

    if needed == before { break }
  }

  world.notices.filter(
    notice => needed.has(notice)
      or needed.any(one => has_same_trip(world, needed.filter(it => it != one) + [copy notice]))
      or not has_same_trip(world, world.notices.filter(it => it != notice))
  )
}

fn has_same_trip(world: World, notices: [Notice]) -> Bool {
  best_trip(world.line, notices, world.request)
    == best_trip(world.line, world.notices, world.request)
}

// ## The model

data Start { minutes_earlier: Int, arrives: Int }

type ModelAdvice = not_needed | wont_help | come_earlier(Start)

fn model_advice(world: World) -> ModelAdvice {
  midnight = world.request.day.day_number() * 1440
  target = world.leeway.arrive_by.map(it => midnight + it.hour * 60 + it.minute)
    else earliest_arrival(World { ..world, notices: [] })
    else Int.max_value()
  suggested = earliest_arrival(world)
  if suggested is some(arrives) and arrives <= target { return :not_needed }

  starts = allowed_starts(world)
  if starts.first_where(it => it.arrives <= target) is some(start) { return :come_earlier(start) }
  best = starts.min_by(it => (it.arrives, it.minutes_earlier)) else return :wont_help
  if best.arrives < (suggested else Int.max_value()) { :come_earlier(best) } else { :wont_help }
}

// Those that have a trip, latest first.
fn allowed_starts(world: World) -> List<Start> {
  World { request, leeway, .. } = world
  var starts = List<Start>()
  for minutes_earlier in 1..=leeway.can_come_earlier {
    of_day = request.reaches.hour * 60 + request.reaches.minute - minutes_earlier
    if of_day < 0 or request.day.day_number() * 1440 + of_day < leeway.now { break }
    moved = World { ..world, request: Request { ..request, reaches: clock.time_at(of_day) } }
    if earliest_arrival(moved) is some(arrives) { starts.push(Start { minutes_earlier, arrives }) }
  }

  starts
}

data Call { pier: Int, at: Int, is_open: Bool }

fn earliest_arrival(world: World) -> Int? {
  Request { from, to, day, reaches } = world.request
  ready = day.day_number() * 1440 + reaches.hour * 60 + reaches.minute
  var arrivals = List<Int>()
  for day_of_month in [day.day - 1, day.day] {
    for boat in world.line.boats {
      calls = follow(world, boat, day_of_month)
      home = calls.find_where(it => it.pier == from.id) else continue
      work = calls.find_where(it => it.pier == to.id) else continue
      if work < home or calls[home].at < ready { continue }
      for on in 0..calls.size {
        first_walk = walk(world.line, calls[home], calls[on]) else continue
        if calls[on].at < ready + first_walk { continue }
        for off in calls[on + 1..] {
          if walk(world.line, calls[work], off) is some(minutes) { arrivals.push(off.at + minutes) }
        }
      }
    }
  }

  arrivals.min()
}

// The minutes on foot to use one call in place of the rider's own, if they may.
fn walk(line: Line, own: Call, used: Call) -> Int? {
  if not used.is_open { return none }
  if own.is_open {
    return if used.pier == own.pier { 0 } else { none }
  }

  line.footpaths
    .filter(
      it => (it.from, it.to) == (own.pier, used.pier) or (it.to, it.from) == (own.pier, used.pier)
    )
    .map(it => Int(it.minutes))
    .min()
}

fn follow(world: World, boat: Boat, day_of_month: Int) -> List<Call> {
  day = march(day_of_month)
  if not boat.days.any(it => Int(it) + 1 == day.weekday()) { return [] }
  piers = if boat.direction is :outbound {
    copy world.line.piers
  } else {
    world.line.piers.reversed()
  }

  start = day.day_number() * 1440 + boat.departs.hour * 60 + boat.departs.minute
  var calls = List<Call>(), now = start
  for i, pier in piers {
    if i > 0 { now += (pier.mark - piers[i - 1].mark).abs() }
    for notice in world.notices {
      match notice.effect {
        :cancellation(boats) if names(boats, notice.dates, boat, start) => return []
        :delay(delay) if (delay.from_pier else piers[0].id) == pier.id => {
          if names(delay.boats, notice.dates, boat, start) { now += delay.minutes }
          if notice.replaces?.eve_minutes is some(minutes)
              and notice.dates.first == march(day_of_month + 1)
              and names(delay.boats, Dates { first: day, last: day }, boat, start) {
            now += minutes
          }
        }
        else => {}
      }
    }

    is_closed = world.notices.any(
      it => it.effect is :closure(shut)
        and shut.pier == pier.id
        and covers(it.dates, shut.hours, now)
    )
    calls.push(Call { pier: pier.id, at: now, is_open: not is_closed })
  }

  calls
}

fn names(boats: Boats, dates: Dates, boat: Boat, start: Int) -> Bool {
  match boats {
    :numbered(numbers) => numbers.has(boat.number) and covers(dates, none, start)
    :matching(filter) => (filter.direction is none or filter.direction == boat.direction)
      and covers(dates, filter.hours, start)
  }
}

fn covers(dates: Dates, hours: Hours?, minute: Int) -> Bool {
  moment = Moment.from_ms(minute * 60_000)
  dates.first.through(dates.last else march(9)).any(day => match hours {
    some(part) => day.at(part.from) <= moment <= day.at(part.until)
    none => day.start_of_day() <= moment < day.start_of_day() + 24h
  })
}

// ## Random worlds
// Every time is a multiple of five minutes near midnight, so ties and changes of day are common.

const pier_count = 5
const boat_count = 8

fn random_worlds(seed: u64) -> List<World> {
  var rng = random.new(seed)
  List.filled_by(worlds_per_seed, _ => random_world(edit rng))
}

fn random_world(edit rng: random.Rng) -> World {
  line = Line {
    piers: List.filled_by(pier_count, id => Pier {
      id,
      name: "Pier {id}",
      mark: id * 10 + rng.below(2) * 5,
    }),
    boats: List.filled_by(boat_count, number => random_boat(edit rng, number)),
    footpaths: List.filled_by(rng.below(pier_count), from => Footpath {
      from,
      to: from + 1,
      minutes: 5 + rng.below(4) * 5,
    }),
  }

  from = rng.below(pier_count)
  to = (from + 1 + rng.below(pier_count - 1)) % pier_count
  request = Request {
    from: line.piers[from],
    to: line.piers[to],
    day: march(2),
    reaches: random_time(edit rng),
  }

  World {
    line,
    request,
    notices: List.filled_by(rng.below(9), number => random_notice(edit rng, number)),
    leeway: random_leeway(edit rng, request),
  }
}

fn random_leeway(edit rng: random.Rng, request: Request) -> Leeway {
  arrive_by = clock.time_at(request.ready() + 5 + rng.below(6) * 5)
  Leeway {
    arrive_by: if rng.below(2) == 0 and request.reaches < arrive_by { arrive_by } else { none },
    can_come_earlier: rng.below(13) * 5,
    now: request.ready() + 10 - rng.below(30) * 5,
  }
}

fn random_time(edit rng: random.Rng) -> clock.ClockTime { clock.time_at(rng.below(24) * 5 - 60) }

fn random_boat(edit rng: random.Rng, number: Int) -> Boat {
  days: clock.Weekdays = if rng.below(4) == 0 {
    [clock.Weekday.all[rng.below(3)]]
  } else {
    clock.every_day
  }

  Boat { number, direction: Direction.all[rng.below(2)], departs: random_time(edit rng), days }
}

fn random_notice(edit rng: random.Rng, number: Int) -> Notice {
  pier = rng.below(pier_count)
  effect: Effect = match rng.below(5) {
    0 | 1 => :closure(Closure { pier, hours: random_hours(edit rng) })
    2 => :cancellation(random_boats(edit rng))
    else => :delay(Delay {
      boats: random_boats(edit rng),
      minutes: 5 + rng.below(6) * 5,
      from_pier: if rng.below(2) == 0 { pier } else { none },
    })
  }

  first = 1 + rng.below(3)
  last = if rng.below(3) == 0 { none } else { some(march(first + rng.below(2))) }
  var notice = numbered(number, effect, Dates { first: march(first), last })
  if effect is :delay(_) and rng.below(2) == 0 {
    notice.replaces = Replaced { number: -1, eve_minutes: DelayMinutes.of(rng.below(6) * 5) }
  }

  notice
}

fn random_boats(edit rng: random.Rng) -> Boats {
  if rng.below(3) > 0 {
    return :numbered([rng.below(boat_count), rng.below(boat_count)])
  }

  :matching(BoatFilter {
    direction: Direction.all.get(rng.below(3)),
    hours: random_hours(edit rng),
  })
}

fn random_hours(edit rng: random.Rng) -> Hours? {
  if rng.below(3) == 0 { return none }
  ends = [random_time(edit rng), random_time(edit rng)].sorted()
  Hours { from: ends[0], until: ends[1] }
}

fn numbered(number: Int, effect: Effect, dates: Dates) -> Notice {
  Notice { number, effect, dates, reason: "", posted_at: Moment.epoch() }
}
