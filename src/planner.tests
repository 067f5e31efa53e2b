// Trips that were worked out by hand, on the line that fixtures.tests draws.
import ../share/clock { at, march, work_week }
import ../share/line { Boat, Footpath, PierId }
import ../share/notice {
  BoatFilter, Dates, Effect, Replaced, all_boats, between, canceled, closed, delayed, on,
  setting_out,
}
import ./fixtures { asok, nana, pratunam, thong_lo }

pub fn small_line() -> Line {
  Line {
    piers: [
      Pier { id: pratunam, name: "Pratunam", mark: 0 },
      Pier { id: nana, name: "Nana", mark: 4 },
      Pier { id: asok, name: "Asok", mark: 10 },
      Pier { id: thong_lo, name: "Thong Lo", mark: 19 },
    ],
    boats: [
      boat(1, :outbound, "07:00"), boat(2, :outbound, "07:15"), boat(3, :outbound, "07:30"),
      boat(4, :inbound, "17:30"),
    ],
  }
}

fn boat(number: Int, direction: Direction, departs: Str) -> Boat {
  Boat { number, direction, departs: at(departs), days: work_week }
}

// They're numbered from 1.
pub fn notices_of(effects: [Effect], dates: Dates = on(2)) -> List<Notice> {
  List.filled_by(effects.size, i => Notice {
    number: i + 1,
    effect: effects[i],
    dates,
    reason: "",
    posted_at: Moment.epoch(),
  })
}

pub fn going(from: PierId, to: PierId, reaches: Str, day: Int = 2) -> Request {
  piers = small_line().piers
  Request { from: piers[from - 1], to: piers[to - 1], day: march(day), reaches: at(reaches) }
}

fn stop_text(line: Line, stop: Stop) -> Text {
  walk = if stop.walk > 0 { " (walk {stop.walk})" } else { "" }
  "{line.name_of(stop.pier)} {clock.time_text(clock.time_at(stop.at))}{walk}"
}

fn advice(
  request: Request,
  effects: [Effect],
  line: Line = small_line(),
  dates: Dates = on(2),
) -> Text {
  trip = best_trip(line, notices_of(effects, dates), request) else return "no boat"
  "Boat {trip.sailing.boat}, {stop_text(line, trip.boards)}, {stop_text(line, trip.lands)}"
}

// Ann reaches Nana at 07:10, so she usually takes Boat 2.
pub fn commute() -> Request { going(nana, thong_lo, "07:10") }

const as_usual = "Boat 2, Nana 07:19, Thong Lo 07:34"
const next_boat = "Boat 3, Nana 07:34, Thong Lo 07:49"

test "with no notices, a rider takes the first boat that they're in time for" {
  expect advice(going(nana, thong_lo, each("07:05", "07:19")), []) == as_usual
  expect advice(going(nana, thong_lo, "07:20"), []) == next_boat
  expect advice(going(nana, thong_lo, "07:35"), []) == "no boat"
  expect advice(going(nana, thong_lo, "07:05", day: 6), []) == "no boat"
  expect advice(going(asok, nana, "07:00"), []) == "Boat 4, Asok 17:39, Nana 17:45"
}

test "boats set out from the first pier, even if its mark isn't 0" {
  var line = small_line()
  _ = line.piers.remove(0)
  expect advice(commute(), [], line) == "Boat 2, Nana 07:15, Thong Lo 07:30"
}

test "a closure only matters at the rider's own piers, while their boat is there" {
  expect advice(commute(), [closed(pratunam), closed(asok)]) == as_usual
  expect advice(commute(), [closed(each(nana, thong_lo))]) == "no boat"
  expect advice(commute(), [closed(nana)], dates: on(each(1, 3))) == as_usual
  expect advice(commute(), [closed(nana, between("07:00", "07:18"))]) == as_usual
  expect advice(commute(), [closed(nana, between("07:00", "07:19"))]) == next_boat
  expect advice(commute(), [closed(thong_lo, between("07:34", "07:40"))]) == next_boat
  expect advice(commute(), [closed(thong_lo, between("07:35", "07:40"))]) == as_usual
}

test "a delay can carry a boat into a closure, or past its end" {
  expect advice(commute(), [closed(thong_lo, between("07:35", "07:40")), delayed(2, 1)])
    == next_boat
  expect advice(commute(), [closed(nana, between("07:00", "07:19")), delayed(2, 1)])
    == "Boat 2, Nana 07:20, Thong Lo 07:35"
}

test "delays add up, until the next boat is quicker" {
  expect advice(commute(), [delayed(2, 5), delayed(2, 9)]) == "Boat 2, Nana 07:33, Thong Lo 07:48"
  expect advice(commute(), [delayed(2, 5), delayed(2, 11)]) == next_boat
}

test "a delay begins at its pier, in the boat's own direction" {
  expect advice(commute(), [delayed(2, 5, from_pier: each(asok, thong_lo))])
    == "Boat 2, Nana 07:19, Thong Lo 07:39"
  expect advice(commute(), [delayed(2, 20, from_pier: asok)]) == next_boat
  home = going(thong_lo, asok, "17:00")
  expect advice(home, [delayed(4, 5, from_pier: nana)]) == "Boat 4, Thong Lo 17:30, Asok 17:39"
  expect advice(home, [delayed(4, 5, from_pier: asok)]) == "Boat 4, Thong Lo 17:30, Asok 17:44"
}

test "an earlier boat that's late is taken only if it arrives sooner" {
  expect advice(commute(), [delayed(1, 6)]) == "Boat 1, Nana 07:10, Thong Lo 07:25"
  expect advice(commute(), [delayed(1, each(5, 15))]) == as_usual
}

test "boats are canceled by number, or by direction and when they set out" {
  expect advice(commute(), [canceled(2)]) == next_boat
  expect advice(commute(), [canceled(2)], dates: on(each(1, 3))) == as_usual
  expect advice(commute(), [:cancellation(all_boats())]) == "no boat"
  expect advice(commute(), [:cancellation(:matching(BoatFilter { direction: :inbound }))])
    == as_usual
  early = setting_out("06:00", "07:15")
  expect advice(commute(), [:cancellation(early), delayed(2, 5)]) == next_boat
}

test "a rider whose pier is closed walks, if there's time" {
  var line = small_line()
  line.footpaths = [
    Footpath { from: asok, to: nana, minutes: 15 },
    Footpath { from: asok, to: thong_lo, minutes: 20 },
  ]
  expect advice(commute(), [closed(asok)], line) == as_usual
  expect advice(commute(), [closed(nana)], line) == "Boat 2, Asok 07:25 (walk 15), Thong Lo 07:34"
  expect advice(going(nana, thong_lo, "07:11"), [closed(nana)], line)
    == "Boat 3, Asok 07:40 (walk 15), Thong Lo 07:49"
  expect advice(commute(), [closed(thong_lo)], line) == "Boat 2, Nana 07:19, Asok 07:25 (walk 20)"
  expect advice(commute(), [closed(nana), closed(each(asok, thong_lo))], line) == "no boat"
}

test "nobody walks for nothing, or after a boat that passed before they came" {
  var line = small_line()
  line.footpaths = [
    Footpath { from: nana, to: asok, minutes: 3 },
    Footpath { from: asok, to: thong_lo, minutes: 24 },
  ]
  expect advice(commute(), [closed(thong_lo, between("07:30", "07:40"))], line) == next_boat
  expect advice(going(nana, thong_lo, "07:06"), [closed(nana, between("07:00", "07:05"))], line)
    == as_usual
}

test "a full tie goes to the boat that sets out first, and then to the older pier" {
  var line = small_line()
  line.footpaths = [
    Footpath { from: pratunam, to: nana, minutes: 5 },
    Footpath { from: nana, to: asok, minutes: 5 },
  ]
  expect advice(commute(), [closed(nana)], line)
    == "Boat 2, Pratunam 07:15 (walk 5), Thong Lo 07:34"

  // Boat 2 lands at Nana in the same minute, and the walk from there is as long.
  line.footpaths = [
    Footpath { from: nana, to: asok, minutes: 9 },
    Footpath { from: asok, to: thong_lo, minutes: 9 },
  ]
  closures = [closed(asok), closed(nana, between("07:00", "07:10"))]
  expect advice(going(pratunam, asok, "07:00"), closures, line)
    == "Boat 1, Pratunam 07:00, Thong Lo 07:19 (walk 9)"
}

test "a boat that runs past midnight meets the next day's closures and riders" {
  var line = small_line()
  line.boats.push(boat(5, :outbound, "23:55"))
  late = going(nana, thong_lo, "23:30")
  expect advice(late, [closed(thong_lo)], line) == "Boat 5, Nana 23:59, Thong Lo 00:14"
  expect advice(late, [closed(thong_lo)], line, dates: on(3)) == "no boat"
  expect advice(going(asok, thong_lo, "00:01", day: 6), [], line)
    == "Boat 5, Asok 00:05, Thong Lo 00:14"
}

test "a changed delay has its old figure on the eve of its first day, and on no other day" {
  (day, arrives) = each((1, "07:34"), (2, "07:37"), (3, "07:36"), (4, "07:36"), (5, "07:34"))
  var notices = notices_of([delayed(2, 2)], Dates { first: march(3), last: march(4) })
  notices[0].replaces = Replaced { number: 0, eve_minutes: 3 }
  trip = best_trip(small_line(), notices, going(nana, thong_lo, "07:10", day))
  expect trip?.arrives() == clock.minute(march(day), at(arrives))
}
