// Offers that were worked out by hand, on the small line that fixtures.tests draws.
import ../share/clock { at, march }
import ../share/line { Boat, Footpath }
import ../share/notice { Effect, between, canceled, closed, delayed }
import ./fixtures { asok, nana, thong_lo }
import ./planner { commute, going, notices_of, small_line }

// It's asked the day before, unless `now` is given.
fn advice(
  effects: [Effect],
  request: Request = commute(),
  line: Line = small_line(),
  arrive_by: ClockTime? = none,
  can_come_earlier: EarlierMinutes = 60,
  now: Minute = clock.minute(march(1), at("16:00")),
) -> Text {
  (notices, leeway) = (notices_of(effects), Leeway { arrive_by, can_come_earlier, now })
  match advise(line, notices, request, leeway, replay.run(line, notices, request)) {
    :not_needed => "not needed"
    :wont_help => "won't help"
    :come_earlier(offer) => {
      spare = offer.minutes_to_spare.map(it => ", {it} to spare") else ""
      "{clock.time_text(offer.start)}, Boat {offer.trip.sailing.boat}{spare}"
    }
  }
}

test "with no time to arrive by, the target is the usual arrival" {
  expect advice([]) == "not needed"
  expect advice([canceled(2), delayed(1, 15)]) == "not needed"
  expect advice([delayed(2, 1)]) == "07:04, Boat 1, 15 to spare"
  expect advice([canceled(2), delayed(1, 20, from_pier: asok)]) == "07:04, Boat 1, -5 to spare"
}

test "a time to arrive by replaces the usual arrival, whether it's sooner or later" {
  expect advice([canceled(2)], arrive_by: at("07:49")) == "not needed"
  expect advice([], arrive_by: at("07:19")) == "07:04, Boat 1, 0 to spare"
  expect advice([], arrive_by: at("07:18")) == "07:04, Boat 1, -1 to spare"
}

test "a start that's still late has to arrive sooner, and the latest of a tie wins" {
  (request, arrive_by) = (going(nana, thong_lo, "07:25"), at("07:30"))
  expect advice([delayed(1, 14, from_pier: asok)], request, arrive_by: arrive_by)
    == "07:04, Boat 1, -3 to spare"
  expect advice([delayed(1, 15, from_pier: asok)], request, arrive_by: arrive_by)
    == "07:19, Boat 2, -4 to spare"
  expect advice([delayed(1, 15, from_pier: asok)], arrive_by: arrive_by) == "won't help"
}

test "a rider needn't come before a late boat does" {
  expect advice([canceled(2), delayed(1, 5)]) == "07:09, Boat 1, 10 to spare"
}

test "a rider isn't sent after a boat that has passed their closed pier" {
  // They could leave Nana at 07:08 and still meet Boat 1 at Asok.
  line = Line { ..small_line(), footpaths: [Footpath { from: nana, to: asok, minutes: 2 }] }
  expect advice([canceled(2), closed(nana)], line: line) == "07:04, Boat 1, 15 to spare"
}

test "an earlier boat that meets a closed pier is no help" {
  expect advice([canceled(2), closed(nana, between("07:00", "07:04"))]) == "won't help"
  expect advice([canceled(2), closed(thong_lo, between("07:19", "07:20"))]) == "won't help"
}

test "a start can be for last night's boat, but not before midnight" {
  (departs, expected) = each(("23:56", "00:00, Boat 9"), ("23:55", "won't help"))
  night_boat = Boat { number: 9, direction: :outbound, departs: at(departs), days: [:monday] }
  line = Line { ..small_line(), boats: [night_boat] }
  expect advice([], going(nana, thong_lo, "00:30"), line) == expected
}

test "a start is within the rider's minutes, and hasn't passed" {
  expect advice([canceled(2)], can_come_earlier: 6) == "07:04, Boat 1, 15 to spare"
  expect advice([canceled(2)], can_come_earlier: 5) == "won't help"
  for (now, expected) in [
    ("07:04", "07:04, Boat 1, 15 to spare"),
    ("07:05", "won't help"),
    ("12:00", "won't help"),
  ] {
    expect advice([canceled(2)], now: clock.minute(march(2), at(now))) == expected
  }
}
