// A new notice has to be about a pier on the line, or about boats that run on its days.
import random
import test_tabs { css }
import time { Date }
import server/scenarios
import ../share/clock { Weekday, at, march }
import ../share/line { Direction }
import ../share/notice {
  BoatFilter, Boats, Dates, Effect, all_boats, between, canceled, closed, delay_to, delayed,
  setting_out,
}
import ./boats { BoatDetails }
import ./fixtures {
  add_boat, pier_c, posted, remove_boats, remove_pier, rider_with, set_up_lettered_line,
  set_up_line, set_up_piers, times, to_school,
}
import ./main { play }
import ./notices { NewNotice }

// ## Piers, and boats by number

test "a notice has to be about piers and boats that it could affect" with scenarios {
  play(() => {
    dispatcher = set_up_line()
    for effect in [closed(99), delayed(1, 5, from_pier: 99)] {
      expect posted(dispatcher, effect) fails e
        and e.message == "That pier is no longer on the line."
    }

    expect posted(dispatcher, delayed(99, 5)) fails e
      and e.message == "Boat 99 is no longer in the timetable."
    expect posted(dispatcher, canceled(1), Dates { first: march(6), last: march(7) }) fails e
      and e.message == "Boat 1 doesn't run on any of those days."
    expect posted(dispatcher, canceled(1), Dates { first: march(6), last: march(8) }) == 1
  })
}

test "six days can miss a boat that runs once a week" with scenarios {
  play(() => {
    dispatcher = set_up_line()
    mondays = BoatDetails { departs: at("12:00"), days: [:monday] }
    add_boat(dispatcher, mondays)
    expect posted(dispatcher, canceled(5), Dates { first: march(2), last: march(7) }) fails e
      and e.message == "Boat 5 doesn't run on any of those days."
    expect posted(dispatcher, canceled(5), Dates { first: march(2), last: march(8) }) == 1
  })
}

test "each boat that a notice names has to run on one of its days" with scenarios {
  play(() => {
    (dispatcher, ann) = (set_up_lettered_line(), rider_with([to_school()]))
    add_boat(dispatcher, BoatDetails { departs: at("07:50"), days: [:monday] })
    effect: Effect = :cancellation(:numbered([3, 5]))
    expect posted(dispatcher, effect) fails e
      and e.message == "Boat 5 doesn't run on any of those days."
    expect times(ann) == "07:50 08:10"

    posted(dispatcher, effect, Dates { first: march(2), last: march(8) })
    expect times(ann, day: 2) == "08:10 08:30" and times(ann, day: 8) == "08:10 08:30"
  })
}

// ## Boats by direction and time

const no_boat_then =
  "No boat sets out that way at those times on those days. Go by when it leaves its first pier."

test "a notice by direction and time is refused if no boat sets out then" with scenarios {
  play(() => {
    (dispatcher, ann) = (set_up_lettered_line(), rider_with([to_school()]))
    before = ann.send(Server.notices.board())
    (at_b, toward_a): (Boats, Boats) =
      (setting_out("07:45", "07:55"), :matching(BoatFilter { direction: :inbound }))
    for effect in [delay_to(at_b, 5), :cancellation(at_b), :cancellation(toward_a)] {
      expect posted(dispatcher, effect) fails e and e.message == no_boat_then
    }

    expect ann.send(Server.notices.board()) == before
    posted(dispatcher, :cancellation(setting_out("07:40", "07:40")))
    expect times(ann) == "08:10 08:30"

    // A canceled boat still counts.
    expect posted(dispatcher, delay_to(setting_out("07:40", "07:40"), 5)) == 2
  })
}

test "a notice by time needs a boat on one of its own days" with scenarios {
  play(() => {
    dispatcher = set_up_lettered_line()
    add_boat(dispatcher, BoatDetails { departs: at("07:50"), days: [:monday] })
    effect: Effect = :cancellation(setting_out("07:45", "07:55"))
    expect posted(dispatcher, effect, Dates { first: march(2), last: march(7) }) fails e
      and e.message == no_boat_then
    last = each(some(march(8)), none)
    expect posted(dispatcher, effect, Dates { first: march(2), last }) == 1
  })
}

test "the form explains hours that match no boat, and keeps them" with scenarios, test_tabs {
  play(() => {
    tab = set_up_lettered_line().open_tab("/notices")
    for choice in [
      "Post a notice",
      "Canceled boats",
      "By direction and time",
      "Only those that set out in certain hours",
    ] {
      tab.click(choice)
    }

    tab.type("From", "07:45")
    tab.type("Until", "07:55")
    tab.click("Post")
    expect tab.texts(css(".form-error")) == [no_boat_then] and tab.count(css(".notice")) == 0
    tab.type("From", "07:40")
    tab.click("Post")
    expect tab.texts(css(".notice strong")) == ["Boats setting out 07:40–07:55 canceled"]
  })
}

// ## Boats given either way

test "a notice with several faults is told of its day, then its pier, then its boats"
    with scenarios {
  play(() => {
    dispatcher = set_up_lettered_line()
    by_time: Effect = :cancellation(setting_out("07:35", "07:45"))
    posted(dispatcher, by_time)
    remove_boats(dispatcher, [3])
    expect posted(dispatcher, by_time) fails e and e.message == no_boat_then  // It's a repeat too.

    yesterday = march(1).plus_days(-1) else panic("there's no such day")
    expect posted(dispatcher, canceled(3), Dates { first: yesterday, last: march(2) }) fails e
      and e.message == "A notice can't begin on a day that has passed."

    remove_pier(dispatcher, pier_c)
    expect posted(dispatcher, delayed(3, 5, from_pier: pier_c)) fails e
      and e.message == "That pier is no longer on the line."
  })
}

test "with no last day, a numbered boat is taken to run, even where the calendar ends"
    with scenarios {
  play(() => {
    dispatcher = set_up_piers()
    add_boat(dispatcher, BoatDetails { departs: at("07:00"), days: [:monday] })
    last_friday = Date.of(9999, 12, 31) else panic("there's no such day")
    dates = Dates { first: last_friday, last: none }
    expect posted(dispatcher, :cancellation(all_boats()), dates) fails e
      and e.message == no_boat_then
    expect posted(dispatcher, canceled(1), dates) == 1
  })
}

// Four boats each run one way, once a week. March 1 is a Monday.
test "a notice about boats is accepted just if it touches one" (seed: u64) with scenarios {
  set_time_limit(2m)
  play(() => {
    dispatcher = set_up_piers()
    var rng = random.new(seed)
    clocks: [Str] = ["00:00", "07:00", "07:01", "23:59"]
    boats = clocks.map(it => BoatDetails {
      direction: Direction.all[rng.below(2)],
      departs: at(it),
      days: [Weekday.all[rng.below(7)]],
    })

    for boat in boats { add_boat(dispatcher, boat) }
    for _ in 0..20 {
      (first, length, way) = (1 + rng.below(7), rng.below(9), Direction.all.get(rng.below(3)))
      ends = [rng.below(4), rng.below(4)].sorted()
      (which, meant): (Boats, List<BoatDetails>) = match rng.below(4) {
        0 => (:numbered([ends[0] + 1]), [boats[ends[0]]])
        1 => (:matching(BoatFilter { direction: way }), boats)
        else => (
          :matching(BoatFilter {
            direction: way,
            hours: between(clocks[ends[0]], clocks[ends[1]]),
          }),
          boats[ends[0]..ends[1] + 1],
        )
      }

      touches_one = meant.any(
        boat => (which is :numbered(_) or way is none or way == boat.direction)
          and march(first)
            .through(march(first + length))
            .any(day => boat.days.has(Weekday.all[(day.day - 1) % 7]))
      )
      reply = dispatcher.post_call(Server.notices.post(NewNotice {
        effect: if rng.below(2) == 0 { :cancellation(which) } else { delay_to(which, 5) },
        dates: Dates {
          first: march(first),
          last: if length < 8 { march(first + length) } else { none },
        },
      }))

      expect reply.status() == if touches_one { 200 } else { 400 }
      if touches_one {
        dispatcher.send(Server.notices.withdraw(reply.body.to_int() else 0))
      }
    }
  })
}
