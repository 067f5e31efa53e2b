// A notice and the boats that it's about. fixtures.tests has the lettered line.
import calls { Edit }
import random
import tasks
import test_tabs { css }
import server/scenarios { TestClient, wait }
import ../share/clock { Weekday, at, march }
import ../share/line { BoatNumber, Direction }
import ../share/notice {
  BoatFilter, Boats, Dates, Effect, between, canceled, delay_to, delayed, on, setting_out,
}
import ./boats { BoatDetails }
import ./fixtures {
  add_boat, boats_seen, changed, posted, remove_boats, rider_with, set_up_lettered_line,
  set_up_piers, times, to_school,
}
import ./main { play }
import ./notices { NewNotice }
import ./people { invited }
import ./piers

// ## Removing boats

fn boats_left(reader: TestClient) -> List<BoatNumber> {
  reader.send(Server.piers.whole_line()).boats.map(it => it.number)
}

const names_boat_3 = "Notice 1 names Boat 3. Withdraw it first."

test "a boat isn't removed while a notice names it, and nor are those ticked with it"
    with scenarios {
  (effect, trip) = each((canceled(3), "08:10 08:30"), (delayed(3, 5), "07:55 08:15"))
  play(() => {
    (dispatcher, ann) = (set_up_lettered_line(), rider_with([to_school()]))
    posted(dispatcher, effect)
    expect remove_boats(dispatcher, [3]) fails e and e.message == names_boat_3
    expect remove_boats(dispatcher, [2, 3]) fails e and e.message == names_boat_3
    expect boats_left(ann) == [1, 2, 3, 4] and times(ann) == trip

    remove_boats(dispatcher, [2])
    dispatcher.send(Server.notices.withdraw(1))
    remove_boats(dispatcher, [3])
    expect boats_left(ann) == [1, 4]
  })
}

test "a notice keeps its boat until the day after its last is over" with scenarios {
  play(() => {
    dispatcher = set_up_lettered_line()
    posted(dispatcher, each(canceled(3), delayed(3, 5)))
    wait(7h + 58m + 48h)  // It's 23:58 on March 3.
    expect remove_boats(dispatcher, [3]) fails e and e.message == names_boat_3
    wait(2m)
    remove_boats(dispatcher, [3])
  })
}

test "a boat that a notice names can still be edited" with scenarios {
  play(() => {
    (dispatcher, ann) = (set_up_lettered_line(), rider_with([to_school()]))
    posted(dispatcher, delayed(3, 5))
    change = Edit.of(BoatDetails { departs: at("07:40") }, BoatDetails { departs: at("07:42") })
    _ = dispatcher.send(Server.boats.update(3, change))
    expect times(ann) == "07:57 08:17"
  })
}

test "a delay by time stops no removal, and holds up a boat that's entered again" with scenarios {
  play(() => {
    (dispatcher, ann) = (set_up_lettered_line(), rider_with([to_school()]))
    posted(dispatcher, delay_to(setting_out("07:35", "07:45"), 5))
    expect times(ann) == "07:55 08:15"
    remove_boats(dispatcher, [3])
    expect times(ann) == "08:10 08:30"
    expect changed(dispatcher, 1, 7) == 2
    add_boat(dispatcher, BoatDetails { departs: at("07:40") })
    expect boats_left(ann) == [1, 2, 5, 4] and times(ann) == "07:57 08:17"
  })
}

test "if a boat is canceled and removed at once, only one of those happens" with scenarios {
  play(() => {
    (canceler, remover) = (set_up_lettered_line(), invited("dao", :dispatcher).0)
    canceling = Server.notices.post(NewNotice { effect: canceled(3), dates: on(2) })
    removing = Server.boats.remove(boats_seen(remover, [3]))
    simulate(only: [], () => {
      statuses = tasks.map_index(2, i => if i == 0 {
        canceler.post_call(canceling).status()
      } else {
        remover.post_call(removing).status()
      })

      expect statuses == if boats_left(remover).has(3) { [200, 400] } else { [404, 200] }
    })
  })
}

test "the page says which notice stops a removal" with scenarios, test_tabs {
  play(() => {
    dispatcher = set_up_lettered_line()
    posted(dispatcher, canceled(3))
    tab = dispatcher.open_tab("/boats")
    for button in ["Select Boat 2", "Select Boat 3", "Remove 2 boats", "Remove"] {
      tab.click(button)
    }

    expect tab.is_visible(names_boat_3) and tab.count(css("td.boat")) == 4
  })
}

// ## Notices by direction and time

const no_boat_then =
  "No boat sets out that way at those times on those days. Go by when it leaves its first pier."

test "a notice by direction and time is refused if no boat sets out then" with scenarios {
  play(() => {
    (dispatcher, ann) = (set_up_lettered_line(), rider_with([to_school()]))
    before = ann.send(Server.notices.board())
    (at_b, toward_a): (Boats, Boats) =
      (setting_out("07:45", "07:55"), :matching(BoatFilter { direction: :inbound }))
    for effect in [delay_to(at_b, 5), :cancellation(at_b), :cancellation(toward_a)] {
      expect posted(dispatcher, effect) fails e and e.message == no_boat_then
    }

    expect ann.send(Server.notices.board()) == before
    posted(dispatcher, :cancellation(setting_out("07:40", "07:40")))
    expect times(ann) == "08:10 08:30"

    // A canceled boat still counts.
    expect posted(dispatcher, delay_to(setting_out("07:40", "07:40"), 5)) == 2
  })
}

test "a notice by time needs a boat on one of its own days" with scenarios {
  play(() => {
    dispatcher = set_up_lettered_line()
    add_boat(dispatcher, BoatDetails { departs: at("07:50"), days: [:monday] })
    effect: Effect = :cancellation(setting_out("07:45", "07:55"))
    expect posted(dispatcher, effect, Dates { first: march(2), last: march(7) }) fails e
      and e.message == no_boat_then
    last = each(some(march(8)), none)
    expect posted(dispatcher, effect, Dates { first: march(2), last }) == 1
  })
}

test "the form explains hours that match no boat, and keeps them" with scenarios, test_tabs {
  play(() => {
    tab = set_up_lettered_line().open_tab("/notices")
    for choice in [
      "Post a notice",
      "Canceled boats",
      "By direction and time",
      "Only those that set out in certain hours",
    ] {
      tab.click(choice)
    }

    tab.type("From", "07:45")
    tab.type("Until", "07:55")
    tab.click("Post")
    expect tab.texts(css(".form-error")) == [no_boat_then] and tab.count(css(".notice")) == 0
    tab.type("From", "07:40")
    tab.click("Post")
    expect tab.texts(css(".notice strong")) == ["Boats setting out 07:40–07:55 canceled"]
  })
}

// Four boats each run one way, once a week. March 1 is a Monday.
test "a notice about boats is accepted just if it touches one" (seed: u64) with scenarios {
  set_time_limit(2m)
  play(() => {
    dispatcher = set_up_piers()
    var rng = random.new(seed)
    clocks: [Str] = ["00:00", "07:00", "07:01", "23:59"]
    boats = clocks.map(it => BoatDetails {
      direction: Direction.all[rng.below(2)],
      departs: at(it),
      days: [Weekday.all[rng.below(7)]],
    })

    for boat in boats { add_boat(dispatcher, boat) }
    for _ in 0..20 {
      (first, length, way) = (1 + rng.below(7), rng.below(9), Direction.all.get(rng.below(3)))
      ends = [rng.below(4), rng.below(4)].sorted()
      (which, meant): (Boats, List<BoatDetails>) = match rng.below(4) {
        0 => (:numbered([ends[0] + 1]), [boats[ends[0]]])
        1 => (:matching(BoatFilter { direction: way }), boats)
        else => (
          :matching(BoatFilter {
            direction: way,
            hours: between(clocks[ends[0]], clocks[ends[1]]),
          }),
          boats[ends[0]..ends[1] + 1],
        )
      }

      touches_one = meant.any(
        boat => (which is :numbered(_) or way is none or way == boat.direction)
          and march(first)
            .through(march(first + length))
            .any(day => boat.days.has(Weekday.all[(day.day - 1) % 7]))
      )
      reply = dispatcher.post_call(Server.notices.post(NewNotice {
        effect: if rng.below(2) == 0 { :cancellation(which) } else { delay_to(which, 5) },
        dates: Dates {
          first: march(first),
          last: if length < 8 { march(first + length) } else { none },
        },
      }))

      expect reply.status() == if touches_one { 200 } else { 400 }
      if touches_one {
        dispatcher.send(Server.notices.withdraw(reply.body.to_int() else 0))
      }
    }
  })
}
