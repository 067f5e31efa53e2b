import test_tabs { BrowserTab, css }
import server/scenarios
import ../share/clock { at, work_week }
import ./account { signed_in }
import ./fixtures {
  add_boat, numbers_blamed, replay_for, rider_with, set_up_lettered_line, set_up_line, set_up_piers,
  times, to_school,
}
import ./main { play }
import ./piers

fn column(tab: BrowserTab, name: Str) -> List<Text> { tab.texts(css("td.{name}")) }

test "a dispatcher adds a run of boats, moves one, and removes two" with scenarios, test_tabs {
  play(() => {
    tab = set_up_piers().open_tab("/boats")
    tab.click("Add boats")
    tab.type("Direction", "To Pratunam")
    tab.type("Leaves the first pier at", "06:00")
    tab.click("Sun")
    tab.click("Repeat through the day")
    tab.type("Minutes apart", "20")
    tab.type("Until", "07:00")
    tab.click("Add")
    expect column(tab, "departs") == ["06:00", "06:20", "06:40", "07:00"]
    expect column(tab, "direction")[0] == "To Pratunam"
    expect column(tab, "days")[0] == "Mon, Tue, Wed, Thu, Fri, Sat"

    tab.click("Edit Boat 1")
    tab.type("Leaves the first pier at", "06:50")
    tab.click("Save")
    expect column(tab, "boat") == ["Boat 2", "Boat 3", "Boat 1", "Boat 4"]

    tab.click("Select Boat 2")
    tab.click("Select Boat 4")
    tab.click("Remove 2 boats")
    tab.click("Remove")
    expect column(tab, "departs") == ["06:40", "06:50"]
  })
}

test "a run that would double a boat, or ends before it begins, adds nothing" with scenarios {
  play(() => {
    dispatcher = set_up_line()
    before = dispatcher.send(Server.piers.whole_line())
    first = BoatDetails { departs: at("06:00") }
    doubling = Series { first, repeat: Repeat { interval: 30, until: at("08:00") } }
    expect dispatcher.send(Server.boats.add(doubling)) fails e
      and e.message == "Boat 1 already sets out that way at 07:00."
    backward = Series { first, repeat: Repeat { interval: 30, until: at("05:00") } }
    expect dispatcher.send(Server.boats.add(backward)) fails e
      and e.message == "The last boat can't set out before the first."
    expect dispatcher.send(Server.piers.whole_line()) == before

    add_boat(dispatcher, BoatDetails { departs: at("07:00"), days: [:sunday] })
  })
}

test "a boat can be moved to another's time, but only going the other way" with scenarios {
  play(() => {
    (dispatcher, ann) = (set_up_lettered_line(), rider_with([to_school()]))
    was = BoatDetails { departs: at("07:40") }
    doubling = Edit.of(was, BoatDetails { departs: at("07:20") })
    expect dispatcher.send(Server.boats.update(3, doubling)) fails e
      and e.message == "Boat 2 already sets out that way at 07:20."
    expect times(ann) == "07:50 08:10"

    turning = Edit.of(was, BoatDetails { direction: :inbound, departs: at("07:20") })
    _ = dispatcher.send(Server.boats.update(3, turning))
    expect replay_for(ann).trip?.sailing.boat == 4
    expect times(ann) == "08:10 08:30" and numbers_blamed(ann) == []
  })
}

test "a boat needs a line to run on" with scenarios {
  play(() => {
    expect add_boat(signed_in("admin"), BoatDetails { departs: at("06:00") }) fails e
      and e.message.starts_with("Add at least two piers")
  })
}

test "a boat isn't removed if it has changed since the dispatcher saw it" with scenarios {
  play(() => {
    dispatcher = set_up_line()
    details = BoatDetails { departs: at("07:00"), days: work_week }
    _ = dispatcher.send(Server.boats.update(1, Edit.of(details, BoatDetails {
      departs: at("06:00"),
    })))

    shown: List<NumberedBoat> = [NumberedBoat { number: 1, details }]
    expect dispatcher.send(Server.boats.remove(Seen.of(shown))) fails e
      and e.code == "changed_elsewhere"
  })
}
