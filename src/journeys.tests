import tasks
import test_tabs { BrowserTab, css }
import server/scenarios { TestClient, kill, start, wait }
import ../share/clock { ClockTime, at }
import ../share/notice { between, canceled, closed, delayed }
import ./account { joined }
import ./fixtures { asok, posted, rider_with, set_up_line, thong_lo, times, to_work }
import ./main { play }
import ./notices
import ./outlook

fn names(rider: TestClient) -> List<Text> {
  rider.send(Server.outlook.mine(none)).journeys.map(it => "{it.journey.name}")
}

fn named(name: Str) -> Journey { Journey { ..to_work(), name } }

test "withdrawing notices in any order restores the arrival, across a restart" with scenarios {
  play(() => {
    (dispatcher, ann) = (set_up_line(), rider_with([to_work()]))
    for (effect, trip) in [
      (closed(asok), "07:19 07:34"),
      (delayed(2, 7), "07:26 07:41"),
      (canceled(2), "07:34 07:49"),
      (delayed(3, 4), "07:38 07:53"),
      (closed(thong_lo, between("07:50", "08:00")), "no boat"),
    ] {
      posted(dispatcher, effect)
      expect times(ann) == trip
    }

    kill()
    start([])
    for (number, trip) in [
      (4, "07:34 07:49"), (3, "07:26 07:41"), (2, "07:19 07:34"), (5, "07:19 07:34"),
      (1, "07:19 07:34"),
    ] {
      dispatcher.send(Server.notices.withdraw(number))
      expect times(ann) == trip
    }
  })
}

test "nobody else can see, change or remove a rider's journey" with scenarios {
  play(() => {
    (admin, ann, bo) = (set_up_line(), rider_with([to_work()]), joined("bo"))
    renaming = Edit.of(to_work(), Journey { ..to_work(), name: "Mine now" })
    for other in [bo, admin] {
      expect names(other) == []
      expect other.send(Server.journeys.update(1, renaming)) fails e and e.kind is :not_found
      expect other.send(Server.journeys.remove(1, Seen.of(to_work()))) fails e
        and e.kind is :not_found
      other.send(Server.journeys.add(to_work()))
      _ = other.send(Server.journeys.update(1, renaming))
      expect names(other) == ["Mine now"] and names(ann) == ["To work"]
    }
  })
}

test "adding, editing or removing a journey leaves the rider's others alone" with scenarios {
  play(() => {
    (_, ann) = (set_up_line(), rider_with([named("A"), named("B"), named("C")]))
    ann.send(Server.journeys.remove(2, Seen.of(named("B"))))
    ann.send(Server.journeys.add(named("D")))
    _ = ann.send(Server.journeys.update(3, Edit.of(named("C"), named("E"))))
    expect names(ann) == ["A", "E", "D"]
  })
}

test "a device that's out of date can't overwrite or remove a journey" with scenarios {
  play(() => {
    (_, ann) = (set_up_line(), rider_with([to_work()]))
    _ = ann.send(Server.journeys.update(1, Edit.of(to_work(), Journey { ..to_work(), to: asok })))
    later = Edit.of(to_work(), Journey { ..to_work(), reaches: at("07:30") })
    expect ann.send(Server.journeys.update(1, later)) fails e and e.code == "changed_elsewhere"
    expect ann.send(Server.journeys.remove(1, Seen.of(to_work()))) fails e
      and e.code == "changed_elsewhere"
  })
}

test "a journey needs piers that exist, and a rider can save ten" with scenarios {
  play(() => {
    (_, ann) = (set_up_line(), joined("ann"))
    expect ann.send(Server.journeys.add(Journey { ..to_work(), to: 99 })) fails e
      and e.message == "That pier is no longer on the line."
    for _ in 0..10 { ann.send(Server.journeys.add(to_work())) }
    expect ann.send(Server.journeys.add(to_work())) fails e
      and e.message == "You can save up to 10 journeys. Remove one first."
  })
}

test "two devices that save at once can't go past ten journeys, or lose one" with scenarios {
  play(() => {
    already = each(8, 9)
    (_, ann) = (set_up_line(), rider_with(List.filled(already, to_work())))
    simulate(only: [], () => {
      replies = tasks.map_index(2, _ => ann.post_call(Server.journeys.add(to_work())))
      expect replies.count(reply => reply.status() == 200) == 10 - already
    })

    expect names(ann).size == 10
  })
}

// Its time to arrive by, and how much earlier its rider can come.
fn first_settings(rider: TestClient) -> (ClockTime?, Int) {
  journey = copy rider.send(Server.outlook.mine(none)).journeys[0].journey
  (journey.arrive_by, journey.can_come_earlier)
}

test "the server refuses bad settings that didn't come from the form" with scenarios {
  play(() => {
    (_, ann) = (set_up_line(), joined("ann"))
    for (extra, status) in [
      (`,"arrive_by":"07:45"`, 400),
      (`,"arrive_by":"07:44"`, 400),
      (`,"arrive_by":"07:45:30"`, 400),
      (`,"can_come_earlier":181`, 400),
      (`,"can_come_earlier":-1`, 400),
      (`,"can_come_earlier":1.5`, 400),
      ("", 200),
    ] {
      body = `{"journey":{"name":"To work","from":2,"to":4,"reaches":"07:45"` + extra + "}}"
      expect ann.post("/_calls/journeys/add", body).status() == status
    }

    expect names(ann).size == 1 and first_settings(ann) == (none, 60)
  })
}

// ## Through the page

// A field's name ends with its hint.
const arrive_by_field = "Must arrive by Optional"
const earlier_field = "Can come earlier by Minutes"

// Returns the messages that are then shown beside that field.
fn save_setting(tab: BrowserTab, label: Str, typed: Str) -> List<Text> {
  if not tab.is_visible("Save") { tab.click("Edit To work") }
  tab.type(label, typed)
  tab.click("Save")
  column = if label == arrive_by_field { 1 } else { 2 }
  tab.texts(css(".pair > :nth-child({column}) .field-error"))
}

test "a time to arrive by has to follow reaching the pier, and can be cleared"
    with scenarios, test_tabs {
  play(() => {
    (_, ann) = (set_up_line(), rider_with([Journey { ..to_work(), reaches: at("07:45") }]))
    (tab, too_soon) = (ann.open_tab("/"), "Enter a time later than when you reach the pier.")
    for typed in ["07:45", "07:44"] {
      expect save_setting(tab, arrive_by_field, typed) == [too_soon]
      expect first_settings(ann) == (none, 60)
    }

    expect save_setting(tab, arrive_by_field, "07:46") == []
    expect first_settings(ann) == (some(at("07:46")), 60)

    tab.click("Edit To work")
    tab.type("I reach the pier at", "07:46")
    tab.click("Save")
    expect tab.texts(css(".pair .field-error")) == [too_soon]

    expect save_setting(tab, arrive_by_field, "") == [] and first_settings(ann) == (none, 60)
  })
}

test "a rider can come 0 to 180 whole minutes earlier" with scenarios, test_tabs {
  play(() => {
    (_, ann) = (set_up_line(), rider_with([to_work()]))
    tab = ann.open_tab("/")
    for typed in ["181", "-1"] {
      expect save_setting(tab, earlier_field, typed) == ["Enter whole minutes, from 0 to 180."]
    }

    // The browser has its own words for these.
    for typed in ["1.5", ""] { expect save_setting(tab, earlier_field, typed).size == 1 }

    expect first_settings(ann) == (none, 60)
    for minutes in [180, 0] {
      expect save_setting(tab, earlier_field, "{minutes}") == []
      expect first_settings(ann) == (none, minutes)
    }
  })
}

test "a rider adds a journey once on a bad network, edits it and removes it"
    with scenarios, test_tabs {
  play(() => {
    (_, tab) = (set_up_line(), joined("ann").open_tab("/"))
    tab.click("Add a journey")
    expect tab.value(arrive_by_field) == "" and tab.value(earlier_field) == "60"
    tab.type("Name", "To work")
    tab.type("From", "Nana")
    tab.type("To", "Nana")
    tab.type("I reach the pier at", "07:10")
    tab.click("Save")
    expect tab.has_text(css("dialog"), "Choose two different piers.")

    tab.type("To", "Thong Lo")
    tab.set_network(:lost_reply(1))
    tab.click("Save")
    wait(45s)
    expect tab.texts(css(".route")) == ["Nana → Thong Lo · at the pier 07:10 · Mon–Fri"]

    tab.click("Edit To work")
    tab.type("To", "Asok")
    tab.click(css("dialog input[value=wednesday]"))
    tab.click("Save")
    expect tab.texts(css(".route")) == ["Nana → Asok · at the pier 07:10 · Mon, Tue, Thu, Fri"]

    tab.click("Remove To work")
    tab.click("Remove")
    expect tab.is_visible("Which trip do you usually make?")
  })
}

test "a rider who comes before there's a line is told to wait, and kept from the desk"
    with scenarios, test_tabs {
  play(() => {
    tab = joined("ann").open_tab("/")
    expect tab.is_visible("The line hasn't been entered yet")
      and not tab.is_visible("Add a journey")
    for address in ["/piers", "/boats"] {
      tab.visit(address)
      expect tab.is_visible("This page is for dispatchers.")
    }
  })
}
