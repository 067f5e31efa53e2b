// These read back what a rider is shown. fixtures.tests has the timetable.
import test_tabs { css }
import server/scenarios { becomes_true, wait }
import ../share/clock { at }
import ../share/notice { canceled, closed, delayed, on }
import ./fixtures {
  asok, causes, figures, nana, open_tuesday, posted, pratunam, remove_pier, rider_with, set_up_line,
  thong_lo, to_work,
}
import ./footpaths
import ./main { play }
import ./notices

const as_usual = "As usual | Boat 2 | 07:19 | 07:34"

test "an open page shows only the notices that change the trip, until they're withdrawn"
    with scenarios, test_tabs {
  play(() => {
    (dispatcher, tab) = (set_up_line(), open_tuesday(rider_with([to_work()])))
    posted(dispatcher, closed(asok))
    posted(dispatcher, canceled(1))
    posted(dispatcher, canceled(2), on(3))
    expect becomes_true(5s, () => tab.has_text(css(".journey"), "Tested against 2 notices"))
    expect figures(tab) == as_usual and causes(tab) == []

    numbers = [posted(dispatcher, canceled(2)), posted(dispatcher, delayed(3, 4, from_pier: asok))]
    wait(5s)
    expect figures(tab)
      == "19 min later than usual | "
        + "Boat 3 | usually Boat 2 | 07:34 | usually 07:19 | 07:53 | usually 07:34"
    expect causes(tab) == ["Boat 2 canceled", "Boat 3 delayed 4 min from Asok onward"]

    for number in numbers { dispatcher.send(Server.notices.withdraw(number)) }
    expect becomes_true(5s, () => figures(tab) == as_usual and causes(tab) == [])
  })
}

test "a rider whose piers are closed is shown each step of the way round"
    with scenarios, test_tabs {
  play(() => {
    dispatcher = set_up_line()
    dispatcher.send(Server.footpaths.set(pratunam, nana, 9))
    dispatcher.send(Server.footpaths.set(asok, thong_lo, 20))
    for pier in [nana, thong_lo] { posted(dispatcher, closed(pier)) }
    tab = open_tuesday(rider_with([to_work()]))
    expect figures(tab)
      == "26 min later than usual | "
        + "Boat 3 | usually Boat 2 | 07:30 | usually 07:19 | 08:00 | usually 07:34"
    expect tab.texts(css(".figures dt")) == ["Take", "Board at Pratunam", "Arrive"]
    expect tab.texts(css(".offer .steps b")) == ["06:51", "07:00", "07:10", "07:30"]
    expect tab.texts(css(".columns .steps b")) == ["07:10", "07:30", "07:40", "08:00"]
    expect tab.texts(css(".columns .steps span")) == [
      "Walk 9 min from Nana to Pratunam",
      "Board Boat 3 at Pratunam",
      "Get off at Asok",
      "Reach Thong Lo after 20 min on foot",
    ]
  })
}

test "each day of the week is marked by the worst of its journeys" with scenarios, test_tabs {
  play(() => {
    dispatcher = set_up_line()
    posted(dispatcher, closed(asok), on(2))
    posted(dispatcher, delayed(1, 8), on(3))
    posted(dispatcher, canceled(4), on(4))
    posted(dispatcher, delayed(2, 1), on(9))
    home = Journey { name: "Home", from: thong_lo, to: nana, reaches: at("17:20") }
    tab = open_tuesday(rider_with([home, to_work()]))
    expect tab.texts(css(".forecast"))
      == ["As usual", "As usual", "Changed", "No boat", "As usual", "Day off", "Day off"]
    expect tab.texts(css(".journey h2")) == ["To work", "Home"]

    tab.click(css(".day strong", text: "3"))
    expect tab.texts(css(".verdict")) == ["7 min earlier than usual", "As usual"]
    tab.click(css(".day strong", text: "4"))
    expect tab.texts(css(".verdict")) == ["As usual", "No boat"]
      and causes(tab) == ["Boat 4 canceled"]
    expect tab.has_text(css(".alert"), "usually arrive at 17:45 on Boat 4")
    tab.click(css(".day strong", text: "6"))
    expect tab.texts(css(".verdict")) == ["Day off", "Day off"]

    tab.click("Next week")
    expect tab.texts(css(".day strong")).join(" ") == "8 9 10 11 12 13 14"
    expect tab.texts(css(".forecast"))[..3] == ["As usual", "Changed", "As usual"]
  })
}

test "a link to a day that has passed shows today, and says when the boat has left"
    with scenarios, test_tabs {
  play(() => {
    (_, ann) = (set_up_line(), rider_with([to_work()]))
    wait(15h + 18m)  // It's now 07:18 on Tuesday in Bangkok.
    tab = ann.open_tab("/?day=2027-03-01")
    expect tab.is_visible("Tue, Mar 2, 2027, Bangkok time")
      and not tab.is_visible("This boat has left")
    wait(1m)  // The boat is at the pier. An open page can lag, so this asks the server.
    expect not ann.send(Server.outlook.mine(none)).journeys[0].has_left
    wait(90s)
    expect tab.is_visible("This boat has left")
    tab.visit("/?day=9999-12-31")
    expect figures(tab) == as_usual
  })
}

test "a rider is told if the timetable has no boat, or their pier has gone"
    with scenarios, test_tabs {
  play(() => {
    (dispatcher, tab) =
      (set_up_line(), open_tuesday(rider_with([Journey { ..to_work(), reaches: at("09:00") }])))
    expect tab.is_visible("The timetable has no boat for this journey from 09:00 on that day.")
    remove_pier(dispatcher, nana)
    expect becomes_true(5s, () => tab.has_text(css(".journey"), "is no longer on the line"))
    wait(1s)
    tab.click("Edit To work")
    tab.type("From", "Asok")
    tab.type("I reach the pier at", "07:10")
    tab.click("Save")
    expect figures(tab) == "As usual | Boat 1 | 07:10 | 07:19"
  })
}

test "a late boat can stand in for a canceled one, or come after the last"
    with scenarios, test_tabs {
  play(() => {
    dispatcher = set_up_line()
    for effect in [canceled(2), delayed(1, 15), delayed(3, 30)] { posted(dispatcher, effect) }
    lie_in = Journey { ..to_work(), name: "Lie-in", reaches: at("08:00") }
    tab = open_tuesday(rider_with([to_work(), lie_in]))
    expect tab.texts(css(".verdict")) == ["Changed, same arrival", "A late boat will get you there"]
    expect tab.texts(css(".figure")) == ["Boat 1", "07:19", "07:34", "Boat 3", "08:04", "08:19"]
    expect causes(tab) == ["Boat 2 canceled", "Boat 1 delayed 15 min", "Boat 3 delayed 30 min"]
  })
}
