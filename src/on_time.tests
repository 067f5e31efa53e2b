// These read back what a rider is told about being on time. fixtures.tests has the lettered line.
import test_tabs { BrowserTab, css }
import server/scenarios { TestClient, wait }
import ../share/clock { at }
import ../share/journey { Journey }
import ../share/notice { Effect, canceled, closed, delayed, on }
import ./account { joined }
import ./boats { BoatDetails, Series }
import ./fixtures { pier_c, pier_d, posted, set_up_lettered_line, to_school }
import ./footpaths
import ./journeys
import ./main { play }
import ./notices

// Returns the dispatcher, and the rider's page for tomorrow. The notices are numbered from 1.
fn tomorrow_for(saved: [Journey], effects: [Effect]) -> (TestClient, BrowserTab) {
  (dispatcher, ann) = (set_up_lettered_line(), joined("ann"))
  for journey in saved { ann.send(Server.journeys.add(journey)) }
  for effect in effects { posted(dispatcher, effect) }
  (dispatcher, ann.open_tab("/?day=2027-03-02"))
}

// The day's mark in the week, and then whether the trip is on time.
fn verdict(tab: BrowserTab) -> Text {
  tab.texts(css(".day[aria-pressed=true] .forecast, .punctuality")).join(" | ")
}

fn suggested(tab: BrowserTab) -> Text { tab.texts(css(".figure")).join(" | ") }

fn causes(tab: BrowserTab) -> List<Text> { tab.texts(css(".notice strong")) }

test "a trip is on time up to the very minute" with scenarios, test_tabs {
  play(() => {
    (dispatcher, tab) = tomorrow_for([to_school()], [])
    before = tab.screen()
    expect tab.texts(css(".route")) == ["B → D · at the pier 07:45 · arrive by 08:15 · Mon–Fri"]
    expect verdict(tab) == "As usual | On time, with 5 minutes to spare"
    expect suggested(tab) == "Boat 3 | 07:50 | 08:10"

    posted(dispatcher, delayed(3, 5))
    wait(5s)
    expect verdict(tab) == "Changed | On time, with no minutes to spare"
    expect suggested(tab) == "Boat 3 | 07:55 | 08:15"

    dispatcher.send(Server.notices.withdraw(1))
    posted(dispatcher, delayed(3, 6))
    wait(5s)
    expect verdict(tab) == "Late | 1 minute late" and suggested(tab) == "Boat 3 | 07:56 | 08:16"

    dispatcher.send(Server.notices.withdraw(2))
    wait(5s)
    expect tab.screen() == before
  })
}

test "the timetable alone can make a rider late" with scenarios, test_tabs {
  play(() => {
    (_, tab) = tomorrow_for([Journey { ..to_school(), arrive_by: at("08:05") }], [])
    expect verdict(tab) == "Late | 5 minutes late" and causes(tab) == []
    expect suggested(tab) == "Boat 3 | 07:50 | 08:10"
  })
}

test "the walk at the end can make a rider late" with scenarios, test_tabs {
  play(() => {
    (dispatcher, tab) = tomorrow_for([to_school()], [closed(pier_d)])
    dispatcher.send(Server.footpaths.set(pier_c, pier_d, 18))
    wait(5s)
    expect verdict(tab) == "Late | 3 minutes late" and suggested(tab) == "Boat 3 | 07:50 | 08:18"
  })
}

test "an arrival after midnight is late for a time before it" with scenarios, test_tabs {
  play(() => {
    at_night = Journey { ..to_school(), reaches: at("23:30"), arrive_by: at("23:59") }
    (dispatcher, tab) = tomorrow_for([at_night], [])
    _ = dispatcher.send(Server.boats.add(Series { first: BoatDetails { departs: at("23:40") } }))
    wait(5s)
    expect verdict(tab) == "Late | 11 minutes late" and suggested(tab) == "Boat 5 | 23:50 | 00:10"
  })
}

test "a late day is worse than a changed one, and better than one with no boat"
    with scenarios, test_tabs {
  play(() => {
    // This one is on Boat 1, and with no time to arrive by, it never makes a day late.
    to_market = Journey { name: "To market", from: pier_c, to: pier_d, reaches: at("07:15") }
    (dispatcher, tab) = tomorrow_for([to_market, to_school()], [delayed(1, 9)])
    for effect in [delayed(1, 9), canceled(3)] { posted(dispatcher, effect, on(3)) }
    for effect in [closed(pier_c), canceled(3)] { posted(dispatcher, effect, on(4)) }
    wait(5s)
    expect tab.texts(css(".forecast"))
      == ["As usual", "Changed", "Late", "No boat", "As usual", "Day off", "Day off"]
    expect verdict(tab) == "Changed | On time, with 5 minutes to spare"
  })
}
