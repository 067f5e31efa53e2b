// These read back what a rider is told about being on time. fixtures.tests has the lettered line.
import test_tabs { BrowserTab, css }
import server/scenarios { wait }
import ../share/clock { at, march, work_week }
import ../share/journey { Journey }
import ../share/notice {
  Dates, Effect, all_boats, between, canceled, closed, delay_to, delayed, on,
}
import ./boats { BoatDetails }
import ./fixtures {
  add_boat, causes, open_tuesday, pier_b, pier_c, pier_d, posted, remove_pier, rider_with,
  set_up_lettered_line, to_school,
}
import ./footpaths
import ./main { play }
import ./notices
import ./outlook

// The day's mark in the week, and then whether the trip is on time.
fn verdict(tab: BrowserTab) -> Text {
  tab.texts(css(".day[aria-pressed=true] .forecast, .punctuality")).join(" | ")
}

fn suggested(tab: BrowserTab) -> Text { tab.texts(css(".figure")).join(" | ") }

fn advice(tab: BrowserTab) -> Text {
  tab.texts(css(".offer h3, .offer p, .offer li > *, .no-help")).join(" | ")
}

const wont_help = "Coming earlier won't help, within the time that you have."

const take_boat_2 = "Come 15 minutes earlier | Be at B at 07:30 | "
  + "07:30 | Board Boat 2 at B | 07:50 | Get off at D | Arrive at 07:50, on time"

test "a trip is on time up to the very minute" with scenarios, test_tabs {
  play(() => {
    (dispatcher, tab) = (set_up_lettered_line(), open_tuesday(rider_with([to_school()])))
    before = tab.screen()
    expect tab.is_visible("Must arrive by 08:15")
    expect verdict(tab) == "As usual | On time, with 5 minutes to spare"
    expect suggested(tab) == "Boat 3 | 07:50 | 08:10" and advice(tab) == ""

    posted(dispatcher, delayed(3, 5))
    wait(5s)
    expect verdict(tab) == "Changed | On time, with no minutes to spare"
    expect suggested(tab) == "Boat 3 | 07:55 | 08:15" and advice(tab) == ""

    dispatcher.send(Server.notices.withdraw(1))
    posted(dispatcher, delayed(3, 6))
    wait(5s)
    expect verdict(tab) == "Late | 1 minute late" and suggested(tab) == "Boat 3 | 07:56 | 08:16"
    expect advice(tab) == take_boat_2 and tab.is_visible("If you come at your usual time, 07:45")

    dispatcher.send(Server.notices.withdraw(2))
    wait(5s)
    expect tab.screen() == before
  })
}

test "the timetable alone can make a rider late" with scenarios, test_tabs {
  play(() => {
    journey = Journey { ..to_school(), arrive_by: at("08:05") }
    (_, tab) = (set_up_lettered_line(), open_tuesday(rider_with([journey])))
    expect verdict(tab) == "Late | 5 minutes late" and causes(tab) == []
    expect suggested(tab) == "Boat 3 | 07:50 | 08:10" and advice(tab) == take_boat_2
  })
}

test "the walk at the end can make a rider late" with scenarios, test_tabs {
  play(() => {
    dispatcher = set_up_lettered_line()
    posted(dispatcher, closed(pier_d))
    tab = open_tuesday(rider_with([to_school()]))
    dispatcher.send(Server.footpaths.set(pier_c, pier_d, 18))
    wait(5s)
    expect verdict(tab) == "Late | 3 minutes late" and suggested(tab) == "Boat 3 | 07:50 | 08:18"
    expect advice(tab)
      == "Come 15 minutes earlier | Be at B at 07:30 | 07:30 | Board Boat 2 at B | "
        + "07:40 | Get off at C | 07:58 | Reach D after 18 min on foot | Arrive at 07:58, on time"
  })
}

test "an arrival after midnight is late for a time before it" with scenarios, test_tabs {
  play(() => {
    at_night = Journey { ..to_school(), reaches: at("23:30"), arrive_by: at("23:59") }
    (dispatcher, tab) = (set_up_lettered_line(), open_tuesday(rider_with([at_night])))
    add_boat(dispatcher, BoatDetails { departs: at("23:40") })
    wait(5s)
    expect verdict(tab) == "Late | 11 minutes late" and suggested(tab) == "Boat 5 | 23:50 | 00:10"
  })
}

test "a late day is worse than a changed one, and better than one with no boat"
    with scenarios, test_tabs {
  play(() => {
    // This one is on Boat 1, and with no time to arrive by, it never makes a day late.
    to_market = Journey { name: "To market", from: pier_c, to: pier_d, reaches: at("07:15") }
    dispatcher = set_up_lettered_line()
    posted(dispatcher, delayed(1, 9))
    tab = open_tuesday(rider_with([to_market, Journey { ..to_school(), days: work_week }]))
    for effect in [delayed(1, 9), canceled(3)] { posted(dispatcher, effect, on(3)) }
    for effect in [closed(pier_c), canceled(3)] { posted(dispatcher, effect, on(4)) }
    wait(5s)
    expect tab.texts(css(".forecast"))
      == ["As usual", "Changed", "Late", "No boat", "As usual", "Day off", "Day off"]
    expect verdict(tab) == "Changed | On time, with 5 minutes to spare"
  })
}

test "many minutes to spare still fit on a phone" with scenarios, test_tabs {
  play(() => {
    journey = Journey { ..to_school(), arrive_by: at("23:00") }
    (_, tab) = (set_up_lettered_line(), open_tuesday(rider_with([journey])))
    tab.resize(360, 800)
    expect not tab.overflows_horizontally(css(".journey > header"))
  })
}

test "a journey's badge says that it compares with the usual trip, and fits on a phone"
    with scenarios, test_tabs {
  play(() => {
    dispatcher = set_up_lettered_line()
    for effect in [delayed(3, 180), canceled(4)] { posted(dispatcher, effect) }
    tab = open_tuesday(rider_with([to_school()]))
    tab.resize(320, 800)
    expect tab.texts(css(".journey .badge")) == ["180 min later than usual", "175 minutes late"]
    for part in [".journey > header", ".verdict"] {
      expect not tab.overflows_horizontally(css(part))
    }
  })
}

// ## Earlier starts

test "a stranded rider is only told to plan another way if no start is offered"
    with scenarios, test_tabs {
  (can_come_earlier, is_offered) = each((60, true), (15, true), (14, false), (0, false))
  play(() => {
    journey = Journey { ..to_school(), arrive_by: none, can_come_earlier }
    dispatcher = set_up_lettered_line()
    for effect in [canceled(3), canceled(4)] { posted(dispatcher, effect) }
    tab = open_tuesday(rider_with([journey]))
    expect verdict(tab) == "No boat" and suggested(tab) == ""
    expect advice(tab) == if is_offered { take_boat_2 } else { wont_help }
    ending = if is_offered { "" } else { ", so plan another way" }
    expect tab.texts(css(".alert")) == [
      "No boat can make this journey from 07:45 on{ending}. You'd usually arrive at 08:10 on Boat 3.",
    ]
  })
}

test "an offer allows for the walk from a closed pier, and ignores one that it passes"
    with scenarios, test_tabs {
  effects: List<Effect> = each([closed(pier_b)], [closed(pier_b), closed(pier_c)])
  play(() => {
    dispatcher = set_up_lettered_line()
    for effect in effects { posted(dispatcher, effect) }
    tab = open_tuesday(rider_with([to_school()]))
    expect verdict(tab) == "Late | 15 minutes late" and suggested(tab) == "Boat 4 | 08:00 | 08:30"
    expect causes(tab) == ["B closed all day"]
    expect advice(tab)
      == "Come 17 minutes earlier | Be at B at 07:28 | 07:28 | Walk 12 min from B to A | "
        + "07:40 | Board Boat 3 at A | 08:10 | Get off at D | Arrive at 08:10, on time"
  })
}

test "an offer heeds a notice that isn't blamed" with scenarios, test_tabs {
  play(() => {
    dispatcher = set_up_lettered_line()
    for effect in [canceled(3), closed(pier_b, between("07:00", "07:30"))] {
      posted(dispatcher, effect)
    }

    tab = open_tuesday(rider_with([to_school()]))
    expect suggested(tab) == "Boat 4 | 08:10 | 08:30" and causes(tab) == ["Boat 3 canceled"]
    expect advice(tab)
      == "Come 37 minutes earlier | Be at B at 07:08 | 07:08 | Walk 12 min from B to A | "
        + "07:20 | Board Boat 2 at A | 07:50 | Get off at D | Arrive at 07:50, on time"
  })
}

test "an offer says how late it still is, until a withdrawal brings a better one"
    with scenarios, test_tabs {
  (arrive_by, how_late) =
    each((some(at("08:15")), "5 minutes late"), (none, "10 minutes later than usual"))
  play(() => {
    dispatcher = set_up_lettered_line()
    posted(dispatcher, canceled(1))
    posted(dispatcher, delay_to(all_boats(), 30, from_pier: pier_c))
    tab = open_tuesday(rider_with([Journey { ..to_school(), arrive_by }]))
    expect verdict(tab) == if arrive_by is none { "Changed" } else { "Late | 25 minutes late" }
    expect suggested(tab) == "Boat 3 | 07:50 | 08:40"
    expect advice(tab)
      == "Come 15 minutes earlier | Be at B at 07:30 | "
        + "07:30 | Board Boat 2 at B | 08:20 | Get off at D | Arrive at 08:20, still {how_late}"

    dispatcher.send(Server.notices.withdraw(1))
    wait(5s)
    expect advice(tab)
      == "Come 35 minutes earlier | Be at B at 07:10 | "
        + "07:10 | Board Boat 1 at B | 08:00 | Get off at D | Arrive at 08:00, on time"
  })
}

test "an open page stops offering a start once its minute is over" with scenarios, test_tabs {
  play(() => {
    (dispatcher, ann) = (set_up_lettered_line(), rider_with([to_school()]))
    posted(dispatcher, delayed(3, 6), Dates { first: march(2), last: march(3) })
    half_past_seven = march(2).at(at("00:30"))  // That's in UTC.
    wait(half_past_seven - Clock.now())
    tab = ann.open_tab("/")
    expect advice(tab) == take_boat_2

    // An open page can lag by two seconds, so this asks the server as well.
    wait(half_past_seven + 59s - Clock.now())
    expect ann.send(Server.outlook.mine(none)).journeys[0].advice is :come_earlier(_)
    expect advice(tab) == take_boat_2
    wait(1s)
    expect ann.send(Server.outlook.mine(none)).journeys[0].advice is :wont_help
    wait(2s)
    expect advice(tab) == wont_help

    tab.click(css(".day strong", text: "3"))
    expect advice(tab) == take_boat_2
  })
}

test "a rider who comes after the last boat is offered that one" with scenarios, test_tabs {
  play(() => {
    journey = Journey { ..to_school(), reaches: at("08:30"), arrive_by: none }
    (_, tab) = (set_up_lettered_line(), open_tuesday(rider_with([journey])))
    expect verdict(tab) == "No boat"
    expect advice(tab)
      == "Come 20 minutes earlier | Be at B at 08:10 | "
        + "08:10 | Board Boat 4 at B | 08:30 | Get off at D | Arrive at 08:30"
  })
}

test "there's no offer for a day off, or once a pier is removed" with scenarios, test_tabs {
  play(() => {
    journey = Journey { ..to_school(), days: work_week, arrive_by: at("08:05") }
    (dispatcher, ann) = (set_up_lettered_line(), rider_with([journey]))
    expect ann.send(Server.outlook.mine(march(5))).journeys[0].advice is :come_earlier(_)
    expect ann.send(Server.outlook.mine(march(6))).journeys[0].advice is :not_needed
    remove_pier(dispatcher, pier_b)
    expect ann.send(Server.outlook.mine(march(5))).journeys[0].advice is :not_needed
  })
}

test "on a phone, an offer comes before the usual trip and the notices" with scenarios, test_tabs {
  play(() => {
    dispatcher = set_up_lettered_line()
    posted(dispatcher, closed(pier_b))
    tab = open_tuesday(rider_with([to_school()]))
    tab.resize(360, 800)
    tops = [".offer", ".usual-time", ".figures", ".notice"].map(it => tab.bounding_box(css(it)).y)
    expect tops[0] < tops[1] < tops[2] < tops[3]
    for part in [".journey", ".offer"] { expect not tab.overflows_horizontally(css(part)) }
  })
}
