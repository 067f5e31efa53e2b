import test_tabs { BrowserTab, css }
import server/scenarios
import ../share/clock { at, march }
import ../share/notice { between, canceled, closed, delayed }
import ./account { joined }
import ./boats { BoatDetails }
import ./fixtures { add_boat, asok, nana, posted, set_up_line }
import ./main { play }

fn rows(tab: BrowserTab) -> List<Text> {
  var lines = List<Text>()
  for cells in tab.texts(css("td.boat, td.call")).chunks(5) { lines.push(cells.join(" | ")) }
  lines
}

test "the timetable shows each call as the notices leave it" with scenarios, test_tabs {
  play(() => {
    dispatcher = set_up_line()
    for effect in [
      canceled(1),
      delayed(2, 5, from_pier: asok),
      closed(nana, between("07:30", "08:00")),
    ] {
      posted(dispatcher, effect)
    }

    tab = joined("ann").open_tab("/timetable?day=2027-03-02")
    expect tab.texts(css("th")) == ["Boat", "Pratunam", "Nana", "Asok", "Thong Lo"]
    expect rows(tab) == [
      "Boat 1 Canceled | 07:00 | 07:04 | 07:10 | 07:19",
      "Boat 2 | 07:15 | 07:19 | 07:30 +5 | 07:39 +5",
      "Boat 3 | 07:30 | Closed | 07:40 | 07:49",
    ]
    expect tab.texts(css("td del")) == ["07:00", "07:04", "07:10", "07:19"]

    tab.click("To Pratunam")
    expect tab.texts(css("th")) == ["Boat", "Thong Lo", "Asok", "Nana", "Pratunam"]
    expect rows(tab) == ["Boat 4 | 17:30 | 17:39 | 17:45 | 17:49"]
    tab.click(css(".day strong", text: "6"))
    expect tab.is_visible("No boats run this way on this day.")
  })
}

test "boats are in the order that they set out, and a late one can meet a closure" with scenarios {
  play(() => {
    dispatcher = set_up_line()
    add_boat(dispatcher, BoatDetails { departs: at("06:00") })
    posted(dispatcher, delayed(5, 10))
    posted(dispatcher, closed(nana, between("06:10", "06:20")))
    shown = dispatcher.send(Server.timetable.for_day(march(2), :outbound))
    expect shown.boats.map(it => it.boat) == [5, 1, 2, 3]
    expect shown.boats[0].calls.map(it => it.is_closed) == [false, true, false, false]
  })
}
