// A boat that's still running after midnight goes by the notices of the day that it set out.
import test_tabs { css }
import time { Date }
import server/scenarios { TestClient, becomes_true, wait }
import ../share/clock { at, march }
import ../share/journey { Journey }
import ../share/line { PierId }
import ../share/notice { Dates, canceled, delayed, on }
import ./boats { BoatDetails }
import ./fixtures {
  add_boat, causes, changed, figures, notices_in, open_tuesday, pier_a, posted, remove_pier,
  rider_with, set_up_lettered_line, set_up_line, times, to_school, to_work,
}
import ./main { play }
import ./notices

// Returns the dispatcher and the rider, at 00:01 on March 2. Each day's journey is on the Boat 5
// that left A at 23:55 the night before, which notice 1 has delayed by 30 minutes since March 1.
fn waiting_for_night_boat(last: Date?, from_pier: PierId? = none) -> (TestClient, TestClient) {
  dispatcher = set_up_lettered_line()
  ann = rider_with([Journey { ..to_school(), reaches: at("00:04") }])
  add_boat(dispatcher, BoatDetails { departs: at("23:55") })
  posted(dispatcher, delayed(5, 30, from_pier), Dates { first: march(1), last })
  wait(8h + 1m)
  expect times(ann) == "00:35 00:55"
  (dispatcher, ann)
}

test "a canceled night boat stays canceled once midnight has passed" with scenarios, test_tabs {
  play(() => {
    dispatcher = set_up_line()
    add_boat(dispatcher, BoatDetails { departs: at("23:59") })
    posted(dispatcher, canceled(5), on(1))
    wait(8h + 1m)
    tab = open_tuesday(rider_with([Journey { ..to_work(), reaches: at("00:02") }]))
    expect tab.texts(css(".figure")) == ["Boat 1", "07:04", "07:19"]
      and causes(tab) == ["Boat 5 canceled"]
  })
}

test "a night boat's delay can be withdrawn once midnight has passed" with scenarios, test_tabs {
  play(() => {
    (dispatcher, ann) = waiting_for_night_boat(last: march(1), from_pier: pier_a)
    (tab, desk) = (open_tuesday(ann), dispatcher.open_tab("/notices"))
    expect tab.texts(css(".figure")) == ["Boat 5", "00:35", "00:55"]
    desk.click("Ended or withdrawn")
    desk.click("Withdraw notice 1")
    desk.click(css("dialog button", text: "Withdraw"))
    expect becomes_true(5s, () => figures(tab) == "As usual | Boat 5 | 00:05 | 00:25")
  })
}

test "a night boat doesn't lose its delay to a pier's removal" with scenarios {
  play(() => {
    (dispatcher, _) = waiting_for_night_boat(last: march(1), from_pier: pier_a)
    expect remove_pier(dispatcher, pier_a) fails e
      and e.message == "Notice 1 names this pier. Withdraw it first."
    dispatcher.send(Server.notices.withdraw(1))
    remove_pier(dispatcher, pier_a)
  })
}

test "a night boat keeps the figure of the day that it set out, until the one withdrawal"
    with scenarios {
  play(() => {
    (dispatcher, ann) = waiting_for_night_boat(last: none)
    var number = changed(dispatcher, 1, 12)
    expect times(ann, day: 2) == "00:35 00:55" and times(ann, day: 3) == "00:17 00:37"
    number = changed(dispatcher, number, 3)
    expect times(ann, day: 2) == "00:35 00:55" and times(ann, day: 3) == "00:08 00:28"

    wait(24h)
    number = changed(dispatcher, number, 7)
    expect times(ann, day: 3) == "00:08 00:28" and times(ann, day: 4) == "00:12 00:32"
    dispatcher.send(Server.notices.withdraw(number))
    expect times(ann, day: 3) == "00:05 00:25" and times(ann, day: 4) == "00:05 00:25"
  })
}

test "a night boat's rider is shown the figure that it keeps" with scenarios, test_tabs {
  play(() => {
    (dispatcher, ann) = waiting_for_night_boat(last: none)
    changed(dispatcher, 1, 12)
    tab = ann.open_tab("/")
    expect tab.texts(css(".verdict")) == ["30 min later than usual"]
    expect notices_in(tab, ".journey")
      == "Boat 5 delayed 12 min | Notice 2 · From Tue, Mar 2, 2027 until further notice | "
        + "It was 30 min for boats that set out on Mon, Mar 1, 2027."
  })
}
