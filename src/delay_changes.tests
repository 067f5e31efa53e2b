// Changing a delay's minutes. fixtures.tests has the lettered line.
import tasks
import test_tabs { BrowserTab, css }
import server/scenarios { TestClient, kill, start, wait }
import ../share/clock { at, march }
import ../share/notice { Dates, all_boats, canceled, closed, delay_to, delayed, on }
import ./fixtures {
  changed, notices_in, open_tuesday, pier_c, posted, rider_with, set_up_lettered_line, times,
  to_school,
}
import ./main { play }
import ./notices { NewNotice }
import ./outlook
import ./people { invited }

const already_changed = "Someone has already changed that delay's minutes. Look at the board again."
const already_withdrawn = "That notice has already been withdrawn."

test "each figure is the whole delay, and one withdrawal undoes them all" with scenarios {
  play(() => {
    (dispatcher, ann) = (set_up_lettered_line(), rider_with([to_school()]))
    before = ann.send(Server.outlook.mine(march(2)))
    number = changed(dispatcher, changed(dispatcher, posted(dispatcher, delayed(3, 5)), 12), 3)
    item = copy ann.send(Server.outlook.mine(march(2))).journeys[0]
    expect times(ann) == "07:53 08:13" and item.minutes_to_spare == 2 and item.advice is :not_needed

    latest = changed(dispatcher, number, 5)
    expect times(ann) == "07:55 08:15"
    dispatcher.send(Server.notices.withdraw(latest))
    expect times(ann) == "07:50 08:10" and ann.send(Server.outlook.mine(march(2))) == before
  })
}

test "a changed delay keeps its boats, its pier and its last day" with scenarios {
  (last, third_day) = each((some(march(2)), "07:50 08:10"), (none, "07:50 08:14"))
  play(() => {
    (dispatcher, ann) = (set_up_lettered_line(), rider_with([to_school()]))
    delay = delay_to(all_boats(), 10, from_pier: pier_c)
    posted(dispatcher, delay, Dates { first: march(1), last })
    changed(dispatcher, 1, 4)
    expect [1, 2, 3].map(day => times(ann, day)) == ["07:50 08:14", "07:50 08:14", third_day]
  })
}

test "other delays still add to a changed one, which begins no sooner" with scenarios {
  play(() => {
    (dispatcher, ann) = (set_up_lettered_line(), rider_with([to_school()]))
    for effect in [delayed(3, 5), delay_to(all_boats(), 2)] { posted(dispatcher, effect) }
    expect times(ann) == "07:57 08:17" and times(ann, day: 1) == "07:50 08:10"
    changed(dispatcher, 1, 1)
    expect times(ann) == "07:53 08:13" and times(ann, day: 1) == "07:50 08:10"
  })
}

// ## Refusals

test "only another figure from 1 to 180 whole minutes is accepted" with scenarios {
  play(() => {
    (dispatcher, ann) = (set_up_lettered_line(), rider_with([to_school()]))
    posted(dispatcher, delayed(3, 5))
    before = ann.send(Server.notices.board())
    for minutes in ["0", "181", "1.5", "-1", "5", "180"] {
      expect times(ann) == "07:55 08:15" and ann.send(Server.notices.board()) == before
      reply =
        dispatcher.post("/_calls/notices/change_minutes", `{"number":1,"minutes":` + minutes + "}")
      expect reply.status() == if minutes == "180" { 200 } else { 400 }
    }

    expect times(ann) == "08:10 08:30"
  })
}

test "only a dispatcher changes minutes, and only of a delay that hasn't ended" with scenarios {
  play(() => {
    (dispatcher, ann) = (set_up_lettered_line(), rider_with([to_school()]))
    for effect in [delayed(3, 5), closed(pier_c), canceled(1)] { posted(dispatcher, effect) }
    posted(dispatcher, delayed(3, 5), on(1))
    wait(8h)
    before = ann.send(Server.notices.board())
    expect changed(ann, 1, 12) fails e and e.kind is :forbidden
    for (number, message) in [
      (2, "Only a delay has minutes to change."),
      (3, "Only a delay has minutes to change."),
      (4, "That notice has already ended."),
      (5, "There's no such notice."),
    ] {
      expect changed(dispatcher, number, 12) fails e and e.message == message
    }

    expect ann.send(Server.notices.board()) == before
  })
}

test "a stale change or withdrawal is refused, even if the figure was changed back" with scenarios {
  play(() => {
    (dispatcher, ann) = (set_up_lettered_line(), rider_with([to_school()]))
    changed(dispatcher, changed(dispatcher, posted(dispatcher, delayed(3, 5)), 12), 5)
    expect changed(dispatcher, 1, 8) fails e and e.message == already_changed
    expect dispatcher.send(Server.notices.withdraw(1)) fails e and e.message == already_changed
    expect times(ann) == "07:55 08:15"
  })
}

// ## Races and crashes

test "of two dispatchers at once, one wins, and a rider sees just one figure" with scenarios {
  withdraws = each(false, true)
  play(() => {
    (dispatcher, ann) = (set_up_lettered_line(), rider_with([to_school()]))
    (dao, _) = invited("dao", :dispatcher)
    posted(dispatcher, delayed(3, 5))
    simulate(only: [], () => {
      answers = tasks.map_index(3, i => match i {
        0 => "{dispatcher.post_call(Server.notices.change_minutes(1, 12)).status()}"
        1 if withdraws => "{dao.post_call(Server.notices.withdraw(1)).status()}"
        1 => "{dao.post_call(Server.notices.change_minutes(1, 8)).status()}"
        else => times(ann)
      })

      expect answers[..2].sorted() == ["200", "400"]
      daos_result = if withdraws { "07:50 08:10" } else { "07:58 08:18" }
      settled = if answers[0] == "200" { "08:02 08:22" } else { daos_result }
      expect times(ann) == settled and (answers[2] == "07:55 08:15" or answers[2] == settled)
    })
  })
}

test "a change is made once and whole, even if the server crashes or its disk fails"
    with scenarios {
  play(() => {
    (dispatcher, ann) = (set_up_lettered_line(), rider_with([to_school()]))
    posted(dispatcher, delayed(3, 5))
    same_call = dispatcher.with_header("idempotency-key", "first-change")
    _ = simulate(() => same_call.post_call(Server.notices.change_minutes(1, 12)))
    expect times(ann) is "07:55 08:15" | "08:02 08:22"
    expect changed(same_call, 1, 12) == 2
    kill()
    start([])
    expect times(ann) == "08:02 08:22"
    expect changed(dispatcher, 1, 8) fails e and e.message == already_changed
  })
}

// ## Through the page

// A field's name ends with its hint.
const minutes_field = "Minutes late The whole delay, in place of the old figure"

fn open_form(dispatcher: TestClient) -> BrowserTab {
  desk = dispatcher.open_tab("/notices")
  desk.click("Change minutes of notice 1")
  desk
}

// Returns the messages that the form then shows.
fn save(desk: BrowserTab, typed: Str) -> List<Text> {
  desk.type(minutes_field, typed)
  desk.click("Save")
  desk.texts(css(".field-error, .form-error"))
}

fn trip_shown(tab: BrowserTab) -> Text {
  tab.texts(css(".day[aria-pressed=true] .forecast, .verdict, .punctuality, .figure")).join(" | ")
}

test "a rider's page, the board and the timetable follow a change" with scenarios, test_tabs {
  play(() => {
    (dispatcher, ann) = (set_up_lettered_line(), rider_with([to_school()]))
    new = NewNotice { effect: delayed(3, 5), dates: on(2), reason: "Engine trouble" }
    _ = dispatcher.send(Server.notices.post(new))
    (tab, desk) = (open_tuesday(ann), open_form(dispatcher))
    expect tab.texts(css(".figure")) == ["Boat 3", "07:55", "08:15"]
    expect notices_in(desk, "dialog")
      == "Boat 3 delayed 5 min | Engine trouble | Notice 1 · Tue, Mar 2, 2027"
    expect desk.value(minutes_field) == "5" and desk.count(css("dialog input")) == 1

    expect save(desk, "12") == []
    wait(5s)
    expect trip_shown(tab)
      == "Late | 12 min later than usual | 7 minutes late | Boat 3 | 08:02 | 08:22"
    expect tab.is_visible("Be at B at 07:30") and tab.is_visible("Board Boat 2 at B")
    notice = "Boat 3 delayed 12 min | Engine trouble | Notice 2 · Tue, Mar 2, 2027"
    expect notices_in(tab, ".journey") == notice and notices_in(desk, "#upcoming") == notice

    desk.click("Ended or withdrawn")
    expect desk.texts(css("#past strong, #past .badge, #past button"))
      == ["Boat 3 delayed 5 min", "Replaced"]
    desk.click("Change minutes of notice 2")
    expect desk.value(minutes_field) == "12"

    tab.visit("/timetable?day=2027-03-02")
    expect tab.texts(css("td.call"))[8..12] == ["07:52 +12", "08:02 +12", "08:12 +12", "08:22 +12"]
  })
}

test "a longer delay can make a rider early, though its reply is lost" with scenarios, test_tabs {
  play(() => {
    (dispatcher, ann) = (set_up_lettered_line(), rider_with([to_school()]))
    posted(dispatcher, delayed(2, 10))
    (tab, desk) = (open_tuesday(ann), open_form(dispatcher))
    expect tab.texts(css(".verdict")) == ["As usual"]
    desk.set_network(:lost_reply(1))
    expect save(desk, "15") == []
    wait(45s)
    expect desk.count(css("dialog")) == 0
    expect trip_shown(tab)
      == "Changed | 5 min earlier than usual | "
        + "On time, with 10 minutes to spare | Boat 2 | 07:45 | 08:05"
  })
}

test "the form explains a figure that's refused, and forgets it" with scenarios, test_tabs {
  play(() => {
    (dispatcher, ann) = (set_up_lettered_line(), rider_with([to_school()]))
    posted(dispatcher, delayed(3, 5), Dates { first: march(2), last: march(3) })
    posted(dispatcher, delayed(3, 8), on(3))
    desk = open_form(dispatcher)
    expect save(desk, "5") == ["This delay is already 5 min."]
    expect save(desk, "8")
      == ["Notice 2 already says that. If both are about one holdup, withdraw one."]

    // The browser has its own words for these.
    for typed in ["1.5", ""] { expect save(desk, typed).size == 1 }
    for typed in ["0", "181"] {
      expect save(desk, typed) == ["Enter a number of minutes from 1 to 180."]
    }

    desk.click("Cancel")
    desk.click("Change minutes of notice 1")
    expect times(ann) == "07:55 08:15" and desk.value(minutes_field) == "5"
  })
}

test "a figure that was typed for one delay doesn't turn up in another's form"
    with scenarios, test_tabs {
  play(() => {
    dispatcher = set_up_lettered_line()
    for effect in [delayed(3, 5), delayed(4, 5)] { posted(dispatcher, effect) }
    desk = open_form(dispatcher)
    desk.type(minutes_field, "99")
    desk.reload()
    desk.click("Change minutes of notice 2")
    expect desk.value(minutes_field) == "5"
  })
}

test "an open form is refused once someone else has changed or withdrawn its delay"
    with scenarios, test_tabs {
  (withdraws, pause) = (each(false, true), each(0s, 5s))
  play(() => {
    (dispatcher, ann) = (set_up_lettered_line(), rider_with([to_school()]))
    posted(dispatcher, delayed(3, 5))
    (first, second) = (open_form(dispatcher), open_form(invited("dao", :dispatcher).0))
    if withdraws { dispatcher.send(Server.notices.withdraw(1)) } else { _ = save(first, "12") }
    wait(pause)
    for _ in 0..2 {
      expect save(second, "8") == [if withdraws { already_withdrawn } else { already_changed }]
    }

    expect times(ann) == if withdraws { "07:50 08:10" } else { "08:02 08:22" }
  })
}

test "a dispatcher is told if a delay is changed while they confirm its withdrawal"
    with scenarios, test_tabs {
  play(() => {
    (dispatcher, ann) = (set_up_lettered_line(), rider_with([to_school()]))
    posted(dispatcher, delayed(3, 5))
    desk = invited("dao", :dispatcher).0.open_tab("/notices")
    desk.click("Withdraw notice 1")
    changed(dispatcher, 1, 12)
    wait(5s)
    expect desk.is_visible("This page changed before you could answer “Withdraw notice 1?”")
    expect desk.count(css("dialog")) == 0 and times(ann) == "08:02 08:22"
  })
}

test "only a dispatcher has the button, and only for a delay today or to come"
    with scenarios, test_tabs {
  play(() => {
    (dispatcher, ann) = (set_up_lettered_line(), rider_with([to_school()]))
    for day in 1..=4 { posted(dispatcher, delayed(3, 5), on(day)) }
    for effect in [closed(pier_c), canceled(1)] { posted(dispatcher, effect) }
    dispatcher.send(Server.notices.withdraw(4))
    wait(8h)  // Notice 1 has ended, though it can still be withdrawn.
    desk = invited("dao", :dispatcher).0.open_tab("/notices")
    desk.click("Ended or withdrawn")
    expect [1, 2, 3, 4, 5, 6].filter(it => desk.is_visible("Change minutes of notice {it}"))
      == [2, 3]
    expect ann.open_tab("/notices").count(css(".notice button")) == 0
  })
}

test "the buttons are side by side on a phone, and the form fits" with scenarios, test_tabs {
  play(() => {
    dispatcher = set_up_lettered_line()
    new = NewNotice {
      effect: delay_to(all_boats(), 180, pier_c),
      dates: on(1),
      reason: "W".repeat(200),
    }

    _ = dispatcher.send(Server.notices.post(new))
    desk = dispatcher.open_tab("/notices")
    desk.resize(320, 800)
    (change, withdraw) =
      (desk.bounding_box("Change minutes of notice 1"), desk.bounding_box("Withdraw notice 1"))
    expect change.y == withdraw.y and change.x >= 0 and withdraw.x + withdraw.width <= 320
    desk.click("Change minutes of notice 1")
    for part in ["dialog", "dialog .notice"] { expect not desk.overflows_horizontally(css(part)) }
  })
}
