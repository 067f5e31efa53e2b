import tasks
import test_tabs { css }
import server/scenarios { becomes_true, kill, start, wait }
import ../share/clock { at, march }
import ../share/notice { between, canceled, closed, delayed, on }
import ./account { joined }
import ./fixtures { asok, nana, numbers_on_board, posted, set_up_line }
import ./main { play }

test "a notice begins and ends at midnight in Bangkok" with scenarios {
  play(() => {
    (dispatcher, ann) = (set_up_line(), joined("ann"))
    posted(dispatcher, closed(asok), on(1))
    posted(dispatcher, closed(asok), on(3))
    posted(dispatcher, closed(nana), Dates { first: march(2), last: none })
    wait(7h + 58m)
    expect numbers_on_board(ann) == "1 / 3 2 / "
    wait(2m)
    expect numbers_on_board(ann) == "3 / 2 / 1"
    expect dispatcher.send(Server.notices.withdraw(1)) fails e
      and e.message == "That notice has already ended."
    expect posted(dispatcher, canceled(1), on(1)) fails e
      and e.message == "A notice can't begin on a day that has passed."
  })
}

test "a rider can't post or withdraw, and a notice is only withdrawn once" with scenarios {
  play(() => {
    (dispatcher, ann) = (set_up_line(), joined("ann"))
    withdrawing = Server.notices.withdraw(posted(dispatcher, closed(asok)))
    expect posted(ann, closed(nana)) fails e and e.kind is :forbidden
    expect ann.send(withdrawing) fails e and e.kind is :forbidden
    dispatcher.send(withdrawing)
    expect numbers_on_board(ann) == " /  / 1"
    expect dispatcher.send(withdrawing) fails e
      and e.message == "That notice has already been withdrawn."
  })
}

test "a notice is posted once, even if the server crashes or its disk fails" with scenarios {
  play(() => {
    dispatcher = set_up_line()
    same_call = dispatcher.with_header("idempotency-key", "first-notice")
    posting = Server.notices.post(NewNotice { effect: delayed(1, 10), dates: on(2) })
    _ = simulate(() => same_call.post_call(posting))
    expect same_call.send(posting) == 1
    kill()
    start([])
    expect numbers_on_board(dispatcher) == " / 1 / "
  })
}

test "the board keeps every notice in play, but only the newest spent ones" with scenarios {
  play(() => {
    dispatcher = set_up_line()
    posted(dispatcher, closed(asok), on(1))
    for _ in 0..22 {
      dispatcher.send(Server.notices.withdraw(posted(dispatcher, canceled(1))))
    }

    posted(dispatcher, closed(nana), on(1))
    expect numbers_on_board(dispatcher)
      == "24 1 /  / 23 22 21 20 19 18 17 16 15 14 13 12 11 10 9 8 7 6 5 4"
  })
}

test "a notice about boats stays on the board for a day after its last, however old it is"
    with scenarios {
  play(() => {
    dispatcher = set_up_line()
    posted(dispatcher, canceled(1), on(1))
    for _ in 0..20 {
      dispatcher.send(Server.notices.withdraw(posted(dispatcher, canceled(2))))
    }

    newer = "21 20 19 18 17 16 15 14 13 12 11 10 9 8 7 6 5 4 3 2"
    wait(8h)
    expect numbers_on_board(dispatcher) == " /  / 1 {newer}"
    wait(24h)
    expect numbers_on_board(dispatcher) == " /  / {newer}"
    expect dispatcher.send(Server.notices.withdraw(1)) fails e
      and e.message == "That notice has already ended."
  })
}

// ## Through the page

test "a rider's board follows what's posted and withdrawn" with scenarios, test_tabs {
  play(() => {
    (dispatcher, ann) = (set_up_line(), joined("ann").open_tab("/notices"))
    expect ann.is_visible("There are no notices for today.")
    posted(dispatcher, closed(asok, between("07:00", "09:30")), Dates {
      first: march(1),
      last: march(3),
    })

    posted(dispatcher, closed(nana), Dates { first: march(2), last: none })
    posted(dispatcher, delayed(1, 5, from_pier: nana), on(1))
    expect becomes_true(5s, () => ann.count(css(".notice")) == 3)
    expect ann.texts(css("#current strong"))
      == ["Boat 1 delayed 5 min from Nana onward", "Asok closed 07:00–09:30"]
    expect ann.texts(css("#upcoming strong")) == ["Nana closed all day"]
    expect ann.texts(css(".notice small")) == [
      "Notice 3 · Mon, Mar 1, 2027",
      "Notice 1 · Mon, Mar 1, 2027 to Wed, Mar 3, 2027",
      "Notice 2 · From Tue, Mar 2, 2027 until further notice",
    ]
    expect ann.texts(css(".piers .closed span")) == ["Asok", "Closed 07:00–09:30"]
    expect not ann.is_visible("Withdraw notice 1") and not ann.is_visible("Post a notice")

    desk = dispatcher.open_tab("/notices")
    desk.click("Withdraw notice 1")
    desk.click(css("dialog button", text: "Withdraw"))
    expect becomes_true(5s, () => ann.count(css(".piers .closed")) == 0)
    wait(1s)
    ann.click("Ended or withdrawn")
    expect ann.texts(css("#past strong, #past .badge")) == ["Asok closed 07:00–09:30", "Withdrawn"]
  })
}

test "a dispatcher posts each kind of notice" with scenarios, test_tabs {
  play(() => {
    tab = set_up_line().open_tab("/notices")
    tab.click("Post a notice")
    tab.click("Closed pier")
    tab.type("Pier", "Asok")
    tab.type("Last day", "")
    tab.type("Reason", "Pontoon repairs")
    tab.click("Post")

    tab.click("Post a notice")
    tab.click("Canceled boats")
    tab.click("Pick them")
    for (search, option) in [
      ("17:30", "Boat 4, 17:30 to Pratunam"),
      ("Boat 2", "Boat 2, 07:15 to Thong Lo"),
    ] {
      tab.type(css(".multi-select input"), search)
      tab.click(option)
    }

    tab.type("First day", "2027-03-03")
    tab.click("Post")

    tab.click("Post a notice")
    tab.click("Delay")
    tab.click("By direction and time")
    tab.type("Direction", "To Thong Lo")
    tab.click("Only those that set out in certain hours")
    tab.type("From", "07:00")
    tab.type("Until", "07:20")
    tab.type("Minutes late", "12")
    tab.type("Late from", "Nana")
    tab.click("Post")

    expect tab.texts(css(".notice strong, .notice p, .notice small")) == [
      "Boats to Thong Lo setting out 07:00–07:20 delayed 12 min from Nana onward",
      "Notice 3 · Mon, Mar 1, 2027",
      "Asok closed all day",
      "Pontoon repairs",
      "Notice 1 · From Mon, Mar 1, 2027 until further notice",
      "Boats 2 and 4 canceled",
      "Notice 2 · Wed, Mar 3, 2027",
    ]
  })
}

test "a mistake in a notice is explained, and a lost reply doesn't post it twice"
    with scenarios, test_tabs {
  play(() => {
    dispatcher = set_up_line()
    tab = dispatcher.open_tab("/notices")
    tab.click("Post a notice")
    tab.click("Canceled boats")
    tab.click("Pick them")
    tab.click("Post")
    expect tab.has_text(css("dialog"), "Choose at least one boat.")

    tab.click("Closed pier")
    tab.type("Pier", "Asok")
    tab.click("Only for part of each day")
    tab.type("From", "09:00")
    tab.type("Until", "08:00")
    tab.click("Post")
    expect tab.has_text(css("dialog"), "The hours can't end before they begin.")

    tab.type("Until", "10:00")
    tab.type("Last day", "2027-03-02")
    tab.type("First day", "2027-03-03")
    tab.click("Post")
    expect tab.has_text(css("dialog"), "The last day can't come before the first.")

    tab.type("First day", "2027-03-01")
    tab.set_network(:lost_reply(1))
    tab.click("Post")
    wait(45s)
    expect numbers_on_board(dispatcher) == "1 /  / " and tab.count(css("dialog")) == 0
  })
}

test "correcting a notice's first day doesn't make it last for weeks" with scenarios, test_tabs {
  play(() => {
    tab = set_up_line().open_tab("/notices")
    tab.click("Post a notice")
    tab.click("Closed pier")
    tab.type("Pier", "Asok")
    tab.type("First day", "2027-03-20")
    tab.type("First day", "2027-03-02")
    tab.click("Post")
    expect tab.texts(css(".notice small")) == ["Notice 1 · Tue, Mar 2, 2027"]
  })
}

test "the last day is the one that was entered, or else the first day" with scenarios, test_tabs {
  play(() => {
    tab = set_up_line().open_tab("/notices")
    tab.click("Post a notice")
    var entered: Text? = none
    for day in ["2027-03-09", "2027-03-20", "2027-03-02"] {
      field = each("First day", "Last day")
      tab.type(field, day)
      if field == "Last day" { entered = day }
      expect tab.value("Last day") == (entered else day)
    }
  })
}

test "a notice that lasts a year doesn't read as if it ended tomorrow" with scenarios, test_tabs {
  play(() => {
    dispatcher = set_up_line()
    posted(dispatcher, closed(asok), Dates { first: march(1), last: Date.of(2028, 3, 2) })
    expect dispatcher.open_tab("/notices").texts(css(".notice small"))
      == ["Notice 1 · Mon, Mar 1, 2027 to Thu, Mar 2, 2028"]
  })
}

test "none of a notice is cut off on a phone" with scenarios, test_tabs {
  play(() => {
    dispatcher = set_up_line()
    _ = dispatcher.send(Server.notices.post(NewNotice {
      effect: delayed(1, 180, from_pier: asok),
      dates: Dates { first: march(1), last: none },
      reason: "W".repeat(200),
    }))

    tab = dispatcher.open_tab("/notices")
    tab.resize(360, 800)
    for part in ["strong", "p", "small"] {
      expect not tab.overflows_horizontally(css(".notice {part}"))
    }
  })
}
