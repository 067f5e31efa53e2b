// A pier or a boat can't be removed while a notice in play names it.
import calls { Edit }
import tasks
import test_tabs { css }
import server/scenarios { TestClient, wait }
import ../share/clock { at }
import ../share/line { BoatNumber }
import ../share/notice { canceled, closed, delay_to, delayed, on, setting_out }
import ./boats { BoatDetails }
import ./fixtures {
  add_boat, asok, boats_seen, changed, numbers_on_board, pier_c, pier_seen, posted, remove_boats,
  remove_pier, rider_with, set_up_lettered_line, set_up_line, times, to_school,
}
import ./main { play }
import ./notices { NewNotice }
import ./people { invited }
import ./piers

// ## Piers

test "a pier isn't removed while a notice names it" with scenarios {
  play(() => {
    dispatcher = set_up_line()
    number = posted(dispatcher, each(closed(asok), delayed(1, 5, from_pier: asok)))
    expect remove_pier(dispatcher, asok) fails e
      and e.message == "Notice 1 names this pier. Withdraw it first."
    dispatcher.send(Server.notices.withdraw(number))
    remove_pier(dispatcher, asok)
  })
}

test "if a pier is closed and removed at once, only one of those happens" with scenarios {
  play(() => {
    (closer, remover) = (set_up_line(), invited("dao", :dispatcher).0)
    closing = Server.notices.post(NewNotice { effect: closed(asok), dates: on(2) })
    removing = Server.piers.remove(asok, pier_seen(remover, asok))
    simulate(only: [], () => {
      replies = tasks.map_index(2, i => if i == 0 {
        closer.post_call(closing)
      } else {
        remover.post_call(removing)
      })

      expect replies.count(reply => reply.status() == 200) == 1
    })

    is_on_line = closer.send(Server.piers.whole_line()).pier(asok) is not none
    expect numbers_on_board(closer) == if is_on_line { " / 1 / " } else { " /  / " }
  })
}

// ## Boats

fn boats_left(reader: TestClient) -> List<BoatNumber> {
  reader.send(Server.piers.whole_line()).boats.map(it => it.number)
}

const names_boat_3 = "Notice 1 names Boat 3. Withdraw it first."

test "a boat isn't removed while a notice names it, and nor are those ticked with it"
    with scenarios {
  (effect, trip) = each((canceled(3), "08:10 08:30"), (delayed(3, 5), "07:55 08:15"))
  play(() => {
    (dispatcher, ann) = (set_up_lettered_line(), rider_with([to_school()]))
    posted(dispatcher, effect)
    expect remove_boats(dispatcher, [3]) fails e and e.message == names_boat_3
    expect remove_boats(dispatcher, [2, 3]) fails e and e.message == names_boat_3
    expect boats_left(ann) == [1, 2, 3, 4] and times(ann) == trip

    remove_boats(dispatcher, [2])
    dispatcher.send(Server.notices.withdraw(1))
    remove_boats(dispatcher, [3])
    expect boats_left(ann) == [1, 4]
  })
}

test "a refusal names the oldest notice in the way, and a changed delay by its new number"
    with scenarios {
  play(() => {
    dispatcher = set_up_lettered_line()
    posted(dispatcher, canceled(3))
    posted(dispatcher, delay_to(:numbered([2, 3]), 5, from_pier: pier_c))
    expect remove_boats(dispatcher, [2, 3]) fails e and e.message == names_boat_3
    expect remove_boats(dispatcher, [2]) fails e
      and e.message == "Notice 2 names Boat 2. Withdraw it first."

    changed(dispatcher, 2, 7)
    expect remove_boats(dispatcher, [2]) fails e
      and e.message == "Notice 3 names Boat 2. Withdraw it first."
    expect remove_pier(dispatcher, pier_c) fails e
      and e.message == "Notice 3 names this pier. Withdraw it first."

    dispatcher.send(Server.notices.withdraw(3))
    remove_boats(dispatcher, [2])
    remove_pier(dispatcher, pier_c)
    expect boats_left(dispatcher) == [1, 3, 4]
  })
}

test "a notice keeps its boat until the day after its last is over" with scenarios {
  play(() => {
    dispatcher = set_up_lettered_line()
    posted(dispatcher, each(canceled(3), delayed(3, 5)))
    wait(7h + 58m + 48h)  // It's 23:58 on March 3.
    expect remove_boats(dispatcher, [3]) fails e and e.message == names_boat_3
    wait(2m)
    remove_boats(dispatcher, [3])
  })
}

test "a boat that a notice names can still be edited" with scenarios {
  play(() => {
    (dispatcher, ann) = (set_up_lettered_line(), rider_with([to_school()]))
    posted(dispatcher, delayed(3, 5))
    change = Edit.of(BoatDetails { departs: at("07:40") }, BoatDetails { departs: at("07:42") })
    _ = dispatcher.send(Server.boats.update(3, change))
    expect times(ann) == "07:57 08:17"
  })
}

test "a delay by time stops no removal, and holds up a boat that's entered again" with scenarios {
  play(() => {
    (dispatcher, ann) = (set_up_lettered_line(), rider_with([to_school()]))
    posted(dispatcher, delay_to(setting_out("07:35", "07:45"), 5))
    expect times(ann) == "07:55 08:15"
    remove_boats(dispatcher, [3])
    expect times(ann) == "08:10 08:30"
    expect changed(dispatcher, 1, 7) == 2
    add_boat(dispatcher, BoatDetails { departs: at("07:40") })
    expect boats_left(ann) == [1, 2, 5, 4] and times(ann) == "07:57 08:17"
  })
}

test "if a boat is canceled and removed at once, only one of those happens" with scenarios {
  play(() => {
    (canceler, remover) = (set_up_lettered_line(), invited("dao", :dispatcher).0)
    canceling = Server.notices.post(NewNotice { effect: canceled(3), dates: on(2) })
    removing = Server.boats.remove(boats_seen(remover, [3]))
    simulate(only: [], () => {
      statuses = tasks.map_index(2, i => if i == 0 {
        canceler.post_call(canceling).status()
      } else {
        remover.post_call(removing).status()
      })

      expect statuses == if boats_left(remover).has(3) { [200, 400] } else { [404, 200] }
    })
  })
}

test "the page says which notice stops a removal" with scenarios, test_tabs {
  play(() => {
    dispatcher = set_up_lettered_line()
    posted(dispatcher, canceled(3))
    tab = dispatcher.open_tab("/boats")
    for button in ["Select Boat 2", "Select Boat 3", "Remove 2 boats", "Remove"] {
      tab.click(button)
    }

    expect tab.is_visible(names_boat_3) and tab.count(css("td.boat")) == 4
  })
}
