// No notice says just what another does, whether it's posted or comes from a change of minutes.
import tasks
import server/scenarios { wait }
import ../share/clock { march }
import ../share/notice { Dates, canceled, closed, delay_to, delayed, on, setting_out }
import ./fixtures {
  changed, numbers_blamed, pier_c, posted, rider_with, set_up_lettered_line, set_up_line, times,
  to_school,
}
import ./main { play }
import ./notices { NewNotice }
import ./people { invited }
import ./timetable

// ## Posting

test "a notice is refused as a repeat just if it shares a day with a standing one" with scenarios {
  play(() => {
    (dispatcher, delay) = (set_up_line(), delayed(1, 5))
    posted(dispatcher, delay, Dates { first: march(3), last: march(4) })
    for dates in [on(3), on(4), Dates { first: march(2), last: none }] {
      expect posted(dispatcher, delay, dates) fails e
        and e.message == "Notice 1 already says that. To change it, use Change minutes."
    }

    expect posted(dispatcher, delay, on(2)) == 2
    expect posted(dispatcher, delay, Dates { first: march(5), last: none }) == 3
  })
}

test "a repeated delay is to be changed, and any other repeat withdrawn" with scenarios {
  play(() => {
    (dispatcher, ann) = (set_up_lettered_line(), rider_with([to_school()]))
    posted(dispatcher, delayed(3, 5))
    expect posted(dispatcher, delayed(3, 5)) fails e
      and e.message == "Notice 1 already says that. To change it, use Change minutes."
    changed(dispatcher, changed(dispatcher, 1, 12), 5)
    expect times(ann) == "07:55 08:15"

    effect = each(canceled(1), closed(pier_c))
    posted(dispatcher, effect)
    expect posted(dispatcher, effect) fails e
      and e.message == "Notice 4 already says that. To change it, withdraw it first."
  })
}

test "a repeat isn't let through with its boats in another order" with scenarios {
  play(() => {
    dispatcher = set_up_line()
    posted(dispatcher, delay_to(:numbered([1, 2]), 5))
    expect posted(dispatcher, delay_to(:numbered([2, 1]), 5)) fails e and e.kind is :invalid
  })
}

type MorningBoat = Int where 1 <= it <= 3
type MorningBoats = List<MorningBoat> where 1 <= it.size <= 4

test "a delay to the same boats counts once, however they're listed" (listed: MorningBoats)
    with scenarios {
  set_time_limit(120s)
  play(() => {
    dispatcher = set_up_line()
    reports = [
      delay_to(:numbered(listed.map(it => Int(it))), 5),
      delay_to(:numbered([1, 2, 3].filter(boat => listed.any(it => it == boat))), 5),
    ]
    first = each(0, 1)
    for index in [first, 1 - first] {
      _ = dispatcher.post_call(Server.notices.post(NewNotice {
        effect: reports[index],
        dates: on(2),
      }))
    }

    for times in dispatcher.send(Server.timetable.for_day(march(2), :outbound)).boats {
      expect times.calls[0].minutes_late == if listed.any(it => it == times.boat) { 5 } else { 0 }
    }
  })
}

test "two dispatchers who report one delay at once don't double it" with scenarios {
  play(() => {
    dispatchers = [set_up_line(), invited("dao", :dispatcher).0]
    simulate(only: [], () => {
      posting = Server.notices.post(NewNotice { effect: delayed(1, 10), dates: on(2) })
      replies = tasks.map_index(2, i => dispatchers[i].post_call(posting))
      expect replies.count(reply => reply.status() == 200) == 1
      expect replies.any(reply => reply.contains("Notice 1 already says that."))
    })
  })
}

// ## Changing minutes

test "a delay can't be changed to match another" with scenarios {
  play(() => {
    (dispatcher, ann) = (set_up_lettered_line(), rider_with([to_school()]))
    for effect in [delayed(3, 5), delayed(3, 8)] { posted(dispatcher, effect) }
    before = ann.send(Server.notices.board())
    expect changed(dispatcher, 1, 8) fails e
      and e.message == "Notice 2 already says that. If both are about one holdup, withdraw one."
    expect ann.send(Server.notices.board()) == before and times(ann) == "08:03 08:23"
    changed(dispatcher, 1, 7)
    expect times(ann) == "08:05 08:25"
  })
}

test "a delay can match one that's withdrawn, for another day or from another pier" with scenarios {
  (effect, day, is_withdrawn, trip) = each(
    (delayed(3, 8), 2, true, "07:58 08:18"),
    (delayed(3, 8), 3, false, "07:58 08:18"),
    (delayed(3, 8, from_pier: pier_c), 2, false, "07:58 08:26"),
  )
  play(() => {
    (dispatcher, ann) = (set_up_lettered_line(), rider_with([to_school()]))
    posted(dispatcher, delayed(3, 5))
    posted(dispatcher, effect, on(day))
    if is_withdrawn { dispatcher.send(Server.notices.withdraw(2)) }
    expect changed(dispatcher, 1, 8) == 3 and times(ann) == trip
  })
}

test "a delay can match one that gives the same boat in another way" with scenarios {
  play(() => {
    (dispatcher, ann) = (set_up_lettered_line(), rider_with([to_school()]))
    posted(dispatcher, delayed(3, 5))
    posted(dispatcher, delay_to(setting_out("07:35", "07:45"), 8))
    expect times(ann) == "08:03 08:23"
    changed(dispatcher, 1, 8)
    expect times(ann) == "08:06 08:26" and numbers_blamed(ann) == [2, 3]
  })
}

test "only the days that the new figure would cover count toward a repeat" with scenarios {
  (first, last, is_repeat) = each((1, 1, false), (1, 2, true), (3, 4, true), (4, 4, false))
  play(() => {
    dispatcher = set_up_lettered_line()
    posted(dispatcher, delayed(3, 5), Dates { first: march(1), last: march(3) })
    posted(dispatcher, delayed(3, 8), Dates { first: march(first), last: march(last) })
    wait(8h)  // It's March 2.
    reply = dispatcher.post_call(Server.notices.change_minutes(1, 8))
    expect reply.status() == if is_repeat { 400 } else { 200 }
  })
}

test "of two delays that are changed to one figure at once, just one is" with scenarios {
  play(() => {
    (dispatcher, ann) = (set_up_lettered_line(), rider_with([to_school()]))
    (dao, _) = invited("dao", :dispatcher)
    for effect in [delayed(3, 5), delayed(3, 2)] { posted(dispatcher, effect) }
    dispatchers = [dispatcher, dao]
    simulate(only: [], () => {
      statuses = tasks.map_index(
        2,
        i => dispatchers[i].post_call(Server.notices.change_minutes(i + 1, 8)).status(),
      )
      expect statuses.sorted() == [200, 400]
      expect times(ann) == if statuses[0] == 200 { "08:00 08:20" } else { "08:03 08:23" }
    })
  })
}
