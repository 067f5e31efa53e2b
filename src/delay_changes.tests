// Changing a delay's minutes. fixtures.tests has the lettered line.
import calls { Seen }
import tasks
import server/scenarios { TestClient, kill, start, wait }
import ../share/clock { at, every_day, march }
import ../share/journey { Journey }
import ../share/notice {
  BoatFilter, Dates, Delay, DelayMinutes, Effect, canceled, closed, delayed, on,
}
import ./account { joined }
import ./boats { BoatDetails, NumberedBoat, Series }
import ./fixtures { pier_c, posted, set_up_lettered_line, to_school }
import ./journeys
import ./main { play }
import ./notices
import ./outlook
import ./people { invited }

// Returns the dispatcher and the rider.
fn set_up(journey: Journey = to_school()) -> (TestClient, TestClient) {
  (dispatcher, ann) = (set_up_lettered_line(), joined("ann"))
  ann.send(Server.journeys.add(Journey { ..journey, days: every_day }))
  (dispatcher, ann)
}

// Returns the new notice's number.
fn changed(dispatcher: TestClient, number: Int, minutes: DelayMinutes) -> ignorable Int {
  dispatcher.send(Server.notices.change_minutes(number, minutes))
}

fn all_delayed(minutes: DelayMinutes, from_pier: Int? = none) -> Effect {
  :delay(Delay { boats: :matching(BoatFilter {}), minutes, from_pier })
}

// When the rider boards and arrives, on that day of March.
fn times(rider: TestClient, day: Int = 2) -> Text {
  shown = rider.send(Server.outlook.mine(march(day)))
  :replayed(replay) = shown.journeys[0].prospect else panic("not replayed")
  trip = replay.trip else return "no boat"
  [trip.boards.at, trip.arrives()].map(it => clock.time_text(clock.time_at(it))).join(" ")
}

const already_changed = "Someone has already changed that delay's minutes. Look at the board again."
const already_withdrawn = "That notice has already been withdrawn."

test "each figure is the whole delay, and one withdrawal undoes them all" with scenarios {
  play(() => {
    (dispatcher, ann) = set_up()
    before = ann.send(Server.outlook.mine(march(2)))
    number = changed(dispatcher, changed(dispatcher, posted(dispatcher, delayed(3, 5)), 12), 3)
    item = copy ann.send(Server.outlook.mine(march(2))).journeys[0]
    expect times(ann) == "07:53 08:13" and item.minutes_to_spare == 2 and item.advice is :not_needed

    latest = changed(dispatcher, number, 5)
    expect times(ann) == "07:55 08:15"
    dispatcher.send(Server.notices.withdraw(latest))
    expect times(ann) == "07:50 08:10" and ann.send(Server.outlook.mine(march(2))) == before
  })
}

test "a changed delay keeps its boats, its pier and its last day" with scenarios {
  (last, third_day) = each((some(march(2)), "07:50 08:10"), (none, "07:50 08:14"))
  play(() => {
    (dispatcher, ann) = set_up()
    posted(dispatcher, all_delayed(10, from_pier: pier_c), Dates { first: march(1), last })
    changed(dispatcher, 1, 4)
    expect [1, 2, 3].map(day => times(ann, day)) == ["07:50 08:14", "07:50 08:14", third_day]
  })
}

test "other delays still add to a changed one, which begins no sooner" with scenarios {
  play(() => {
    (dispatcher, ann) = set_up()
    for effect in [delayed(3, 5), all_delayed(2)] { posted(dispatcher, effect) }
    expect times(ann) == "07:57 08:17" and times(ann, day: 1) == "07:50 08:10"
    changed(dispatcher, 1, 1)
    expect times(ann) == "07:53 08:13" and times(ann, day: 1) == "07:50 08:10"
  })
}

test "a delay can be changed to match another, or once its boat is removed" with scenarios {
  play(() => {
    (dispatcher, ann) = set_up()
    for effect in [delayed(3, 5), delayed(3, 2)] { posted(dispatcher, effect) }
    changed(dispatcher, 1, 2)
    expect times(ann) == "07:54 08:14"

    gone: List<NumberedBoat> = [
      NumberedBoat { number: 3, details: BoatDetails { departs: at("07:40") } },
    ]
    dispatcher.send(Server.boats.remove(Seen.of(gone)))
    expect changed(dispatcher, 2, 9) == 4
  })
}

// ## Refusals

test "only another figure from 1 to 180 whole minutes is accepted" with scenarios {
  play(() => {
    (dispatcher, ann) = set_up()
    posted(dispatcher, delayed(3, 5))
    before = ann.send(Server.notices.board())
    for minutes in ["0", "181", "1.5", "-1", "5", "180"] {
      expect times(ann) == "07:55 08:15" and ann.send(Server.notices.board()) == before
      reply =
        dispatcher.post("/_calls/notices/change_minutes", `{"number":1,"minutes":` + minutes + "}")
      expect reply.status() == if minutes == "180" { 200 } else { 400 }
    }

    expect times(ann) == "08:10 08:30"
  })
}

test "only a dispatcher changes minutes, and only of a delay that hasn't ended" with scenarios {
  play(() => {
    (dispatcher, ann) = set_up()
    for effect in [delayed(3, 5), closed(pier_c), canceled(1)] { posted(dispatcher, effect) }
    posted(dispatcher, delayed(3, 5), on(1))
    wait(8h)
    before = ann.send(Server.notices.board())
    expect changed(ann, 1, 12) fails e and e.kind is :forbidden
    for (number, message) in [
      (2, "Only a delay has minutes to change."),
      (3, "Only a delay has minutes to change."),
      (4, "That notice has already ended."),
      (5, "There's no such notice."),
    ] {
      expect changed(dispatcher, number, 12) fails e and e.message == message
    }

    expect ann.send(Server.notices.board()) == before
  })
}

test "a stale change or withdrawal is refused, even if the figure was changed back" with scenarios {
  play(() => {
    (dispatcher, ann) = set_up()
    changed(dispatcher, changed(dispatcher, posted(dispatcher, delayed(3, 5)), 12), 5)
    expect changed(dispatcher, 1, 8) fails e and e.message == already_changed
    expect dispatcher.send(Server.notices.withdraw(1)) fails e and e.message == already_changed
    expect times(ann) == "07:55 08:15"
  })
}

// ## Past midnight

test "a night boat keeps the figure of the day that it set out, until the one withdrawal"
    with scenarios {
  play(() => {
    // Each day's journey is on the Boat 5 that set out the night before.
    (dispatcher, ann) = set_up(Journey { ..to_school(), reaches: at("00:04") })
    _ = dispatcher.send(Server.boats.add(Series { first: BoatDetails { departs: at("23:55") } }))
    var number = posted(dispatcher, delayed(5, 30), Dates { first: march(1), last: none })
    wait(8h + 1m)  // It's now 00:01 on March 2.
    number = changed(dispatcher, number, 12)
    expect times(ann, day: 2) == "00:35 00:55" and times(ann, day: 3) == "00:17 00:37"
    number = changed(dispatcher, number, 3)
    expect times(ann, day: 2) == "00:35 00:55" and times(ann, day: 3) == "00:08 00:28"

    wait(24h)
    number = changed(dispatcher, number, 7)
    expect times(ann, day: 3) == "00:08 00:28" and times(ann, day: 4) == "00:12 00:32"
    dispatcher.send(Server.notices.withdraw(number))
    expect times(ann, day: 3) == "00:05 00:25" and times(ann, day: 4) == "00:05 00:25"
  })
}

// ## Races and crashes

test "of two dispatchers at once, one wins, and a rider sees just one figure" with scenarios {
  withdraws = each(false, true)
  play(() => {
    ((dispatcher, ann), (dao, _)) = (set_up(), invited("dao", :dispatcher))
    posted(dispatcher, delayed(3, 5))
    simulate(only: [], () => {
      answers = tasks.map_index(3, i => match i {
        0 => "{dispatcher.post_call(Server.notices.change_minutes(1, 12)).status()}"
        1 if withdraws => "{dao.post_call(Server.notices.withdraw(1)).status()}"
        1 => "{dao.post_call(Server.notices.change_minutes(1, 8)).status()}"
        else => times(ann)
      })

      expect answers[..2].sorted() == ["200", "400"]
      daos_result = if withdraws { "07:50 08:10" } else { "07:58 08:18" }
      settled = if answers[0] == "200" { "08:02 08:22" } else { daos_result }
      expect times(ann) == settled and (answers[2] == "07:55 08:15" or answers[2] == settled)
    })
  })
}

test "a change is made once and whole, even if the server crashes or its disk fails"
    with scenarios {
  play(() => {
    (dispatcher, ann) = set_up()
    posted(dispatcher, delayed(3, 5))
    same_call = dispatcher.with_header("idempotency-key", "first-change")
    _ = simulate(() => same_call.post_call(Server.notices.change_minutes(1, 12)))
    expect times(ann) is "07:55 08:15" | "08:02 08:22"
    expect changed(same_call, 1, 12) == 2
    kill()
    start([])
    expect times(ann) == "08:02 08:22"
    expect changed(dispatcher, 1, 8) fails e and e.message == already_changed
  })
}
