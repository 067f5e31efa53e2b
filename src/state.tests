// These tests break each rule in `State.rules` on purpose. The mutations never do, so nothing else
// would notice if a rule were weakened or removed.
import ../share/clock { at, march, work_week }
import ../share/notice { Replaced, canceled, closed, delayed, on }
import ./fixtures { to_work }

const dispatcher = Role.dispatcher.rank()

fn now() -> Moment { march(2).start_of_day() }

fn notice_for(day: Int, number: Int = 1) -> Notice {
  Notice { number, effect: closed(1), dates: on(day), reason: "", posted_at: now() }
}

fn boat_numbered(number: Int) -> Boat {
  Boat { number, direction: :outbound, departs: at("07:00"), days: work_week }
}

fn journey_of(rider: Str) -> Private<SavedJourney> {
  Private(rider, SavedJourney { number: 1, journey: to_work() })
}

// Pier 4 and Boat 2 have been removed.
fn sample_state() -> State {
  var sample = State { last_pier_id: 4, last_boat_number: 2 }
  sample.piers.put(1, Pier { id: 1, name: "Pratunam", mark: 0 })
  sample.piers.put(2, Pier { id: 2, name: "Nana", mark: 4 })
  sample.piers.put(3, Pier { id: 3, name: "Asok", mark: 10 })
  sample.boats.put(1, boat_numbered(1))
  sample.notices.put(1, notice_for(2))
  sample.notices.put(2, Notice { ..notice_for(2, number: 2), withdrawn_at: now() })
  sample.journeys.put(("ann", 1), journey_of("ann"))
  sample
}

// Returns whether the rules let `user_id` make this edit to the sample.
fn is_allowed(user_id: Str, role: Int = 0, make_edit: fn(edit State)) -> Bool {
  before = sample_state()
  var after = copy before, tx = saved_state.fake_tx(user_id, now(), role)
  make_edit(edit after)
  saved_state.run_rules(before, after, edit tx)
  tx.broken_rule is none
}

fn is_only_for_dispatchers(make_edit: fn(edit State)) -> Bool {
  is_allowed("dao", dispatcher, make_edit) and not is_allowed("bo", make_edit)
}

test "only a dispatcher can set someone else's name" {
  expect is_allowed("ann", db => db.names.put("ann", "Ann"))
  expect is_only_for_dispatchers(db => db.names.put("ann", "Ann"))
}

test "only a dispatcher changes the line" {
  expect is_only_for_dispatchers(db => db.piers.remove(3))
  expect is_only_for_dispatchers(db => db.boats.remove(1))
  expect is_only_for_dispatchers(db => db.footpaths.put((1, 2), Footpath {
    from: 1,
    to: 2,
    minutes: 9,
  }))
}

// Each case has the new row's number, what the counter becomes, and whether that's allowed.
test "a pier's id is never used again" {
  (id, last, is_fresh) = each((5, 5, true), (4, 5, false), (5, 4, false), (3, 3, false))
  expect is_fresh == is_allowed("dao", dispatcher, db => {
    db.piers.put(id, Pier { id, name: "Thong Lo", mark: 19 })
    db.last_pier_id = last
  })
}

test "a boat's number is never used again" {
  (number, last, is_fresh) = each((3, 3, true), (2, 3, false), (3, 2, false), (1, 1, false))
  expect is_fresh == is_allowed("dao", dispatcher, db => {
    db.boats.put(number, boat_numbered(number))
    db.last_boat_number = last
  })
}

test "a notice in play never loses a boat that it names" {
  (effect, is_named) = each((canceled(1), true), (delayed(1, 5), true), (canceled(2), false))
  withdrawn_at = each(none, some(now()))
  expect (is_named and withdrawn_at is none) != is_allowed("dao", dispatcher, db => {
    db.notices.put(3, Notice { ..notice_for(2, number: 3), effect, withdrawn_at })
    db.boats.remove(1)
  })
}

test "only a dispatcher posts or withdraws a notice" {
  expect is_only_for_dispatchers(db => db.notices.put(3, notice_for(2, number: 3)))
  expect is_only_for_dispatchers(db => db.notices.put(1, Notice {
    ..notice_for(2),
    withdrawn_at: now(),
  }))
}

test "a notice can only be withdrawn, and that's final" {
  expect not is_allowed("dao", dispatcher, db => db.notices.remove(1))
  expect not is_allowed("dao", dispatcher, db => db.notices.put(1, notice_for(3)))
  expect not is_allowed("dao", dispatcher, db => db.notices.put(2, notice_for(2, number: 2)))
}

// Notice 1 is standing, notice 2 was withdrawn earlier, and there's no notice 9.
test "a notice is withdrawn just as it's replaced" {
  (number, withdraws_first) = (each(1, 2, 9), each(true, false))
  replaces = Replaced { number, eve_minutes: none }
  expect (number == 1 and withdraws_first) == is_allowed("dao", dispatcher, db => {
    db.notices.put(3, Notice { ..notice_for(2, number: 3), replaces })
    if withdraws_first {
      db.notices.put(1, Notice { ..notice_for(2), withdrawn_at: now() })
    }
  })
}

test "a new delay repeats no standing one" {
  (day, minutes) = (each(2, 3, 4), each(5, 8))
  withdrawn_at = each(none, some(now()))
  expect (day == 3 and minutes == 5 and withdrawn_at is none)
    != is_allowed("dao", dispatcher, db => {
      db.notices.put(3, Notice { ..notice_for(3, number: 3), effect: delayed(1, 5) })
      db.notices.put(4, Notice {
        ..notice_for(day, number: 4),
        effect: delayed(1, minutes),
        withdrawn_at,
      })
    })
}

test "nobody posts a notice for a day that has passed" {
  expect not is_allowed("dao", dispatcher, db => db.notices.put(3, notice_for(1, number: 3)))
}

test "a notice is saved under its number" {
  expect not is_allowed("dao", dispatcher, db => db.notices.put(3, notice_for(2, number: 1)))
}

test "nobody changes another's journeys" {
  expect is_allowed("ann", db => db.journeys.remove(("ann", 1)))
  expect is_allowed("bo", db => db.journeys.put(("bo", 1), journey_of("bo")))
  expect not is_allowed("bo", Role.admin.rank(), db => db.journeys.remove(("ann", 1)))
  expect not is_allowed("bo", db => db.journeys.put(("ann", 1), journey_of("bo")))
  expect not is_allowed("bo", db => db.journeys.put(("bo", 1), journey_of("ann")))
}
