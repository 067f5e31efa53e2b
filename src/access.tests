import calls { Edit, Seen }
import server/access_test { Customer }
import server/scenarios { TestClient, anonymous }
import server/two_worlds
import ../share/clock { at, march }
import ../share/journey { Journey }
import ../share/notice { canceled, delayed }
import ./account { joined, signed_in }
import ./boats { BoatDetails, NumberedBoat, Series }
import ./fixtures { asok, nana, posted, remove_pier, set_up_line, to_work }
import ./journeys
import ./main { play }
import ./outlook
import ./people { invited }
import ./sample
import ./notices

fn play_with_line(scene: fn()) {
  play(() => {
    _ = set_up_line()
    scene()
  })
}

// This fails if a user can see or change what's another's, or use what's only for staff. It finds
// each export by itself. What the app is meant to share is listed here.
test "each route keeps users apart" with scenarios {
  set_time_limit(5m)
  access_test.run(play_with_line, set_up_users, [
    :shared("/_calls/account/join"),
    :shared("/_calls/reset/*"),
    :shared("/_calls/notices/board"),
    :shared("/_calls/piers/whole_line"),
    :shared("/_calls/timetable/for_day"),
  ])
}

// The test above lets a `:shared` route send anything. The next three play a scene twice, changing
// only a secret, and fail if any route then sends an outsider something different.
test "nobody can tell that a rider has a journey, not even an admin" with scenarios {
  set_time_limit(5m)
  two_worlds.run(play, worlds => {
    (admin, ann, bo) = (set_up_line(), joined("ann"), joined("bo"))
    outsiders = [copy admin, bo, anonymous()]
    _ = worlds.secretly(
      owner: ann,
      outsiders: outsiders,
      () => ann.post_call(Server.journeys.add(to_work())),
    )
    _ = invited("cy")  // This sets a password, which takes a mailed code.
    for effect in [canceled(2), delayed(3, 5)] { posted(admin, effect) }
    for outsider in outsiders { try_remaining_calls(outsider) }

    // A refusal here would tell the admin that somebody uses this pier.
    remove_pier(admin, nana)
  })
}

test "nobody can tell what a rider's settings are, or what they're offered" with scenarios {
  set_time_limit(5m)
  two_worlds.run(play, worlds => {
    (admin, ann, bo) = (set_up_line(), joined("ann"), joined("bo"))
    outsiders = [copy admin, bo, anonymous()]
    hurried = Journey { ..to_work(), arrive_by: at("07:20"), can_come_earlier: 180 }
    _ = worlds.secretly_either(
      owner: ann,
      outsiders: outsiders,
      () => ann.post_call(Server.journeys.add(to_work())),
      () => ann.post_call(Server.journeys.add(hurried)),
    )
    _ = ann.post_call(Server.outlook.mine(march(2)))
    _ = invited("cy")
    for effect in [canceled(3), delayed(2, 5)] { posted(admin, effect) }
    for outsider in outsiders { try_remaining_calls(outsider) }
  })
}

test "only dispatchers can tell what a rider's email address is" with scenarios {
  set_time_limit(5m)
  two_worlds.run(play, worlds => {
    (admin, (bo, _)) = (set_up_line(), invited("bo"))
    _ = worlds.secretly_either(
      owner: admin,
      outsiders: [bo, anonymous()],
      () => admin.post_call(Server.people.invite("Ann", "ann@example.com", :rider)),
      () => admin.post_call(Server.people.invite("Ann", "amy@example.com", :rider)),
    )
    for outsider in [bo, anonymous()] { try_remaining_calls(outsider) }
  })
}

// two_worlds tries every other call by itself, but can't get these to work.
fn try_remaining_calls(client: TestClient) {
  _ = client.post_call(Server.journeys.update(1, Edit.of(to_work(), to_work())))
  _ = client.post_call(Server.journeys.remove(1, Seen.of(to_work())))
  _ = client.post_call(Server.journeys.add(to_work()))
  _ = client.post_call(Server.sample.load())
  _ = client.post_call(Server.notices.change_minutes(2, 12))
  _ = client.post_call(Server.outlook.mine(march(2)))

  details = BoatDetails { departs: at("12:00") }
  added: List<NumberedBoat> = [NumberedBoat { number: 5, details }]
  _ = client.post_call(Server.boats.add(Series { first: details }))
  _ = client.post_call(Server.boats.update(5, Edit.of(details, details)))
  _ = client.post_call(Server.boats.remove(Seen.of(added)))
}

// List what a lower role may use after `except`, so that a route that's added later is refused too.
const only_for_admins = """
  /_calls/people/* except /_calls/people/list /_calls/people/invite /_calls/people/withdraw
  /_calls/people/set_disabled
  """

// This is called for each of two users, on one server. If the test can't make an export work, it
// prints a line to add here, and a release waits for that.
fn set_up_users(name: Str) -> Customer {
  (user, signed_out, admin) = (joined(name), joined("old-{name}"), signed_in("admin"))
  expect signed_out.post("/_calls/sign_out", "").status() == 204
  ((clerk, _), (leaver, leaver_id)) =
    (invited("clerk-{name}", :dispatcher), invited("left-{name}", :dispatcher))
  save_journeys(user, name)
  save_journeys(leaver, "left-{name}")
  Customer {
    people: [user],
    staff: [copy admin, copy clerk],
    staff_only: [
      "/_calls/account/check_dispatcher",
      "/_calls/boats/*",
      "/_calls/footpaths/*",
      "/_calls/notices/* except /_calls/notices/board",
      "/_calls/people/*",
      "/_calls/piers/* except /_calls/piers/whole_line",
      "/_calls/sample/*",
    ],
    refused: [(signed_out, "/_calls/account/my_name"), (clerk, only_for_admins)],
    leavers: [(leaver, admin.new_call(Server.people.set_disabled(leaver_id, true)))],
  }
}

// Sends one of each call that works, and leaves the rider with one journey.
fn save_journeys(rider: TestClient, name: Str) {
  journey = Journey {
    ..to_work(),
    name: "{name} to work",
    arrive_by: at("07:33"),
    can_come_earlier: 137,
  }

  for _ in 0..2 { rider.send(Server.journeys.add(journey)) }
  _ = rider.send(Server.journeys.update(1, Edit.of(journey, Journey { ..journey, to: asok })))
  rider.send(Server.journeys.remove(2, Seen.of(journey)))
}
