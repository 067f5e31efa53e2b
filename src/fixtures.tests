// What the scenes share: two small lines, and a helper for each job that a dispatcher or a rider
// often does. share/notice.tests has short ways to write a notice, and account.tests and
// people.tests make the users.
import calls { Seen }
import test_tabs { BrowserTab, css }
import server/scenarios { TestClient }
import ../share/clock { at, every_day, march, work_week }
import ../share/journey { Journey }
import ../share/line { BoatNumber, PierId }
import ../share/notice { Dates, DelayMinutes, Effect, on }
import ./account { joined, signed_in }
import ./boats { BoatDetails, NumberedBoat, Repeat, Series }
import ./footpaths
import ./journeys
import ./notices { Board, NewNotice }
import ./outlook
import ./piers { PierDetails }
import ./replay { Replay }

// ## The weekday line

// These are the ids that the piers are given.
pub const pratunam = 1
pub const nana = 2
pub const asok = 3
pub const thong_lo = 4

// Enters the piers, and returns the dispatcher who did.
pub fn set_up_piers() -> TestClient {
  dispatcher = signed_in("admin")
  for (name, mark) in [("Pratunam", 0), ("Nana", 4), ("Asok", 10), ("Thong Lo", 19)] {
    dispatcher.send(Server.piers.add(PierDetails { name, mark }))
  }

  dispatcher
}

// Enters the piers and these boats, which run from Monday to Friday.
//
//             Pratunam   Nana    Asok    Thong Lo
//     Boat 1  07:00  →   07:04   07:10   07:19
//     Boat 2  07:15  →   07:19   07:25   07:34
//     Boat 3  07:30  →   07:34   07:40   07:49
//     Boat 4  17:49      17:45   17:39 ← 17:30
pub fn set_up_line() -> TestClient {
  dispatcher = set_up_piers()
  morning = BoatDetails { direction: :outbound, departs: at("07:00"), days: work_week }
  evening = BoatDetails { direction: :inbound, departs: at("17:30"), days: work_week }
  repeat = Repeat { interval: 15, until: at("07:30") }
  _ = dispatcher.send(Server.boats.add(Series { first: morning, repeat }))
  add_boat(dispatcher, evening)
  dispatcher
}

// This is usually on Boat 2, and arrives at 07:34.
pub fn to_work() -> Journey {
  Journey { name: "To work", from: nana, to: thong_lo, reaches: at("07:10") }
}

// ## The lettered line, which runs every day

pub const pier_a = 1
pub const pier_b = 2
pub const pier_c = 3
pub const pier_d = 4

// Enters these boats, which run every day, and a footpath of 12 minutes between A and B.
//
//             A       B       C       D
//     Boat 1  07:00   07:10   07:20   07:30
//     Boat 2  07:20   07:30   07:40   07:50
//     Boat 3  07:40   07:50   08:00   08:10
//     Boat 4  08:00   08:10   08:20   08:30
pub fn set_up_lettered_line() -> TestClient {
  dispatcher = signed_in("admin")
  for (name, mark) in [("A", 0), ("B", 10), ("C", 20), ("D", 30)] {
    dispatcher.send(Server.piers.add(PierDetails { name, mark }))
  }

  dispatcher.send(Server.footpaths.set(pier_a, pier_b, 12))
  (first, repeat) =
    (BoatDetails { departs: at("07:00") }, Repeat { interval: 20, until: at("08:00") })
  _ = dispatcher.send(Server.boats.add(Series { first, repeat }))
  dispatcher
}

// This is usually on Boat 3, with 5 minutes to spare.
pub fn to_school() -> Journey {
  Journey {
    name: "To school",
    from: pier_b,
    to: pier_d,
    reaches: at("07:45"),
    days: every_day,
    arrive_by: at("08:15"),
  }
}

// ## What a dispatcher does

pub fn add_boat(dispatcher: TestClient, details: BoatDetails) {
  added = dispatcher.send(Server.boats.add(Series { first: details }))
  expect added == 1
}

pub fn remove_boats(dispatcher: TestClient, numbers: [BoatNumber]) {
  dispatcher.send(Server.boats.remove(boats_seen(dispatcher, numbers)))
}

pub fn remove_pier(dispatcher: TestClient, id: PierId) {
  dispatcher.send(Server.piers.remove(id, pier_seen(dispatcher, id)))
}

// A removal says what the dispatcher saw, and these two give that.
pub fn boats_seen(dispatcher: TestClient, numbers: [BoatNumber]) -> Seen<List<NumberedBoat>> {
  boats = dispatcher.send(Server.piers.whole_line()).boats.filter(it => numbers.has(it.number))
  Seen.of(boats.map(it => NumberedBoat {
    number: it.number,
    details: BoatDetails { direction: it.direction, departs: it.departs, days: it.days },
  }))
}

pub fn pier_seen(dispatcher: TestClient, id: PierId) -> Seen<PierDetails> {
  line = dispatcher.send(Server.piers.whole_line())
  pier = line.pier(id) else panic("that pier isn't on the line")
  Seen.of(PierDetails { name: pier.name, mark: pier.mark })
}

// Posts a notice, for Tuesday unless `dates` says otherwise, and returns its number.
pub fn posted(dispatcher: TestClient, effect: Effect, dates: Dates = on(2)) -> ignorable Int {
  dispatcher.send(Server.notices.post(NewNotice { effect, dates }))
}

// Returns the new notice's number.
pub fn changed(dispatcher: TestClient, number: Int, minutes: DelayMinutes) -> ignorable Int {
  dispatcher.send(Server.notices.change_minutes(number, minutes))
}

// ## What a rider does

// Returns a new rider, who has saved these journeys.
pub fn rider_with(saved: [Journey]) -> TestClient {
  rider = joined("ann")
  for journey in saved { rider.send(Server.journeys.add(journey)) }
  rider
}

// The replay of their first journey, on that day of March.
pub fn replay_for(rider: TestClient, day: Int = 2) -> Replay {
  shown = rider.send(Server.outlook.mine(march(day)))
  :replayed(replay) = shown.journeys[0].prospect else panic("not replayed")
  replay
}

// When they board and arrive.
pub fn times(rider: TestClient, day: Int = 2) -> Text {
  trip = replay_for(rider, day).trip else return "no boat"
  [trip.boards.at, trip.arrives()].map(it => clock.time_text(clock.time_at(it))).join(" ")
}

// The numbers of the notices that are blamed.
pub fn numbers_blamed(rider: TestClient, day: Int = 2) -> List<Int> {
  replay_for(rider, day).causes.map(it => it.number)
}

// Their journeys' page for March 2, which is tomorrow when a scene starts.
pub fn open_tuesday(rider: TestClient) -> BrowserTab { rider.open_tab("/?day=2027-03-02") }

// Each journey's badge, and its boat and times.
pub fn figures(tab: BrowserTab) -> Text { tab.texts(css(".verdict, .figures dd")).join(" | ") }

// The headlines of the notices that the page blames.
pub fn causes(tab: BrowserTab) -> List<Text> { tab.texts(css(".notice strong")) }

// ## What anyone reads

// The numbers of the current, the upcoming and the past notices.
pub fn numbers_on_board(reader: TestClient) -> Text {
  Board { current, upcoming, past, .. } = reader.send(Server.notices.board())
  [current, upcoming, past].map(part => part.map(it => "{it.number}").join(" ")).join(" / ")
}

// The words of each notice in that part of the page.
pub fn notices_in(tab: BrowserTab, part: Str) -> Text {
  tab.texts(css("{part} .notice strong, {part} .notice p, {part} .notice small")).join(" | ")
}
