// A sample line, for trying the app. The piers are on Khlong Saen Saep, but the times are made up.
import calls
import time { Date }
import server/backend { Staff, Tx }
import ../share/clock { every_day, work_week }
import ../share/line { Boat, Direction, Footpath, Mark, Pier, PierId, WalkMinutes }
import ../share/notice { BoatFilter, Closure, Dates, Delay, Effect, Hours, Reason }
import ./notices { NewNotice }
import ./state { BoatTable, FootpathTable, PierTable, State }

// `walk` is the minutes on foot from the pier before.
table SamplePier   | title: Str         | mark: Mark | walk: WalkMinutes? {
  pratunam         | "Pratunam"         | 0          | none
  chit_lom         | "Chit Lom"         | 2          | 6
  wireless         | "Wireless"         | 4          | 6
  nana             | "Nana Nua"         | 6          | 7
  asok             | "Asok"             | 10         | 14
  prasanmit        | "Prasanmit"        | 12         | 5
  italthai         | "Italthai"         | 15         | 11
  thong_lo         | "Thong Lo"         | 20         | none
  charn_issara     | "Charn Issara"     | 22         | 8
  ramkhamhaeng     | "Ramkhamhaeng"     | 29         | none
  wat_thep_leela   | "Wat Thep Leela"   | 34         | 15
  mahadthai        | "Mahadthai"        | 40         | none
  bang_kapi        | "Bang Kapi"        | 48         | none
  wat_sri_bunruang | "Wat Sri Bunruang" | 52         | 12
}

// It only loads on a line that has never had a pier, so the ids start at 1.
fn id_of(pier: SamplePier) -> PierId { Int(pier) + 1 }

export query can_load(_: Staff, db: State) -> Bool { db.last_pier_id == 0 }

export mutation load(_: Staff, edit db: State, edit tx: Tx) {
  if db.last_pier_id > 0 {
    fail calls.invalid("The sample can only be loaded before any pier is entered.")
  }

  add_piers(edit db.piers, edit db.footpaths, edit db.last_pier_id)
  add_boats(edit db.boats, edit db.last_boat_number, :outbound)
  add_boats(edit db.boats, edit db.last_boat_number, :inbound)
  add_notices(edit db, tx.now)
}

fn add_piers(edit piers: PierTable, edit footpaths: FootpathTable, edit last_id: Int) {
  for pier in SamplePier.all {
    id = id_of(pier)
    piers.put(id, Pier { id, name: pier.title, mark: pier.mark })
    if pier.walk is some(minutes) {
      footpaths.put((id - 1, id), Footpath { from: id - 1, to: id, minutes })
    }

    last_id = id
  }
}

// They go every half hour, and every ten minutes in a weekday's rush hours.
fn add_boats(edit boats: BoatTable, edit last_number: Int, direction: Direction) {
  for minute in 6 * 60..=20 * 60 by 10 {
    (is_half_hourly, is_rush_hour) = (minute % 30 == 0, minute / 60 is 6..=8 | 16..=18)
    if not (is_half_hourly or is_rush_hour) { continue }

    last_number += 1
    (number, days) = (last_number, if is_half_hourly { every_day } else { work_week })
    boats.put(number, Boat { number, direction, departs: clock.time_at(minute), days })
  }
}

fn add_notices(edit db: State, now: Moment) {
  today = clock.today(now)
  repairs: Effect = :closure(Closure { pier: id_of(:asok) })
  post(edit db, now, repairs, today.plus_days(4), "The pontoon is being replaced.")

  morning = BoatFilter { direction: :inbound, hours: hours(6, 9) }
  high_water: Effect =
    :delay(Delay { boats: :matching(morning), minutes: 7, from_pier: id_of(:thong_lo) })
  post(
    edit db,
    now,
    high_water,
    today.plus_days(3),
    "High water. Boats slow down for the low bridges.",
  )

  evening = BoatFilter { direction: :outbound, hours: hours(19, 20) }
  post(
    edit db,
    now,
    :cancellation(:matching(evening)),
    today.plus_days(1),
    "The lock is being serviced.",
  )
}

fn hours(from: Int, until: Int) -> Hours {
  Hours { from: clock.time_at(from * 60), until: clock.time_at(until * 60) }
}

fn post(edit db: State, now: Moment, effect: Effect, last: Date?, reason: Reason) {
  dates = Dates { first: clock.today(now), last }
  notices.save_new(edit db, NewNotice { effect, dates, reason }, now)
}
