// Who may see what. Queries get their rows from these functions. A mutation that's for dispatchers
// takes `Staff`, and `State.rules` stops one that forgets to.
import calls
import time { Date }
import server/backend { User }
import server/private_rows { Private }
import ../share/journey { Journey }
import ../share/line { Boat, BoatNumber, Line, Pier, PierId }
import ../share/notice { Notice }
import ./rulebook { is_standing }
import ./state { SavedJourney, State }

// ## Journeys
// Only their rider may see these. Dispatchers and admins are no exception.

// Returns none if the row is someone else's.
pub fn own<T>(user: User, stored: Private<T>) -> read T? {
  from stored

  claim (result is not none) == (stored.owner == user.id)

  stored.read(private_rows.read_as(user.id))
}

// They're in the order of their numbers.
pub fn own_journeys(db: State, user: User) -> List<SavedJourney> {
  db.journey_rows(user).filter_map(stored => some(copy try own(user, stored)))
}

pub fn own_journey(db: State, user: User, number: Int) -> Journey {
  if db.journey_row(user, number) is some(stored) and own(user, stored) is some(saved) {
    return saved.journey
  }

  fail calls.not_found("That journey has been removed.")
}

// ## The line and its notices
// Everyone who has signed in may see all of these. share/notice.stet says what it means for a
// notice to be standing, ended, in play or spent.

pub fn whole_line(db: State) -> Line {
  claim is_permutation(result.piers, db.piers.entries().map(row => row.1))
  claim is_permutation(result.footpaths, db.footpaths.entries().map(row => row.1))
  claim is_permutation(result.boats, db.boats.entries().map(row => row.1))
  claim rulebook.has_piers_in_order(result)
  claim every i in 1..result.boats.size { result.boats[i - 1].departs <= result.boats[i].departs }

  Line {
    piers: db.piers.all().values().sorted_by(it => it.mark),
    footpaths: db.footpaths.all().values(),
    boats: db.boats.all().values().sorted_by(it => it.departs),
  }
}

pub fn pier(db: State, id: PierId) -> Pier {
  db.piers.get(id) else fail calls.not_found("That pier is no longer on the line.")
}

pub fn boat(db: State, number: BoatNumber) -> Boat {
  db.boats.get(number) else fail calls.not_found("Boat {number} is no longer in the timetable.")
}

// The notices that are standing on this day, oldest first.
pub fn standing_notices(db: State, day_number: Int) -> List<Notice> {
  claim every notice in result { is_standing(notice, day_number) }
  claim every number: Int {
    if db.notices.row(number) is some(notice) and is_standing(notice, day_number) {
      result.has(notice)
    }
  }

  // Each is just as it's saved, and none comes twice, which would double a delay.
  claim if db.is_valid() {
    result.strictly_sorted((a, b) => a.number < b.number)
      and every notice in result { db.notices.row(notice.number) == notice }
  }

  numbers = in_order(standing_numbers(db, day_number))
  numbers.map(number => db.notices.get(number) else panic("an indexed notice is missing"))
}

// Yesterday's notices still apply to any of its boats that run past midnight.
pub fn standing_since_yesterday(db: State, today: Date) -> List<Notice> {
  yesterday = today.day_number() - 1
  standing_notices(db, yesterday)
}

// They're oldest first.
pub fn notices_in_play(db: State, today: Date) -> List<Notice> {
  standing_since_yesterday(db, today).filter(it => it.is_in_play(today))
}

fn standing_numbers(db: State, day_number: Int) -> List<Int> {
  claim every number in result {
    db.notices.row(number) is some(notice) and is_standing(notice, day_number)
  }

  claim every number: Int {
    if db.notices.row(number) is some(notice) and is_standing(notice, day_number) {
      result.has(number)
    }
  }

  db.notices.all_by(it => it.last_day).from(day_number).keys()
}

// An index gives a row once for each of its keys, and a proof can't tell that a notice has one.
fn in_order(take numbers: List<Int>) -> List<Int> {
  claim result.strictly_sorted((a, b) => a < b)
  claim every number: Int { result.has(number) == (old numbers).has(number) }

  numbers.sort()
  numbers.dedup()
  numbers
}

pub fn is_replaced(db: State, number: Int) -> Bool {
  db.notices.count_by(it => it.replaces, number) > 0
}

pub fn newest_notices(db: State, count: Size) -> List<Notice> {
  db.notices.all().reversed().limit(count).values()
}
