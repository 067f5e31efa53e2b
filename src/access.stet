// Who may see what. Queries get their rows from these functions. A mutation that's for dispatchers
// takes `Staff`, and `State.rules` stops one that forgets to.
import calls
import ../share/line { Boat, BoatNumber, Line, Pier, PierId }
import ../share/notice { Notice }
import ./state { State }

// Everyone who has signed in may see the whole line.
pub fn whole_line(db: State) -> Line {
  Line {
    piers: db.piers.all().values().sorted_by(it => it.mark),
    footpaths: db.footpaths.all().values(),
    boats: db.boats.all().values().sorted_by(it => it.departs),
  }
}

pub fn pier(db: State, id: PierId) -> Pier {
  db.piers.get(id) else fail calls.not_found("That pier is no longer on the line.")
}

pub fn boat(db: State, number: BoatNumber) -> Boat {
  db.boats.get(number) else fail calls.not_found("Boat {number} is no longer in the timetable.")
}

// The notices that haven't been withdrawn, and don't end before this day, oldest first.
pub fn standing_notices(db: State, day_number: Int) -> List<Notice> {
  db.notices.all_by(it => it.last_day).from(day_number).values().sorted_by(it => it.number)
}

pub fn newest_notices(db: State, count: Size) -> List<Notice> {
  db.notices.all().reversed().limit(count).values()
}
