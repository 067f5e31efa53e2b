// A trip that the planner suggests.
import ./clock { Minute }
import ./line { BoatNumber, Direction, PierId }

// One boat on one day. `departs` is by the timetable.
pub data Sailing { boat: BoatNumber, direction: Direction, departs: Minute }

// Where a rider gets on or off. The timetable has the boat there at `due`, and it really comes at
// `at`. `walk` is the minutes on foot between this pier and the rider's own.
pub data Stop { pier: PierId, due: Minute, at: Minute, walk: Int }

pub data Trip { sailing: Sailing, boards: Stop, lands: Stop }

pub fn Trip.arrives(self) -> Minute { @lands.at + @lands.walk }
