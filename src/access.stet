// Who may see what. Queries get their rows from these functions. A mutation that's for dispatchers
// takes `Staff`, and `State.rules` stops one that forgets to.
import ../share/line { Line }
import ./state { State }

// Everyone who has signed in may see the whole line.
pub fn whole_line(db: State) -> Line {
  Line { piers: db.piers.all().values().sorted_by(pier => pier.mark) }
}
