// The walks between piers that a rider may be sent on when their own pier is closed.
import calls
import server/backend { Staff }
import ../share/line { Footpath, PierId, WalkMinutes }
import ./access
import ./state { State }

// If the two piers already have a footpath, this replaces it.
export mutation set(_: Staff, edit db: State, from: PierId, to: PierId, minutes: WalkMinutes) {
  if from == to {
    fail calls.invalid("Choose two different piers.", field: "to")
  }

  for id in [from, to] { _ = access.pier(db, id) }
  db.footpaths.put(key_of(from, to), Footpath { from, to, minutes })
}

export mutation remove(_: Staff, edit db: State, from: PierId, to: PierId) {
  db.footpaths.remove(key_of(from, to))
}

fn key_of(from: PierId, to: PierId) -> (PierId, PierId) { (min(from, to), max(from, to)) }
