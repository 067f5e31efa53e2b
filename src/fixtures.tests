// The small line that the scenes share.
import server/scenarios { TestClient }
import ./account { signed_in }
import ./piers { PierDetails }

// These are the ids that the piers are given.
pub const pratunam = 1
pub const nana = 2
pub const asok = 3
pub const thong_lo = 4

// Enters the line, and returns the dispatcher who did.
pub fn set_up_line() -> TestClient {
  dispatcher = signed_in("admin")
  for (name, mark) in [("Pratunam", 0), ("Nana", 4), ("Asok", 10), ("Thong Lo", 19)] {
    dispatcher.send(Server.piers.add(PierDetails { name, mark }))
  }

  dispatcher
}
