// The line's piers, which a dispatcher enters.
import calls { Edit, Seen }
import unicode
import server/backend { Now, Staff, User }
import ../share/clock
import ../share/line { Line, Mark, Pier, PierId, PierName }
import ../share/notice { Notice }
import ./access
import ./rulebook
import ./state { FootpathTable, State }

pub data PierDetails { name: PierName, mark: Mark }

export query whole_line(_: User, db: State) -> Line { access.whole_line(db) }

export mutation add(_: Staff, edit db: State, details: PierDetails) {
  db.last_pier_id += 1
  save(edit db, Pier { id: db.last_pier_id, name: details.name, mark: details.mark })
}

export mutation update(
  _: Staff,
  edit db: State,
  id: PierId,
  change: Edit<PierDetails>,
) -> PierDetails {
  details = change.over(details_of(access.pier(db, id)))
  save(edit db, Pier { id, name: details.name, mark: details.mark })
  details
}

export mutation remove(_: Staff, edit db: State, now: Now, id: PierId, seen: Seen<PierDetails>) {
  // A notice that can still affect a rider never loses its pier.
  claim every number: Int {
    if succeeds and db.notices.row(number) is some(notice) and rulebook.names_pier(notice, id) {
      rulebook.is_spent(notice, clock.today(now))
    }
  }

  seen.check_unchanged(details_of(access.pier(db, id)))
  check_unnamed(access.notices_in_play(db, clock.today(now)), id)
  remove_footpaths(edit db.footpaths, id)
  db.piers.remove(id)
}

fn check_unnamed(notices: [Notice], id: PierId) {
  if notices.first_where(it => it.effect.pier() == id) is some(notice) {
    fail calls.invalid("Notice {notice.number} names this pier. Withdraw it first.")
  }
}

fn remove_footpaths(edit footpaths: FootpathTable, id: PierId) {
  for ends in footpaths.all().keys() {
    if ends.0 == id or ends.1 == id { footpaths.remove(ends) }
  }
}

fn details_of(pier: Pier) -> PierDetails { PierDetails { name: pier.name, mark: pier.mark } }

fn save(edit db: State, pier: Pier) {
  if db.piers.find(it => it.name, unicode.name_key(pier.name)) is some((id, _)) and id != pier.id {
    fail calls.invalid("The line already has a pier with that name.", field: "name")
  }

  if db.piers.find(it => it.mark, pier.mark) is some((id, other)) and id != pier.id {
    fail calls.invalid("{other.name} is already at minute {pier.mark}.", field: "mark")
  }

  db.piers.put(pier.id, pier)
}
