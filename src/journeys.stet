// Saving, changing and deleting a rider's own journeys.
import calls { Edit, Seen }
import server/backend { Tx, User }
import ../share/journey { Journey }
import ./access
import ./state { SavedJourney, State }

// Anyone can join, and each journey is replayed whenever its rider's page is brought up to date.
const max_per_rider = 10

export mutation add(user: User, edit db: State, edit tx: Tx, journey: Journey) {
  claim is_hidden_from_others(old db, db, tx.user_id)

  own = access.own_journeys(db, user)
  if own.size >= max_per_rider {
    fail calls.invalid("You can save up to {max_per_rider} journeys. Remove one first.")
  }

  // Each rider's are numbered apart, since gaps in a shared count would reveal other people's.
  number = (own.last()?.number else 0) + 1
  save(edit db, tx.user_id, SavedJourney { number, journey })
}

export mutation update(
  user: User,
  edit db: State,
  edit tx: Tx,
  number: Int,
  change: Edit<Journey>,
) -> Journey {
  claim is_hidden_from_others(old db, db, tx.user_id)
  claim if succeeds { db.changes_only_journey(old db, tx.user_id, number, result) }

  journey = change.over(access.own_journey(db, user, number))
  save(edit db, tx.user_id, SavedJourney { number, journey })
  journey
}

export mutation remove(user: User, edit db: State, edit tx: Tx, number: Int, seen: Seen<Journey>) {
  claim is_hidden_from_others(old db, db, tx.user_id)
  claim if succeeds { db.changes_only_journey(old db, tx.user_id, number, none) }

  seen.check_unchanged(access.own_journey(db, user, number))
  db.remove_journey(tx.user_id, number)
}

fn save(edit db: State, rider: Str, saved: SavedJourney) {
  for id in [saved.journey.from, saved.journey.to] { _ = access.pier(db, id) }
  db.put_journey(rider, saved)
}

// So nothing of a journey is copied to a table or a counter that someone else can read.
spec fn is_hidden_from_others(before: State, after: State, rider: Text) -> Bool {
  every other: Text { other == rider or state.look_alike(before, after, other) }
}
