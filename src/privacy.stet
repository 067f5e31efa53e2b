// Proves that no reply depends on another rider's journeys. Nothing calls this code.
import calls { CallError, Edit, Seen }
import time { Date }
import server/backend { Now, Staff, Tx, User }
import ../share/journey { Journey }
import ../share/line { BoatNumber, Direction, PierId, WalkMinutes }
import ../share/notice { DelayMinutes }
import ./access
import ./account
import ./boats { BoatDetails, NumberedBoat, Series }
import ./footpaths
import ./journeys
import ./notices { NewNotice }
import ./outlook
import ./piers { PierDetails }
import ./sample
import ./state { State, look_alike }
import ./timetable

// A refusal could give a journey away too.
type Outcome<T, E> = replied(T) | refused(E)

// ## Queries

// Each query that takes the State, with its arguments. Add a case for each new one.
pub type Query =
  | my_name
  | board
  | outlook(Date?)
  | whole_line
  | can_load_sample
  | timetable(Date?, Direction)

pub fn query_reveals_nothing(
  one: State,
  other: State,
  user: User,
  staff: Staff,
  now: Now,
  asked: Query,
) -> ProofOnly<Bool> fails nothing {
  proved require look_alike(one, other, user.id)
  claim result

  proof state.same_journeys(one, other, user)
  match asked {
    :my_name => agree(one, other, db => account.my_name(user, db))
    :board => agree(one, other, db => notices.board(user, db, now))
    :outlook(wanted) => agree(one, other, db => outlook.mine(user, db, now, wanted))
    :whole_line => agree(one, other, db => piers.whole_line(user, db))
    :can_load_sample => agree(one, other, db => sample.can_load(staff, db))
    :timetable(day, way) => agree(one, other, db => timetable.for_day(user, db, now, day, way))
  }
}

fn agree<T, E>(one: State, other: State, ask: fn(State) -> T fails E) -> ProofOnly<Bool> {
  (first, second) = (answer(one, ask), answer(other, ask))
  proof_only(identical(first, second))
}

fn answer<T, E>(db: State, ask: fn(State) -> T fails E) -> Outcome<T, E> {
  :replied(ask(db) catch refusal { return :refused(refusal) })
}

// ## Mutations

// Each mutation, apart from those for accounts. Add a case for each new one.
pub type Mutation =
  | add_journey(Journey)
  | update_journey(Int, Edit<Journey>)
  | remove_journey(Int, Seen<Journey>)
  | add_pier(PierDetails)
  | update_pier(PierId, Edit<PierDetails>)
  | remove_pier(PierId, Seen<PierDetails>)
  | add_boats(Series)
  | update_boat(BoatNumber, Edit<BoatDetails>)
  | remove_boats(Seen<List<NumberedBoat>>)
  | set_footpath(PierId, PierId, WalkMinutes)
  | remove_footpath(PierId, PierId)
  | post(NewNotice)
  | withdraw(Int)
  | change_minutes(Int, DelayMinutes)
  | load_sample

pub data World { db: State, tx: Tx }
pub data Worlds { one: World, other: World }

// The two worlds still look alike afterward, so no series of calls tells them apart either. `staff`
// needn't be `user`, so nor does what a dispatcher saves depend on their own journeys.
pub fn mutation_reveals_nothing(
  edit worlds: Worlds,
  user: User,
  staff: Staff,
  asked: Mutation,
) -> ProofOnly<Bool> fails nothing {
  proved require worlds.look_alike_to(user.id)
  claim result

  proof state.same_journeys(worlds.one.db, worlds.other.db, user)
  match asked {
    :add_journey(journey) => {
      worlds.agree(user, it => journeys.add(user, edit it.db, edit it.tx, journey))
    }
    :update_journey(number, change) => {
      worlds.agree(user, it => journeys.update(user, edit it.db, edit it.tx, number, change))
    }
    :remove_journey(number, seen) => {
      worlds.agree(user, it => journeys.remove(user, edit it.db, edit it.tx, number, seen))
    }
    :add_pier(details) => worlds.agree(user, it => piers.add(staff, edit it.db, details))
    :update_pier(id, change) => {
      worlds.agree(user, it => piers.update(staff, edit it.db, id, change))
    }
    :remove_pier(id, seen) => {
      worlds.agree(user, it => piers.remove(staff, edit it.db, it.tx.now, id, seen))
    }
    :add_boats(series) => worlds.agree(user, it => boats.add(staff, edit it.db, series))
    :update_boat(number, change) => {
      worlds.agree(user, it => boats.update(staff, edit it.db, number, change))
    }
    :remove_boats(seen) =>
      worlds.agree(user, it => boats.remove(staff, edit it.db, edit it.tx, seen))
    :set_footpath(from, to, minutes) => {
      worlds.agree(user, it => footpaths.set(staff, edit it.db, from, to, minutes))
    }
    :remove_footpath(from, to) => {
      worlds.agree(user, it => footpaths.remove(staff, edit it.db, from, to))
    }
    :post(new) => worlds.agree(user, it => notices.post(staff, edit it.db, edit it.tx, new))
    :withdraw(number) => {
      worlds.agree(user, it => notices.withdraw(staff, edit it.db, edit it.tx, number))
    }
    :change_minutes(number, minutes) => {
      worlds.agree(
        user,
        it => notices.change_minutes(staff, edit it.db, edit it.tx, number, minutes),
      )
    }
    :load_sample => worlds.agree(user, it => sample.load(staff, edit it.db, edit it.tx))
  }
}

spec fn Worlds.look_alike_to(self, user_id: Text) -> Bool {
  look_alike(@one.db, @other.db, user_id) and identical(@one.tx, @other.tx)
}

// A mutation that's refused saves nothing, so what it has edited doesn't matter.
fn Worlds.agree<T, E>(
  edit self,
  user: User,
  change: fn(edit World) -> T fails E,
) -> ProofOnly<Bool> {
  (first, second) = (attempt(edit @one, change), attempt(edit @other, change))
  proof_only(identical(first, second) and (first is :refused(_) or @look_alike_to(user.id)))
}

fn attempt<T, E>(edit world: World, change: fn(edit World) -> T fails E) -> Outcome<T, E> {
  :replied(change(edit world) catch refusal { return :refused(refusal) })
}
