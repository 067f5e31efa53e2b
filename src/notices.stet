// The board, and how a dispatcher posts and withdraws its notices, or changes a delay's minutes.
import calls
import time { Date }
import server/backend { Now, Staff, Tx, User }
import ../share/clock
import ../share/line { BoatNumber }
import ../share/notice { Dates, Delay, DelayMinutes, Effect, Notice, Reason, Replaced }
import ./access
import ./rulebook
import ./sailings
import ./state { State }

// `past` has those that have ended but are still in play, and then the newest spent ones.
// `replaced` has the numbers of those in it that gave way to a new figure.
pub data Board {
  today: Date,
  current: List<Notice>,
  upcoming: List<Notice>,
  past: List<Notice>,
  replaced: List<Int>,
}

pub data NewNotice { effect: Effect, dates: Dates, reason: Reason = "" }

const spent_shown = 20

export query board(_: User, db: State, now: Now) -> Board {
  today = clock.today(now)
  in_play = access.notices_in_play(db, today)
  newest = access.newest_notices(db, in_play.size + spent_shown)
  var spent = newest.filter(it => not it.is_in_play(today))
  spent.truncate(spent_shown)
  Board {
    today,
    current: in_play.filter(it => it.status(today) is :current).reversed(),
    upcoming: in_play.filter(it => it.status(today) is :upcoming).sorted_by(it => it.dates.first),
    past: in_play.filter(it => it.status(today) is :ended).reversed() + spent,
    replaced: spent.map(it => it.number).filter(number => access.is_replaced(db, number)),
  }
}

// Returns the notice's number.
export mutation post(_: Staff, edit db: State, edit tx: Tx, new: NewNotice) -> Int {
  claim if succeeds {
    (old db).notices.row(result) is none
      and db.notices.row(result) == Notice {
        number: result,
        effect: new.effect,
        dates: new.dates,
        reason: new.reason,
        posted_at: tx.now,
      }
      and db.differs_only_in_notice(old db, result)
  }

  claim every other: Int {
    if succeeds and (old db).notices.row(other) is some(twin) {
      not rulebook.already_says(twin, new.effect, new.dates.first, new.dates.last)
    }
  }

  // Nobody is left thinking that they've warned riders of a boat that isn't in the timetable.
  claim if succeeds
      and new.effect is :cancellation(boats) | :delay(Delay { boats, .. })
      and boats is :matching(_) {
    rulebook.names_any_boat(access.whole_line(old db), boats, new.dates)
  }

  // A notice with several faults is refused for the first.
  NewNotice { effect, dates, .. } = new
  check_not_backdated(dates, clock.today(tx.now))
  check_pier_is_on_line(db, effect)
  check_boats_are_listed_once(effect.boat_numbers())
  check_each_boat_runs(db, effect.boat_numbers(), dates)
  check_filter_finds_a_boat(db, effect, dates)
  check_not_repeated(db, effect, dates)

  save_new(edit db, new, tx.now)
}

// A notice is never reworded, so its number alone says what the dispatcher saw.
export mutation withdraw(_: Staff, edit db: State, edit tx: Tx, number: Int) {
  spec was = (old db).notices.row(number)
  spec today = clock.today((old tx).now)
  claim succeeds
    == (was is some(it)
      and it.withdrawn_at is none
      and (if it.dates.last is some(last) {
        today <= last
          or (it.effect is not :closure(_)
            and last.day_number() == rulebook.earliest_in_play(today))
      }))

  claim if succeeds and was is some(it) {
    db.notices.row(number) == Notice { ..it, withdrawn_at: tx.now }
  }

  claim db.differs_only_in_notice(old db, number)

  // Riders are never stuck with a notice.
  claim if fails and was is some(it) { rulebook.is_spent(it, today) }

  saved = unwithdrawn(db, number)
  if not saved.is_in_play(clock.today(tx.now)) {
    fail calls.invalid("That notice has already ended.")
  }

  db.notices.put(number, Notice { ..saved, withdrawn_at: tx.now })
}

// A notice is never reworded, so this withdraws it and posts another, whose number it returns. A
// form that was opened before some other change then names a withdrawn notice, and is refused.
export mutation change_minutes(
  _: Staff,
  edit db: State,
  edit tx: Tx,
  number: Int,
  minutes: DelayMinutes,
) -> Int {
  spec was = (old db).notices.row(number)
  spec today = clock.today((old tx).now)
  claim succeeds
    == (was is some(it) and rulebook.may_change(it, today, minutes) and every other: Int {
      if (old db).notices.row(other) is some(twin) {
        not rulebook.would_repeat(it, today, minutes, twin)
      }
    })

  claim if fails { identical(db, old db) }
  claim if succeeds and was is some(it) {
    db.notices.row(number) == Notice { ..it, withdrawn_at: tx.now }
      and (old db).notices.row(result) is none
      and db.notices.row(result) is some(successor)
      and successor.number == result
      and rulebook.is_changed_to(it, today, minutes, successor)
      and db.differs_only_in_notices(old db, number, result)
  }

  saved = unwithdrawn(db, number)
  delay = changeable_delay(saved, minutes, clock.today(tx.now))
  new = with_minutes(saved, delay, minutes, clock.today(tx.now))
  check_change_not_repeated(db, new)

  db.notices.put(number, Notice { ..saved, withdrawn_at: tx.now })
  save_new(edit db, new, tx.now, Replaced { number, eve_minutes: eve_minutes(saved, delay, new) })
}

// Numbers a notice and saves it, with no checks, and returns its number.
pub fn save_new(
  edit db: State,
  new: NewNotice,
  now: Moment,
  replaces: Replaced? = none,
) -> ignorable Int {
  number = db.notices.size() + 1  // No notice is ever removed, so this is free.
  NewNotice { effect, dates, reason } = new
  db.notices.insert(number, Notice { number, effect, dates, reason, posted_at: now, replaces })
  number
}

// ## A delay's new notice

fn with_minutes(saved: Notice, delay: Delay, minutes: DelayMinutes, today: Date) -> NewNotice {
  NewNotice {
    effect: :delay(Delay { ..delay, minutes }),
    dates: Dates { ..saved.dates, first: max(saved.dates.first, today) },
    reason: saved.reason,
  }
}

// Boats that set out on the eve of the new notice may still be running, and keep the figure that
// the old notice gave them. If it began earlier, that's its own. Otherwise the two have the same
// eve, so it's whatever the old one kept from an earlier change.
fn eve_minutes(saved: Notice, delay: Delay, new: NewNotice) -> DelayMinutes? {
  if saved.dates.first < new.dates.first { delay.minutes } else { saved.replaces?.eve_minutes }
}

// ## Why a withdrawal or a change is refused

fn unwithdrawn(db: State, number: Int) -> Notice {
  saved = db.notices.get(number) else fail calls.not_found("There's no such notice.")
  if saved.withdrawn_at is none { return saved }
  if access.is_replaced(db, number) {
    fail calls.invalid("Someone has already changed that delay's minutes. Look at the board again.")
  }

  fail calls.invalid("That notice has already been withdrawn.")
}

fn changeable_delay(saved: Notice, minutes: DelayMinutes, today: Date) -> Delay {
  :delay(delay) = saved.effect else fail calls.invalid("Only a delay has minutes to change.")
  if saved.status(today) is :ended { fail calls.invalid("That notice has already ended.") }
  if minutes == delay.minutes {
    fail calls.invalid("This delay is already {minutes} min.", field: "minutes")
  }

  delay
}

fn check_change_not_repeated(db: State, new: NewNotice) {
  if repeated_by(db, new.effect, new.dates) is some(other) {
    fail calls.invalid(
      "Notice {other} already says that. If both are about one holdup, withdraw one.",
      field: "minutes",
    )
  }
}

// ## Why a new notice is refused

fn check_not_backdated(dates: Dates, today: Date) {
  if dates.first < today {
    fail calls.invalid("A notice can't begin on a day that has passed.")
  }
}

fn check_pier_is_on_line(db: State, effect: Effect) {
  if effect.pier() is some(id) { _ = access.pier(db, id) }
}

// With one way to list them, a repeat of a notice is equal to it.
fn check_boats_are_listed_once(numbers: [BoatNumber]) {
  if not numbers.is_sorted() or Set.of(numbers).size < numbers.size {
    fail calls.invalid("List each boat once, in the order of their numbers.")
  }
}

fn check_each_boat_runs(db: State, numbers: [BoatNumber], dates: Dates) {
  for number in numbers {
    boat = access.boat(db, number)

    // With no last day, every boat's turn comes.
    if dates.last is not none and sailings.first_during(boat, dates) is none {
      fail calls.invalid("Boat {number} doesn't run on any of those days.")
    }
  }
}

// A filter picks the same boats each day, so one sailing of each is enough to try.
fn check_filter_finds_a_boat(db: State, effect: Effect, dates: Dates) {
  claim if succeeds
      and effect is :cancellation(boats) | :delay(Delay { boats, .. })
      and boats is :matching(_) {
    rulebook.names_any_boat(access.whole_line(db), boats, dates)
  }

  if effect is :cancellation(boats) | :delay(Delay { boats, .. }) and boats is :matching(_) {
    for boat in access.whole_line(db).boats {
      sailing = sailings.first_during(boat, dates) else continue
      if sailings.is_among(sailing, boats, dates) { return }
    }

    fail calls.invalid(
      "No boat sets out that way at those times on those days. Go by when it leaves its first pier."
    )
  }
}

fn check_not_repeated(db: State, effect: Effect, dates: Dates) {
  if repeated_by(db, effect, dates) is some(other) {
    remedy = if effect is :delay(_) { "use Change minutes" } else { "withdraw it first" }
    fail calls.invalid("Notice {other} already says that. To change it, {remedy}.")
  }
}

// The number of a standing notice that says just this on one of these days. Delays add up, so two
// dispatchers who reported the same one would double it.
fn repeated_by(db: State, effect: Effect, dates: Dates) -> Int? {
  claim (result is none) == every other: Int {
    if db.notices.row(other) is some(twin) {
      not rulebook.already_says(twin, effect, dates.first, dates.last)
    }
  }

  access.standing_notices(db, dates.first.day_number())
    .first_where(
      it => it.effect == effect and it.dates.first <= (dates.last else it.dates.first)
    )?.number
}
