// Proves that a withdrawn notice leaves no trace on a rider's page. Nothing calls this code.
import time { Date }
import server/backend { Now, Staff, Tx, User }
import ../share/clock
import ../share/notice { DelayMinutes }
import ./access
import ./notices { NewNotice }
import ./outlook
import ./rulebook { is_standing }
import ./state { State }

// Whatever else has been saved since a notice was posted, withdrawing it leaves each rider with the
// outlook that they'd have if it weren't there at all.
pub fn is_as_if_never_posted(
  edit db: State,
  edit tx: Tx,
  dispatcher: Staff,
  number: Int,
  rider: User,
  now: Now,
  wanted: Date?,
) -> ProofOnly<Bool> fails nothing {
  proved require db.is_valid()
  claim result

  var unposted = copy db

  // allow(lost-edit): this world is only for comparison.
  unposted.notices.remove(number)
  notices.withdraw(dispatcher, edit db, edit tx, number) catch _ { return proof_only(true) }
  has_same_outlook(db, unposted, rider, now, wanted)
}

// Posting a notice and withdrawing it brings back the very outlook that a rider had before.
pub fn restores_the_outlook(
  edit db: State,
  edit posting: Tx,
  edit withdrawing: Tx,
  dispatcher: Staff,
  new: NewNotice,
  rider: User,
  now: Now,
  wanted: Date?,
) -> ProofOnly<Bool> fails nothing {
  proved require db.is_valid()
  claim result

  original = copy db
  number = notices.post(dispatcher, edit db, edit posting, new) catch _ { return proof_only(true) }
  notices.withdraw(dispatcher, edit db, edit withdrawing, number) catch _ {
    return proof_only(true)
  }

  has_same_outlook(db, original, rider, now, wanted)
}

// Changing a delay and then withdrawing it leaves each rider with the outlook that they'd have if
// it weren't there at all. Any notice that it replaced before is withdrawn, and so leaves no trace.
pub fn one_withdrawal_is_enough(
  edit db: State,
  edit changing: Tx,
  edit withdrawing: Tx,
  dispatcher: Staff,
  number: Int,
  minutes: DelayMinutes,
  rider: User,
  now: Now,
  wanted: Date?,
) -> ProofOnly<Bool> fails nothing {
  proved require db.is_valid()
  claim result

  var unposted = copy db

  // allow(lost-edit): this world is only for comparison.
  unposted.notices.remove(number)
  latest = notices.change_minutes(dispatcher, edit db, edit changing, number, minutes) catch _ {
    return proof_only(true)
  }

  notices.withdraw(dispatcher, edit db, edit withdrawing, latest) catch _ {
    return proof_only(true)
  }

  has_same_outlook(db, unposted, rider, now, wanted)
}

// Whether the rider is sent the very same from two States that have the same standing notices.
fn has_same_outlook(
  one: State,
  other: State,
  rider: User,
  now: Now,
  wanted: Date?,
) -> ProofOnly<Bool> fails nothing {
  spec yesterday = rulebook.earliest_in_play(clock.today(now))
  proved require one.is_valid() and other.is_valid()
  proved require keeps_standing(one, other, yesterday) and keeps_standing(other, one, yesterday)

  proof same_standing(one, other, yesterday)
  shown = outlook.mine(rider, one, now, wanted) catch _ { return proof_only(false) }
  expected = outlook.mine(rider, other, now, wanted) catch _ { return proof_only(false) }
  proof_only(identical(shown, expected))
}

proof fn same_standing(one: State, other: State, day_number: Int) {
  require one.is_valid() and other.is_valid()
  require keeps_standing(one, other, day_number) and keeps_standing(other, one, day_number)
  claim identical(
    access.standing_notices(one, day_number),
    access.standing_notices(other, day_number),
  )

  same_members_sorted(
    access.standing_notices(one, day_number),
    access.standing_notices(other, day_number),
    (a, b) => a.number < b.number,
  )
}

spec fn keeps_standing(one: State, other: State, day_number: Int) -> Bool {
  every number: Int {
    if one.notices.row(number) is some(notice) and is_standing(notice, day_number) {
      identical(other.notices.row(number), some(notice))
    }
  }
}
