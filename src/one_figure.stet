// Proves that a changed delay gives each boat exactly one of its figures. Nothing calls this code.
import server/backend { Staff, Tx }
import ../share/clock
import ../share/line { Line, Pier }
import ../share/notice { DelayMinutes }
import ../share/trip { Sailing }
import ./notices
import ./rulebook
import ./state { State }

// Wherever the delay held a boat up, its two notices together now give the new figure, or the old
// one if the boat set out before the day that the new one goes from. They hold it up nowhere else.
pub fn never_both_or_neither(
  edit db: State,
  edit tx: Tx,
  dispatcher: Staff,
  number: Int,
  minutes: DelayMinutes,
  line: Line,
  sailing: Sailing,
  pier: Pier,
) -> ProofOnly<Bool> fails nothing {
  proved require sailing.departs >= rulebook.earliest_in_play(clock.today(tx.now)) * 1440
  claim result

  (before, today) = (copy db, clock.today(tx.now))
  first_day = db.notices.get(number)?.dates.first else return proof_only(true)
  latest = notices.change_minutes(dispatcher, edit db, edit tx, number, minutes) catch _ {
    return proof_only(true)
  }

  spec was = counted(before, number, line, sailing, pier)
  spec is_now = counted(db, number, line, sailing, pier) + counted(db, latest, line, sailing, pier)
  spec is_before_it = sailing.departs < max(today, first_day).day_number() * 1440
  proof_only(is_now == if was == 0 or is_before_it { was } else { minutes })
}

// The minutes that one saved notice costs this boat.
spec fn counted(db: State, number: Int, line: Line, sailing: Sailing, pier: Pier) -> Int {
  notice = db.notices.row(number) else return 0
  if notice.withdrawn_at is none { rulebook.delay_by(line, notice, sailing, pier) } else { 0 }
}
