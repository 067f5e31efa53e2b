// What the server saves, and the rules that it follows. Rows are held in memory, and each change is
// synced to a log on disk before the reply is sent.
part journey_table
part state_checks

import unicode
import server/backend { User }
import server/members
import server/private_rows { Private }
import server/saved_state
import server/store
import ../share/clock
import ../share/journey { Journey }
import ../share/line { Boat, BoatNumber, Footpath, Pier, PierId }
import ../share/notice { Notice }
import ./access
import ./roles { Role }

// A form shows the message that follows each `where`.
pub type UserName = Text
  where not it.is_blank() and it.char_count() <= 100, "Enter a name of up to 100 characters."

pub data PierIndexes { name: store.Index<Text>, mark: store.Index<Int> }

pub PierIndexes is store.Indexes<PierId, Pier> {
  fn add_keys(edit self, _id: PierId, pier: Pier) {
    @name.add_unique(unicode.name_key(pier.name))
    @mark.add_unique(pier.mark)
  }
}

// `last_day` has the notices that haven't been withdrawn, by the number of their last day.
// `replaces` has those that took another's place, by that one's number.
pub data NoticeIndexes { last_day: store.Index<Int>, replaces: store.Index<Int> }

pub NoticeIndexes is store.Indexes<Int, Notice> {
  fn add_keys(edit self, _number: Int, posted: Notice) {
    if posted.withdrawn_at is none {
      @last_day.add(posted.dates.last?.day_number() else Int.max_value())
    }

    if posted.replaces is some(replaced) { @replaces.add(replaced.number) }
  }
}

pub data SavedJourney { number: Int, journey: Journey }

pub type PierTable = store.Table<PierId, Pier, store.InMemory, PierIndexes>
pub type FootpathTable = store.Table<(PierId, PierId), Footpath>  // lower id first
pub type BoatTable = store.Table<BoatNumber, Boat>

pub type State {
  // By user id. Show these to others, and not email addresses.
  pub names: store.Table<Text, UserName> = store.Table(),
  pub piers: PierTable = store.Table(),
  pub footpaths: FootpathTable = store.Table(),
  pub boats: BoatTable = store.Table(),
  // by number
  pub notices: store.Table<Int, Notice, store.InMemory, NoticeIndexes> = store.Table(),

  // By rider and number. These say where someone is each day, so only this module and its parts
  // can find them, and only access.own can read them.
  journeys: store.Table<(Text, Int), Private<SavedJourney>> = store.Table(),

  // These only go up, so nothing that names a removed pier or boat can come to mean another.
  pub last_pier_id: Int = 0,
  pub last_boat_number: Int = 0,
}

pub State is store.Tables

pub const database = saved_state.Database<State>.new()

// Users sign in with an email address that they've shown is theirs. Their session is in a cookie.
pub const store_options: saved_state.Options = saved_state.Options {
  members: members.Options {
    token_transport: :cookie,
    names: :confirmed_emails,
    // Any admin can demote or disable the rest, so that one who leaves can be removed.
    top_role: Role.admin.rank(),
  },
}

pub State is saved_state.Stored {
  keeps_members = true
  keeps_jobs = true
  staff_role = Role.dispatcher.rank()  // The lowest rank for an export that takes `Staff`.

  // This runs after every change, whichever mutation, job or sign-up made it. If a rule is broken,
  // nothing is saved. One that has a `proved require` is also proved of every change.
  // state_checks.stet has the checks, and state.tests breaks each one on purpose.
  fn rules(before: State, after: State, edit tx: saved_state.Tx) {
    change = Change.of(before, after, tx)

    // People
    tx.guard_rule("only a dispatcher can set someone else's name", change.may_set_names())
    var kept = tx.keeps_rule("nobody changes another's journeys", change.keeps_to_own_journeys())
    proved require kept

    // Piers and boats
    kept = tx.keeps_rule("only a dispatcher changes the line", change.may_edit_line())
    proved require kept
    kept = tx.keeps_rule("a pier's id is never used again", change.has_fresh_pier_ids())
    proved require kept
    kept = tx.keeps_rule("a boat's number is never used again", change.has_fresh_boat_numbers())
    proved require kept
    kept = tx.keeps_rule("a notice in play never loses a boat that it names", change.spares_boats())
    proved require kept

    // Notices
    kept = tx.keeps_rule("only a dispatcher posts or withdraws a notice", change.may_edit_board())
    proved require kept
    kept = tx.keeps_rule("a notice can only be withdrawn, and that's final", change.keeps_notices())
    proved require kept
    kept = tx.keeps_rule("a notice is withdrawn just as it's replaced", change.withdraws_replaced())
    proved require kept
    kept = tx.keeps_rule("nobody posts a notice for a day that has passed", change.backdates_none())
    proved require kept
    tx.guard_rule("a new delay repeats no standing one", change.repeats_no_delay())
  }

  // This runs after every change too, and on all the rows when a new release first starts.
  fn invariants(before: State, after: State, edit checks: saved_state.Checks) {
    is_filed_right = after.notices.all_changes(before.notices, (number, _, new_notice) => {
      new_notice is none or new_notice?.number == number
    })

    checks.guard_rule("a notice is saved under its number", is_filed_right)
    proved require if before.is_valid() and checks.have_passed() { after.is_valid() }
  }
}

// So the number that a dispatcher sees on a notice is the one that withdraws it.
pub spec fn State.is_valid(self) -> Bool {
  every number: Int {
    if @notices.row(number) is some(posted) { posted.number == number }
  }
}

pub proof fn new_state_is_valid() { claim State {}.is_valid() }

pub spec fn State.differs_only_in_notice(self, before: State, number: Int) -> Bool {
  @notices.differs_only_at(before.notices, number)
    and identical(self, State { ..before, notices: @notices })
}

pub spec fn State.differs_only_in_notices(self, before: State, one: Int, other: Int) -> Bool {
  identical(self, State { ..before, notices: @notices }) and every number: Int {
    number == one or number == other or identical(@notices.row(number), before.notices.row(number))
  }
}
