// What the server saves, and the rules that it follows. Rows are held in memory, and each change is
// synced to a log on disk before the reply is sent.
part journey_table

import unicode
import server/backend { User }
import server/members
import server/private_rows { Private }
import server/saved_state
import server/store
import ../share/clock
import ../share/journey { Journey }
import ../share/line { Boat, BoatNumber, Footpath, Pier, PierId }
import ../share/notice { Notice }
import ./access
import ./roles { Role }

// A form shows the message that follows each `where`.
pub type UserName = Text
  where not it.is_blank() and it.char_count() <= 100, "Enter a name of up to 100 characters."

pub data PierIndexes { name: store.Index<Text>, mark: store.Index<Int> }

pub PierIndexes is store.Indexes<PierId, Pier> {
  fn add_keys(edit self, _id: PierId, pier: Pier) {
    @name.add_unique(unicode.name_key(pier.name))
    @mark.add_unique(pier.mark)
  }
}

// `last_day` has the notices that haven't been withdrawn, by the number of their last day.
// `replaces` has those that took another's place, by that one's number.
pub data NoticeIndexes { last_day: store.Index<Int>, replaces: store.Index<Int> }

pub NoticeIndexes is store.Indexes<Int, Notice> {
  fn add_keys(edit self, _number: Int, posted: Notice) {
    if posted.withdrawn_at is none {
      @last_day.add(posted.dates.last?.day_number() else Int.max_value())
    }

    if posted.replaces is some(replaced) { @replaces.add(replaced.number) }
  }
}

pub data SavedJourney { number: Int, journey: Journey }

pub type PierTable = store.Table<PierId, Pier, store.InMemory, PierIndexes>
pub type FootpathTable = store.Table<(PierId, PierId), Footpath>  // lower id first
pub type BoatTable = store.Table<BoatNumber, Boat>

pub type State {
  // By user id. Show these to others, and not email addresses.
  pub names: store.Table<Text, UserName> = store.Table(),
  pub piers: PierTable = store.Table(),
  pub footpaths: FootpathTable = store.Table(),
  pub boats: BoatTable = store.Table(),
  // by number
  pub notices: store.Table<Int, Notice, store.InMemory, NoticeIndexes> = store.Table(),

  // By rider and number. These say where someone is each day, so only journey_table.stet can
  // find them, and only access.own can read them.
  journeys: store.Table<(Text, Int), Private<SavedJourney>> = store.Table(),

  // These only go up, so nothing that names a removed pier or boat can come to mean another.
  pub last_pier_id: Int = 0,
  pub last_boat_number: Int = 0,
}

pub State is store.Tables

pub const database = saved_state.Database<State>.new()

// Users sign in with an email address that they've shown is theirs. Their session is in a cookie.
pub const store_options: saved_state.Options = saved_state.Options {
  members: members.Options {
    token_transport: :cookie,
    names: :confirmed_emails,
    // So that an admin who leaves can be removed by another. Any admin can then demote or disable
    // the rest, so say that in your README.
    top_role: Role.admin.rank(),
  },
}

pub State is saved_state.Stored {
  keeps_members = true
  keeps_jobs = true
  staff_role = Role.dispatcher.rank()  // The lowest rank for an export that takes `Staff`.

  // This runs after every change, whichever mutation, job or sign-up made it. If a rule is broken,
  // nothing is saved. state.tests breaks each one on purpose.
  fn rules(before: State, after: State, edit tx: saved_state.Tx) {
    // A new table won't compile until it's listed here. Give it a rule, or write `name: _`.
    State { names, piers, footpaths, boats, notices, journeys, last_pier_id, last_boat_number } =
      after

    is_dispatcher = tx.role >= Role.dispatcher.rank()

    only_own_name = names.all_changes(before.names, (member_id, _, _) => member_id == tx.user_id)
    tx.guard_rule("only a dispatcher can set someone else's name", only_own_name or is_dispatcher)

    is_same_line = piers.all_changes(before.piers, (_, _, _) => false)
      and footpaths.all_changes(before.footpaths, (_, _, _) => false)
      and boats.all_changes(before.boats, (_, _, _) => false)
    kept_line = tx.keeps_rule("only a dispatcher changes the line", is_same_line or is_dispatcher)
    proved require kept_line

    has_fresh_piers = before.last_pier_id <= last_pier_id
      and piers.all_changes(before.piers, (id, old_pier, _) => {
        old_pier is not none or before.last_pier_id < id <= last_pier_id
      })

    kept_pier_ids = tx.keeps_rule("a pier's id is never used again", has_fresh_piers)
    proved require kept_pier_ids

    has_fresh_boats = before.last_boat_number <= last_boat_number
      and boats.all_changes(before.boats, (number, old_boat, _) => {
        old_boat is not none or before.last_boat_number < number <= last_boat_number
      })

    kept_boat_numbers = tx.keeps_rule("a boat's number is never used again", has_fresh_boats)
    proved require kept_boat_numbers

    has_named_boats = boats.all_changes(before.boats, (_, _, new_boat) => new_boat is not none)
      or access.notices_in_play(after, clock.today(tx.now)).all(posted => {
        posted.effect.boat_numbers()
          .all(number => boats.has(number) or not before.boats.has(number))
      })

    kept_named_boats =
      tx.keeps_rule("a notice in play never loses a boat that it names", has_named_boats)
    proved require kept_named_boats

    is_same_board = notices.all_changes(before.notices, (_, _, _) => false)
    kept_board =
      tx.keeps_rule("only a dispatcher posts or withdraws a notice", is_same_board or is_dispatcher)
    proved require kept_board

    only_withdrawn = notices.all_changes(before.notices, (_, old_notice, new_notice) => {
      was = old_notice else return true
      was.withdrawn_at is none and new_notice == Notice { ..was, withdrawn_at: tx.now }
    })

    kept_wording = tx.keeps_rule("a notice can only be withdrawn, and that's final", only_withdrawn)
    proved require kept_wording

    is_handed_over = notices.all_changes(before.notices, (_, old_notice, new_notice) => {
      if old_notice is not none { return true }
      replaced = new_notice?.replaces else return true
      before.notices.get(replaced.number) is some(was)
        and was.withdrawn_at is none
        and notices.get(replaced.number)?.withdrawn_at is not none
    })

    kept_handover = tx.keeps_rule("a notice is withdrawn just as it's replaced", is_handed_over)
    proved require kept_handover

    // An older build may have saved two that are alike, so this only looks at new ones.
    counts_once = notices.all_changes(before.notices, (number, _, new_notice) => {
      added = new_notice else return true
      if added.withdrawn_at is not none or added.effect is not :delay(_) { return true }
      access.standing_notices(after, added.dates.first.day_number()).all(
        other => other.number == number
          or other.effect != added.effect
          or (added.dates.last is some(last) and last < other.dates.first)
      )
    })

    tx.guard_rule("a new delay repeats no standing one", counts_once)

    not_backdated = notices.all_new_values(
      before.notices,
      it => it.dates.first,
      day => day >= clock.today(tx.now),
    )
    kept_dates = tx.keeps_rule("nobody posts a notice for a day that has passed", not_backdated)
    proved require kept_dates

    only_own_journeys = journeys.all_changes(before.journeys, (key, _, new_row) => {
      key.0 == tx.user_id and (new_row is none or new_row?.owner == tx.user_id)
    })

    kept_journeys = tx.keeps_rule("nobody changes another's journeys", only_own_journeys)
    proved require kept_journeys
  }

  // This runs after every change too, and on all the rows when a new release first starts.
  fn invariants(before: State, after: State, edit checks: saved_state.Checks) {
    is_filed_right = after.notices.all_changes(before.notices, (number, _, new_notice) => {
      new_notice is none or new_notice?.number == number
    })

    checks.guard_rule("a notice is saved under its number", is_filed_right)
    proved require if before.is_valid() and checks.have_passed() { after.is_valid() }
  }
}

// So the number that a dispatcher sees on a notice is the one that withdraws it.
pub spec fn State.is_valid(self) -> Bool {
  every number: Int {
    if @notices.row(number) is some(posted) { posted.number == number }
  }
}

pub proof fn new_state_is_valid() { claim State {}.is_valid() }

pub spec fn State.differs_only_in_notice(self, before: State, number: Int) -> Bool {
  @notices.differs_only_at(before.notices, number)
    and identical(self, State { ..before, notices: @notices })
}

pub spec fn State.differs_only_in_notices(self, before: State, one: Int, other: Int) -> Bool {
  identical(self, State { ..before, notices: @notices }) and every number: Int {
    number == one or number == other or identical(@notices.row(number), before.notices.row(number))
  }
}
