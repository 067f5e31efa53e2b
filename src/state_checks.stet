// The checks behind `State.rules`, in its order. They don't call the mutations' own checks, so that
// one slip can't get past both.
part of state

// One change to the State, with who made it and when.
type Change { before: read State, after: read State, user_id: Text, role: Int, now: Moment }

fn Change.of(before: State, after: State, tx: saved_state.Tx) -> Change {
  from before, after

  // A new table won't compile until it's listed here, so that it isn't left without a rule.
  State {
    names: _,
    piers: _,
    footpaths: _,
    boats: _,
    notices: _,
    journeys: _,
    last_pier_id: _,
    last_boat_number: _,
  } = after

  Change { before, after, user_id: tx.user_id, role: tx.role, now: tx.now }
}

fn Change.is_by_dispatcher(self) -> Bool { @role >= Role.dispatcher.rank() }

// ## People

fn Change.may_set_names(self) -> Bool {
  @is_by_dispatcher() or @after.names.all_changes(@before.names, (id, _, _) => id == @user_id)
}

fn Change.keeps_to_own_journeys(self) -> Bool {
  @after.journeys.all_changes(@before.journeys, (key, _, new_row) => {
    key.0 == @user_id and (new_row is none or new_row?.owner == @user_id)
  })
}

// ## Piers and boats

fn Change.may_edit_line(self) -> Bool {
  @is_by_dispatcher()
    or (@after.piers.all_changes(@before.piers, (_, _, _) => false)
      and @after.footpaths.all_changes(@before.footpaths, (_, _, _) => false)
      and @after.boats.all_changes(@before.boats, (_, _, _) => false))
}

fn Change.has_fresh_pier_ids(self) -> Bool {
  @before.last_pier_id <= @after.last_pier_id
    and @after.piers.all_changes(@before.piers, (id, old_pier, _) => {
      old_pier is not none or @before.last_pier_id < id <= @after.last_pier_id
    })
}

fn Change.has_fresh_boat_numbers(self) -> Bool {
  @before.last_boat_number <= @after.last_boat_number
    and @after.boats.all_changes(@before.boats, (number, old_boat, _) => {
      old_boat is not none or @before.last_boat_number < number <= @after.last_boat_number
    })
}

// Few changes remove a boat, and the rest needn't read the notices.
fn Change.spares_boats(self) -> Bool {
  @after.boats.all_changes(@before.boats, (_, _, new_boat) => new_boat is not none)
    or access.notices_in_play(@after, clock.today(@now)).all(posted => {
      posted.effect.boat_numbers()
        .all(number => @after.boats.has(number) or not @before.boats.has(number))
    })
}

// ## Notices

fn Change.may_edit_board(self) -> Bool {
  @is_by_dispatcher() or @after.notices.all_changes(@before.notices, (_, _, _) => false)
}

fn Change.keeps_notices(self) -> Bool {
  @after.notices.all_changes(@before.notices, (_, old_notice, new_notice) => {
    was = old_notice else return true
    was.withdrawn_at is none and new_notice == Notice { ..was, withdrawn_at: @now }
  })
}

fn Change.withdraws_replaced(self) -> Bool {
  @after.notices.all_changes(@before.notices, (_, old_notice, new_notice) => {
    if old_notice is not none { return true }
    replaced = new_notice?.replaces else return true
    @before.notices.get(replaced.number) is some(was)
      and was.withdrawn_at is none
      and @after.notices.get(replaced.number)?.withdrawn_at is not none
  })
}

fn Change.backdates_none(self) -> Bool {
  today = clock.today(@now)
  @after.notices.all_new_values(@before.notices, it => it.dates.first, day => day >= today)
}

// An older build may have saved two that are alike, so this only looks at new ones.
fn Change.repeats_no_delay(self) -> Bool {
  @after.notices.all_changes(@before.notices, (number, _, new_notice) => {
    added = new_notice else return true
    if added.withdrawn_at is not none or added.effect is not :delay(_) { return true }
    access.standing_notices(@after, added.dates.first.day_number()).all(
      other => other.number == number
        or other.effect != added.effect
        or (added.dates.last is some(last) and last < other.dates.first)
    )
  })
}
