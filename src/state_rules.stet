// The rules that every change has to pass, whichever mutation or job makes it. If one is broken,
// nothing is saved. state.tests breaks each one on purpose.
//
// Every rule is tested as the server runs. With `keeps_rule`, it's also proved that no change can
// break it. That proof starts from any rows at all, so a rule that's only kept if it held before
// the change uses `guard_rule`, which just tests it.
part of state

pub State is saved_state.Stored {
  keeps_members = true
  keeps_jobs = true
  staff_role = Role.manager.rank()  // The lowest rank for an export that takes `Staff`.

  // These are only tested on changes. Most depend on who makes the change, or on what it replaces.
  fn rules(before: State, after: State, edit tx: saved_state.Tx) {
    // A new table won't compile until it's listed here, which is the time to give it a rule.
    State {
      scale: _,
      names: _,
      inviters: _,
      rooms: _,
      seats: _,
      waits: _,
      move_notes: _,
      reports: _,
      comforts: _,
    } = after

    kept_names = tx.keeps_rule(
      "only a manager can set someone else's name",
      may_change_names(before, after, tx),
    )
    proved require kept_names

    kept_inviters = tx.keeps_rule(
      "an invitation is recorded under the manager who sends it",
      may_change_inviters(before, after, tx),
    )
    proved require kept_inviters

    kept_office = tx.keeps_rule(
      "only a manager can change the rooms or the scale",
      may_change_office(before, after, tx),
    )
    proved require kept_office

    kept_seats = tx.keeps_rule(
      "people are only put in a room that they chose or waited for, though a manager can take them out",
      may_change_seats(before, after, tx),
    )
    proved require kept_seats

    kept_waits = tx.keeps_rule(
      "nobody else can change my wait, and only a manager or my move can end it",
      may_change_waits(before, after, tx),
    )
    proved require kept_waits

    kept_order = tx.keeps_rule("a line is joined at its end", are_joined_last(before, after))
    proved require kept_order

    // This could be an invariant, but a stale note is no reason for a release not to start.
    kept_notes = tx.keeps_rule(
      "a note is about the room that its reader sits in",
      are_notes_true(before, after),
    )
    proved require kept_notes

    kept_reports = tx.keeps_rule(
      "only its author can make, change or delete a report",
      may_change_reports(before, after, tx),
    )
    proved require kept_reports

    // By the rule above, only this user's reports can have changed. An invariant has no user, and
    // would have to look inside everyone's.
    tx.guard_rule(
      "what's charted for a person is what their reports add up to",
      is_comfort_up_to_date(after, tx.user_id),
    )

    // This proves the two rules that `invariants` only guards, given that they held before.
    if not tx.skips_proof {
      proved require if before.is_valid() { after.is_valid() }
    }
  }

  // These are tested on changes too, and also on all the rows that a new release starts with, which
  // it won't do if one is broken. So they're about how rows fit together, whoever saved them.
  fn invariants(before: State, after: State, edit checks: saved_state.Checks) {
    kept_room_exists =
      checks.keeps_rule("people only sit in rooms that exist", are_seats_listed(before, after))
    proved require kept_room_exists

    kept_nobody_left = checks.keeps_rule(
      "nobody is left in a room that's removed",
      are_removed_rooms_empty(before, after),
    )
    proved require kept_nobody_left

    checks.guard_rule("no room has more occupants than desks", are_desks_enough(before, after))
    checks.guard_rule(
      "people only wait for rooms that are full",
      are_awaited_rooms_full(before, after),
    )

    kept_waiting_elsewhere =
      checks.keeps_rule("nobody waits for their own room", are_waits_for_other_rooms(before, after))
    proved require kept_waiting_elsewhere
  }
}

// ## Who may change what

fn is_by_manager(tx: saved_state.Tx) -> Bool { tx.role >= Role.manager.rank() }

fn may_change_names(before: State, after: State, tx: saved_state.Tx) -> Bool {
  after.names.all_changes(before.names, (user_id, _, _) => user_id == tx.user_id)
    or is_by_manager(tx)
}

fn may_change_inviters(before: State, after: State, tx: saved_state.Tx) -> Bool {
  after.inviters.all_changes(before.inviters, (_, _, inviter_id) => {
    is_by_manager(tx) and (inviter_id is none or inviter_id == tx.user_id)
  })
}

fn may_change_office(before: State, after: State, tx: saved_state.Tx) -> Bool {
  are_same_rooms = after.rooms.all_changes(before.rooms, (_, _, _) => false)
  (are_same_rooms and after.scale == before.scale) or is_by_manager(tx)
}

fn may_change_seats(before: State, after: State, tx: saved_state.Tx) -> Bool {
  after.seats.all_changes(before.seats, (user_id, _, seat) => {
    user_id == tx.user_id or match seat {
      some(room_id) => before.waits.get(user_id)?.room_id == room_id
      none => is_by_manager(tx)
    }
  })
}

// A manager ends a wait by disabling its owner, or by removing its room.
fn may_change_waits(before: State, after: State, tx: saved_state.Tx) -> Bool {
  after.waits.all_changes(before.waits, (user_id, was, wait) => {
    user_id == tx.user_id
      or (wait is none and (is_by_manager(tx) or after.seats.get(user_id) == was?.room_id))
  })
}

fn may_change_reports(before: State, after: State, tx: saved_state.Tx) -> Bool {
  after.reports.all_changes(before.reports, (key, _, row) => is_own(tx.user_id, key.0, row))
    and after.comforts.all_changes(before.comforts, (key, _, row) => is_own(tx.user_id, key, row))
}

// Whether a row is filed under this user's id and, unless it has been removed, is private to them.
fn is_own<T>(user_id: Str, filed_under: Str, row: Private<T>?) -> Bool {
  filed_under == user_id and (row is none or row?.owner == user_id)
}

// ## What a change has to leave true

fn are_joined_last(before: State, after: State) -> Bool {
  after.waits.all_new_values(
    before.waits,
    wait => wait,
    wait => before.line(wait.room_id).all(((_, ahead)) => ahead.turn < wait.turn),
  )
}

fn are_notes_true(before: State, after: State) -> Bool {
  after.move_notes.all_changes(before.move_notes, (id, _, _) => after.has_true_note(id))
    and after.seats.all_changes(before.seats, (id, _, _) => after.has_true_note(id))
}

fn State.has_true_note(self, user_id: Str) -> Bool {
  room_id = @move_notes.get(user_id) else return true
  @seats.get(user_id) == room_id
}

fn is_comfort_up_to_date(after: State, user_id: Str) -> Bool {
  reader = private_rows.read_as(user_id)
  history =
    after.reports.all().under(user_id).values().filter_map(row => row.read(reader)?.observation)
  match after.comforts.get(user_id) {
    some(row) => not history.is_empty() and row.read(reader) == comfort.from_history(history)
    none => history.is_empty()
  }
}

// ## The invariants

fn are_seats_listed(before: State, after: State) -> Bool {
  after.seats.all_new_values(before.seats, room_id => room_id, id => after.rooms.has(id))
}

fn are_removed_rooms_empty(before: State, after: State) -> Bool {
  after.rooms.all_changes(before.rooms, (id, _, _) => {
    after.rooms.has(id) or after.seats.count_by(it => it.room, id) == 0
  })
}

fn are_desks_enough(before: State, after: State) -> Bool {
  after.seats.all_new_values(before.seats, id => id, id => after.has_enough_desks(id))
    and after.rooms.all_changes(before.rooms, (id, _, _) => after.has_enough_desks(id))
}

fn State.has_enough_desks(self, room_id: Str) -> Bool {
  desks = @rooms.get(room_id)?.desks else return true
  @occupant_count(room_id) <= desks
}

fn are_awaited_rooms_full(before: State, after: State) -> Bool {
  after.waits.all_new_values(before.waits, it => it.room_id, id => after.is_full(id))
    and after.seats.all_old_rows(before.seats, id => after.is_full_if_awaited(id))
    and after.rooms.all_changes(before.rooms, (id, _, _) => after.is_full_if_awaited(id))
}

fn State.is_full_if_awaited(self, room_id: Str) -> Bool {
  @waits.count_by(it => it.room, room_id) == 0 or @is_full(room_id)
}

fn are_waits_for_other_rooms(before: State, after: State) -> Bool {
  after.waits.all_changes(before.waits, (id, _, _) => not after.waits_for_own_room(id))
    and after.seats.all_changes(before.seats, (id, _, _) => not after.waits_for_own_room(id))
}

fn State.waits_for_own_room(self, user_id: Str) -> Bool {
  @waits.get(user_id) is some(wait) and @seats.get(user_id) == wait.room_id
}
