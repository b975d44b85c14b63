// Every change to a seat, a wait or a note of a move is made here. None leaves a desk free that
// someone is waiting for, and whoever is moved by a line is told.
import calls
import server/backend { Tx }
import ./move_mail
import ./state { State, Wait }

// Going to a room, or asking for it, costs the user their place in any other line. `giving_up` is
// the id of the room whose line they've agreed to leave. If their wait has begun, changed or ended
// since their screen was drawn, they haven't agreed to what would happen.
pub fn check_agreed(db: State, user_id: Str, room_id: Str, giving_up: Text?) {
  claim succeeds == has_agreed(db, user_id, room_id, giving_up)

  awaited_id = db.waits.get(user_id)?.room_id
  if awaited_id == room_id or awaited_id == giving_up { return }
  if awaited_id is some(id) and db.rooms.get(id) is some(awaited) {
    fail calls.invalid(
      "You'd lose your place in line for {awaited.name}, so nothing was changed. Choose again if you're sure."
    )
  }

  fail calls.invalid(
    "Your wait has just ended, so nothing was changed. Choose again if you're sure."
  )
}

// Moves the caller to a room that has space.
pub fn move(edit db: State, edit tx: Tx, room_id: Str) {
  claim if (old db).is_valid() and not (old db).has_no_space(room_id) { db.is_valid() }

  left = db.seats.get(tx.user_id)
  seat(edit db, tx.user_id, room_id)
  if left is some(left_id) { fill_desks(edit db, edit tx, left_id) }
}

// Swaps the caller with whoever in the room has waited longest for theirs, or returns false if
// there's nobody. No desk comes free, so no line moves.
pub fn swap(edit db: State, edit tx: Tx, room_id: Str) -> Bool {
  claim result == can_swap(old db, tx.user_id, room_id)
  claim if result { has_swapped(old db, db, tx.user_id, room_id) } else { identical(db, old db) }
  claim if (old db).is_valid() { db.is_valid() }

  own_id = db.seats.get(tx.user_id) else return false
  (partner, _) = db.line(own_id).first_where(((user_id, _)) => db.seats.get(user_id) == room_id)
    else return false

  if own_id == room_id { panic("nobody waits for their own room") }
  seat(edit db, tx.user_id, room_id)
  admit(edit db, edit tx, partner, own_id)
  true
}

// They keep their place in any line.
pub fn unseat(edit db: State, edit tx: Tx, user_id: Str) {
  claim if (old db).is_valid() { db.is_valid() }

  left_id = db.seats.get(user_id) else return
  clear_seat(edit db, user_id)
  fill_desks(edit db, edit tx, left_id)
}

// Takes someone out of their line, and then their seat, so that no move can bring them back.
pub fn remove_person(edit db: State, edit tx: Tx, user_id: Str) {
  db.waits.remove(user_id)
  unseat(edit db, edit tx, user_id)
}

// For a room that's being removed. Its occupants are left without a room and its line ends, while
// every other seat and wait stays.
pub fn clear_room(edit db: State, room_id: Str) {
  claim every user_id: Text {
    was = (old db).seats.row(user_id)
    db.seats.row(user_id) == if was == room_id { none } else { was }
  }

  claim every user_id: Text {
    was = (old db).waits.row(user_id)
    db.waits.row(user_id) == if was?.room_id == room_id { none } else { was }
  }

  claim db.seats.count_by(it => it.room, room_id) == 0
  claim every other: Text {
    other == room_id or db.headcount(other) == (old db).headcount(other)
  }

  occupants = db.seats.all_with_key(it => it.room, room_id).keys()
  for done, user_id in occupants {
    invariant every other: Text {
      db.seats.row(other)
        == if occupants[..done].has(other) { none } else { (old db).seats.row(other) }
    }

    invariant every other: Text {
      other == room_id or db.headcount(other) == (old db).headcount(other)
    }

    clear_seat(edit db, user_id)
  }

  waiting = db.waits.all_with_key(it => it.room, room_id).keys()
  for done, user_id in waiting {
    invariant every other: Text {
      db.waits.row(other)
        == if waiting[..done].has(other) { none } else { (old db).waits.row(other) }
    }

    db.waits.remove(user_id)
  }
}

// Puts them last in a full room's line, in place of any other, unless they're already in it.
pub fn join_line(edit db: State, user_id: Str, room_id: Str) {
  if db.waits.get(user_id)?.room_id == room_id { return }
  last_turn = db.line(room_id).last().map(((_, wait)) => wait.turn) else 0
  db.waits.put(user_id, Wait { room_id, turn: last_turn + 1 })
}

// This leaves alone a wait for any other room.
pub fn leave_line(edit db: State, user_id: Str, room_id: Str) {
  if db.waits.get(user_id)?.room_id == room_id { db.waits.remove(user_id) }
}

// This leaves alone a note about any other room.
pub fn dismiss_note(edit db: State, user_id: Str, room_id: Str) {
  if db.move_notes.get(user_id) == room_id { db.move_notes.remove(user_id) }
}

// Gives each of the room's free desks to whoever has waited longest, and then the desks that those
// people leave, and so on. That comes to an end, since each move ends a wait.
pub fn fill_desks(edit db: State, edit tx: Tx, room_id: Str) {
  claim only_lines_move(old db, db, none)
  claim if (old db).is_valid_but_for([Text(room_id)]) { db.is_valid() }

  var to_fill: List<Text> = [room_id]
  spec was_valid = db.is_valid_but_for(to_fill)
  while to_fill.pop() is some(id) {
    invariant only_lines_move(old db, db, none)
    invariant if was_valid { db.is_valid_but_for(to_fill) }

    if db.is_full(id) { continue }
    user_id = first_in_line(db, id) else continue
    to_fill.push(id)
    if db.seats.get(user_id) is some(left_id) { to_fill.push(left_id) }
    admit(edit db, edit tx, user_id, id)
  }
}

// This reads just one row, since a whole line may move in at once.
fn first_in_line(db: State, room_id: Str) -> Text? {
  claim if result is none {
    every user_id: Text { db.waits.row(user_id)?.room_id != room_id }
  }

  claim if result is some(user_id) {
    db.waits.row(user_id)?.room_id == room_id
      and every other: Text { not is_ahead(db, other, user_id) }
  }

  db.waits.all_by(it => it.turn).under(room_id).limit(1).keys().first()
}

// Moves someone to the room that they've been waiting for, and tells them.
fn admit(edit db: State, edit tx: Tx, user_id: Str, room_id: Str) {
  room = db.rooms.get(room_id) else panic("a line ends when its room is removed")
  seat(edit db, user_id, room_id)
  db.move_notes.put(user_id, room_id)
  move_mail.queue(edit tx, user_id, room.name)
}

fn seat(edit db: State, user_id: Str, room_id: Str) {
  db.seats.put(user_id, room_id)
  db.waits.remove(user_id)
  db.move_notes.remove(user_id)
}

fn clear_seat(edit db: State, user_id: Str) {
  db.seats.remove(user_id)
  db.move_notes.remove(user_id)
}

// ## The rules in NOTES.md, which claims compare a change with

pub spec fn has_agreed(db: State, user_id: Str, room_id: Str, giving_up: Text?) -> Bool {
  db.waits.row(user_id)?.room_id == room_id or db.waits.row(user_id)?.room_id == giving_up
}

// If they were waiting, they have the same place, or the room itself, or it's the one they gave up.
pub spec fn loses_only(before: State, after: State, user_id: Str, giving_up: Text?) -> Bool {
  if before.waits.row(user_id) is some(wait) {
    after.waits.row(user_id) == wait
      or after.seats.row(user_id) == wait.room_id
      or giving_up == wait.room_id
  } else {
    true
  }
}

pub spec fn is_ahead(db: State, first: Str, second: Str) -> Bool {
  db.waits.row(first) is some(a)
    and db.waits.row(second) is some(b)
    and a.room_id == b.room_id
    and a.turn < b.turn
}

pub spec fn is_untouched(before: State, after: State, user_id: Str) -> Bool {
  after.seats.row(user_id) == before.seats.row(user_id)
    and after.waits.row(user_id) == before.waits.row(user_id)
    and after.move_notes.row(user_id) == before.move_notes.row(user_id)
}

// They sit in the room that they were waiting for, and have a note in place of their wait.
pub spec fn was_admitted(before: State, after: State, user_id: Str) -> Bool {
  before.waits.row(user_id) is some(wait)
    and after.seats.row(user_id) == wait.room_id
    and after.waits.row(user_id) is none
    and after.move_notes.row(user_id) == wait.room_id
}

// They sit in the room, with no wait and no note.
pub spec fn has_moved(after: State, user_id: Str, room_id: Str) -> Bool {
  after.seats.row(user_id) == room_id
    and after.waits.row(user_id) is none
    and after.move_notes.row(user_id) is none
}

// Nobody is left waiting while someone who was behind them is let in.
spec fn nobody_jumps(before: State, after: State) -> Bool {
  every first: Text {
    every second: Text {
      if is_ahead(before, first, second) and was_admitted(before, after, second) {
        after.waits.row(first) is none
      }
    }
  }
}

// All that happens to anyone but `except` is that lines move up, in order.
pub spec fn only_lines_move(before: State, after: State, except: Str?) -> Bool {
  nobody_jumps(before, after) and every other: Text {
    except == other or is_untouched(before, after, other) or was_admitted(before, after, other)
  }
}

// Whether `other` sits in the room, and is waiting for the user's.
spec fn would_swap(db: State, user_id: Str, room_id: Str, other: Str) -> Bool {
  db.seats.row(other) == room_id
    and db.waits.row(other) is some(wait)
    and db.seats.row(user_id) == wait.room_id
}

pub spec fn can_swap(db: State, user_id: Str, room_id: Str) -> Bool {
  any other: Text { would_swap(db, user_id, room_id, other) }
}

// Both people have moved, the partner is the one who had waited longest, and that's all.
pub spec fn has_swapped(before: State, after: State, user_id: Str, room_id: Str) -> Bool {
  has_moved(after, user_id, room_id) and any partner: Text {
    would_swap(before, user_id, room_id, partner)
      and was_admitted(before, after, partner)
      and every other: Text {
        (other == user_id or other == partner or is_untouched(before, after, other))
          and not (would_swap(before, user_id, room_id, other) and is_ahead(before, other, partner))
      }
  }
}
