// Waiting for a desk in a full room. No export here takes a user's id, or sends one.
import calls
import server/backend { Tx, User }
import ./access
import ./seating
import ./state { State, Wait }

pub type Answer = moved | waiting

export mutation ask_for(_: User, edit db: State, edit tx: Tx, room_id: Text) -> Answer {
  room = access.room(db, room_id)
  if db.seats.get(tx.user_id) == room_id { fail calls.invalid("You already sit in {room.name}.") }
  if not db.is_full(room_id) {
    seating.move(edit db, edit tx, room_id)
    return :moved
  }

  if seating.swap(edit db, edit tx, room_id) { return :moved }
  if db.waits.get(tx.user_id)?.room_id != room_id {
    last_turn = db.line(room_id).last().map(((_, wait)) => wait.turn) else 0
    db.waits.put(tx.user_id, Wait { room_id, turn: last_turn + 1 })
  }

  :waiting
}

// This names the room, so that an old screen can't give up a place in another line.
export mutation withdraw(_: User, edit db: State, edit tx: Tx, room_id: Text) {
  if db.waits.get(tx.user_id)?.room_id == room_id { db.waits.remove(tx.user_id) }
}

// This names the room, so that an old screen can't dismiss the news of a later move.
export mutation dismiss_note(_: User, edit db: State, edit tx: Tx, room_id: Text) {
  if db.move_notes.get(tx.user_id) == room_id { db.move_notes.remove(tx.user_id) }
}
