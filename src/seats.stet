// Each person says which room they sit in.
import calls
import server/backend { Tx, User }
import ./access
import ./seating
import ./state { State }

export mutation move_to(_: User, edit db: State, edit tx: Tx, room_id: Text) {
  spec is_own = (old db).seats.row((old tx).user_id) == room_id
  claim succeeds
    == ((old db).rooms.row(room_id) is not none and (is_own or not (old db).is_full(room_id)))
  claim if succeeds { db.seats.row(tx.user_id) == room_id }
  claim keeps_others(old db, db, tx.user_id)

  room = access.room(db, room_id)
  if db.seats.get(tx.user_id) == room_id { return }
  if db.is_full(room_id) { fail calls.invalid("{room.name} is full.") }
  seating.move(edit db, edit tx, room_id)
}

// This names the room, so that an old screen can't take someone out of one that they've moved to.
export mutation leave(_: User, edit db: State, edit tx: Tx, room_id: Text) {
  spec was = (old db).seats.row((old tx).user_id)
  claim db.seats.row(tx.user_id) == if was == room_id { none } else { was }
  claim keeps_others(old db, db, tx.user_id)

  if db.seats.get(tx.user_id) == room_id { seating.unseat(edit db, edit tx, copy tx.user_id) }
}

// Everyone else stays where they were, or is moved to the room that they waited for. `State.rules`
// doesn't cover this for a manager, who may take people out of rooms.
spec fn keeps_others(before: State, after: State, user_id: Str) -> Bool {
  every other: Text {
    other == user_id
      or after.seats.row(other) == before.seats.row(other)
      or (before.waits.row(other) is some(wait) and after.seats.row(other) == wait.room_id)
  }
}
