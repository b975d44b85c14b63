// Each person says which room they sit in.
import server/backend { Tx, User }
import ./access
import ./state { State }

export mutation move_to(_: User, edit db: State, edit tx: Tx, room_id: Text) {
  claim succeeds == ((old db).rooms.row(room_id) is not none)
  claim if succeeds { db.seats.row(tx.user_id) == room_id }

  _ = access.room(db, room_id)
  db.seats.put(tx.user_id, room_id)
}

// This names the room, so that an old screen can't take someone out of one that they've moved to.
export mutation leave(_: User, edit db: State, edit tx: Tx, room_id: Text) {
  if db.seats.get(tx.user_id) == room_id { db.seats.remove(tx.user_id) }
}
