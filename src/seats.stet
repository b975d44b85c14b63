// Each person says which room they sit in.
import calls
import server/backend { Tx, User }
import ./access
import ./seating
import ./state { State }

export mutation move_to(
  _: User,
  edit db: State,
  edit tx: Tx,
  room_id: Text,
  giving_up: Text? = none,
) {
  spec is_own = (old db).seats.row((old tx).user_id) == room_id
  spec is_agreed = seating.has_agreed(old db, (old tx).user_id, room_id, giving_up)
  claim succeeds
    == ((old db).rooms.row(room_id) is not none
      and (is_own or (is_agreed and not (old db).is_full(room_id))))
  claim if fails or is_own {
    identical(db, old db)
  } else {
    seating.has_moved(db, tx.user_id, room_id)
  }

  claim seating.only_lines_move(old db, db, tx.user_id)
  claim seating.loses_only(old db, db, tx.user_id, giving_up)

  room = access.room(db, room_id)
  if access.caller_sits_in(db, tx, room_id) { return }
  if access.is_full(db, room_id) { fail calls.invalid("{room.name} is full.") }
  seating.check_agreed(db, tx.user_id, room_id, giving_up)
  seating.move(edit db, edit tx, room_id)
}

// This names the room, so that an old screen can't take someone out of one that they've moved to.
export mutation leave(_: User, edit db: State, edit tx: Tx, room_id: Text) {
  // They keep their place in any line, and the moves that follow may bring them their turn.
  spec me = (old tx).user_id
  claim if (old db).seats.row(me) != room_id {
    identical(db, old db)
  } else {
    (db.seats.row(me) is none and db.waits.row(me) == (old db).waits.row(me))
      or seating.was_admitted(old db, db, me)
  }

  claim seating.only_lines_move(old db, db, tx.user_id)

  if access.caller_sits_in(db, tx, room_id) { seating.unseat(edit db, edit tx, copy tx.user_id) }
}
