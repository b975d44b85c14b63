// Waiting for a desk in a full room. No export here takes a user's id, or sends one.
import calls
import server/backend { Tx, User }
import ./access
import ./seating
import ./state { State }

pub type Answer = moved | waiting

pub data Awaited { room_id: Text, name: Text }

// The room that the user is waiting for, which is the one that has `my_place` in `office.rooms`.
// This is for a screen that doesn't have that list, and has to name the line that a move would
// cost.
export query awaited(user: User, db: State) -> Awaited? {
  (room_id, room) = try access.awaited_room(db, user)
  Awaited { room_id, name: room.name }
}

export mutation ask_for(
  _: User,
  edit db: State,
  edit tx: Tx,
  room_id: Text,
  giving_up: Text? = none,
) -> Answer {
  spec me = (old tx).user_id
  claim succeeds
    == ((old db).rooms.row(room_id) is not none
      and (old db).seats.row(me) != room_id
      and seating.has_agreed(old db, me, room_id, giving_up))
  claim if fails {
    identical(db, old db)
  } else if not (old db).is_full(room_id) {
    result is :moved
      and seating.has_moved(db, me, room_id)
      and seating.only_lines_move(old db, db, me)
  } else if seating.can_swap(old db, me, room_id) {
    result is :moved and seating.has_swapped(old db, db, me, room_id)
  } else if (old db).waits.row(me)?.room_id == room_id {
    result is :waiting and identical(db, old db)
  } else {
    result is :waiting and has_joined_last(old db, db, me, room_id)
  }

  claim seating.loses_only(old db, db, me, giving_up)

  room = access.room(db, room_id)
  if access.caller_sits_in(db, tx, room_id) {
    fail calls.invalid("You already sit in {room.name}.")
  }

  seating.check_agreed(db, tx.user_id, room_id, giving_up)
  if not access.is_full(db, room_id) {
    seating.move(edit db, edit tx, room_id)
    return :moved
  }

  if seating.swap(edit db, edit tx, room_id) { return :moved }
  seating.join_line(edit db, tx.user_id, room_id)
  :waiting
}

// This names the room, so that an old screen can't give up a place in another line.
export mutation withdraw(_: User, edit db: State, edit tx: Tx, room_id: Text) {
  spec was = (old db).waits.row((old tx).user_id)
  claim db.waits.row(tx.user_id) == if was?.room_id == room_id { none } else { was }
  claim changes_only_wait(old db, db, tx.user_id)

  seating.leave_line(edit db, tx.user_id, room_id)
}

// This names the room, so that an old screen can't dismiss the news of a later move.
export mutation dismiss_note(_: User, edit db: State, edit tx: Tx, room_id: Text) {
  seating.dismiss_note(edit db, tx.user_id, room_id)
}

spec fn has_joined_last(before: State, after: State, user_id: Str, room_id: Str) -> Bool {
  changes_only_wait(before, after, user_id)
    and after.waits.row(user_id)?.room_id == room_id
    and every other: Text {
      if before.waits.row(other)?.room_id == room_id { seating.is_ahead(after, other, user_id) }
    }
}

spec fn changes_only_wait(before: State, after: State, user_id: Str) -> Bool {
  identical(after.seats, before.seats) and every other: Text {
    other == user_id or seating.is_untouched(before, after, other)
  }
}
