// How people change seats. Each of these leaves no desk free that someone is waiting for.
import server/backend { Tx }
import ./move_mail
import ./state { State }

// Moves the caller to a room that has space.
pub fn move(edit db: State, edit tx: Tx, room_id: Str) {
  left = db.seats.get(tx.user_id)
  seat(edit db, tx.user_id, room_id)
  if left is some(left_id) { fill_desks(edit db, edit tx, left_id) }
}

// Swaps the caller with whoever in the room has waited longest for theirs, or returns false if
// there's nobody. No desk comes free, so no line moves.
pub fn swap(edit db: State, edit tx: Tx, room_id: Str) -> Bool {
  own_id = db.seats.get(tx.user_id) else return false
  (partner, _) = db.line(own_id).first_where(((user_id, _)) => db.seats.get(user_id) == room_id)
    else return false

  seat(edit db, tx.user_id, room_id)
  admit(edit db, edit tx, partner, own_id)
  true
}

// They keep their place in any line.
pub fn unseat(edit db: State, edit tx: Tx, user_id: Str) {
  left_id = db.seats.get(user_id) else return
  db.seats.remove(user_id)
  db.move_notes.remove(user_id)
  fill_desks(edit db, edit tx, left_id)
}

// Gives each of the room's free desks to whoever has waited longest, and then the desks that those
// people leave, and so on. That comes to an end, since each move ends a wait.
pub fn fill_desks(edit db: State, edit tx: Tx, room_id: Str) {
  var to_fill: List<Text> = [room_id]
  while to_fill.pop() is some(id) {
    if db.is_full(id) { continue }
    user_id = first_in_line(db, id) else continue
    to_fill.push(id)
    if db.seats.get(user_id) is some(left_id) { to_fill.push(left_id) }
    admit(edit db, edit tx, user_id, id)
  }
}

// This reads just one row, since a whole line may move in at once.
fn first_in_line(db: State, room_id: Str) -> Text? {
  db.waits.all_by(it => it.turn).under(room_id).limit(1).keys().first()
}

// Moves someone to the room that they've been waiting for, and tells them.
fn admit(edit db: State, edit tx: Tx, user_id: Str, room_id: Str) {
  room = db.rooms.get(room_id) else panic("a line ends when its room is removed")
  seat(edit db, user_id, room_id)
  db.move_notes.put(user_id, room_id)
  move_mail.queue(edit tx, user_id, room.name)
}

fn seat(edit db: State, user_id: Str, room_id: Str) {
  db.seats.put(user_id, room_id)
  db.waits.remove(user_id)
  db.move_notes.remove(user_id)
}
