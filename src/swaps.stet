// Trading seats with someone who is waiting for your room.
import calls
import server/backend { Tx, User }
import ../share/temperature { Setting }
import ./access
import ./seating
import ./state { State }

// A room that the user could have in exchange for their own. It says nothing of who is there.
pub data Offer { key room_id: Text, name: Text, setting: Setting, own_room_id: Text }

// Those where the user is fine come first, and then they go by name.
export query offers(user: User, db: State) -> List<Offer> {
  own_room_id = access.own_room_id(db, user) else return []
  person = access.own_comfort(db, user)
  all = access.rooms_waiting_for_own(db, user).map(((room_id, room)) => Offer {
    room_id,
    name: room.name,
    setting: room.setting,
    own_room_id,
  })

  all.filter(it => person.feeling_at(it.setting) == :fine)
    + all.filter(it => person.feeling_at(it.setting) is none)
}

// This doesn't look at the user's reports, since others can see whether a swap happens.
export mutation accept(_: User, edit db: State, edit tx: Tx, own_room_id: Text, room_id: Text) {
  if db.seats.get(tx.user_id) != own_room_id {
    fail calls.invalid("You've left the room that this offer was for.")
  }

  if not seating.swap(edit db, edit tx, room_id) {
    fail calls.invalid("Nobody there is waiting for your room any more.")
  }
}
