// Trading seats with someone who is waiting for your room.
import calls
import server/backend { Tx, User }
import ../share/comfort { Comfort }
import ../share/temperature { Setting }
import ./access
import ./seating
import ./state { State }

// A room that the user could have in exchange for their own. It says nothing of who is there.
pub data Offer { key room_id: Text, name: Text, setting: Setting, own_room_id: Text }

// Those where the user is fine come first, and then they go by name.
export query offers(user: User, db: State) -> List<Offer> {
  spec mine = access.comfort_of(db, user.id) else Comfort {}
  claim succeeds and every it: Offer {
    result.has(it)
      == (is_open(it, db, user) and not mine.is_cold(it.setting) and not mine.is_hot(it.setting))
  }

  claim succeeds and every j in 0..result.size {
    every i in 0..j {
      mine.is_fine(result[i].setting) or not mine.is_fine(result[j].setting)
    }
  }

  own_room_id = access.own_room_id(db, user) else return []
  person = access.own_comfort(db, user)
  all = access.rooms_waiting_for_own(db, user).map(((room_id, room)) => Offer {
    room_id,
    name: room.name,
    setting: room.setting,
    own_room_id,
  })

  prove every it: Offer { all.has(it) == is_open(it, db, user) }
  all.filter(it => person.feeling_at(it.setting) == :fine)
    + all.filter(it => person.feeling_at(it.setting) is none)
}

// This doesn't look at the user's reports, since others can see whether a swap happens.
export mutation accept(
  _: User,
  edit db: State,
  edit tx: Tx,
  own_room_id: Text,
  room_id: Text,
  giving_up: Text? = none,
) {
  spec me = (old tx).user_id
  claim succeeds
    == ((old db).seats.row(me) == own_room_id
      and (old db).rooms.row(room_id) is not none
      and seating.has_agreed(old db, me, room_id, giving_up)
      and seating.can_swap(old db, me, room_id))
  claim if succeeds { seating.has_swapped(old db, db, me, room_id) } else { identical(db, old db) }
  claim seating.loses_only(old db, db, me, giving_up)

  if not access.caller_sits_in(db, tx, own_room_id) {
    fail calls.invalid("You've left the room that this offer was for.")
  }

  // The swap would be refused anyway, but this gives the true reason.
  access.check_listed(db, room_id)
  seating.check_agreed(db, tx.user_id, room_id, giving_up)
  if not seating.swap(edit db, edit tx, room_id) {
    fail calls.invalid("Nobody there is waiting for your room any more.")
  }
}

spec fn is_open(offer: Offer, db: State, user: User) -> Bool {
  seating.can_swap(db, user.id, offer.room_id)
    and db.seats.row(user.id) == offer.own_room_id
    and db.rooms.row(offer.room_id) is some(saved)
    and saved.name == offer.name
    and saved.setting == offer.setting
}
