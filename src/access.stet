// Who may see and do what. Queries and mutations get their rows from these functions, and don't
// test the user themselves.
import calls
import server/backend { User }
import ./state { Room, State }

// ## Rooms
// Everyone who is signed in may see every room, and how many sit there, but not who.

pub fn rooms(db: State) -> List<(Text, Room)> { db.rooms.all_by(it => it.name).to_list() }

pub fn room(db: State, id: Str) -> Room {
  db.rooms.get(id) else fail calls.not_found("That room is no longer listed.")
}

pub fn occupant_count(db: State, room_id: Str) -> Int { db.seats.count_by(it => it.room, room_id) }

pub fn own_room_id(db: State, user: User) -> Text? { db.seats.get(user.id) }
