// Who may see and do what. Queries and mutations get their rows from these functions, and don't
// test the user themselves.
import server/backend { User }
import ./state { Room, State }

// Everyone who is signed in may see every room.
pub fn rooms(db: State, _user: User) -> List<(Text, Room)> {
  db.rooms.all_by(it => it.name).to_list()
}
