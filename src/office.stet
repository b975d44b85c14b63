// What everyone sees of the office and its rooms.
import server/backend { User }
import ../share/temperature { Scale, Setting }
import ./access
import ./state { RoomName, State }

pub data Details { name: RoomName, setting: Setting }
pub data Room { key id: Text, details: Details }

// The rooms are in order of their names.
pub data Office { scale: Scale, rooms: List<Room> }

export query overview(user: User, db: State) -> Office {
  rooms = access.rooms(db, user).map(((id, saved)) => Room {
    id,
    details: Details { name: saved.name, setting: saved.setting },
  })

  Office { scale: db.scale, rooms }
}
