// What everyone sees of the office and its rooms.
import server/backend { User }
import ../share/temperature { Scale, Setting }
import ./access
import ./state { RoomName, State }

pub data Details { name: RoomName, setting: Setting }

pub fn Details.new(saved: state.Room) -> Details {
  Details { name: saved.name, setting: saved.setting }
}

pub data Room { key id: Text, details: Details }

export query scale(_: User, db: State) -> Scale { db.scale }

// The rooms are in order of their names.
export query rooms(_: User, db: State) -> List<Room> {
  access.rooms(db).map(((id, saved)) => shown(id, saved))
}

export query room(_: User, db: State, id: Text) -> Room { shown(id, access.room(db, id)) }

fn shown(id: Str, saved: state.Room) -> Room { Room { id, details: Details(saved) } }
