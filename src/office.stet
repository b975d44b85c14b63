// What everyone sees of the office and its rooms.
import server/backend { User }
import ../share/chart { Chart, OfficeChart }
import ../share/temperature { Scale, Setting }
import ./access
import ./state { Desks, RoomName, State }

pub data Details { name: RoomName, setting: Setting, desks: Desks? = none }

pub fn Details.new(saved: state.Room) -> Details {
  Details { name: saved.name, setting: saved.setting, desks: saved.desks }
}

// `is_mine` is true of the room that the user sits in. `chart` is none if too few have reported.
// `my_place` is the user's place in the room's line, from 1, if they're in it. `has_move_note` is
// true if they were moved here while waiting, until they dismiss that.
pub data Room {
  key id: Text,
  details: Details,
  occupants: Int,
  is_full: Bool,
  is_mine: Bool,
  waiting: Int,
  my_place: Int?,
  has_move_note: Bool,
  chart: Chart?,
}

export query scale(_: User, db: State) -> Scale { db.scale }

// The rooms are in order of their names.
export query rooms(user: User, db: State) -> List<Room> {
  claim succeeds and every it in result { is_true_of(it, db, user) }
  claim succeeds and every id: Text {
    if db.rooms.row(id) is not none {
      any it in result { it.id == id }
    }
  }

  access.rooms(db).map(((id, saved)) => shown(db, user, id, saved))
}

export query room(user: User, db: State, id: Text) -> Room {
  claim succeeds == (db.rooms.row(id) is not none)
  claim if succeeds { result.id == id and is_true_of(result, db, user) }

  shown(db, user, id, access.room(db, id))
}

// How people would feel if every room had the same setting. It's none if no room has a chart.
export query whole_chart(_: User, db: State) -> OfficeChart? {
  claim succeeds and result == access.office_chart(db)

  access.office_chart(db)
}

fn shown(db: State, user: User, id: Str, saved: state.Room) -> Room {
  Room {
    id,
    details: Details(saved),
    occupants: access.occupant_count(db, id),
    is_full: access.is_full(db, id),
    is_mine: access.own_room_id(db, user) == id,
    waiting: access.waiting_count(db, id),
    my_place: access.own_place(db, user, id),
    has_move_note: access.own_move_note(db, user) == id,
    chart: access.room_chart(db, id),
  }
}

// This compares the whole record, since privacy.stet lets a reply that has a chart differ in any
// way.
spec fn is_true_of(sent: Room, db: State, user: User) -> Bool {
  db.rooms.row(sent.id) is some(saved)
    and sent == Room {
      id: sent.id,
      details: Details { name: saved.name, setting: saved.setting, desks: saved.desks },
      occupants: access.occupant_count(db, sent.id),
      is_full: saved.desks is some(desks) and access.occupant_count(db, sent.id) >= desks,
      is_mine: db.seats.row(user.id) == sent.id,
      waiting: access.waiting_count(db, sent.id),
      my_place: access.own_place(db, user, sent.id),
      has_move_note: db.move_notes.row(user.id) == sent.id,
      chart: access.room_chart(db, sent.id),
    }
}
