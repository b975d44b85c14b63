// Who may see and do what. Queries and mutations get their rows from these functions, and don't
// test the user themselves.
import calls
import server/backend { User }
import server/private_rows { Private }
import ../share/chart { Chart }
import ../share/comfort { Comfort }
import ./state { Report, Room, State }

// ## Rooms
// Everyone who is signed in may see every room, and how many sit there, but not who.

pub fn rooms(db: State) -> List<(Text, Room)> { db.rooms.all_by(it => it.name).to_list() }

pub fn room(db: State, id: Str) -> Room {
  db.rooms.get(id) else fail calls.not_found("That room is no longer listed.")
}

pub fn occupant_count(db: State, room_id: Str) -> Int { db.seats.count_by(it => it.room, room_id) }

pub fn own_room_id(db: State, user: User) -> Text? { db.seats.get(user.id) }

// ## Reports
// Only their author may see them, whatever anyone else's role is.

// Returns none if the row is someone else's.
pub fn own<T>(user: User, stored: Private<T>) -> read T? {
  from stored

  claim if result is not none { stored.owner == user.id }

  stored.read(private_rows.read_as(user.id))
}

// Gives each report with its number, from the oldest.
pub fn own_reports(db: State, user: User) -> List<(Int, Report)> {
  db.reports.all().under(user.id).to_list().map(((key, stored)) => {
    (key.1, own(user, stored) else panic("a report is filed under its author"))
  })
}

pub fn own_comfort(db: State, user: User) -> Comfort {
  stored = db.comforts.get(user.id) else return Comfort {}
  own(user, stored) else panic("a comfort is filed under its owner")
}

// ## Charts

// This is the only way to other people's comforts, and it gives out nothing but a group's totals.
// It returns none until enough of the room's occupants have reported.
pub fn room_chart(db: State, room_id: Str) -> Chart? {
  claim if result is some(shown) { shown.people >= 3 }

  setting = try db.rooms.get(room_id)?.setting
  occupants = db.seats.all_with_key(it => it.room, room_id).keys()
  comforts = occupants.filter_map(user_id => {
    stored = try db.comforts.get(user_id)
    some(copy try stored.read(private_rows.read_as(user_id)))
  })

  if comforts.size < chart.fewest_people { return none }
  chart.of(comforts, db.scale, setting)
}
