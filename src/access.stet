// Who may see what of the rooms, seats, lines, reports and charts. Queries read those only through
// these functions. So do mutations, except that rooms.stet and seating.stet read the tables that
// they change. Accounts are left to account.stet and people.stet.
import calls
import unicode
import server/backend { Tx, User }
import server/private_rows { Private }
import ../share/chart { Chart, OfficeChart }
import ../share/comfort { Comfort }
import ./seating
import ./state { Report, Room, State }

// ## Rooms
// Everyone who is signed in may see every room, and how many sit there, but not who.

pub fn rooms(db: State) -> List<(Text, Room)> {
  claim every (id, saved) in result { db.rooms.row(id) == saved }
  claim every id: Text {
    if db.rooms.row(id) is some(saved) { result.has((id, saved)) }
  }

  claim every j in 0..result.size {
    every i in 0..j {
      unicode.name_key(result[i].1.name) <= unicode.name_key(result[j].1.name)
    }
  }

  db.rooms.all_by(it => it.name).to_list()
}

const no_such_room = "That room is no longer listed."

pub fn room(db: State, id: Str) -> Room { db.rooms.get(id) else fail calls.not_found(no_such_room) }

pub fn check_listed(db: State, room_id: Str) {
  if not db.rooms.has(room_id) { fail calls.not_found(no_such_room) }
}

pub fn occupant_count(db: State, room_id: Str) -> Int {
  claim result == min(occupants(db, room_id).size, 1 << 50)

  db.occupant_count(room_id)
}

pub fn is_full(db: State, room_id: Str) -> Bool { db.is_full(room_id) }

pub fn own_room_id(db: State, user: User) -> Text? { db.seats.get(user.id) }

// A mutation asks by its Tx, since the rules go by that, and no proof knows that it's the User's.
pub fn caller_sits_in(db: State, tx: Tx, room_id: Str) -> Bool {
  db.seats.get(tx.user_id) == room_id
}

// ## Lines
// Everyone may see how many are waiting for a room, but not who, whatever their role is.

pub fn waiting_count(db: State, room_id: Str) -> Int { db.waits.count_by(it => it.room, room_id) }

pub fn awaited_room(db: State, user: User) -> (Text, Room)? {
  wait = try db.waits.get(user.id)
  (wait.room_id, try db.rooms.get(wait.room_id))
}

// Counts from 1, and returns none if the user isn't waiting for that room.
pub fn own_place(db: State, user: User, room_id: Str) -> Int? {
  if db.waits.get(user.id)?.room_id != room_id { return none }
  db.line(room_id).find_where(((user_id, _)) => user_id == user.id).map(ahead => ahead + 1)
}

// The rooms where someone sits who is waiting for the user's, by name. Only its occupants see
// these.
pub fn rooms_waiting_for_own(db: State, user: User) -> List<(Text, Room)> {
  claim every id: Text {
    every saved: Room {
      result.has((id, saved)) == (db.rooms.row(id) == saved and seating.can_swap(db, user.id, id))
    }
  }

  own_id = db.seats.get(user.id) else return []
  room_ids = Set.of(db.line(own_id).filter_map(((user_id, _)) => db.seats.get(user_id)))
  prove every id: Text { room_ids.has(id) == seating.can_swap(db, user.id, id) }
  rooms(db).filter(((id, _)) => room_ids.has(id))
}

// The id of the room that the user was moved to, until they dismiss the note.
pub fn own_move_note(db: State, user: User) -> Text? { db.move_notes.get(user.id) }

// ## Reports
// Only their author may see them, whatever anyone else's role is.

// Returns none if the row is someone else's.
pub fn own<T>(user: User, stored: Private<T>) -> read T? {
  from stored

  claim if result is not none { stored.owner == user.id }

  stored.read(private_rows.read_as(user.id))
}

// Gives each report with its number, from the oldest.
pub fn own_reports(db: State, user: User) -> List<(Int, Report)> {
  claim every (number, saved) in result { report_of(db, user.id, number) == saved }
  claim every number: Int {
    if report_of(db, user.id, number) is some(saved) { result.has((number, saved)) }
  }

  claim every j in 0..result.size {
    every i in 0..j { result[i].0 < result[j].0 }
  }

  db.reports.all().under(user.id).to_list().map(((key, stored)) => {
    (key.1, own(user, stored) else panic("a report is filed under its author"))
  })
}

pub fn own_comfort(db: State, user: User) -> Comfort {
  claim result == (comfort_of(db, user.id) else Comfort {})

  stored = db.comforts.get(user.id) else return Comfort {}
  own(user, stored) else panic("a comfort is filed under its owner")
}

// ## Charts
// These are the only ways to other people's comforts, and they give out nothing but a group's
// totals.

// Returns none until enough of the room's occupants have reported.
pub fn room_chart(db: State, room_id: Str) -> Chart? {
  spec people = reporters(db, room_id)
  claim (result is not none) == (db.rooms.row(room_id) is not none and people.size >= 3)
  claim if result is some(shown) and db.rooms.row(room_id) is some(saved) {
    shown == chart.of(people, db.scale, saved.setting)
  }

  setting = try db.rooms.get(room_id)?.setting
  comforts = comforts_of(db, occupants(db, room_id))
  if comforts.size < chart.fewest_people { return none }
  chart.of(comforts, db.scale, setting)
}

// This leaves out the rooms that have no chart, or subtracting the others' would give them away.
pub fn office_chart(db: State) -> OfficeChart? {
  spec people = office_reporters(db)
  claim (result is not none) == any room_id: Text { is_charted(db, room_id) }
  claim if result is some(shown) { shown == chart.of_office(people, db.scale) }

  comforts = comforts_of(db, charted_occupants(db))
  prove every room_id: Text {
    if is_charted(db, room_id) {
      any user_id in occupants(db, room_id) { comfort_of(db, user_id) is not none }
    }
  }

  if comforts.is_empty() { return none }
  chart.of_office(comforts, db.scale)
}

// Skips those who haven't reported. These mustn't leave this file.
fn comforts_of(db: State, user_ids: [Text]) -> List<Comfort> {
  claim identical(result, user_ids.filter_map(user_id => comfort_of(db, user_id)))

  user_ids.filter_map(user_id => {
    stored = try db.comforts.get(user_id)
    some(copy try stored.read(private_rows.read_as(user_id)))
  })
}

// The ids of those who sit in any room that has a chart, each once. They mustn't leave this file.
fn charted_occupants(db: State) -> List<Text> {
  claim every user_id: Text {
    result.has(user_id) == (db.seats.row(user_id) is some(room_id) and is_charted(db, room_id))
  }

  claim result.all_distinct(it => it)
  claim every j in 0..result.size {
    every i in 0..j { result[i] < result[j] }
  }

  charted = Set.of(db.rooms.all().keys().filter(id => {
    comforts_of(db, occupants(db, id)).size >= chart.fewest_people
  }))

  prove every id: Text { charted.has(id) == is_charted(db, id) }
  db.seats.all().keys().filter(user_id => db.seats.get(user_id) is some(id) and charted.has(id))
}

// The ids of those who sit in the room, each once. They mustn't leave this file.
fn occupants(db: State, room_id: Str) -> List<Text> {
  claim every user_id: Text { result.has(user_id) == (db.seats.row(user_id) == room_id) }
  claim result.all_distinct(it => it)

  db.seats.all_with_key(it => it.room, room_id).keys()
}

// ## What the claims mean by a person's rows
// Only proofs can call these.

// What's saved for each of the room's occupants who has reported.
pub spec fn reporters(db: State, room_id: Str) -> [Comfort] {
  occupants(db, room_id).filter_map(user_id => comfort_of(db, user_id))
}

pub spec fn is_charted(db: State, room_id: Str) -> Bool {
  db.rooms.row(room_id) is not none and reporters(db, room_id).size >= 3
}

// What's saved for those who have reported, in all the rooms that have a chart.
pub spec fn office_reporters(db: State) -> [Comfort] {
  charted_ids(db).filter_map(user_id => comfort_of(db, user_id))
}

pub spec fn charted_ids(db: State) -> [Text] { charted_occupants(db) }

pub spec fn comfort_of(db: State, user_id: Str) -> Comfort? {
  stored = try db.comforts.row(user_id)
  stored.read(private_rows.read_as(user_id))
}

pub spec fn report_of(db: State, user_id: Text, number: Int) -> Report? {
  stored = try db.reports.row((user_id, number))
  stored.read(private_rows.read_as(user_id))
}
