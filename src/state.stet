// What the server saves. Rows are held in memory, and each change is synced to a log on disk before
// the reply is sent.
part occupancy, state_rules

import unicode
import server/members
import server/private_rows { Private }
import server/saved_state
import server/store
import ../share/comfort { Comfort, Observation }
import ../share/temperature { Scale, Setting }
import ./roles { Role }

// A form shows the message that follows each `where`.
pub type UserName = Text
  where not it.is_blank() and it.char_count() <= 100, "Enter a name of up to 100 characters."

pub type RoomName = Text
  where not unicode.trim(it).is_empty() and it.char_count() <= 60,
    "Enter a name of up to 60 characters."

pub type Desks = Int
  where 1 <= it <= 500, "Enter a whole number from 1 to 500, or leave it blank for no limit."

// `setting` is what the room's thermostat is set to. `desks` is none if there's no limit.
pub data Room { name: RoomName, setting: Setting, desks: Desks? = none }

pub data RoomIndexes { name: store.Index<Text> }

pub RoomIndexes is store.Indexes<Text, Room> {
  fn add_keys(edit self, _id: Text, room: Room) { @name.add_unique(unicode.name_key(room.name)) }
}

pub data SeatIndexes { room: store.Index<Text> }

pub SeatIndexes is store.Indexes<Text, Text> {
  fn add_keys(edit self, _user_id: Text, room_id: Text) { @room.add(room_id) }
}

// Someone's place in a room's line. Whoever has waited longest has the lowest turn.
pub data Wait { room_id: Text, turn: Int }

pub data WaitIndexes { room: store.Index<Text>, turn: store.Index<(Text, Int)> }

pub WaitIndexes is store.Indexes<Text, Wait> {
  fn add_keys(edit self, _user_id: Text, wait: Wait) {
    @room.add(wait.room_id)
    @turn.add((wait.room_id, wait.turn))
  }
}

pub data InviterIndexes { inviter: store.Index<Text> }

pub InviterIndexes is store.Indexes<Text, Text> {
  fn add_keys(edit self, _user_id: Text, inviter_id: Text) { @inviter.add(inviter_id) }
}

// A report keeps its room's name, so that it still makes sense once the room has been removed.
pub data Report { observation: Observation, room_name: Text, made_at: Moment }

pub type State {
  pub scale: Scale = :celsius,
  pub names: store.Table<Text, UserName> = store.Table(),                           // by user id
  pub rooms: store.Table<Text, Room, store.InMemory, RoomIndexes> = store.Table(),  // by id

  // The id of whoever last invited each user, which stays once they've accepted. Those who were
  // invited before this was recorded have no row.
  pub inviters: store.Table<Text, Text, store.InMemory, InviterIndexes> = store.Table(),

  // The id of the room that each user sits in. Their own id is the key, so nobody has two.
  pub seats: store.Table<Text, Text, store.InMemory, SeatIndexes> = store.Table(),

  // By user id, so nobody waits for two rooms.
  pub waits: store.Table<Text, Wait, store.InMemory, WaitIndexes> = store.Table(),

  // The id of the room that each user was moved to while waiting, until they dismiss the note.
  pub move_notes: store.Table<Text, Text> = store.Table(),

  // By author and number. Each author has their own numbers, since gaps in shared ones would show
  // when other people report.
  pub reports: store.Table<(Text, Int), Private<Report>> = store.Table(),

  // What each author's reports add up to. Charts are made from these, and never read a report.
  pub comforts: store.Table<Text, Private<Comfort>> = store.Table(),
}

pub State is store.Tables

pub const database = saved_state.Database<State>.new()

// Users sign in with an email address that they've shown is theirs. Their session is in a cookie.
pub const store_options: saved_state.Options = saved_state.Options {
  members: members.Options {
    token_transport: :cookie,
    names: :confirmed_emails,
    // So that an admin who leaves can be removed by another. Any admin can then demote or disable
    // the rest.
    top_role: Role.admin.rank(),
  },
}
