// What the server saves, and the rules that it follows. Rows are held in memory, and each change is
// synced to a log on disk before the reply is sent.
import unicode
import server/members
import server/private_rows { Private }
import server/saved_state
import server/store
import ../share/comfort { Comfort, Observation }
import ../share/temperature { Scale, Setting }
import ./roles { Role }

// A form shows the message that follows each `where`.
pub type UserName = Text
  where not it.is_blank() and it.char_count() <= 100, "Enter a name of up to 100 characters."

pub type RoomName = Text
  where not unicode.trim(it).is_empty() and it.char_count() <= 60,
    "Enter a name of up to 60 characters."

pub type Desks = Int
  where 1 <= it <= 500, "Enter a whole number from 1 to 500, or leave it blank for no limit."

// `setting` is what the room's thermostat is set to. `desks` is none if there's no limit.
pub data Room { name: RoomName, setting: Setting, desks: Desks? = none }

pub data RoomIndexes { name: store.Index<Text> }

pub RoomIndexes is store.Indexes<Text, Room> {
  fn add_keys(edit self, _id: Text, room: Room) { @name.add_unique(unicode.name_key(room.name)) }
}

pub data SeatIndexes { room: store.Index<Text> }

pub SeatIndexes is store.Indexes<Text, Text> {
  fn add_keys(edit self, _user_id: Text, room_id: Text) { @room.add(room_id) }
}

// Someone's place in a room's line. Whoever has waited longest has the lowest turn.
pub data Wait { room_id: Text, turn: Int }

pub data WaitIndexes { room: store.Index<Text>, turn: store.Index<(Text, Int)> }

pub WaitIndexes is store.Indexes<Text, Wait> {
  fn add_keys(edit self, _user_id: Text, wait: Wait) {
    @room.add(wait.room_id)
    @turn.add((wait.room_id, wait.turn))
  }
}

pub data InviterIndexes { inviter: store.Index<Text> }

pub InviterIndexes is store.Indexes<Text, Text> {
  fn add_keys(edit self, _user_id: Text, inviter_id: Text) { @inviter.add(inviter_id) }
}

// A report keeps its room's name, so that it still makes sense once the room has been removed.
pub data Report { observation: Observation, room_name: Text, made_at: Moment }

pub type State {
  pub scale: Scale = :celsius,
  pub names: store.Table<Text, UserName> = store.Table(),                           // by user id
  pub rooms: store.Table<Text, Room, store.InMemory, RoomIndexes> = store.Table(),  // by id

  // The id of whoever last invited each user, which stays once they've accepted. Those who were
  // invited before this was recorded have no row.
  pub inviters: store.Table<Text, Text, store.InMemory, InviterIndexes> = store.Table(),

  // The id of the room that each user sits in. Their own id is the key, so nobody has two.
  pub seats: store.Table<Text, Text, store.InMemory, SeatIndexes> = store.Table(),

  // By user id, so nobody waits for two rooms.
  pub waits: store.Table<Text, Wait, store.InMemory, WaitIndexes> = store.Table(),

  // The id of the room that each user was moved to while waiting, until they dismiss the note.
  pub move_notes: store.Table<Text, Text> = store.Table(),

  // By author and number. Each author has their own numbers, since gaps in shared ones would show
  // when other people report.
  pub reports: store.Table<(Text, Int), Private<Report>> = store.Table(),

  // What each author's reports add up to. Charts are made from these, and never read a report.
  pub comforts: store.Table<Text, Private<Comfort>> = store.Table(),
}

pub State is store.Tables

pub fn State.occupant_count(self, room_id: Str) -> Int {
  claim result == min(@headcount(room_id), 1 << 50)

  count = @seats.count_by(it => it.room, room_id)
  prove count == min(@seats.contents().filter((_, seat) => seat == room_id).size(), 1 << 50)
  proof counting_is_adding(@seats.contents(), room_id)
  count
}

// A room that isn't listed isn't full.
pub fn State.is_full(self, room_id: Str) -> Bool {
  claim result == @has_no_space(room_id)

  @rooms.get(room_id)?.desks is some(desks) and @occupant_count(room_id) >= desks
}

fn State.has_enough_desks(self, room_id: Str) -> Bool {
  desks = @rooms.get(room_id)?.desks else return true
  @occupant_count(room_id) <= desks
}

fn State.is_full_if_awaited(self, room_id: Str) -> Bool {
  @waits.count_by(it => it.room, room_id) == 0 or @is_full(room_id)
}

fn State.has_true_note(self, user_id: Str) -> Bool {
  room_id = @move_notes.get(user_id) else return true
  @seats.get(user_id) == room_id
}

fn State.waits_for_own_room(self, user_id: Str) -> Bool {
  @waits.get(user_id) is some(wait) and @seats.get(user_id) == wait.room_id
}

// Gives the user id and the wait of each person in the room's line, from the first.
pub fn State.line(self, room_id: Str) -> List<(Text, Wait)> {
  claim every (user_id, wait) in result { @waits.row(user_id) == wait and wait.room_id == room_id }
  claim every user_id: Text {
    if @waits.row(user_id) is some(wait) and wait.room_id == room_id { result.has((user_id, wait)) }
  }

  claim every j in 0..result.size {
    every i in 0..j { result[i].1.turn <= result[j].1.turn }
  }

  @waits.all_by(it => it.turn).under(room_id).to_list()
}

pub const database = saved_state.Database<State>.new()

// Users sign in with an email address that they've shown is theirs. Their session is in a cookie.
pub const store_options: saved_state.Options = saved_state.Options {
  members: members.Options {
    token_transport: :cookie,
    names: :confirmed_emails,
    // So that an admin who leaves can be removed by another. Any admin can then demote or disable
    // the rest.
    top_role: Role.admin.rank(),
  },
}

pub State is saved_state.Stored {
  keeps_members = true
  keeps_jobs = true
  staff_role = Role.manager.rank()  // The lowest rank for an export that takes `Staff`.

  // This runs after every change, whichever mutation, job or sign-up made it. If a rule is broken,
  // nothing is saved. state.tests breaks each one on purpose.
  fn rules(before: State, after: State, edit tx: saved_state.Tx) {
    State { scale, names, inviters, rooms, seats, waits, move_notes, reports, comforts } = after
    is_manager = tx.role >= Role.manager.rank()

    only_own_name = names.all_changes(before.names, (user_id, _, _) => user_id == tx.user_id)
    tx.guard_rule("only a manager can set someone else's name", only_own_name or is_manager)

    only_own_invitations = inviters.all_changes(before.inviters, (_, _, inviter_id) => {
      is_manager and (inviter_id is none or inviter_id == tx.user_id)
    })

    tx.guard_rule("an invitation is recorded under the manager who sends it", only_own_invitations)

    is_same_office = scale == before.scale and rooms.all_changes(before.rooms, (_, _, _) => false)
    kept_office = tx.keeps_rule(
      "only a manager can change the rooms or the scale",
      is_same_office or is_manager,
    )
    proved require kept_office

    only_wanted_seats = seats.all_changes(before.seats, (user_id, _, seat) => {
      user_id == tx.user_id or match seat {
        some(room_id) => before.waits.get(user_id)?.room_id == room_id
        none => is_manager
      }
    })

    kept_seats = tx.keeps_rule(
      "people are only put in a room that they chose or waited for, though a manager can take them out",
      only_wanted_seats,
    )
    proved require kept_seats

    // A manager ends a wait by disabling its owner, or by removing its room.
    only_own_wait = waits.all_changes(before.waits, (user_id, was, wait) => {
      user_id == tx.user_id or (wait is none and (is_manager or seats.get(user_id) == was?.room_id))
    })

    kept_waits = tx.keeps_rule(
      "nobody else can change my wait, and only a manager or my move can end it",
      only_own_wait,
    )
    proved require kept_waits

    joins_last = waits.all_new_values(
      before.waits,
      wait => wait,
      wait => {
        before.line(wait.room_id).all(((_, ahead)) => ahead.turn < wait.turn)
      },
    )

    tx.guard_rule("a line is joined at its end", joins_last)

    notes_are_true = move_notes.all_changes(
      before.move_notes,
      (id, _, _) => after.has_true_note(id),
    ) and seats.all_changes(before.seats, (id, _, _) => after.has_true_note(id))
    tx.guard_rule("a note is about the room that its reader sits in", notes_are_true)

    only_own_reports = reports.all_changes(
      before.reports,
      (key, _, row) => is_own(tx.user_id, key.0, row),
    ) and comforts.all_changes(before.comforts, (key, _, row) => is_own(tx.user_id, key, row))
    kept_reports =
      tx.keeps_rule("only its author can make, change or delete a report", only_own_reports)
    proved require kept_reports

    // By the rule above, only this user's reports can have changed.
    reader = private_rows.read_as(tx.user_id)
    history =
      reports.all().under(tx.user_id).values().filter_map(row => row.read(reader)?.observation)
    is_up_to_date = match comforts.get(tx.user_id) {
      some(row) => not history.is_empty() and row.read(reader) == comfort.from_history(history)
      none => history.is_empty()
    }

    tx.guard_rule("what's charted for a person is what their reports add up to", is_up_to_date)

    // `invariants` guards this too. The proof shows that no request is ever stopped by those
    // guards.
    if not tx.skips_proof {
      proved require if before.is_valid() { after.is_valid() }
    }
  }

  // These are also tested on the rows that a new release starts with.
  fn invariants(before: State, after: State, edit checks: saved_state.Checks) {
    State { rooms, seats, waits, .. } = after

    room_exists = seats.all_new_values(before.seats, room_id => room_id, id => rooms.has(id))
    kept_room_exists = checks.keeps_rule("people only sit in rooms that exist", room_exists)
    proved require kept_room_exists

    nobody_left = rooms.all_changes(
      before.rooms,
      (id, _, _) => rooms.has(id) or seats.count_by(it => it.room, id) == 0,
    )
    kept_nobody_left = checks.keeps_rule("nobody is left in a room that's removed", nobody_left)
    proved require kept_nobody_left

    enough_desks = seats.all_new_values(before.seats, id => id, id => after.has_enough_desks(id))
      and rooms.all_changes(before.rooms, (id, _, _) => after.has_enough_desks(id))
    checks.guard_rule("no room has more occupants than desks", enough_desks)

    only_full_awaited = waits.all_new_values(
      before.waits,
      it => it.room_id,
      id => after.is_full(id),
    )
      and seats.all_old_rows(before.seats, id => after.is_full_if_awaited(id))
      and rooms.all_changes(before.rooms, (id, _, _) => after.is_full_if_awaited(id))
    checks.guard_rule("people only wait for rooms that are full", only_full_awaited)

    none_for_own = waits.all_changes(before.waits, (id, _, _) => not after.waits_for_own_room(id))
      and seats.all_changes(before.seats, (id, _, _) => not after.waits_for_own_room(id))
    checks.guard_rule("nobody waits for their own room", none_for_own)
  }
}

// Whether a row is filed under this user's id and, unless it has been removed, is private to them.
fn is_own<T>(user_id: Str, filed_under: Str, row: Private<T>?) -> Bool {
  filed_under == user_id and (row is none or row?.owner == user_id)
}

// ## What the claims mean by a valid office

// No room has more occupants than desks, and nobody waits for one that has space or is gone.
pub spec fn State.is_valid(self) -> Bool { @is_valid_but_for([]) }

// The `unfilled` rooms may have free desks that someone is still waiting for.
pub spec fn State.is_valid_but_for(self, unfilled: [Text]) -> Bool {
  has_desks_for_all = every room_id: Text {
    if @rooms.row(room_id)?.desks is some(desks) { @headcount(room_id) <= desks }
  }

  has_desks_for_all and every user_id: Text {
    if @waits.row(user_id) is some(wait) {
      @has_no_space(wait.room_id) or unfilled.has(wait.room_id)
    }
  }
}

pub proof fn new_state_is_valid() { claim State {}.is_valid() }

pub spec fn State.has_no_space(self, room_id: Str) -> Bool {
  @rooms.row(room_id)?.desks is some(desks) and @headcount(room_id) >= desks
}

// This is a sum, since a proof can follow one of those through each move.
pub spec fn State.headcount(self, room_id: Str) -> Int {
  @seats.sum(seat => if seat == room_id { 1 } else { 0 })
}

proof fn counting_is_adding(seats: SpecMap<Text, Text>, room_id: Str) {
  decreases seats.size()
  claim seats.filter((_, seat) => seat == room_id).size()
    == seats.entry_list().sum(it => if it.value == room_id { 1 } else { 0 })

  unfold seats.filter((_, seat) => seat == room_id)
  if seats.entry_list().first() is some(first) {
    counting_is_adding(seats.without(first.key), room_id)
  }
}
