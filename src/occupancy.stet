// How full a room is, and who is in its line.
part of state

pub fn State.occupant_count(self, room_id: Str) -> Int {
  claim result == min(@headcount(room_id), 1 << 50)

  count = @seats.count_by(it => it.room, room_id)
  prove count == min(@seats.contents().filter((_, seat) => seat == room_id).size(), 1 << 50)
  proof counting_is_adding(@seats.contents(), room_id)
  count
}

// A room that isn't listed isn't full.
pub fn State.is_full(self, room_id: Str) -> Bool {
  claim result == @has_no_space(room_id)

  @rooms.get(room_id)?.desks is some(desks) and @occupant_count(room_id) >= desks
}

// Gives the user id and the wait of each person in the room's line, from the first.
pub fn State.line(self, room_id: Str) -> List<(Text, Wait)> {
  claim every (user_id, wait) in result { @waits.row(user_id) == wait and wait.room_id == room_id }
  claim every user_id: Text {
    if @waits.row(user_id) is some(wait) and wait.room_id == room_id { result.has((user_id, wait)) }
  }

  claim every j in 0..result.size {
    every i in 0..j { result[i].1.turn <= result[j].1.turn }
  }

  @waits.all_by(it => it.turn).under(room_id).to_list()
}

// ## What the claims mean by a valid office

// No room has more occupants than desks, and nobody waits for one that has space or is gone.
pub spec fn State.is_valid(self) -> Bool { @is_valid_but_for([]) }

// The `unfilled` rooms may have free desks that someone is still waiting for.
pub spec fn State.is_valid_but_for(self, unfilled: [Text]) -> Bool {
  has_desks_for_all = every room_id: Text {
    if @rooms.row(room_id)?.desks is some(desks) { @headcount(room_id) <= desks }
  }

  has_desks_for_all and every user_id: Text {
    if @waits.row(user_id) is some(wait) {
      @has_no_space(wait.room_id) or unfilled.has(wait.room_id)
    }
  }
}

pub proof fn new_state_is_valid() { claim State {}.is_valid() }

pub spec fn State.has_no_space(self, room_id: Str) -> Bool {
  @rooms.row(room_id)?.desks is some(desks) and @headcount(room_id) >= desks
}

// This is a sum, since a proof can follow one of those through each move.
pub spec fn State.headcount(self, room_id: Str) -> Int {
  @seats.sum(seat => if seat == room_id { 1 } else { 0 })
}

// The index counts a room's seats, and `headcount` adds them up, which comes to the same.
proof fn counting_is_adding(seats: SpecMap<Text, Text>, room_id: Str) {
  decreases seats.size()
  claim seats.filter((_, seat) => seat == room_id).size()
    == seats.entry_list().sum(it => if it.value == room_id { 1 } else { 0 })

  unfold seats.filter((_, seat) => seat == room_id)
  if seats.entry_list().first() is some(first) {
    counting_is_adding(seats.without(first.key), room_id)
  }
}
