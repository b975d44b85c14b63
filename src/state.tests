// These tests break each rule in `State.rules` on purpose. The mutations never do, so nothing else
// would notice if a rule were weakened or removed.
import ../share/comfort { felt }
import ../share/temperature { celsius }

const manager = Role.manager.rank()

// Returns whether the rules let `user_id` make this edit, starting from an office in which
// Ann sits in the only room, and has made one report.
fn is_allowed(user_id: Str, role: Int = 0, make_edit: fn(edit State)) -> Bool {
  var before = State {}
  before.rooms.insert("loft", Room { name: "Loft", setting: celsius(21) })
  before.seats.insert("ann", "loft")
  put_report(edit before, "ann", :cold)
  broken_rule(before, user_id, role, make_edit) is none
}

// Returns the name of a rule that this edit breaks.
fn broken_rule(before: State, user_id: Str, role: Int, make_edit: fn(edit State)) -> Text? {
  var after = copy before, tx = saved_state.fake_tx(user_id, Moment.epoch(), role)
  make_edit(edit after)
  saved_state.run_rules(before, after, edit tx)
  tx.broken_rule.map(it => Text(it.text()))
}

// Makes this the author's only report, and saves what it adds up to.
fn put_report(edit current: State, author: Str, feeling: comfort.Feeling, owner: Str? = none) {
  report = Report { observation: felt(feeling, 20), room_name: "Loft", made_at: Moment.epoch() }
  current.reports.put((author, 1), Private(owner else author, report))
  current.comforts.put(author, Private(owner else author, comfort.from_history([
    report.observation,
  ])))
}

test "only a manager can set someone else's name" {
  expect is_allowed("ann", current => current.names.put("ann", "Ann"))
  expect not is_allowed("bo", current => current.names.put("ann", "Ann"))
  expect is_allowed("bo", manager, current => current.names.put("ann", "Ann"))
}

test "an invitation is recorded under the manager who sends it" {
  (role, inviter_id) = (each(0, manager), each("meg", "ann"))
  expect is_allowed("meg", role, current => current.inviters.put("bo", inviter_id))
    == (role == manager and inviter_id == "meg")
}

test "only a manager can change the rooms or the scale" {
  (role, id) = (each(0, manager), each("loft", "den"))
  den = Room { name: "Den", setting: celsius(20) }
  expect is_allowed("bo", role, current => current.rooms.put(id, den)) == (role == manager)
  expect is_allowed("bo", role, current => { current.scale = :fahrenheit }) == (role == manager)
}

test "people choose their own rooms, though a manager can take them out" {
  expect is_allowed("bo", current => current.seats.put("bo", "loft"))
  expect not is_allowed("meg", manager, current => current.seats.put("bo", "loft"))
  expect not is_allowed("bo", current => current.seats.remove("ann"))
  expect is_allowed("meg", manager, current => current.seats.remove("ann"))
}

test "nobody sits in a room that doesn't exist" {
  expect not is_allowed("ann", current => current.seats.put("ann", "den"))
  expect not is_allowed("meg", manager, current => current.rooms.remove("loft"))
}

test "no room has more occupants than desks" {
  desks = each(1, 2)
  is_seated = is_allowed("meg", manager, current => {
    current.rooms.put("loft", Room { name: "Loft", setting: celsius(21), desks })
    current.seats.put("meg", "loft")
  })

  expect is_seated == (desks == 2)

  var shared = office_with_line()
  for user_id in ["bo", "cy"] { shared.seats.put(user_id, "den") }
  den = Room { name: "Den", setting: celsius(21), desks }
  expect (broken_rule(shared, "meg", manager, current => current.rooms.put("den", den)) is none)
    == (desks == 2)
}

test "only a manager can remove a room, even once it's empty" {
  role = each(0, manager)
  is_removed = is_allowed("ann", role, current => {
    current.seats.remove("ann")
    current.rooms.remove("loft")
  })

  expect is_removed == (role == manager)
}

test "only its author can make, change or delete a report" {
  (user_id, author, admin) = (each("ann", "bo"), each("ann", "bo"), Role.admin.rank())
  expect is_allowed(user_id, admin, current => put_report(edit current, author, :hot))
    == (user_id == author)
  is_deleted = is_allowed(user_id, admin, current => {
    current.reports.remove(("ann", 1))
    current.comforts.remove("ann")
  })

  expect is_deleted == (user_id == "ann")
}

test "a report can't be handed to another reader" {
  expect not is_allowed("ann", current => put_report(edit current, "ann", :hot, owner: "bo"))
}

test "what's charted for a person is what their reports add up to" {
  expect not is_allowed("ann", current => current.reports.remove(("ann", 1)))
  expect not is_allowed("ann", current => current.comforts.remove("ann"))
  expect not is_allowed("ann", current => current.comforts.put("ann", Private("ann", Comfort {})))
}

// ## Lines

// Ann has the Loft's only desk, and Bo and then Cy are waiting for it.
fn office_with_line() -> State {
  var office = State {}
  office.rooms.insert("loft", Room { name: "Loft", setting: celsius(21), desks: 1 })
  office.rooms.insert("den", Room { name: "Den", setting: celsius(21) })
  office.seats.insert("ann", "loft")
  office.waits.insert("bo", Wait { room_id: "loft", turn: 1 })
  office.waits.insert("cy", Wait { room_id: "loft", turn: 2 })
  office
}

fn breaks(rule: Str, user_id: Str, role: Int = 0, make_edit: fn(edit State)) -> Bool {
  broken_rule(office_with_line(), user_id, role, make_edit) is some(name) and name.contains(rule)
}

test "someone else can only put me in the room that I'm waiting for, once it has a desk" {
  expect broken_rule(office_with_line(), "ann", 0, current => {
    current.seats.remove("ann")
    current.seats.put("bo", "loft")
    current.waits.remove("bo")
  }) is none

  expect breaks("chose or waited for", "meg", manager, current => current.seats.put("bo", "den"))
  expect breaks("than desks", "meg", manager, current => current.seats.put("bo", "loft"))
}

test "nobody can reorder a line, or put someone else in one" {
  first = Wait { room_id: "loft", turn: 0 }
  user_id = each("cy", "di")
  expect breaks("my wait", "meg", manager, current => current.waits.put(user_id, first))
  expect breaks("at its end", user_id, current => current.waits.put(user_id, first))
  expect breaks("my wait", user_id, current => current.waits.remove("bo"))
}

test "nobody waits for a room that has space, or is gone" {
  rule = "rooms that are full"
  expect breaks(rule, "di", current => current.waits.put("di", Wait { room_id: "den", turn: 1 }))
  expect breaks(rule, "ann", current => current.seats.remove("ann"))
  expect breaks(rule, "meg", manager, current => {
    _ = current.rooms.update("loft", room => { room.desks = 2 })
  })

  expect breaks(rule, "meg", manager, current => {
    current.seats.remove("ann")
    current.rooms.remove("loft")
  })
}

test "a note is about the room that its reader sits in" {
  var noted = office_with_line()
  noted.seats.put("di", "den")
  expect broken_rule(noted, "ann", 0, current => current.move_notes.put("di", "den")) is none
  expect broken_rule(noted, "ann", 0, current => current.move_notes.put("di", "loft")) is not none
  noted.move_notes.put("di", "den")
  expect broken_rule(noted, "di", 0, current => current.seats.remove("di")) is not none
}

test "nobody waits for their own room" {
  last = Wait { room_id: "loft", turn: 3 }
  expect breaks("their own room", "ann", current => current.waits.put("ann", last))
}
