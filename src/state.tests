// These tests break each rule in `State.rules` on purpose. The mutations never do, so nothing else
// would notice if a rule were weakened or removed.
import ../share/comfort { felt }
import ../share/temperature { celsius }

const manager = Role.manager.rank()

// Returns whether the rules let `user_id` make this edit, starting from an office in which
// Ann sits in the only room, and has made one report.
fn is_allowed(user_id: Str, role: Int = 0, make_edit: fn(edit State)) -> Bool {
  var before = State {}
  before.rooms.insert("loft", Room { name: "Loft", setting: celsius(21) })
  before.seats.insert("ann", "loft")
  put_report(edit before, "ann", :cold)
  var after = copy before, tx = saved_state.fake_tx(user_id, Moment.epoch(), role)
  make_edit(edit after)
  saved_state.run_rules(before, after, edit tx)
  tx.broken_rule is none  // It's an Error, whose text() is the rule's message, or else its name.
}

// Makes this the author's only report, and saves what it adds up to.
fn put_report(edit current: State, author: Str, feeling: comfort.Feeling, owner: Str? = none) {
  report = Report { observation: felt(feeling, 20), room_name: "Loft", made_at: Moment.epoch() }
  current.reports.put((author, 1), Private(owner else author, report))
  current.comforts.put(author, Private(owner else author, comfort.from_history([
    report.observation,
  ])))
}

test "only a manager can set someone else's name" {
  expect is_allowed("ann", current => current.names.put("ann", "Ann"))
  expect not is_allowed("bo", current => current.names.put("ann", "Ann"))
  expect is_allowed("bo", manager, current => current.names.put("ann", "Ann"))
}

test "only a manager can change the rooms or the scale" {
  (role, id) = (each(0, manager), each("loft", "den"))
  den = Room { name: "Den", setting: celsius(20) }
  expect is_allowed("bo", role, current => current.rooms.put(id, den)) == (role == manager)
  expect is_allowed("bo", role, current => { current.scale = :fahrenheit }) == (role == manager)
}

test "people choose their own rooms, though a manager can take them out" {
  expect is_allowed("bo", current => current.seats.put("bo", "loft"))
  expect not is_allowed("meg", manager, current => current.seats.put("bo", "loft"))
  expect not is_allowed("bo", current => current.seats.remove("ann"))
  expect is_allowed("meg", manager, current => current.seats.remove("ann"))
}

test "nobody sits in a room that doesn't exist" {
  expect not is_allowed("ann", current => current.seats.put("ann", "den"))
  expect not is_allowed("meg", manager, current => current.rooms.remove("loft"))
}

test "no room has more occupants than desks" {
  desks = each(1, 2)
  is_seated = is_allowed("meg", manager, current => {
    current.rooms.put("loft", Room { name: "Loft", setting: celsius(21), desks })
    current.seats.put("meg", "loft")
  })

  expect is_seated == (desks == 2)
}

test "only a manager can remove a room, even once it's empty" {
  role = each(0, manager)
  is_removed = is_allowed("ann", role, current => {
    current.seats.remove("ann")
    current.rooms.remove("loft")
  })

  expect is_removed == (role == manager)
}

test "only its author can make, change or delete a report" {
  (user_id, author, admin) = (each("ann", "bo"), each("ann", "bo"), Role.admin.rank())
  expect is_allowed(user_id, admin, current => put_report(edit current, author, :hot))
    == (user_id == author)
  is_deleted = is_allowed(user_id, admin, current => {
    current.reports.remove(("ann", 1))
    current.comforts.remove("ann")
  })

  expect is_deleted == (user_id == "ann")
}

test "a report can't be handed to another reader" {
  expect not is_allowed("ann", current => put_report(edit current, "ann", :hot, owner: "bo"))
}

test "what's charted for a person is what their reports add up to" {
  expect not is_allowed("ann", current => current.reports.remove(("ann", 1)))
  expect not is_allowed("ann", current => current.comforts.remove("ann"))
  expect not is_allowed("ann", current => current.comforts.put("ann", Private("ann", Comfort {})))
}
