// These tests break each rule in `State.rules` on purpose. The mutations never do, so nothing else
// would notice if a rule were weakened or removed.
import ../share/temperature { celsius }

const manager = Role.manager.rank()

// Returns whether the rules let `user_id` make this edit, starting from an office with one
// room.
fn is_allowed(user_id: Str, role: Int = 0, make_edit: fn(edit State)) -> Bool {
  var before = State {}
  before.rooms.insert("loft", Room { name: "Loft", setting: celsius(21) })
  var after = copy before, tx = saved_state.fake_tx(user_id, Moment.epoch(), role)
  make_edit(edit after)
  saved_state.run_rules(before, after, edit tx)
  tx.broken_rule is none  // It's an Error, whose text() is the rule's message, or else its name.
}

test "only a manager can set someone else's name" {
  expect is_allowed("ann", current => current.names.put("ann", "Ann"))
  expect not is_allowed("bo", current => current.names.put("ann", "Ann"))
  expect is_allowed("bo", manager, current => current.names.put("ann", "Ann"))
}

test "only a manager can change the rooms or the scale" {
  (role, id) = (each(0, manager), each("loft", "den"))
  den = Room { name: "Den", setting: celsius(20) }
  expect is_allowed("bo", role, current => current.rooms.put(id, den)) == (role == manager)
  expect is_allowed("bo", role, current => current.rooms.remove("loft")) == (role == manager)
  expect is_allowed("bo", role, current => { current.scale = :fahrenheit }) == (role == manager)
}
