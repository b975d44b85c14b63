// What managers do to the rooms. An export that takes `Staff` refuses everyone else.
import calls { Edit, Seen }
import unicode
import server/backend { Staff, Tx }
import ../share/temperature { Scale }
import ./access
import ./office { Details }
import ./seating
import ./state { RoomName, State }

export mutation add(_: Staff, edit db: State, edit tx: Tx, details: Details) -> Text {
  id = tx.new_id()
  if db.rooms.has(id) { panic("a new id isn't in use") }
  _ = save(edit db, id, details)
  id
}

export mutation update(
  _: Staff,
  edit db: State,
  edit tx: Tx,
  id: Text,
  change: Edit<Details>,
) -> Details {
  claim seating.only_lines_move(old db, db, none)

  details = change.over(Details(access.room(db, id)))
  saved = save(edit db, id, details)
  seating.fill_desks(edit db, edit tx, id)
  saved
}

export mutation remove(_: Staff, edit db: State, id: Text, seen: Seen<Details>) {
  if not db.rooms.has(id) { return }
  seen.check_unchanged(Details(access.room(db, id)))
  seating.clear_room(edit db, id)
  db.rooms.remove(id)
}

export mutation set_scale(_: Staff, edit db: State, scale: Scale) { db.scale = scale }

// Returns the details as they were saved.
fn save(edit db: State, id: Str, details: Details) -> Details {
  name = RoomName.of(unicode.trim(details.name)) else panic("a name isn't all spaces")

  // An earlier release may have saved a name that's now refused, and its room can still be
  // adjusted.
  if db.rooms.get(id)?.name != name { check_new_name(db, id, name) }

  occupants = access.occupant_count(db, id)
  if details.desks is some(desks) and desks < occupants {
    fail calls.invalid("{occupants} people sit here, so that's too few desks.", field: "desks")
  }

  db.rooms.put(id, state.Room { name, setting: details.setting, desks: details.desks })
  Details { ..details, name }
}

// People tell rooms apart by how their names look, which is stricter than the table's index.
fn check_new_name(db: State, id: Str, name: Str) {
  wanted = as_seen(name)
  if wanted.is_empty() { fail calls.invalid("Enter a name.", field: "name") }
  for (other_id, other) in access.rooms(db) {
    if other_id != id and as_seen(other.name) == wanted {
      fail calls.invalid("There's already a room called {other.name}.", field: "name")
    }
  }
}

// Leaves out case, the kind and number of spaces, and characters that aren't drawn.
fn as_seen(name: Str) -> Text {
  var visible = ""
  for c in name.chars {
    is_drawn = unicode.is_printable(c) and not unicode.is_default_ignorable(c)
    if is_drawn or c.is_space() { visible.push_char(c) }
  }

  unicode.name_key(unicode.words(visible).join(" "))
}
