import tasks
import test_tabs { BrowserTab, css }
import server/scenarios { anonymous, wait }
import ../share/temperature { celsius }
import ./helpers { add_room, details_of, joined, occupant, set_desks, signed_in }
import ./main { play }

with scenarios

fn add_by_form(tab: BrowserTab, name: Str, setting: Str) {
  tab.click("Add a room")
  tab.type("Name", name)
  tab.type("Thermostat is set to", setting)
  tab.click("Save")
}

test "a manager adds, edits and removes rooms" with test_tabs {
  play(() => {
    tab = joined("meg", :manager).open_tab("/rooms")
    add_by_form(tab, " Loft ", "21°C")
    add_by_form(tab, "den", "19°C")
    expect tab.texts(css(".room-card h2")) == ["den", "Loft"]

    tab.click("Loft")
    tab.click("Edit")
    tab.type("Name", "Attic")
    tab.type("Thermostat is set to", "23°C")
    tab.click("Save")
    expect tab.texts(css("h1")) == ["Attic"] and tab.has_text(css("main"), "Set to 23°C")

    tab.click("Remove")
    tab.click("Remove the room")
    expect tab.texts(css(".room-card h2")) == ["den"]
  })
}

test "a name that's blank or taken is refused, with the reason" with test_tabs {
  play(() => {
    tab = signed_in("admin").open_tab("/rooms")
    add_by_form(tab, "Loft", "21°C")
    add_by_form(tab, "LOFT ", "21°C")
    expect tab.is_visible("There's already a room called Loft.")
    tab.type("Name", "  ")
    tab.click("Save")
    expect tab.is_visible("Enter a name of up to 60 characters.")
  })
}

test "changing the scale and changing it back loses nothing" with test_tabs {
  play(() => {
    tab = signed_in("admin").open_tab("/rooms")
    add_by_form(tab, "Loft", "21°C")
    tab.click("°F")
    expect tab.has_text(css(".room-card"), "Set to 69.8°F")
    tab.click("Loft")
    tab.click("Edit")
    tab.type("Name", "Attic")
    tab.click("Save")
    tab.click("Rooms")
    tab.click("°C")
    expect tab.is_visible("Attic") and tab.has_text(css(".room-card"), "Set to 21°C")
  })
}

test "a worker isn't offered a manager's buttons, and is refused their calls" with test_tabs {
  play(() => {
    (loft, ann) = (add_room(signed_in("admin"), "Loft", 21), joined("ann"))
    tab = ann.open_tab("/rooms")
    expect not tab.is_visible("Add a room") and not tab.is_visible("°F")
    tab.click("Loft")
    expect not tab.is_visible("Edit") and not tab.is_visible("Remove")

    (saved, wanted) = (details_of("Loft", 21), details_of("Sauna", 30))
    for (caller, status) in [(ann, 403), (anonymous(), 401)] {
      expect caller.post_call(Server.rooms.add(wanted)).status() == status
      expect caller.post_call(Server.rooms.update(loft, Edit.of(saved, wanted))).status() == status
      expect caller.post_call(Server.rooms.remove(loft, Seen.of(saved))).status() == status
      expect caller.post_call(Server.rooms.set_scale(:fahrenheit)).status() == status
    }
  })
}

test "a screen that's out of date can't undo another manager's edit, or remove the room" {
  play(() => {
    (admin, meg) = (signed_in("admin"), joined("meg", :manager))
    (loft, seen) = (add_room(admin, "Loft", 21), details_of("Loft", 21))
    _ = admin.send(Server.rooms.update(loft, Edit.of(seen, details_of("Loft", 23))))
    expect meg.send(Server.rooms.update(loft, Edit.of(seen, details_of("Loft", 19)))) fails e
      and e.code == "changed_elsewhere"
    expect meg.send(Server.rooms.remove(loft, Seen.of(seen))) fails e
      and e.code == "changed_elsewhere"
    expect meg.send(Server.office.room(loft)).details == details_of("Loft", 23)
  })
}

test "of two managers who add the same room at once, one succeeds" {
  play(() => {
    managers = [signed_in("admin"), joined("meg", :manager)]
    replies =
      tasks.map_index(2, i => managers[i].post_call(Server.rooms.add(details_of("Loft", 21))))
    expect replies.count(reply => reply.status() == 200) == 1
    expect managers[0].send(Server.office.rooms()).size == 1
  })
}

test "a room is added once, with no complaint, if the reply is lost" with test_tabs {
  play(() => {
    tab = signed_in("admin").open_tab("/rooms")
    tab.set_network(:lost_reply(1), only: "/_calls/rooms/add")
    add_by_form(tab, "Loft", "21°C")
    wait(45s)
    expect tab.texts(css(".room-card h2")) == ["Loft"] and not tab.is_visible("Save")
  })
}

test "someone who is looking at a room is told when it's removed" with test_tabs {
  play(() => {
    admin = signed_in("admin")
    loft = add_room(admin, "Loft", 21)
    tab = joined("ann").open_tab("/rooms/{loft}")
    admin.send(Server.rooms.remove(loft, Seen.of(details_of("Loft", 21))))
    wait(10s)
    expect tab.is_visible("That room is no longer listed.")
  })
}

test "a chosen setting is kept if another manager changes the scale" with test_tabs {
  play(() => {
    tab = joined("meg", :manager).open_tab("/rooms")
    tab.click("Add a room")
    tab.type("Name", "Loft")
    tab.type("Thermostat is set to", "21°C")
    signed_in("admin").send(Server.rooms.set_scale(:fahrenheit))
    wait(10s)
    tab.click("Save")
    expect tab.texts(css(".room-facts")) == ["Set to 69.8°F · Nobody sits here"]
  })
}

test "a slip of the space bar doesn't list a room twice" with test_tabs {
  play(() => {
    tab = signed_in("admin").open_tab("/rooms")
    add_by_form(tab, "Board room", "21°C")
    add_by_form(tab, "Board  room", "21°C")
    expect tab.is_visible("There's already a room called Board room.")
  })
}

// ## Desks

test "a manager gives a room 1 to 500 desks, and no fewer than sit there" with test_tabs {
  play(() => {
    admin = signed_in("admin")
    attic = add_room(admin, "Attic", 21)
    for name in ["ann", "bo", "cy"] { _ = occupant(name, attic) }
    expect set_desks(signed_in("ann"), attic, 3) fails e and e.kind is :forbidden

    tab = admin.open_tab("/rooms/{attic}")
    tab.click("Edit")
    out_of_range = "Enter a whole number from 1 to 500, or leave it blank for no limit."
    for (typed, reason) in [
      ("0", out_of_range),
      ("2", "3 people sit here, so that's too few desks."),
      ("3.5", "Enter a whole number."),
      ("501", out_of_range),
    ] {
      tab.type("Desks", typed)
      tab.click("Save")
      expect tab.is_visible(reason)
      expect admin.send(Server.office.room(attic)).details.desks is none
    }

    for (typed, facts) in [
      ("3", "Full · 3 of 3 desks taken · 0 waiting"),
      ("500", "3 of 500 desks taken"),
      ("", ""),
    ] {
      tab.type("Desks", typed)
      tab.click("Save")
      expect tab.texts(css(".desk-facts")).join("") == facts
      tab.click("Edit")
    }
  })
}

test "the server refuses a number of desks that the form wouldn't send" {
  play(() => {
    admin = signed_in("admin")
    for desks in ["0", "-1", "3.5", "501", "1"] {
      body = `{"details":{"name":"Attic","setting":680,"desks":N}}`.replace("N", desks)
      expect admin.post("/_calls/rooms/add", body).status() == if desks == "1" { 200 } else { 400 }
    }

    expect admin.send(Server.office.rooms()).map(it => it.details.desks) == [some(1)]
  })
}

// ## Names that look the same
// Text that's pasted from a document or a chat often has one of these in it.

table Gap  | text: Str {
  space    | " "
  tab      | "\t"
  new_line | "\n"
  no_break | "\u{a0}"
  wide     | "\u{3000}"
}

table Unseen  | text: Str {
  zero_width  | "\u{200b}"
  soft_hyphen | "\u{ad}"
  direction   | "\u{200e}"
  word_joiner | "\u{2060}"
  order_mark  | "\u{feff}"
  control     | "\u{1}"
}

type Few<T> = List<T> where it.size <= 3

fn spaces(gaps: [Gap]) -> Text { gaps.map(it => it.text).join("") }
fn marks(unseen: [Unseen]) -> Text { unseen.map(it => it.text).join("") }

test "a name is taken if only its spacing or what can't be seen is new" (
  gap: Gap,
  more: Few<Gap>,
  unseen: Few<Unseen>,
) {
  (hidden, padding) = (marks(unseen), spaces(more))
  disguised = "{hidden}{padding}Bo{hidden}ard{gap.text}{hidden}{padding}ROOM{hidden}"
  var db = State {}
  _ = save(edit db, "board", details_of("Board room", 21))
  _ = save(edit db, "den", details_of("Den", 21))
  for id in ["den", "new"] {
    expect save(edit db, id, details_of(disguised, 21)) fails e
      and e.message == "There's already a room called Board room."
  }

  // A room may respell its own name, and one more letter makes another name.
  _ = save(edit db, "board", details_of(disguised, 21))
  _ = save(edit db, "new", details_of("{disguised}s", 21))
  expect save(edit db, "den", details_of("Board room", 21)) fails e and e.kind is :invalid
}

test "a name has to have something in it that can be seen" (first: Unseen, gaps: Few<Gap>) {
  var db = State {}
  name = "{first.text}{spaces(gaps)}\u{200b}"
  expect save(edit db, "new", details_of(name, 21)) fails e and e.message == "Enter a name."
}

test "rooms that were saved with look-alike names can still be adjusted and renamed" {
  var db = State {}
  db.rooms.insert("first", state.Room { name: "Board room", setting: celsius(21) })
  db.rooms.insert("second", state.Room { name: "Board  room", setting: celsius(21) })
  wanted = details_of(each("Board  room", "Boardroom", "会議室", "❄️"), 23)
  expect save(edit db, "second", wanted) == wanted
}
