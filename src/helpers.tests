// The steps that scenes share. `Server.FILE.NAME(…)` is the call that the page would make, and a
// client's `send` returns its result, or fails as it would on the page.
import calls { Edit }
import test_tabs { BrowserTab, css }
import server/scenarios {
  Checkpoint, TestClient, anonymous, as_user, becomes_true, checkpoint, last_as_reply,
}
import ../share/chart { OfficeChart }
import ../share/comfort { Feeling, felt }
import ../share/temperature { celsius }
import ./account
import ./office { Details }
import ./people
import ./reports { Report }
import ./reset
import ./roles { Role }
import ./rooms
import ./seats
import ./state { Desks, RoomName }

// ## Accounts
// Everyone's address is NAME@example.com, and their password is "a-password".

// The settings in `play` add an admin, who is `signed_in("admin")`.
pub fn signed_in(name: Str) -> TestClient {
  signing_in = Server.account.sign_in("{name}@example.com", "a-password")
  as_user(name).with_login(anonymous().post_call(signing_in))
}

pub fn sign_in_by_form(tab: BrowserTab, name: Str, password: Str) {
  tab.type("Email", "{name}@example.com")
  tab.type("Password", password)
  tab.click("Sign in")
}

// Returns someone who has accepted the admin's invitation, and signed in.
pub fn joined(name: Str, role: Role = :worker) -> TestClient {
  expect use_link(send_invitation(signed_in("admin"), name, role))
  signed_in(name)
}

// Returns the code in the link that's mailed to them.
pub fn send_invitation(sender: TestClient, name: Str, role: Role = :worker) -> Text {
  since = checkpoint()
  sender.send(Server.people.invite(name, "{name}@example.com", role))
  mailed_code(name, since)
}

// Returns whether the link let them choose a password.
pub fn use_link(code: Str) -> Bool {
  anonymous().send(Server.reset.set_password(code, "a-password")) catch e {
    expect e.message == "This link has been used or has expired."
    return false
  }

  true
}

// Returns the code in the newest mail to them, which starts with that or with a link that ends in
// it.
pub fn mailed_code(name: Str, since: Checkpoint) -> Text {
  to_them: Text = "MAIL {name.lower_ascii()}@example.com"
  expect becomes_true(20s, () => not since.outgoing_calls(to_them).is_empty())
  line = copy last_as_reply(since.outgoing_calls(to_them)).body.lines()[0]
  Text(line.cut('#').1 else line)
}

pub fn id_of(staff: TestClient, name: Str) -> Text {
  everyone = staff.send(Server.people.list())
  copy (everyone.first_where(it => it.email == "{name}@example.com") else panic("not listed")).id
}

// ## Rooms and reports
// Temperatures are in °C.

pub fn details_of(name: RoomName, degrees: Int, desks: Desks? = none) -> Details {
  Details { name, setting: celsius(degrees), desks }
}

// Returns the new room's id.
pub fn add_room(manager: TestClient, name: RoomName, degrees: Int, desks: Desks? = none) -> Text {
  manager.send(Server.rooms.add(details_of(name, degrees, desks)))
}

pub fn set_desks(manager: TestClient, room_id: Str, desks: Desks?) {
  saved = manager.send(Server.office.room(room_id)).details
  _ = manager.send(Server.rooms.update(room_id, Edit.of(saved, Details { ..saved, desks })))
}

pub fn report(author: TestClient, room_id: Str, feeling: Feeling, degrees: Int) {
  _ = author.send(Server.reports.add(room_id, felt(feeling, degrees)))
}

pub fn report_by_form(tab: BrowserTab, feeling: Feeling, degrees: Int) {
  tab.type("The wall thermometer reads", "{degrees}")
  tab.click("I'm {feeling.name}")
}

pub fn newest_report(author: TestClient) -> Report {
  copy author.send(Server.reports.mine())[0].report
}

// Returns a new worker who sits in the room, and has reported each reading that's given.
pub fn occupant(
  name: Str,
  room_id: Str,
  cold_at: Int? = none,
  hot_at: Int? = none,
  fine_at: Int? = none,
) -> TestClient {
  worker = joined(name)
  worker.send(Server.seats.move_to(room_id))
  for (feeling, reading) in [
    (Feeling.cold, cold_at),
    (Feeling.hot, hot_at),
    (Feeling.fine, fine_at),
  ] {
    if reading is some(degrees) { report(worker, room_id, feeling, degrees) }
  }

  worker
}

pub fn office_chart(viewer: TestClient) -> OfficeChart {
  viewer.send(Server.office.whole_chart()) else panic("the office has no chart")
}

// ## Lines

pub fn ask_by_button(tab: BrowserTab, room_name: Str) {
  tab.click("Wait for a desk in {room_name}")
  for words in [
    "You'll be moved automatically",
    "Its occupants will see which room you're in, which may identify you.",
    "Moving or swapping into any other room ends your wait.",
  ] {
    expect tab.has_text(css("dialog"), words)
  }

  tab.click("Join the line")
}

pub fn warns_of_place(tab: BrowserTab, room_name: Str) -> Bool {
  tab.count(css("dialog", showing: "You'll lose your place in line for {room_name}.")) == 1
}

// Returns the name of their room, and that of the one that they're waiting for, with their place.
pub fn standing(worker: TestClient) -> (Text?, (Text, Int)?) {
  listed = worker.send(Server.office.rooms())
  waits = listed.filter_map(it => some((Text(it.details.name), try it.my_place)))
  (listed.first_where(it => it.is_mine).map(it => Text(it.details.name)), waits.first())
}
