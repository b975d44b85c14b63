// The offices that several files' scenes start from.
import calls { Seen }
import server/scenarios { Checkpoint, TestClient, checkpoint, last_as_reply, wait }
import ./helpers { add_room, id_of, joined, occupant, signed_in }
import ./lines
import ./main { play }
import ./office
import ./people
import ./rooms
import ./seats

// ## An office with one room and one worker

// Plays a scene with Ann, who has no seat, and the id of the Loft.
pub fn with_worker(scene: fn(TestClient, Text)) {
  play(() => scene(joined("ann"), add_room(signed_in("admin"), "Loft", 21)))
}

// ## An office with one chart

// Returns Ann, Bo and Cy, who are cold at 20, 21 and 22°C, and the id of the Loft, which is at 25.
pub fn cold_loft() -> (List<TestClient>, Text) {
  loft = add_room(signed_in("admin"), "Loft", 25)
  names = ["ann", "bo", "cy"]
  (List.filled_by(names.size, i => occupant(names[i], loft, cold_at: 20 + i)), loft)
}

// ## An office with each kind of chart

// Sets up four rooms, and returns Ann, who is too cold in the Loft.
pub fn busy_office() -> TestClient {
  admin = signed_in("admin")
  (loft, den) = (add_room(admin, "Loft", 20), add_room(admin, "Den", 25))
  (studio, _) = (add_room(admin, "Studio", 23), add_room(admin, "Booth", 24))
  for (name, room_id, cold_at, hot_at) in [
    ("bo", loft, 22, 25), ("cy", loft, 16, 20), ("di", loft, 18, 28),
    ("ed", den, 18, 24), ("flo", den, 19, 25), ("gus", den, 17, 27),
    ("hal", studio, 19, 25), ("ida", studio, 20, 26), ("jo", studio, 18, 24),
  ] {
    _ = occupant(name, room_id, cold_at, hot_at)
  }

  admin.send(Server.seats.move_to(loft))
  occupant("ann", loft, cold_at: 22, hot_at: 27, fine_at: 24)
}

// ## An office whose rooms want different settings

// The loft is best at 23°C and the den at 20°C. The admin has no seat and no reports.
pub data DividedOffice {
  admin: TestClient,
  ann: TestClient,
  di: TestClient,
  gus: TestClient,
  loft: Text,
  den: Text,
  hall: Text,
}

pub fn divided_office() -> DividedOffice {
  admin = signed_in("admin")
  (loft, den) = (add_room(admin, "Loft", 20), add_room(admin, "Den", 23))
  ann = occupant("ann", loft, cold_at: 20, hot_at: 26, fine_at: 23)
  _ = occupant("bo", loft, cold_at: 21, hot_at: 25, fine_at: 23)
  _ = occupant("cy", loft, cold_at: 22, hot_at: 27, fine_at: 24)
  di = occupant("di", den, cold_at: 17, hot_at: 22, fine_at: 20)
  _ = occupant("ed", den, cold_at: 18, hot_at: 23, fine_at: 20)
  _ = occupant("flo", den, cold_at: 19, hot_at: 23, fine_at: 20)
  gus = occupant("gus", den, cold_at: 18, hot_at: 24, fine_at: 21)
  DividedOffice { admin, ann, di, gus, loft, den, hall: add_room(admin, "Hall", 21) }
}

// ## An office whose rooms are full

pub type Person = ann | bo | cy | di | ed | flo | gus | admin

pub table Place | title: Str | degrees: Int | desks: Int? {
  loft          | "Loft"     | 20           | some(2)
  den           | "Den"      | 24           | some(2)
  nook          | "Nook"     | 22           | some(1)
  hall          | "Hall"     | 21           | none
}

// Every room but the Hall starts out full.
pub table Person.first_seat(self) -> Place? {
  :ann or :bo    => some(:loft)
  :cy or :di     => some(:den)
  :ed            => some(:nook)
  :flo           => some(:hall)
  :gus or :admin => none
}

pub type FullOffice { clients: List<TestClient>, room_ids: List<Text>, since: Checkpoint }

pub fn full_office() -> FullOffice {
  admin = signed_in("admin")
  scene = FullOffice {
    clients: Person.all.map(it => if it is :admin { copy admin } else { joined(it.name) }),
    room_ids: Place.all.map(it => add_room(admin, it.title, it.degrees, it.desks)),
    since: checkpoint(),
  }

  for person in Person.all { scene.move(person, person.first_seat() else continue) }
  scene
}

pub fn FullOffice.client(self, person: Person) -> TestClient { @clients[Int(person)] }
pub fn FullOffice.id(self, place: Place) -> Text { @room_ids[Int(place)] }

pub fn FullOffice.awaited_id(self, person: Person) -> Text? {
  @client(person).send(Server.lines.awaited())?.room_id
}

// In this and `ask`, they agree to give up any place that they have.
pub fn FullOffice.move(self, person: Person, place: Place) {
  @client(person).send(Server.seats.move_to(@id(place), giving_up: @awaited_id(person)))
}

pub fn FullOffice.leave(self, person: Person, place: Place) {
  @client(person).send(Server.seats.leave(@id(place)))
}

// They ask in this order.
pub fn FullOffice.ask(self, askers: [Person], place: Place) {
  for person in askers {
    _ = @client(person).send(Server.lines.ask_for(@id(place), giving_up: @awaited_id(person)))
  }
}

pub fn FullOffice.seen_by(self, person: Person, place: Place) -> office.Room {
  @client(person).send(Server.office.room(@id(place)))
}

pub fn FullOffice.occupants(self, place: Place) -> List<Person> {
  Person.all.filter(it => @seen_by(it, place).is_mine)
}

// Goes by the place that each person is told, and checks those against the room's count.
pub fn FullOffice.line(self, place: Place) -> List<Person> {
  told =
    Person.all.filter_map(it => some((try @seen_by(it, place).my_place, it))).sorted_by(it => it.0)
  expect told.map(it => it.0) == List.filled_by(@seen_by(:admin, place).waiting, i => i + 1)
  told.map(it => it.1)
}

pub fn FullOffice.notes(self) -> List<(Person, Text)> {
  Person.all.flat_map(person => {
    noted = @client(person).send(Server.office.rooms()).filter(it => it.has_move_note)
    noted.map(it => (person, Text(it.details.name)))
  })
}

// Gives the room that each mail names, and checks that it says nothing else.
pub fn FullOffice.mails(self) -> List<(Person, Text)> {
  wait(10s)
  Person.all.flat_map(
    person => @since.outgoing_calls("MAIL {person.name}@example.com").map(sent => {
      text = last_as_reply([sent]).body.lines().join(" ")
      place = Place.all.first_where(it => text.contains(it.title)) else panic("it names no room")
      expect text
        == "You've been moved to {place.title}, which you were waiting for.  https://app.example"
      (person, Text(place.title))
    })
  )
}

pub fn FullOffice.remove(self, place: Place) {
  seen = Seen.of(@seen_by(:admin, place).details)
  @client(:admin).send(Server.rooms.remove(@id(place), seen))
}

pub fn FullOffice.set_disabled(edit self, person: Person, is_disabled: Bool) {
  admin = @client(:admin)
  admin.send(Server.people.set_disabled(id_of(admin, person.name), is_disabled))
  if not is_disabled { @clients[Int(person)] = signed_in(person.name) }
}
