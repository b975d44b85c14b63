// Runs generated steps on the whole server and on a plain model of NOTES.md, and compares all that
// each worker is sent. The model calls none of the program's arithmetic.
import calls { Edit, Seen }
import server/scenarios { TestClient, checkpoint, power_loss, start, wait }
import ../share/chart { Chart, OfficeChart, Tally }
import ../share/comfort { Feeling, Observation }
import ../share/temperature { Scale, Setting }
import ./helpers { id_of, joined, report, set_desks, signed_in }
import ./main { play }
import ./office { Details }
import ./people

// With so few of each, ties and contradictions are common, and charts come and go.
type Name = ann | bo | cy | di | ed
type Place = booth | den | loft
type Degrees = Int where 19 <= it <= 23

type Step =
  | report(Name, Feeling, Degrees)
  | delete(Name, position: u8)
  | start_over(Name)
  | move(Name, Place)
  | leave(Name, Place)
  | disable_and_enable(Name)
  | adjust(Place, Degrees)
  | remove_and_add(Place)
  | rescale(Scale)
  | cut_power

type Steps = List<Step> where it.size <= 20

type FewDesks = Int where 1 <= it <= 4

type LineStep =
  | ask(Name, Place)
  | withdraw(Name, Place)
  | accept(Name, wanted: Place)
  | accept_old_offer(Name, own: Place, wanted: Place)
  | dismiss(Name, Place)
  | press_on_old_screen(Name, Button, wanted: Place, giving_up: Place?)
  | give_up_seat(Name)
  | set_desks(Place, FewDesks?)
  | other(Step)

type Button = sit | wait | swap
type LineSteps = List<LineStep> where it.size <= 20

// ## The model

// `mails` has the room that each of their mails should name.
data Worker {
  client: TestClient,
  id: Text,
  seat: Place? = none,
  note: Place? = none,
  mails: List<Place> = [],
  history: List<Observation> = [],
}

data Room { id: Text, details: Details }
data Wish { name: Name, place: Place }

// `wishes` has everyone who is waiting for any room, from whoever asked first.
data Office {
  admin: TestClient,
  workers: List<Worker>,
  rooms: List<Room>,
  scale: Scale = :celsius,
  wishes: List<Wish> = [],
}

fn in_tenths(celsius: Int) -> Setting { 320 + 18 * celsius }

fn covers(report: Observation, at: Int) -> Bool {
  at == report.reading
    or (report.feeling is :cold and at < report.reading)
    or (report.feeling is :hot and at > report.reading)
}

fn Worker.is_overridden(self, position: Int) -> Bool {
  older = @history[position]
  @history[position + 1..].any(newer => {
    newer.feeling != older.feeling
      and [19, 20, 21, 22, 23].map(in_tenths).any(at => covers(older, at) and covers(newer, at))
  })
}

fn Worker.feels(self, at: Int) -> Feeling? {
  var is_fine_below = false, is_fine_above = false
  for position, report in @history {
    if @is_overridden(position) { continue }
    if covers(report, at) { return report.feeling }
    if report.feeling is :fine and report.reading < at { is_fine_below = true }
    if report.feeling is :fine and report.reading > at { is_fine_above = true }
  }

  if is_fine_below and is_fine_above { :fine } else { none }
}

fn Office.chart_of(self, place: Place) -> Chart? {
  people = @workers.filter(it => it.seat == place and not it.history.is_empty())
  if people.size < 3 { return none }
  @chart_for(people, @rooms[Int(place)].details.setting)
}

fn Office.whole_chart(self) -> OfficeChart? {
  charted = Place.all.filter(it => @chart_of(it) is not none)
  people =
    @workers.filter(it => charted.any(place => it.seat == place) and not it.history.is_empty())
  if people.is_empty() { return none }
  at_20 = try @chart_for(people, in_tenths(20))
  OfficeChart {
    people: people.size,
    tallies: at_20.tallies,
    best: at_20.best,
    usual: at_20.current,
  }
}

fn Office.chart_for(self, people: [Worker], current: Setting) -> Chart? {
  var tallies = List<Tally>()

  // 590 is 15 °C and 59 °F, so both scales have a whole degree there.
  for setting in 590..=860 {
    if setting != current and (setting - 590) % (if @scale is :celsius { 18 } else { 10 }) != 0 {
      continue
    }

    feelings = people.map(it => it.feels(setting))
    counts = Feeling.all.map(feeling => feelings.count(it => it == feeling))
    tallies.push(Tally { setting, cold: counts[0], fine: counts[1], hot: counts[2] })
  }

  ranked =
    tallies.sorted_by(it => (it.cold + it.hot, -it.fine, (it.setting - current).abs(), it.setting))
  Chart {
    people: people.size,
    current: try tallies.first_where(it => it.setting == current),
    best: ranked[0],
    tallies,
  }
}

fn Office.better_rooms(self, worker: Worker) -> List<Room> {
  here = worker.feels(@rooms[Int(worker.seat else return [])].details.setting)
  fine = @rooms.filter(it => worker.feels(it.details.setting) == :fine)
  match here {
    some(:fine) => []
    none => fine
    else => fine + @rooms.filter(it => worker.feels(it.details.setting) is none)
  }
}

fn Office.headcount(self, place: Place) -> Int { @workers.count(it => it.seat == place) }

fn Office.is_full(self, place: Place) -> Bool {
  @rooms[Int(place)].details.desks is some(desks) and desks == @headcount(place)
}

fn Office.seat_of(self, name: Name) -> Place? { @workers[Int(name)].seat }

fn Office.line(self, place: Place) -> List<Name> {
  @wishes.filter(it => it.place == place).map(it => it.name)
}

fn Office.awaited(self, name: Name) -> Place? { @wishes.first_where(it => it.name == name)?.place }

fn Office.awaited_id(self, name: Name) -> Text? { @rooms[Int(try @awaited(name))].id }

fn Office.partner(self, own: Place?, wanted: Place) -> Name? {
  @line(try own).first_where(it => @seat_of(it) == wanted)
}

fn Office.offers(self, worker: Worker) -> List<Room> {
  open = Place.all.filter(it => @partner(worker.seat, it) is not none).map(it => @rooms[Int(it)])
  open
    .filter(it => worker.feels(it.details.setting) is some(:fine) | none)
    .sorted_by(it => worker.feels(it.details.setting) is none)
}

fn Office.reseat(edit self, name: Name, seat: Place?) {
  if @seat_of(name) == seat { return }
  (@workers[Int(name)].seat, @workers[Int(name)].note) = (seat, none)
  if seat is not none { @wishes.retain(it => it.name != name) }
}

fn Office.grant(edit self, wish: Wish) {
  @reseat(wish.name, wish.place)
  @workers[Int(wish.name)].note = wish.place
  @workers[Int(wish.name)].mails.push(wish.place)
}

// Unlike the server, this doesn't follow a desk from room to room, but looks at every wish afresh.
fn Office.settle(edit self) {
  while @wishes.find_where(it => not @is_full(it.place)) is some(oldest) {
    @grant(copy @wishes[oldest])
  }
}

fn Office.swap(edit self, name: Name, wanted: Place) -> Bool {
  own = @seat_of(name) else return false
  @grant(Wish { name: @partner(own, wanted) else return false, place: own })
  @reseat(name, wanted)
  true
}

// ## The comparison

fn Office.compare(self, name: Name) {
  worker = @workers[Int(name)]
  expect worker.client.send(Server.office.rooms()) == Place.all.map(place => office.Room {
    id: @rooms[Int(place)].id,
    details: @rooms[Int(place)].details,
    occupants: @headcount(place),
    is_full: @is_full(place),
    is_mine: worker.seat == place,
    waiting: @line(place).size,
    my_place: @line(place).find(name).map(it => it + 1),
    has_move_note: worker.note == place,
    chart: @chart_of(place),
  })

  expect worker.client.send(Server.lines.awaited())
    == @awaited(name).map(it => lines.Awaited { room_id: @rooms[Int(it)].id, name: it.name })

  expect worker.client.send(Server.office.whole_chart()) == @whole_chart()

  expect worker.client.send(Server.suggestions.better_rooms()).map(it => it.room_id)
    == @better_rooms(worker).map(it => it.id)

  expect worker.client.send(Server.swaps.offers()) == @offers(worker).map(it => swaps.Offer {
    room_id: it.id,
    name: it.details.name,
    setting: it.details.setting,
    own_room_id: @rooms[Int(worker.seat else panic("an offer takes a seat"))].id,
  })

  listed = worker.client.send(Server.reports.mine()).reversed()
  expect listed.map(it => it.report.observation) == worker.history
  expect listed.map(it => it.is_overridden)
    == List.filled_by(listed.size, i => worker.is_overridden(i))

  own = worker.client.send(Server.reports.my_comfort())
  for at in in_tenths(18)..=in_tenths(24) by 9 { expect own.feeling_at(at) == worker.feels(at) }
}

fn Worker.standing(self) -> Int {
  List.filled_by(@history.size, i => @is_overridden(i)).count(it => not it)
}

fn new_room(admin: TestClient, place: Place) -> Room {
  details = Details { name: place.name, setting: in_tenths(20 + Int(place)) }
  Room { id: admin.send(Server.rooms.add(details)), details }
}

// Takes the step on the server, and in the model.
fn Office.apply(edit self, step: Step) {
  match step {
    :report(name, feeling, degrees) => {
      edit worker = @workers[Int(name)]
      (report, stood) = (Observation { feeling, reading: in_tenths(degrees) }, worker.standing())
      receipt = worker.client.send(Server.reports.add(@rooms[0].id, report))
      worker.history.push(report)
      expect receipt.overrides == stood + 1 - worker.standing()
    }
    :delete(name, position) => {
      edit worker = @workers[Int(name)]
      listed = worker.client.send(Server.reports.mine()).reversed()
      if listed.is_empty() { return }
      chosen = Int(position) % listed.size
      worker.client.send(Server.reports.delete(Seen.of(listed[chosen].report)))
      worker.history.remove(chosen)
    }
    :start_over(name) => {
      edit worker = @workers[Int(name)]
      listed = worker.client.send(Server.reports.mine())
      worker.client.send(Server.reports.delete_all(Seen.of(listed.first()?.report else return)))
      worker.history.clear()
    }
    :move(name, place) => {
      moving = Server.seats.move_to(@rooms[Int(place)].id, giving_up: @awaited_id(name))
      reply = @workers[Int(name)].client.post_call(moving)
      has_desk = @seat_of(name) == place or not @is_full(place)
      expect reply.status() == if has_desk { 200 } else { 400 }
      if has_desk { @reseat(name, place) }
    }
    :leave(name, place) => {
      @workers[Int(name)].client.send(Server.seats.leave(@rooms[Int(place)].id))
      if @seat_of(name) == place { @reseat(name, none) }
    }
    :disable_and_enable(name) => {
      edit worker = @workers[Int(name)]
      for is_disabled in [true, false] {
        @admin.send(Server.people.set_disabled(worker.id, is_disabled))
      }

      worker.client = signed_in(name.name)
      @reseat(name, none)
      @wishes.retain(it => it.name != name)
    }
    :adjust(place, degrees) => {
      edit room = @rooms[Int(place)]
      wanted = Details { ..room.details, setting: in_tenths(degrees) }
      _ = @admin.send(Server.rooms.update(room.id, Edit.of(room.details, wanted)))
      room.details = wanted
    }
    :remove_and_add(place) => {
      edit room = @rooms[Int(place)]
      @admin.send(Server.rooms.remove(room.id, Seen.of(room.details)))
      room = new_room(@admin, place)
      @wishes.retain(it => it.place != place)
      for name in Name.all {
        if @seat_of(name) == place { @reseat(name, none) }
      }
    }
    :rescale(scale) => {
      @admin.send(Server.rooms.set_scale(scale))
      @scale = scale
    }
    :cut_power => {
      power_loss()
      start([])
    }
  }
}

fn Office.apply_to_lines(edit self, step: LineStep) {
  ids = @rooms.map(it => copy it.id)
  match step {
    :ask(name, place) => {
      asking = Server.lines.ask_for(ids[Int(place)], giving_up: @awaited_id(name))
      reply = @workers[Int(name)].client.post_call(asking)
      expect reply.status() == if @seat_of(name) == place { 400 } else { 200 }
      if @seat_of(name) == place { return }
      if not @is_full(place) {
        @reseat(name, place)
      } else if not @swap(name, place) and not @line(place).has(name) {
        @wishes = @wishes.filter(it => it.name != name) + [Wish { name, place }]
      }

      expect reply.contains("moved") == (@seat_of(name) == place)
    }
    :withdraw(name, place) => {
      @workers[Int(name)].client.send(Server.lines.withdraw(ids[Int(place)]))
      @wishes.retain(it => it != Wish { name, place })
    }
    :accept(name, wanted) =>
      @apply_to_lines(:accept_old_offer(name, @seat_of(name) else return, wanted))
    :accept_old_offer(name, own, wanted) => {
      accepting = Server.swaps.accept(ids[Int(own)], ids[Int(wanted)], giving_up: @awaited_id(name))
      reply = @workers[Int(name)].client.post_call(accepting)
      has_swapped = @seat_of(name) == own and @swap(name, wanted)
      expect reply.status() == if has_swapped { 200 } else { 400 }
    }
    :dismiss(name, place) => {
      edit worker = @workers[Int(name)]
      worker.client.send(Server.lines.dismiss_note(ids[Int(place)]))
      if worker.note == place { worker.note = none }
    }
    :press_on_old_screen(name, button, wanted, giving_up) => {
      if @awaited(name) == giving_up or @awaited(name) == wanted or @seat_of(name) == wanted {
        return
      }

      (client, own_id) = (@workers[Int(name)].client, ids[Int(@seat_of(name) else wanted)])
      (id, named_id) = (ids[Int(wanted)], giving_up.map(it => copy ids[Int(it)]))
      reply = match button {
        :sit => client.post_call(Server.seats.move_to(id, giving_up: named_id))
        :wait => client.post_call(Server.lines.ask_for(id, giving_up: named_id))
        :swap => client.post_call(Server.swaps.accept(own_id, id, giving_up: named_id))
      }

      expect reply.status() == 400
    }
    :give_up_seat(name) => @apply(:leave(name, @seat_of(name) else return))
    :set_desks(place, desks) => {
      saved = copy @rooms[Int(place)].details
      wanted = Details { ..saved, desks }
      reply = @admin.post_call(Server.rooms.update(ids[Int(place)], Edit.of(saved, wanted)))
      is_too_few = desks is some(count) and count < @headcount(place)
      expect reply.status() == if is_too_few { 400 } else { 200 }
      if not is_too_few { @rooms[Int(place)].details = wanted }
    }
    :other(other) => @apply(other)
  }

  @settle()
}

fn new_office() -> Office {
  admin = signed_in("admin")
  workers = Name.all.map(it => Worker { client: joined(it.name), id: id_of(admin, it.name) })
  Office { rooms: Place.all.map(place => new_room(admin, place)), workers, admin }
}

// The den then has a chart of four people, and a fifth who hasn't reported.
const opening: List<Step> = Name.all.map(name => Step.move(name, :den)) + [
  Step.report(:ann, :cold, 21),
  Step.report(:bo, :hot, 21),
  Step.report(:cy, :fine, 22),
  Step.report(:di, :fine, 20),
]

test "the server agrees with a plain model of the office" (steps: Steps) with scenarios {
  set_time_limit(5m)
  play(() => {
    var model = new_office()
    for step in opening { model.apply(step) }
    for step in steps {
      model.apply(step)
      for name in Name.all { model.compare(name) }
    }
  })
}

// Every room is then full, and one free desk would set off a chain of moves through all three.
const crowded_opening: List<LineStep> = [
  :ask(:ann, :booth), :ask(:bo, :den), :ask(:cy, :den), :ask(:di, :loft), :ask(:ed, :loft),
  :set_desks(:booth, 1), :set_desks(:den, 2), :set_desks(:loft, 2),
  :ask(:ann, :den), :ask(:cy, :loft), :ask(:bo, :loft), :ask(:di, :booth),
]

test "the server agrees with the model when rooms are full" (steps: LineSteps) with scenarios {
  set_time_limit(5m)
  play(() => {
    var model = new_office()
    since = checkpoint()
    for step in crowded_opening { model.apply_to_lines(step) }
    for step in steps {
      model.apply_to_lines(step)
      for name in Name.all { model.compare(name) }

      wait(5s)
      for name in Name.all {
        sent = since.outgoing_calls("MAIL {name.name}@example.com")
        expect sent.flat_map(mail => Place.all.filter(it => mail.contains("moved to {it.name},")))
          == model.workers[Int(name)].mails
      }
    }
  })
}
