// Runs generated steps on the whole server and on a plain model of NOTES.md, and compares all that
// each worker is sent. The model calls none of the program's arithmetic.
import calls { Edit, Seen }
import server/scenarios { TestClient, power_loss, start }
import ../share/chart { Chart, Tally }
import ../share/comfort { Feeling, Observation }
import ../share/temperature { Scale, Setting }
import ./account { signed_in }
import ./main { play }
import ./office { Details }
import ./people { invited }

// With so few of each, ties and contradictions are common, and charts come and go.
type Name = ann | bo | cy | di | ed
type Place = booth | den | loft
type Degrees = Int where 19 <= it <= 23

type Step =
  | report(Name, Feeling, Degrees)
  | delete(Name, position: u8)
  | start_over(Name)
  | move(Name, Place)
  | leave(Name, Place)
  | disable_and_enable(Name)
  | adjust(Place, Degrees)
  | remove_and_add(Place)
  | rescale(Scale)
  | cut_power

type Steps = List<Step> where it.size <= 20

// ## The model

data Worker { client: TestClient, id: Text, seat: Place? = none, history: List<Observation> = [] }
data Room { id: Text, details: Details }
data Office { admin: TestClient, workers: List<Worker>, rooms: List<Room>, scale: Scale = :celsius }

fn in_tenths(celsius: Int) -> Setting { 320 + 18 * celsius }

fn covers(report: Observation, at: Int) -> Bool {
  at == report.reading
    or (report.feeling is :cold and at < report.reading)
    or (report.feeling is :hot and at > report.reading)
}

fn Worker.is_overridden(self, position: Int) -> Bool {
  older = @history[position]
  @history[position + 1..].any(newer => {
    newer.feeling != older.feeling
      and [19, 20, 21, 22, 23].map(in_tenths).any(at => covers(older, at) and covers(newer, at))
  })
}

fn Worker.feels(self, at: Int) -> Feeling? {
  var is_fine_below = false, is_fine_above = false
  for position, report in @history {
    if @is_overridden(position) { continue }
    if covers(report, at) { return report.feeling }
    if report.feeling is :fine and report.reading < at { is_fine_below = true }
    if report.feeling is :fine and report.reading > at { is_fine_above = true }
  }

  if is_fine_below and is_fine_above { :fine } else { none }
}

fn Office.chart_of(self, place: Place) -> Chart? {
  people = @workers.filter(it => it.seat == place and not it.history.is_empty())
  if people.size < 3 { return none }

  current = @rooms[Int(place)].details.setting
  var tallies = List<Tally>()

  // 590 is 15 °C and 59 °F, so both scales have a whole degree there.
  for setting in 590..=860 {
    if setting != current and (setting - 590) % (if @scale is :celsius { 18 } else { 10 }) != 0 {
      continue
    }

    feelings = people.map(it => it.feels(setting))
    counts = Feeling.all.map(feeling => feelings.count(it => it == feeling))
    tallies.push(Tally { setting, cold: counts[0], fine: counts[1], hot: counts[2] })
  }

  ranked =
    tallies.sorted_by(it => (it.cold + it.hot, -it.fine, (it.setting - current).abs(), it.setting))
  Chart {
    people: people.size,
    current: try tallies.first_where(it => it.setting == current),
    best: ranked[0],
    tallies,
  }
}

fn Office.better_rooms(self, worker: Worker) -> List<Room> {
  here = worker.feels(@rooms[Int(worker.seat else return [])].details.setting)
  fine = @rooms.filter(it => worker.feels(it.details.setting) == :fine)
  match here {
    some(:fine) => []
    none => fine
    else => fine + @rooms.filter(it => worker.feels(it.details.setting) is none)
  }
}

// ## The comparison

fn Office.compare(self, worker: Worker) {
  expect worker.client.send(Server.office.rooms()) == Place.all.map(place => office.Room {
    id: @rooms[Int(place)].id,
    details: @rooms[Int(place)].details,
    occupants: @workers.count(it => it.seat == place),
    is_full: false,
    is_mine: worker.seat == place,
    waiting: 0,
    my_place: none,
    has_move_note: false,
    chart: @chart_of(place),
  })

  expect worker.client.send(Server.suggestions.better_rooms()).map(it => it.room_id)
    == @better_rooms(worker).map(it => it.id)

  listed = worker.client.send(Server.reports.mine()).reversed()
  expect listed.map(it => it.report.observation) == worker.history
  expect listed.map(it => it.is_overridden)
    == List.filled_by(listed.size, i => worker.is_overridden(i))

  own = worker.client.send(Server.reports.my_comfort())
  for at in in_tenths(18)..=in_tenths(24) by 9 { expect own.feeling_at(at) == worker.feels(at) }
}

fn Worker.standing(self) -> Int {
  List.filled_by(@history.size, i => @is_overridden(i)).count(it => not it)
}

fn new_room(admin: TestClient, place: Place) -> Room {
  details = Details { name: place.name, setting: in_tenths(20 + Int(place)) }
  Room { id: admin.send(Server.rooms.add(details)), details }
}

// Takes the step on the server, and in the model.
fn Office.apply(edit self, step: Step) {
  match step {
    :report(name, feeling, degrees) => {
      edit worker = @workers[Int(name)]
      (report, stood) = (Observation { feeling, reading: in_tenths(degrees) }, worker.standing())
      receipt = worker.client.send(Server.reports.add(@rooms[0].id, report))
      worker.history.push(report)
      expect receipt.overrides == stood + 1 - worker.standing()
    }
    :delete(name, position) => {
      edit worker = @workers[Int(name)]
      listed = worker.client.send(Server.reports.mine()).reversed()
      if listed.is_empty() { return }
      chosen = Int(position) % listed.size
      worker.client.send(Server.reports.delete(Seen.of(listed[chosen].report)))
      worker.history.remove(chosen)
    }
    :start_over(name) => {
      edit worker = @workers[Int(name)]
      listed = worker.client.send(Server.reports.mine())
      worker.client.send(Server.reports.delete_all(Seen.of(listed.first()?.report else return)))
      worker.history.clear()
    }
    :move(name, place) => {
      edit worker = @workers[Int(name)]
      worker.client.send(Server.seats.move_to(@rooms[Int(place)].id))
      worker.seat = place
    }
    :leave(name, place) => {
      edit worker = @workers[Int(name)]
      worker.client.send(Server.seats.leave(@rooms[Int(place)].id))
      if worker.seat == place { worker.seat = none }
    }
    :disable_and_enable(name) => {
      edit worker = @workers[Int(name)]
      for is_disabled in [true, false] {
        @admin.send(Server.people.set_disabled(worker.id, is_disabled))
      }

      (worker.client, worker.seat) = (signed_in(name.name), none)
    }
    :adjust(place, degrees) => {
      edit room = @rooms[Int(place)]
      wanted = Details { ..room.details, setting: in_tenths(degrees) }
      _ = @admin.send(Server.rooms.update(room.id, Edit.of(room.details, wanted)))
      room.details = wanted
    }
    :remove_and_add(place) => {
      edit room = @rooms[Int(place)]
      @admin.send(Server.rooms.remove(room.id, Seen.of(room.details)))
      room = new_room(@admin, place)
      for edit worker in @workers {
        if worker.seat == place { worker.seat = none }
      }
    }
    :rescale(scale) => {
      @admin.send(Server.rooms.set_scale(scale))
      @scale = scale
    }
    :cut_power => {
      power_loss()
      start([])
    }
  }
}

// The den then has a chart of four people, and a fifth who hasn't reported.
const opening: List<Step> = Name.all.map(name => Step.move(name, :den)) + [
  Step.report(:ann, :cold, 21),
  Step.report(:bo, :hot, 21),
  Step.report(:cy, :fine, 22),
  Step.report(:di, :fine, 20),
]

test "the server agrees with a plain model of the office" (steps: Steps) with scenarios {
  set_time_limit(5m)
  play(() => {
    admin = signed_in("admin")
    workers = Name.all.map(name => invited(name.name)).map(((client, id)) => Worker { client, id })
    var model = Office { rooms: Place.all.map(place => new_room(admin, place)), workers, admin }
    for step in opening { model.apply(step) }
    for step in steps {
      model.apply(step)
      for worker in model.workers { model.compare(worker) }
    }
  })
}
