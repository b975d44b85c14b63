import calls { Edit }
import tasks
import test_tabs { BrowserTab, css }
import server/scenarios { TestClient, anonymous, becomes_true, kill, start, wait }
import ../share/comfort { Feeling, felt }
import ../share/temperature { Scale, Temperature, celsius }
import ./helpers {
  add_room, details_of, joined, report, report_by_form, sign_in_by_form, signed_in,
}
import ./main { play }
import ./rooms
import ./office
import ./seats

with scenarios

// Plays a scene with a worker and a room's id.
fn with_worker(scene: fn(TestClient, Text)) {
  play(() => scene(joined("ann"), add_room(signed_in("admin"), "Loft", 21)))
}

fn newest(author: TestClient) -> Report { copy author.send(Server.reports.mine())[0].report }

test "a report overrides those that it contradicts, until it's deleted" {
  with_worker((ann, loft) => {
    for degrees in [18, 21, 22] { report(ann, loft, :cold, degrees) }
    receipt = ann.send(Server.reports.add(loft, felt(:hot, 20)))
    expect receipt.overrides == 2
    expect ann.send(Server.reports.mine()).map(it => it.is_overridden) == [false, true, true, false]
    expect ann.send(Server.reports.my_comfort())
      == Comfort { cold_up_to: celsius(18), hot_from: celsius(20) }

    ann.send(Server.reports.delete(Seen.of(receipt.report)))
    expect ann.send(Server.reports.my_comfort()) == Comfort { cold_up_to: celsius(22) }
  })
}

test "nobody else can see or delete a report, not even an admin" {
  with_worker((ann, loft) => {
    report(ann, loft, :cold, 19)
    (other, seen) = (each(joined("bo"), signed_in("admin")), Seen.of(newest(ann)))
    expect other.send(Server.reports.mine()).is_empty()
    expect other.send(Server.reports.my_comfort()) == Comfort {}
    other.send(Server.reports.delete(seen))
    other.send(Server.reports.delete_all(seen))
    expect ann.send(Server.reports.mine()).size == 1
    expect anonymous().send(Server.reports.mine()) fails e and e.kind is :signed_out
  })
}

test "an old screen can't delete a report that it never showed" {
  with_worker((ann, loft) => {
    report(ann, loft, :cold, 19)
    seen = Seen.of(newest(ann))
    ann.send(Server.reports.delete(seen))
    report(ann, loft, :hot, 26)
    expect ann.send(Server.reports.delete(seen)) fails e
      and e.message == "That report has already been deleted."
    expect ann.send(Server.reports.delete_all(seen)) fails e and e.code == "changed_elsewhere"
    expect newest(ann).observation == felt(:hot, 26)
  })
}

test "reports outlast their room, but no more can be made there" {
  with_worker((ann, loft) => {
    report(ann, loft, :cold, 19)
    signed_in("admin").send(Server.rooms.remove(loft, Seen.of(details_of("Loft", 21))))
    expect report(ann, loft, :hot, 19) fails e and e.message == "That room is no longer listed."
    expect newest(ann).room_name == "Loft"
    expect ann.send(Server.reports.my_comfort()) == Comfort { cold_up_to: celsius(19) }
  })
}

test "a report is made once, even if it's sent again after the server is killed" {
  with_worker((ann, loft) => {
    same_call = ann.with_header("idempotency-key", "k1")
    report(same_call, loft, :cold, 19)
    kill()
    start([])
    report(same_call, loft, :cold, 19)
    expect ann.send(Server.reports.mine()).size == 1
    expect ann.send(Server.reports.my_comfort()) == Comfort { cold_up_to: celsius(19) }
  })
}

test "of contradictory reports that are sent at once, only the last to arrive counts" {
  with_worker((ann, loft) => {
    _ = tasks.map_index(3, i => ann.post_call(Server.reports.add(loft, felt(Feeling.all[i], 21))))
    expect ann.send(Server.reports.mine()).map(it => it.is_overridden) == [false, true, true]
    expect ann.send(Server.reports.my_comfort()).feeling_at(celsius(21))
      == newest(ann).observation.feeling
  })
}

test "the fifty-first report in a day has to wait" {
  with_worker((ann, loft) => {
    for _ in 0..50 { report(ann, loft, :fine, 21) }
    wait(23h)
    expect report(ann, loft, :fine, 21) fails e and e.message.contains("Try again tomorrow.")
    wait(1h)
    report(ann, loft, :fine, 21)
  })
}

// ## Through the page

fn limits(tab: BrowserTab) -> List<Text> { tab.texts(css(".limits dd")) }

test "a worker reports, sees what bothers them, and undoes a slip" with test_tabs {
  with_worker((ann, _) => {
    tab = ann.open_tab("/")
    expect limits(tab) == ["Not known", "Not known", "Not known"]
    report_by_form(tab, :cold, 18)
    report_by_form(tab, :hot, 26)
    report_by_form(tab, :fine, 21)
    tab.click("One degree higher")
    tab.click("I'm fine")
    expect limits(tab) == ["18°C and below", "21 to 22°C", "26°C and above"]
    expect Feeling.all.map(it => tab.count(css(".strip .{it.name}"))) == [4, 2, 5]

    wait(1m)
    report_by_form(tab, :hot, 20)
    expect tab.is_visible("Saved: hot at 20°C. That overrides 2 earlier reports.")
    expect limits(tab) == ["18°C and below", "Not known", "20°C and above"]
    tab.click("Undo")
    expect limits(tab) == ["18°C and below", "21 to 22°C", "26°C and above"]
  })
}

test "the form starts at the worker's own room, but they can report from another" with test_tabs {
  with_worker((ann, _) => {
    _ = add_room(signed_in("admin"), "Den", 18)
    tab = ann.open_tab("/")
    tab.click("I sit in Loft")
    tab.click("I'm fine")
    expect newest(ann).room_name == "Loft" and newest(ann).observation == felt(:fine, 21)
    tab.type("I'm in", "Den")
    tab.click("One degree lower")
    tab.click("I'm cold")
    expect newest(ann).room_name == "Den" and newest(ann).observation == felt(:cold, 20)
  })
}

test "a reading that makes no sense is explained, and can't be sent" with test_tabs {
  with_worker((ann, loft) => {
    tab = ann.open_tab("/")
    for typed in ["", "warm", "21.5", "72", "-1"] {
      tab.type("The wall thermometer reads", typed)
      expect tab.is_visible("Enter the nearest whole degree, from 0 to 45.")
        and tab.is_disabled("I'm hot")
    }

    body = `{"room_id":"ID","observation":{"feeling":"hot","reading":9999}}`.replace("ID", loft)
    expect ann.post("/_calls/reports/add", body).contains("A reading has to be from 0 to 45")
  })
}

test "the form follows a change of scale, and earlier reports keep their meaning" with test_tabs {
  with_worker((ann, _) => {
    tab = ann.open_tab("/")
    report_by_form(tab, :cold, 19)
    signed_in("admin").send(Server.rooms.set_scale(:fahrenheit))
    wait(10s)
    expect tab.value("The wall thermometer reads") == "66"
    report_by_form(tab, :hot, 76)
    expect limits(tab) == ["66.2°F and below", "Not known", "76°F and above"]
  })
}

test "a report is made once, whatever the network does" with test_tabs {
  with_worker((ann, _) => {
    tab = ann.open_tab("/")
    tab.set_network(each(:lost_request(1), :lost_reply(1), :repeat(5s)))
    report_by_form(tab, :cold, 19)
    wait(45s)
    expect ann.send(Server.reports.mine()).size == 1
  })
}

fn column(tab: BrowserTab, position: Int) -> List<Text> {
  tab.texts(css("tbody tr > :nth-child({position})"))
}

test "a worker reviews their reports, deletes one, and starts over" with test_tabs {
  with_worker((ann, loft) => {
    report(ann, loft, :hot, 27)
    report(ann, loft, :cold, 22)
    wait(3h)
    report(ann, add_room(signed_in("admin"), "Den", 20), :fine, 20)
    tab = ann.open_tab("/reports")
    expect column(tab, 1) == ["Fine", "Cold", "Hot"]
    expect column(tab, 2) == ["20°C", "22°C", "27°C"]
    expect column(tab, 3) == ["Den", "Loft", "Loft"]
    expect column(tab, 4)[1] == "3 hours ago Mar 1, 2027, 9:00 AM"
    expect column(tab, 5) == ["Counts", "Overridden", "Counts"]

    tab.click("Delete fine at 20°C")
    tab.click("Delete the report")
    expect column(tab, 5) == ["Counts", "Counts"]
    expect limits(tab) == ["22°C and below", "Not known", "27°C and above"]

    tab.click("Start over")
    tab.click("Delete them all")
    expect tab.is_visible("You haven't made any reports.")
    expect limits(tab) == ["Not known", "Not known", "Not known"]
  })
}

test "if the chosen room is removed, the form goes back to one that's listed" with test_tabs {
  with_worker((ann, loft) => {
    admin = signed_in("admin")
    _ = add_room(admin, "Den", 18)
    tab = ann.open_tab("/")
    tab.type("I'm in", "Loft")
    admin.send(Server.rooms.remove(loft, Seen.of(details_of("Loft", 21))))
    wait(10s)
    report_by_form(tab, :hot, 25)
    expect newest(ann).room_name == "Den"
  })
}

test "a reading that's typed before choosing a seat is the one that's reported" with test_tabs {
  with_worker((ann, _) => {
    _ = add_room(signed_in("admin"), "Den", 18)
    tab = ann.open_tab("/")
    tab.type("The wall thermometer reads", "27")
    tab.click("I sit in Loft")
    tab.click("I'm hot")
    expect newest(ann).room_name == "Loft" and newest(ann).observation == felt(:hot, 27)
  })
}

// ## Leaving the page

fn saved_reports(author: Str) -> List<Observation> {
  signed_in(author).send(Server.reports.mine()).reversed().map(it => it.report.observation)
}

// Returns how long that took.
fn sign_out(tab: BrowserTab) -> Duration {
  began = Clock.now()
  tab.click("Sign out")
  expect becomes_true(1m, () => tab.is_visible("Sign in"))
  Clock.now() - began
}

test "a saved report doesn't hold up reloading or signing out, and can still be undone"
    with test_tabs {
  with_worker((ann, _) => {
    tab = ann.open_tab("/")
    usual_time = sign_out(tab)
    sign_in_by_form(tab, "ann", "a-password")
    report_by_form(tab, :fine, 20)
    expect tab.is_visible("Saved: fine at 20°C.")
    tab.reload()
    expect tab.browser_messages() == []

    report_by_form(tab, :cold, 18)
    expect tab.is_visible("Undo")
    expect sign_out(tab) <= usual_time + 10ms  // It varies by a few, with or without a report.
    sign_in_by_form(tab, "ann", "a-password")
    expect saved_reports("ann") == [felt(:fine, 20), felt(:cold, 18)]

    report_by_form(tab, :hot, 26)
    tab.click("Undo")
    expect saved_reports("ann") == [felt(:fine, 20), felt(:cold, 18)]
  })
}

type Press = report | undo | take_seat | leave_seat | start_over | link(Link) | pause
type Presses = List<Press> where it.size <= 6

table Link | label: Str {
  today    | "Today"
  rooms    | "Rooms"
  reports  | "My reports"
}

type Exit = reload | close | sign_out

// Each report gets its own reading, which tells its notice from the others.
fn Press.apply(self, tab: BrowserTab, degrees: Int, edit kept: List<Int>) {
  match self {
    :report => {
      tab.click("Today")
      report_by_form(tab, :fine, degrees)
      kept.push(degrees)
    }
    :undo => {
      oldest = ".toast:last-child"
      at = kept.find_where(it => tab.count(css(oldest, showing: "fine at {it}°C.")) == 1)
        else return
      tab.click(css("{oldest} button", text: "Undo"))
      kept.remove(at)
    }
    :take_seat | :leave_seat => {
      for link in ["Rooms", "Loft"] { tab.click(link) }
      button = if self is :take_seat { "Make this my room" } else { "I no longer sit here" }
      if tab.is_visible(button) { tab.click(button) }
    }
    :start_over => {
      if kept.is_empty() { return }
      for target in ["My reports", "Start over", "Delete them all"] { tab.click(target) }
      kept.clear()
    }
    :link(link) => tab.click(link.label)
    :pause => wait(6s)
  }
}

test "leaving is only held up by a change that's unsent, and keeps what was saved" (
  presses: Presses,
  exit: Exit,
) with test_tabs {
  set_time_limit(5m)
  with_worker((ann, _) => {
    tab = ann.open_tab("/")
    var kept = List<Int>()
    for i, press in [Press.report] + presses { press.apply(tab, 15 + i, edit kept) }
    match exit {
      :reload => tab.reload()
      :close => tab.close()
      :sign_out => expect sign_out(tab) < 1s
    }

    expect ann.open_tab("/").browser_messages() == []  // A closed tab can't be asked.
    expect saved_reports("ann") == kept.map(it => felt(:fine, it))
  })
}

test "each notice undoes its own report, on whichever screen is open" with test_tabs {
  with_worker((ann, _) => {
    tab = ann.open_tab("/")
    var kept = List<Int>()
    for i, press in [Press.report, :report, :link(:reports), :undo] {
      press.apply(tab, 20 + i, edit kept)
    }

    expect saved_reports("ann") == [felt(:fine, 21)]
    expect tab.count(css(".toast")) == 1
    wait(10s)
    tab.back()
    expect tab.count(css(".toast")) == 0
  })
}

test "the browser asks before a report or an Undo that's unsent is left" with test_tabs {
  with_worker((ann, _) => {
    tab = ann.open_tab("/")
    tab.click("I'm fine")
    wait(1s)
    tab.set_network(:lost_request(5))
    tab.click(each("I'm hot", "Undo"))
    if each(false, true) { tab.close() } else { tab.reload() }
    expect ann.open_tab("/").browser_messages() == ["Leave site?"]
  })
}

// ## Whatever happens while the form is open
// A step picks its room by position, among those that are listed at the time.

type Degrees = Int where 15 <= it <= 30

type FormStep =
  | type_reading(Degrees)
  | step_up
  | choose_room(u8)
  | sit_in(u8)
  | add_first_room(Degrees)
  | adjust_room(u8, Degrees)
  | remove_room(u8)
  | switch_scale

type FormSteps = List<FormStep> where it.size <= 8

// What the form should hold. The reading is in tenths of a degree Fahrenheit.
data FormModel {
  room_id: Text,
  reading: Int,
  scale: Scale = :celsius,
  is_room_chosen: Bool = false,
  is_reading_entered: Bool = false,
}

fn FormModel.degrees(self) -> Int { @scale.nearest_degree(@reading) }

fn FormModel.enter(edit self, degrees: Int) {
  @reading = @scale.reading(degrees) else panic("it's in range")
  @is_reading_entered = true
}

fn FormModel.apply(edit self, step: FormStep, tab: BrowserTab, ann: TestClient, admin: TestClient) {
  listed = ann.send(Server.office.rooms())
  match step {
    :type_reading(degrees) => {
      @enter(@scale.nearest_degree(celsius(degrees)))
      tab.type("The wall thermometer reads", "{@degrees()}")
    }
    :step_up => {
      @enter(@degrees() + 1)
      tab.click("One degree higher")
    }
    :choose_room(position) => {
      room = listed[Int(position) % listed.size]
      if room.id == @room_id { return }
      tab.type("I'm in", room.details.name)
      (@room_id, @is_room_chosen) = (room.id, true)
    }
    :sit_in(position) => {
      room = listed[Int(position) % listed.size]
      if room.is_mine { return }
      ann.send(Server.seats.move_to(room.id))
      if not @is_room_chosen { @room_id = room.id }
      if not @is_reading_entered and @room_id == room.id { @reading = room.details.setting }
    }
    :add_first_room(degrees) => _ = add_room(admin, "A{listed[0].details.name}", degrees)
    :adjust_room(position, degrees) => {
      room = listed[Int(position) % listed.size]
      wanted = details_of(room.details.name, degrees)
      _ = admin.send(Server.rooms.update(room.id, Edit.of(room.details, wanted)))
    }
    :remove_room(position) => {
      room = listed[Int(position) % listed.size]
      others = listed.filter(it => it.id != room.id)
      fallback = others.first_where(it => it.is_mine) else others.first() else return
      admin.send(Server.rooms.remove(room.id, Seen.of(room.details)))
      if room.id == @room_id { (@room_id, @is_room_chosen) = (fallback.id, false) }
    }
    :switch_scale => {
      @scale = if @scale is :celsius { :fahrenheit } else { :celsius }
      admin.send(Server.rooms.set_scale(@scale))
    }
  }
}

test "the form keeps its room and reading until the worker changes them, and reports those" (
  steps: FormSteps,
) with test_tabs {
  set_time_limit(5m)
  with_worker((ann, _) => {
    admin = signed_in("admin")
    var model = FormModel { room_id: add_room(admin, "Den", 18), reading: celsius(18) }
    tab = ann.open_tab("/")
    for step in steps {
      model.apply(step, tab, ann, admin)
      wait(2s)
      expect tab.value("I'm in") == model.room_id
      expect tab.value("The wall thermometer reads") == "{model.degrees()}"
    }

    tab.click("I'm hot")
    expect newest(ann).observation.reading == model.scale.reading(model.degrees())
    expect newest(ann).room_name == admin.send(Server.office.room(model.room_id)).details.name
  })
}

// ## What totals can give away

const warning = "Someone who compares a room's totals before and after you report or move "
  + "can work out exactly which temperatures bother you. That's easiest in a small room, "
  + "and a manager can bring it about by disabling or adding accounts."

const link_to_warning = "What totals can give away"

fn is_warned_ahead_of_buttons(tab: BrowserTab) -> Bool {
  shown = tab.texts(css("p, button"))
  shown.find(warning) is some(at) and Feeling.all.all(it => shown[at..].has("I'm {it.name}"))
}

test "a worker is told what totals can give away, before their first report" with test_tabs {
  with_worker((ann, _) => {
    tab = ann.open_tab("/")
    expect is_warned_ahead_of_buttons(tab)
    tab.click("My reports")
    expect tab.is_visible("You haven't made any reports.") and tab.is_visible(warning)

    tab.click("Today")
    tab.click("I'm cold")
    expect newest(ann).observation == felt(:cold, 21)
    expect not tab.is_visible(warning)
    expect tab.texts(css(".report-form .note"))
      == ["Only you can see your reports. Others see totals. {link_to_warning}"]
    tab.click(link_to_warning)
    expect tab.is_visible(warning) and not tab.has_text(css("main"), "guess")

    tab.click("Start over")
    tab.click("Delete them all")
    tab.click("Today")
    expect is_warned_ahead_of_buttons(tab)
  })
}

test "the warning fits a phone, right above the buttons, and its link opens with it in sight"
    with test_tabs {
  with_worker((ann, _) => {
    tab = ann.open_tab("/")
    tab.resize(320, 568)
    (words, button) = (tab.bounding_box(css("p", text: warning)), tab.bounding_box("I'm cold"))
    expect 0.0 <= button.y - (words.y + words.height) <= 32.0
    expect not tab.overflows_horizontally(css("html"))

    tab.click("I'm cold")
    wait(1m)  // for the toast to go
    tab.click(link_to_warning)
    linked = tab.bounding_box(css("p", text: warning))
    expect linked.y >= 0.0
      and linked.y + linked.height <= tab.bounding_box(css(".shell > header nav")).y
  })
}

// The steps that don't use the tab stand for the worker's other devices.
type WarningStep =
  | press(Feeling)
  | report_elsewhere(Feeling, Temperature)
  | delete_newest
  | start_over
  | take_seat
  | visit(Screen)

type Screen = today | rooms | room | reports | account
type WarningSteps = List<WarningStep> where it.size <= 8

fn WarningStep.apply(self, tab: BrowserTab, ann: TestClient, room_id: Str) {
  seen = ann.send(Server.reports.mine()).first().map(it => Seen.of(it.report))
  match self {
    :press(feeling) => {
      tab.click("Today")
      tab.click("I'm {feeling.name}")
    }
    :report_elsewhere(feeling, reading) =>
      _ = ann.send(Server.reports.add(room_id, Observation { feeling, reading }))
    :delete_newest => ann.send(Server.reports.delete(seen else return))
    :start_over => ann.send(Server.reports.delete_all(seen else return))
    :take_seat => ann.send(Server.seats.move_to(room_id))
    :visit(:today) => tab.visit("/")
    :visit(:room) => tab.visit("/rooms/{room_id}")
    :visit(screen) => tab.visit("/{screen.name}")
  }
}

test "any screen that offers a first report warns ahead of it, and My reports always warns" (
  steps: WarningSteps,
) with test_tabs {
  set_time_limit(5m)
  with_worker((ann, loft) => {
    tab = ann.open_tab("/")
    for step in steps {
      step.apply(tab, ann, loft)
      wait(2s)
      if tab.is_visible("I'm cold") {
        has_reports = not ann.send(Server.reports.mine()).is_empty()
        expect is_warned_ahead_of_buttons(tab) != has_reports
        expect tab.is_visible(link_to_warning) == has_reports
      }

      if tab.address() == "/reports" { expect tab.is_visible(warning) }
    }
  })
}
