// What the report form holds, and what it sends.
import calls { Edit, Seen }
import test_tabs { BrowserTab }
import server/scenarios { TestClient, wait }
import ../share/comfort { felt }
import ../share/temperature { Scale, celsius }
import ./helpers { add_room, details_of, newest_report, occupant, report_by_form, signed_in }
import ./main { play }
import ./office
import ./reports
import ./rooms
import ./sample_offices { with_worker }
import ./seats

with scenarios

test "the form starts at the worker's own room, but they can report from another" with test_tabs {
  with_worker((ann, _) => {
    _ = add_room(signed_in("admin"), "Den", 18)
    tab = ann.open_tab("/")
    tab.click("I sit in Loft")
    tab.click("I'm fine")
    expect newest_report(ann).room_name == "Loft"
      and newest_report(ann).observation == felt(:fine, 21)
    tab.type("I'm in", "Den")
    tab.click("One degree lower")
    tab.click("I'm cold")
    expect newest_report(ann).room_name == "Den"
      and newest_report(ann).observation == felt(:cold, 20)
  })
}

test "a reading that makes no sense is explained, and can't be sent" with test_tabs {
  with_worker((ann, loft) => {
    tab = ann.open_tab("/")
    for typed in ["", "warm", "21.5", "72", "-1"] {
      tab.type("The wall thermometer reads", typed)
      expect tab.is_visible("Enter the nearest whole degree, from 0 to 45.")
        and tab.is_disabled("I'm hot")
    }

    body = `{"room_id":"ID","observation":{"feeling":"hot","reading":9999}}`.replace("ID", loft)
    expect ann.post("/_calls/reports/add", body).contains("A reading has to be from 0 to 45")
  })
}

test "a step stays in range, and starts from the room's setting if there's no reading"
    with test_tabs {
  play(() => {
    tab = occupant("ann", add_room(signed_in("admin"), "Loft", 20)).open_tab("/")
    for (typed, button, reading) in [
      ("45", "One degree higher", "45"),
      ("0", "One degree lower", "0"),
      ("99", "One degree lower", "44"),
      ("", "One degree higher", "21"),
    ] {
      tab.type("The wall thermometer reads", typed)
      tab.click(button)
      expect tab.value("The wall thermometer reads") == reading
    }
  })
}

test "a report is made once, whatever the network does" with test_tabs {
  with_worker((ann, _) => {
    tab = ann.open_tab("/")
    tab.set_network(each(:lost_request(1), :lost_reply(1), :repeat(5s)))
    report_by_form(tab, :cold, 19)
    wait(45s)
    expect ann.send(Server.reports.mine()).size == 1
  })
}

test "if the chosen room is removed, the form goes back to one that's listed" with test_tabs {
  with_worker((ann, loft) => {
    admin = signed_in("admin")
    _ = add_room(admin, "Den", 18)
    tab = ann.open_tab("/")
    tab.type("I'm in", "Loft")
    admin.send(Server.rooms.remove(loft, Seen.of(details_of("Loft", 21))))
    wait(10s)
    report_by_form(tab, :hot, 25)
    expect newest_report(ann).room_name == "Den"
  })
}

test "a reading that's typed before choosing a seat is the one that's reported" with test_tabs {
  with_worker((ann, _) => {
    _ = add_room(signed_in("admin"), "Den", 18)
    tab = ann.open_tab("/")
    tab.type("The wall thermometer reads", "27")
    tab.click("I sit in Loft")
    tab.click("I'm hot")
    expect newest_report(ann).room_name == "Loft"
      and newest_report(ann).observation == felt(:hot, 27)
  })
}

// ## Whatever happens while the form is open
// A step picks its room by position, among those that are listed at the time.

type Degrees = Int where 15 <= it <= 30

type FormStep =
  | type_reading(Degrees)
  | step_up
  | choose_room(u8)
  | sit_in(u8)
  | add_first_room(Degrees)
  | adjust_room(u8, Degrees)
  | remove_room(u8)
  | switch_scale

type FormSteps = List<FormStep> where it.size <= 8

// What the form should hold. The reading is in tenths of a degree Fahrenheit.
data FormModel {
  room_id: Text,
  reading: Int,
  scale: Scale = :celsius,
  is_room_chosen: Bool = false,
  is_reading_entered: Bool = false,
}

fn FormModel.degrees(self) -> Int { @scale.nearest_degree(@reading) }

fn FormModel.enter(edit self, degrees: Int) {
  @reading = @scale.reading(degrees) else panic("it's in range")
  @is_reading_entered = true
}

fn FormModel.apply(edit self, step: FormStep, tab: BrowserTab, ann: TestClient, admin: TestClient) {
  listed = ann.send(Server.office.rooms())
  match step {
    :type_reading(degrees) => {
      @enter(@scale.nearest_degree(celsius(degrees)))
      tab.type("The wall thermometer reads", "{@degrees()}")
    }
    :step_up => {
      @enter(@degrees() + 1)
      tab.click("One degree higher")
    }
    :choose_room(position) => {
      room = listed[Int(position) % listed.size]
      if room.id == @room_id { return }
      tab.type("I'm in", room.details.name)
      (@room_id, @is_room_chosen) = (room.id, true)
    }
    :sit_in(position) => {
      room = listed[Int(position) % listed.size]
      if room.is_mine { return }
      ann.send(Server.seats.move_to(room.id))
      if not @is_room_chosen { @room_id = room.id }
      if not @is_reading_entered and @room_id == room.id { @reading = room.details.setting }
    }
    :add_first_room(degrees) => _ = add_room(admin, "A{listed[0].details.name}", degrees)
    :adjust_room(position, degrees) => {
      room = listed[Int(position) % listed.size]
      wanted = details_of(room.details.name, degrees)
      _ = admin.send(Server.rooms.update(room.id, Edit.of(room.details, wanted)))
    }
    :remove_room(position) => {
      room = listed[Int(position) % listed.size]
      others = listed.filter(it => it.id != room.id)
      fallback = others.first_where(it => it.is_mine) else others.first() else return
      admin.send(Server.rooms.remove(room.id, Seen.of(room.details)))
      if room.id == @room_id { (@room_id, @is_room_chosen) = (fallback.id, false) }
    }
    :switch_scale => {
      @scale = if @scale is :celsius { :fahrenheit } else { :celsius }
      admin.send(Server.rooms.set_scale(@scale))
    }
  }
}

test "the form keeps its room and reading until the worker changes them, and reports those" (
  steps: FormSteps,
) with test_tabs {
  set_time_limit(5m)
  with_worker((ann, _) => {
    admin = signed_in("admin")
    var model = FormModel { room_id: add_room(admin, "Den", 18), reading: celsius(18) }
    tab = ann.open_tab("/")
    for step in steps {
      model.apply(step, tab, ann, admin)
      wait(2s)
      expect tab.value("I'm in") == model.room_id
      expect tab.value("The wall thermometer reads") == "{model.degrees()}"
    }

    tab.click("I'm hot")
    expect newest_report(ann).observation.reading == model.scale.reading(model.degrees())
    expect newest_report(ann).room_name
      == admin.send(Server.office.room(model.room_id)).details.name
  })
}
