import calls { Edit, Seen }
import tasks
import test_tabs { BrowserTab, css, open_tab, role }
import server/scenarios { TestClient, anonymous, becomes_true, kill, start, wait }
import ../share/comfort { felt }
import ../share/temperature { celsius }
import ./helpers {
  add_room, details_of, joined, occupant, office_chart, report, set_desks, sign_in_by_form,
  signed_in,
}
import ./main { play }
import ./reports
import ./rooms
import ./sample_offices { DividedOffice, busy_office, divided_office }
import ./seats

with scenarios

// Returns how many people the room's chart counts, and how many are cold at its current setting.
fn counted_and_cold(viewer: TestClient, room_id: Str) -> (Int, Int)? {
  shown = try viewer.send(Server.office.room(room_id)).chart
  (shown.people, shown.current.cold)
}

test "a new office has no rooms, and only shows that to someone who is signed in" with test_tabs {
  play(() => {
    expect anonymous().send(Server.office.rooms()) fails e and e.kind is :signed_out
    (_, tab) = (joined("ann"), open_tab("/"))
    sign_in_by_form(tab, "ann", "a-password")
    expect tab.is_visible("No rooms have been listed yet.")
    open_tab("/").click("Sign out")
    expect tab.is_visible("Sign in") and not tab.is_visible("No rooms have been listed yet.")
  })
}

test "a chart takes three occupants who have reported" {
  play(() => {
    admin = signed_in("admin")
    loft = add_room(admin, "Loft", 20)
    for name in ["ann", "bo"] { _ = occupant(name, loft, cold_at: 20, hot_at: 26) }
    cy = occupant("cy", loft)
    report(admin, loft, :cold, 20)  // The admin is only visiting.
    expect counted_and_cold(admin, loft) is none

    receipt = cy.send(Server.reports.add(loft, felt(:fine, 20)))
    expect counted_and_cold(admin, loft) == (3, 2)
    cy.send(Server.reports.delete(Seen.of(receipt.report)))
    expect counted_and_cold(admin, loft) is none
  })
}

test "someone who keeps complaining counts once, even after a restart" {
  play(() => {
    loft = add_room(signed_in("admin"), "Loft", 20)
    workers = ["ann", "bo", "cy"].map(name => occupant(name, loft, cold_at: 17, hot_at: 26))
    for degrees in [20, 20, 21, 22] { report(workers[0], loft, :cold, degrees) }
    kill()
    start([])
    expect counted_and_cold(workers[1], loft) == (3, 1)
  })
}

test "someone who moves counts in their new room, and not in the one where they reported" {
  play(() => {
    admin = signed_in("admin")
    (den, loft) = (add_room(admin, "Den", 20), add_room(admin, "Loft", 20))
    for name in ["bo", "cy", "di"] { _ = occupant(name, loft, cold_at: 17, hot_at: 26) }
    for name in ["ed", "flo"] { _ = occupant(name, den, cold_at: 17, hot_at: 26) }
    ann = occupant("ann", loft, cold_at: 21, hot_at: 26)
    expect counted_and_cold(ann, loft) == (4, 1)
    ann.send(Server.seats.move_to(den))
    expect counted_and_cold(ann, loft) == (3, 0) and counted_and_cold(ann, den) == (3, 1)
  })
}

test "people who report at the same moment are all counted" {
  play(() => {
    loft = add_room(signed_in("admin"), "Loft", 20)
    workers = ["ann", "bo", "cy", "di"].map(name => occupant(name, loft, cold_at: 17, hot_at: 26))
    _ = tasks.map_index(4, i => workers[i].post_call(Server.reports.add(loft, felt(:cold, 20))))
    expect counted_and_cold(workers[0], loft) == (4, 4)
  })
}

// ## Through the page

test "a room's chart has the right count at every degree, and marks the best" with test_tabs {
  play(() => {
    tab = busy_office().open_tab("/")
    if each(false, true) { tab.click(css("h2 a")) }
    expect tab.texts(css(".count.cold")) == ["4", "4", "3", "3", "2", "2", "2", "2"]
    expect tab.texts(css(".count.hot")) == ["1", "1", "1", "1", "1", "2", "2", "3", "4", "4", "4"]
    expect tab.attribute(css(".bars .best"), "aria-label") == "24°C: 0 cold, 1 fine, 1 hot"
    expect tab.texts(css(".axis .current")) == ["20"]

    // The sixth column is for 20°C.
    expect tab.texts(css("figure .axis :nth-child(6)")) == ["20"]
    expect tab.attribute(css(".bars li:nth-child(6) .bar.cold"), "style") == "height: 50%;"
    expect tab.attribute(css(".bars li:nth-child(6) .bar.hot"), "style") == "height: 25%;"
    expect tab.count(css("figure .strip .cold")) == 8
    expect tab.attribute(css("figure .strip li:nth-child(6)"), "aria-label") == "20°C: cold"
    expect tab.is_visible("People bothered at each °C, of 4 who have reported")
  })
}

test "the list of rooms flags the one where no setting suits everyone" with test_tabs {
  play(() => {
    tab = busy_office().open_tab("/rooms")
    expect tab.texts(css(".room-card h2")) == ["Booth", "Den", "Loft", "Studio"]
    expect tab.texts(css(".room-card .badge:first-child"))
      == ["Needs more reports", "Needs adjusting", "No setting suits everyone", "Bothers nobody"]
    expect tab.texts(css(".advice")) == [
      "25°C bothers 2 people. 23°C would bother nobody. Nobody is known to be fine at 23°C.",
      "20°C bothers 3 people. 24°C would bother 1 person.",
      "23°C bothers nobody, so leave it there. Nobody is known to be fine at 23°C.",
    ]
    expect tab.texts(css(".stats dd")) == ["3 of 4", "5", "1", "1"]
  })
}

test "a manager adopts the best setting, and a worker's open screen follows" with test_tabs {
  play(() => {
    (worker, manager) = (busy_office().open_tab("/rooms"), signed_in("admin").open_tab("/rooms"))
    for tab in [worker, manager] { tab.click("Loft") }
    expect worker.texts(css(".stats dd"))
      == ["24°C", "0 cold, 1 fine, 1 hot", "20°C", "2 cold, 0 fine, 1 hot", "4 of 5"]
    expect not worker.is_visible("I've set it to 24°C")

    manager.click("I've set it to 24°C")
    expect becomes_true(
      10s,
      () => worker.is_visible("24°C bothers 1 person, and no setting bothers fewer."),
    )
    expect worker.texts(css(".badge")) == ["No setting suits everyone"]
  })
}

test "a split room can need adjusting too, and its advice says if nobody is fine at the best"
    with test_tabs {
  play(() => {
    loft = add_room(signed_in("admin"), "Loft", 20)
    ann = occupant("ann", loft, cold_at: 22, hot_at: 25)
    _ = occupant("bo", loft, cold_at: 22, hot_at: 27)
    _ = occupant("cy", loft, cold_at: 16, hot_at: 20)
    tab = ann.open_tab(each("/", "/rooms", "/rooms/{loft}"))
    expect tab.texts(css(".badge:not(.fit)")) == ["No setting suits everyone", "Needs adjusting"]
    figures = "20°C bothers 3 people. 23°C would bother 1 person."
    expect tab.texts(css(".advice")) == ["{figures} Nobody is known to be fine at 23°C."]

    report(ann, loft, :fine, 23)
    wait(2s)
    expect tab.texts(css(".advice")) == [figures]
  })
}

test "a room that bothers nobody says so, even if its best setting is another" with test_tabs {
  play(() => {
    loft = add_room(signed_in("admin"), "Loft", 20)
    workers = ["ann", "bo", "cy"].map(name => occupant(name, loft, cold_at: 17, hot_at: 26))
    report(workers[0], loft, :fine, 22)
    tab = workers[1].open_tab("/")
    expect tab.is_visible("Bothers nobody")
    expect tab.is_visible("20°C bothers nobody, though more are known to be fine at 22°C.")
    tab.click("Rooms")
    expect tab.texts(css(".stats dd")) == ["1 of 1", "0", "0", "0"]
  })
}

test "in Fahrenheit, the chart has a column for each of that scale's degrees" with test_tabs {
  play(() => {
    ann = busy_office()
    signed_in("admin").send(Server.rooms.set_scale(:fahrenheit))
    tab = ann.open_tab("/")
    expect tab.count(css(".bars li")) == 28 and tab.texts(css(".axis .current")) == ["68"]

    // Two people are cold up to 22°C, which is 71.6°F.
    expect tab.attribute(css(".bars .best"), "aria-label") == "72°F: 0 cold, 0 fine, 1 hot"
  })
}

test "a room is flagged whether it's the cold or the hot who are outvoted" with test_tabs {
  play(() => {
    (degrees, cold_at, hot_at) = each((19, 17, 21), (24, 23, 27))
    loft = add_room(signed_in("admin"), "Loft", degrees)
    _ = occupant("ann", loft, cold_at: 17, hot_at: 21)
    _ = occupant("bo", loft, cold_at: 23, hot_at: 27)
    tab = occupant("cy", loft, cold_at, hot_at).open_tab(each("/", "/rooms", "/rooms/{loft}"))
    expect tab.is_visible("No setting suits everyone")
    remark = "Nobody is known to be fine at {degrees}°C."
    expect tab.is_visible("{degrees}°C bothers 1 person, and no setting bothers fewer. {remark}")
  })
}

test "a setting between two degrees has its own label under each chart" with test_tabs {
  play(() => {
    admin = signed_in("admin")
    loft = add_room(admin, "Loft", 16)
    workers = ["ann", "bo", "cy"].map(name => occupant(name, loft, cold_at: 17, hot_at: 26))
    admin.send(Server.rooms.set_scale(:fahrenheit))
    tab = workers[0].open_tab(each("/", "/rooms", "/rooms/{loft}"))

    // A narrow chart hides some of its labels, but never the current setting's.
    expect tab.texts(css("figure .axis .current:nth-child(3)")) == ["60.8"]
    expect tab.attribute(css("figure:has(.current) .bars li:nth-child(3)"), "aria-label")
      == "60.8°F: 3 cold, 0 fine, 0 hot"
  })
}

test "a keyboard can read every column of a chart, which is one stop for Tab" with test_tabs {
  play(() => {
    tab = busy_office().open_tab("/")
    tab.press_in(css("h2 a"), "tab")
    for (key, tip) in [
      ("right", "21°C: 2 cold, 0 fine, 1 hot"),
      ("home", "15°C: 4 cold, 0 fine, 0 hot"),
      ("end", "30°C: 0 cold, 0 fine, 4 hot"),
      ("left", "29°C: 0 cold, 0 fine, 4 hot"),
    ] {
      tab.press(key)
      wait(1s)
      expect tab.texts(role(:tooltip)) == [tip]
    }

    tab.press("tab")
    expect tab.is_focused("Booth")
  })
}

// A strip's tips only repeat its icons and its axis, a small chart links to the full one, and a
// time's title may be written out under it.
const only_under_a_mouse =
  ":is([data-tip], [title]):not(a, button, [tabindex], .strip *, .compact *, time:has(~ small))"

test "no screen has a tip that a keyboard can't reach" with test_tabs {
  play(() => {
    (_, admin) = (busy_office(), signed_in("admin"))
    den = copy admin.send(Server.office.rooms())[1].id
    report(admin, den, :cold, 19)
    tab = admin.open_tab("/")
    var unreachable = List<(Text, Int)>()
    for address in ["/", "/rooms", "/rooms/{den}", "/reports", "/people", "/account"] {
      tab.visit(address)
      count = tab.count(css(only_under_a_mouse))
      if count > 0 { unreachable.push((tab.title(), count)) }
    }

    expect unreachable == []
  })
}

// ## Where there's no chart

const nothing_known: List<Text> = ["Not known", "Not known", "Not known"]

test "Rooms has no figures until there's a chart, and says which room is too small for one"
    with test_tabs {
  play(() => {
    admin = signed_in("admin")
    (booth, loft) = (add_room(admin, "Booth", 20), add_room(admin, "Loft", 20))
    set_desks(admin, booth, 2)
    tab = admin.open_tab("/rooms")
    for name in ["ann", "bo"] {
      expect tab.texts(css(".stats dd")) == ["0 of 2"] + nothing_known
      expect tab.texts(css(".badge")) == ["Too small for a chart", "Needs more reports"]
      _ = occupant(name, booth, cold_at: 20, hot_at: 25)
      wait(2s)
    }

    for name in ["cy", "di", "ed"] { _ = occupant(name, loft, fine_at: 20) }
    wait(2s)
    expect tab.texts(css(".stats dd")) == ["1 of 2", "0", "0", "0"]
    expect tab.texts(css(".badge")) == ["Too small for a chart", "Bothers nobody"]
    set_desks(admin, booth, 3)
    wait(2s)
    expect tab.texts(css(".badge")) == ["Needs more reports", "Bothers nobody"]
  })
}

// Whether reports could make a chart is found out here, by filling the room with people who report.
test "every screen asks for more reports just where those would make a chart" with test_tabs {
  set_time_limit(2m)
  play(() => {
    (admin, desks) = (signed_in("admin"), each(some(1), some(2), some(3), some(4), none))
    loft = add_room(admin, "Loft", 20)
    set_desks(admin, loft, desks)
    admin.send(Server.seats.move_to(loft))
    tab = admin.open_tab("/")

    var verdicts = List<Text>()
    for name in ["admin", "ann", "bo", "cy"] {
      if counted_and_cold(admin, loft) is not none { break }
      for address in ["/", "/rooms/{loft}", "/rooms"] {
        tab.visit(address)
        verdicts.push(tab.texts(css(".badge:not(.fit), .no-chart")).join(": "))
      }

      expect tab.texts(css(".stats dd")) == ["0 of 1"] + nothing_known
      if name != "admin" and admin.send(Server.office.room(loft)).is_full { break }
      if name == "admin" {
        report(admin, loft, :cold, 20)
      } else {
        _ = occupant(name, loft, cold_at: 20, hot_at: 25)
      }
    }

    verdict = if counted_and_cold(admin, loft) is none {
      "Too small for a chart: To keep reports private, a chart takes 3 people who sit in the room, and this one has only {(desks else 0).with_noun("desk", "desks")}."
    } else {
      "Needs more reports: To keep reports private, the chart appears once 3 people who sit here have reported."
    }

    expect verdicts.filter(it => it != verdict) == []
  })
}

// ## One setting for the whole office

test "the office's best setting can be one that's best for no room, and a visitor isn't told it" {
  play(() => {
    DividedOffice { admin, ann, loft, den, .. } = divided_office()
    expect [loft, den].map(id => ann.send(Server.office.room(id)).chart?.best.setting)
      == [some(celsius(23)), some(celsius(20))]

    whole = office_chart(ann)
    expect whole.people == 7 and whole.tallies.size == 16
    expect whole.tallies[5..9].map(it => (it.cold, it.fine, it.hot))
      == [(3, 3, 0), (2, 1, 0), (1, 0, 1), (0, 2, 3)]
    expect whole.best.setting == celsius(21) and whole.best.bothered() == 2
    expect office_chart(admin) == whole
    expect anonymous().send(Server.office.whole_chart()) fails e and e.kind is :signed_out
  })
}

test "the office's tie goes to the nearest to 20°C and then the cooler, whatever a room is set to" {
  play(() => {
    admin = signed_in("admin")
    loft = add_room(admin, "Loft", 25)
    _ = occupant("ann", loft, cold_at: 20)
    _ = occupant("bo", loft, hot_at: 20)
    _ = occupant("cy", loft, cold_at: 16)

    whole = office_chart(admin)
    expect whole.tallies[4..7].map(it => it.bothered()) == [1, 2, 1]
    expect whole.best.setting == celsius(19)
    expect admin.send(Server.office.room(loft)).chart?.best.setting == celsius(25)
  })
}

test "the office's chart only counts a room's occupants once three of them have reported" {
  play(() => {
    DividedOffice { admin, hall, .. } = divided_office()
    before = office_chart(admin)
    admin.send(Server.seats.move_to(hall))
    for name in ["hal", "ida"] {
      _ = occupant(name, hall, cold_at: 22, hot_at: 28)
      expect office_chart(admin) == before
    }

    report(admin, hall, :hot, 29)
    expect office_chart(admin).people == 10 and office_chart(admin).best.setting == celsius(23)
  })
}

test "three people who have reported from three rooms don't make a chart for the office" {
  play(() => {
    admin = signed_in("admin")
    for name in ["ann", "bo", "cy"] {
      _ = occupant(name, add_room(admin, name, 21), cold_at: 18, hot_at: 25)
    }

    expect admin.send(Server.office.whole_chart()) is none
  })
}

test "people who change rooms while the office's chart is read each count once" {
  play(() => {
    DividedOffice { admin, ann, gus, loft, den, .. } = divided_office()
    hal = occupant("hal", loft, cold_at: 19, hot_at: 24)
    before = office_chart(admin)
    _ = tasks.map_index(3, i => {
      for round in 0..4 {
        match i {
          0 => gus.send(Server.seats.move_to([loft, den][round % 2]))
          1 => hal.send(Server.seats.move_to([den, loft][round % 2]))
          else => expect office_chart(ann) == before
        }
      }
    })

    expect before.people == 8 and office_chart(admin) == before
  })
}

const office_heading = "One setting for the whole office"

// Expects the office's chart to count that many people, and to mark and advise that setting.
fn expect_office(tab: BrowserTab, people: Int, best_column: Str, advice: Str) {
  expect tab.has_text(css(".whole-office figcaption"), ", of {people} who have reported")
  expect tab.attribute(css(".whole-office .best"), "aria-label") == best_column
  expect tab.texts(css(".whole-office > p")) == [advice]
}

// Columns count from 1.
fn office_column(tab: BrowserTab, position: Int) -> Text? {
  tab.attribute(css(".whole-office .bars li:nth-child({position})"), "aria-label")
}

test "Rooms shows a worker and an admin the office's chart above the cards, on a phone too"
    with test_tabs {
  set_time_limit(2m)
  play(() => {
    DividedOffice { admin, ann, .. } = divided_office()
    is_ann = each(true, false)
    tab = (if is_ann { ann } else { admin }).open_tab("/rooms")
    tab.resize(each(1280, 320), 700)
    expect tab.texts(css("h2")) == [office_heading, "Den", "Hall", "Loft"]
    expect_office(
      tab,
      7,
      "21°C: 2 cold, 1 fine, 0 hot",
      "The best setting is 21°C, which would bother 2 people.",
    )
    expect tab.count(css(".whole-office .bars li")) == 16
    expect office_column(tab, 6) == "20°C: 3 cold, 3 fine, 0 hot"
    expect office_column(tab, 8) == "22°C: 1 cold, 0 fine, 1 hot"
    expect office_column(tab, 9) == "23°C: 0 cold, 2 fine, 3 hot"
    expect tab.texts(css(".whole-office .count.cold")).join(" ") == "7 7 7 6 4 3 2 1"
    expect tab.texts(css(".whole-office .count.hot")).join(" ") == "1 3 4 5 6 7 7 7 7"
    expect tab.count(css(".whole-office .strip .cold")) == if is_ann { 6 } else { 0 }
    expect tab.count(css(".whole-office :is(button, .current, .now)")) == 0
    expect tab.texts(css(".stats dd")) == ["2 of 3", "6", "0", "0"]
    expect not tab.overflows_horizontally(css("html"))
  })
}

test "an open chart of the office follows a report, but not a move or a room's setting"
    with test_tabs {
  set_time_limit(2m)
  play(() => {
    DividedOffice { admin, ann, gus, loft, den, .. } = divided_office()
    tab = ann.open_tab("/rooms")
    before = tab.texts(css(".whole-office"))
    gus.send(Server.seats.move_to(loft))
    _ = admin.send(Server.rooms.update(den, Edit.of(details_of("Den", 23), details_of("Den", 27))))
    wait(2s)
    expect tab.is_visible("Set to 27°C · 3 people") and tab.texts(css(".whole-office")) == before

    report(gus, loft, :cold, 21)
    wait(2s)
    expect office_column(tab, 7) == "21°C: 3 cold, 0 fine, 0 hot"
    expect_office(
      tab,
      7,
      "22°C: 1 cold, 0 fine, 1 hot",
      "The best setting is 22°C, which would bother 2 people. Nobody is known to be fine at 22°C.",
    )
  })
}

test "the office's chart drops those who lose their seat, and goes when nobody is left"
    with test_tabs {
  play(() => {
    DividedOffice { admin, ann, gus, loft, den, .. } = divided_office()
    tab = ann.open_tab("/rooms")
    gus.send(Server.seats.leave(den))
    wait(2s)
    expect_office(
      tab,
      6,
      "21°C: 2 cold, 0 fine, 0 hot",
      "The best setting is 21°C, which would bother 2 people. Nobody is known to be fine at 21°C.",
    )

    admin.send(Server.rooms.remove(den, Seen.of(details_of("Den", 23))))
    wait(2s)
    expect_office(
      tab,
      3,
      "23°C: 0 cold, 2 fine, 0 hot",
      "The best setting is 23°C, which would bother nobody.",
    )

    admin.send(Server.rooms.remove(loft, Seen.of(details_of("Loft", 20))))
    wait(2s)
    expect tab.texts(css("h2")) == ["Hall"] and tab.count(css("figure")) == 0
  })
}

// Den's 23°C is 73.4°F, which gets a column on its own chart.
test "in Fahrenheit, the office's chart has only whole degrees" with test_tabs {
  play(() => {
    tab = divided_office().admin.open_tab("/rooms")
    tab.click("°F")
    expect tab.count(css(".whole-office .bars li")) == 28
    expect office_column(tab, 12) == "70°F: 1 cold, 0 fine, 0 hot"
    expect office_column(tab, 13) == "71°F: 1 cold, 0 fine, 0 hot"
    expect office_column(tab, 14) == "72°F: 0 cold, 0 fine, 1 hot"
    expect office_column(tab, 15) == "73°F: 0 cold, 0 fine, 1 hot"
    expect_office(
      tab,
      7,
      "70°F: 1 cold, 0 fine, 0 hot",
      "The best setting is 70°F, which would bother 1 person. Nobody is known to be fine at 70°F.",
    )
  })
}

test "on a phone, counts of two digits stay inside Fahrenheit's narrow columns" with test_tabs {
  set_time_limit(2m)
  play(() => {
    DividedOffice { admin, ann, hall, .. } = divided_office()
    for name in ["hal", "ida", "jo"] { _ = occupant(name, hall, cold_at: 18, hot_at: 26) }
    admin.send(Server.rooms.set_scale(:fahrenheit))
    tab = ann.open_tab("/rooms")
    tab.resize(320, 700)
    first = tab.bounding_box(css(".whole-office li:nth-child(1) .count", text: "10"))
    second = tab.bounding_box(css(".whole-office li:nth-child(2) .count", text: "10"))
    expect first.x + first.width <= second.x
    expect not tab.overflows_horizontally(css("html"))
  })
}
