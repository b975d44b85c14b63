// The chart that finds one setting for the whole office.
import calls { Edit, Seen }
import tasks
import test_tabs { BrowserTab, css }
import server/scenarios { anonymous, wait }
import ../share/temperature { celsius }
import ./helpers { add_room, details_of, occupant, office_chart, report, signed_in }
import ./main { play }
import ./office
import ./rooms
import ./sample_offices { DividedOffice, cold_loft, divided_office }
import ./seats

with scenarios

test "the office's best setting can be one that's best for no room, and a visitor isn't told it" {
  play(() => {
    DividedOffice { admin, ann, loft, den, .. } = divided_office()
    expect [loft, den].map(id => ann.send(Server.office.room(id)).chart?.best.setting)
      == [some(celsius(23)), some(celsius(20))]

    whole = office_chart(ann)
    expect whole.people == 7 and whole.tallies.size == 16
    expect whole.tallies[5..9].map(it => (it.cold, it.fine, it.hot))
      == [(3, 3, 0), (2, 1, 0), (1, 0, 1), (0, 2, 3)]
    expect whole.best.setting == celsius(21) and whole.best.bothered() == 2
    expect office_chart(admin) == whole
    expect anonymous().send(Server.office.whole_chart()) fails e and e.kind is :signed_out
  })
}

test "the office's tie goes to the nearest to 20°C and then the cooler, whatever a room is set to" {
  play(() => {
    admin = signed_in("admin")
    loft = add_room(admin, "Loft", 25)
    _ = occupant("ann", loft, cold_at: 20)
    _ = occupant("bo", loft, hot_at: 20)
    _ = occupant("cy", loft, cold_at: 16)

    whole = office_chart(admin)
    expect whole.tallies[4..7].map(it => it.bothered()) == [1, 2, 1]
    expect whole.best.setting == celsius(19)
    expect admin.send(Server.office.room(loft)).chart?.best.setting == celsius(25)
  })
}

test "the office's column for 20°C is sent under the name that an earlier release's page reads" {
  play(() => {
    reply = cold_loft().0[0].post_call(Server.office.whole_chart())
    expect reply.json_at("current") == `{"setting":680,"cold":3,"fine":0,"hot":0}`
  })
}

test "the office's chart only counts a room's occupants once three of them have reported" {
  play(() => {
    DividedOffice { admin, hall, .. } = divided_office()
    before = office_chart(admin)
    admin.send(Server.seats.move_to(hall))
    for name in ["hal", "ida"] {
      _ = occupant(name, hall, cold_at: 22, hot_at: 28)
      expect office_chart(admin) == before
    }

    report(admin, hall, :hot, 29)
    expect office_chart(admin).people == 10 and office_chart(admin).best.setting == celsius(23)
  })
}

test "three people who have reported from three rooms don't make a chart for the office" {
  play(() => {
    admin = signed_in("admin")
    for name in ["ann", "bo", "cy"] {
      _ = occupant(name, add_room(admin, name, 21), cold_at: 18, hot_at: 25)
    }

    expect admin.send(Server.office.whole_chart()) is none
  })
}

test "people who change rooms while the office's chart is read each count once" {
  play(() => {
    DividedOffice { admin, ann, gus, loft, den, .. } = divided_office()
    hal = occupant("hal", loft, cold_at: 19, hot_at: 24)
    before = office_chart(admin)
    _ = tasks.map_index(3, i => {
      for round in 0..4 {
        match i {
          0 => gus.send(Server.seats.move_to([loft, den][round % 2]))
          1 => hal.send(Server.seats.move_to([den, loft][round % 2]))
          else => expect office_chart(ann) == before
        }
      }
    })

    expect before.people == 8 and office_chart(admin) == before
  })
}

const office_heading = "One setting for the whole office"

// Expects the office's chart to count that many people, and to mark and advise that setting.
fn expect_office(tab: BrowserTab, people: Int, best_column: Str, advice: Str) {
  expect tab.has_text(css(".whole-office figcaption"), ", of {people} who have reported")
  expect tab.attribute(css(".whole-office .best"), "aria-label") == best_column
  expect tab.texts(css(".whole-office > p")) == [advice]
}

// Columns count from 1.
fn office_column(tab: BrowserTab, position: Int) -> Text? {
  tab.attribute(css(".whole-office .bars li:nth-child({position})"), "aria-label")
}

test "Rooms shows a worker and an admin the office's chart above the cards, on a phone too"
    with test_tabs {
  set_time_limit(2m)
  play(() => {
    DividedOffice { admin, ann, .. } = divided_office()
    is_ann = each(true, false)
    tab = (if is_ann { ann } else { admin }).open_tab("/rooms")
    tab.resize(each(1280, 320), 700)
    expect tab.texts(css("h2")) == [office_heading, "Den", "Hall", "Loft"]
    expect_office(
      tab,
      7,
      "21°C: 2 cold, 1 fine, 0 hot",
      "The best setting is 21°C, which would bother 2 people.",
    )
    expect tab.count(css(".whole-office .bars li")) == 16
    expect office_column(tab, 6) == "20°C: 3 cold, 3 fine, 0 hot"
    expect office_column(tab, 8) == "22°C: 1 cold, 0 fine, 1 hot"
    expect office_column(tab, 9) == "23°C: 0 cold, 2 fine, 3 hot"
    expect tab.texts(css(".whole-office .count.cold")).join(" ") == "7 7 7 6 4 3 2 1"
    expect tab.texts(css(".whole-office .count.hot")).join(" ") == "1 3 4 5 6 7 7 7 7"
    expect tab.count(css(".whole-office .strip .cold")) == if is_ann { 6 } else { 0 }
    expect tab.count(css(".whole-office :is(button, .current, .now)")) == 0
    expect tab.texts(css(".stats dd")) == ["2 of 3", "6", "0", "0"]
    expect not tab.overflows_horizontally(css("html"))
  })
}

test "an open chart of the office follows a report, but not a move or a room's setting"
    with test_tabs {
  set_time_limit(2m)
  play(() => {
    DividedOffice { admin, ann, gus, loft, den, .. } = divided_office()
    tab = ann.open_tab("/rooms")
    before = tab.texts(css(".whole-office"))
    gus.send(Server.seats.move_to(loft))
    _ = admin.send(Server.rooms.update(den, Edit.of(details_of("Den", 23), details_of("Den", 27))))
    wait(2s)
    expect tab.is_visible("Set to 27°C · 3 people") and tab.texts(css(".whole-office")) == before

    report(gus, loft, :cold, 21)
    wait(2s)
    expect office_column(tab, 7) == "21°C: 3 cold, 0 fine, 0 hot"
    expect_office(
      tab,
      7,
      "22°C: 1 cold, 0 fine, 1 hot",
      "The best setting is 22°C, which would bother 2 people. Nobody is known to be fine at 22°C.",
    )
  })
}

test "the office's chart drops those who lose their seat, and goes when nobody is left"
    with test_tabs {
  play(() => {
    DividedOffice { admin, ann, gus, loft, den, .. } = divided_office()
    tab = ann.open_tab("/rooms")
    gus.send(Server.seats.leave(den))
    wait(2s)
    expect_office(
      tab,
      6,
      "21°C: 2 cold, 0 fine, 0 hot",
      "The best setting is 21°C, which would bother 2 people. Nobody is known to be fine at 21°C.",
    )

    admin.send(Server.rooms.remove(den, Seen.of(details_of("Den", 23))))
    wait(2s)
    expect_office(
      tab,
      3,
      "23°C: 0 cold, 2 fine, 0 hot",
      "The best setting is 23°C, which would bother nobody.",
    )

    admin.send(Server.rooms.remove(loft, Seen.of(details_of("Loft", 20))))
    wait(2s)
    expect tab.texts(css("h2")) == ["Hall"] and tab.count(css("figure")) == 0
  })
}

// Den's 23°C is 73.4°F, which gets a column on its own chart.
test "in Fahrenheit, the office's chart has only whole degrees" with test_tabs {
  play(() => {
    tab = divided_office().admin.open_tab("/rooms")
    tab.click("°F")
    expect tab.count(css(".whole-office .bars li")) == 28
    expect office_column(tab, 12) == "70°F: 1 cold, 0 fine, 0 hot"
    expect office_column(tab, 13) == "71°F: 1 cold, 0 fine, 0 hot"
    expect office_column(tab, 14) == "72°F: 0 cold, 0 fine, 1 hot"
    expect office_column(tab, 15) == "73°F: 0 cold, 0 fine, 1 hot"
    expect_office(
      tab,
      7,
      "70°F: 1 cold, 0 fine, 0 hot",
      "The best setting is 70°F, which would bother 1 person. Nobody is known to be fine at 70°F.",
    )
  })
}
