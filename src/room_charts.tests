// What the screens show of a room's chart, and the advice that goes with it.
import test_tabs { css }
import server/scenarios { becomes_true, wait }
import ./helpers { add_room, occupant, report, signed_in }
import ./main { play }
import ./rooms
import ./sample_offices { busy_office }

with scenarios

test "a room's chart has the right count at every degree, and marks the best" with test_tabs {
  play(() => {
    tab = busy_office().open_tab("/")
    if each(false, true) { tab.click(css("h2 a")) }
    expect tab.texts(css(".count.cold")) == ["4", "4", "3", "3", "2", "2", "2", "2"]
    expect tab.texts(css(".count.hot")) == ["1", "1", "1", "1", "1", "2", "2", "3", "4", "4", "4"]
    expect tab.attribute(css(".bars .best"), "aria-label") == "24°C: 0 cold, 1 fine, 1 hot"
    expect tab.texts(css(".axis .current")) == ["20"]

    // The sixth column is for 20°C.
    expect tab.texts(css("figure .axis :nth-child(6)")) == ["20"]
    expect tab.attribute(css(".bars li:nth-child(6) .bar.cold"), "style") == "height: 50%;"
    expect tab.attribute(css(".bars li:nth-child(6) .bar.hot"), "style") == "height: 25%;"
    expect tab.count(css("figure .strip .cold")) == 8
    expect tab.attribute(css("figure .strip li:nth-child(6)"), "aria-label") == "20°C: cold"
    expect tab.is_visible("People bothered at each °C, of 4 who have reported")
  })
}

test "the list of rooms flags the one where no setting suits everyone" with test_tabs {
  play(() => {
    tab = busy_office().open_tab("/rooms")
    expect tab.texts(css(".room-card h2")) == ["Booth", "Den", "Loft", "Studio"]
    expect tab.texts(css(".room-card .badge:first-child"))
      == ["Needs more reports", "Needs adjusting", "No setting suits everyone", "Bothers nobody"]
    expect tab.texts(css(".advice")) == [
      "25°C bothers 2 people. 23°C would bother nobody. Nobody is known to be fine at 23°C.",
      "20°C bothers 3 people. 24°C would bother 1 person.",
      "23°C bothers nobody, so leave it there. Nobody is known to be fine at 23°C.",
    ]
    expect tab.texts(css(".stats dd")) == ["3 of 4", "5", "1", "1"]
  })
}

test "a manager adopts the best setting, and a worker's open screen follows" with test_tabs {
  play(() => {
    (worker, manager) = (busy_office().open_tab("/rooms"), signed_in("admin").open_tab("/rooms"))
    for tab in [worker, manager] { tab.click("Loft") }
    expect worker.texts(css(".stats dd"))
      == ["24°C", "0 cold, 1 fine, 1 hot", "20°C", "2 cold, 0 fine, 1 hot", "4 of 5"]
    expect not worker.is_visible("I've set it to 24°C")

    manager.click("I've set it to 24°C")
    expect becomes_true(
      10s,
      () => worker.is_visible("24°C bothers 1 person, and no setting bothers fewer."),
    )
    expect worker.texts(css(".badge")) == ["No setting suits everyone"]
  })
}

test "a split room can need adjusting too, and its advice says if nobody is fine at the best"
    with test_tabs {
  play(() => {
    loft = add_room(signed_in("admin"), "Loft", 20)
    ann = occupant("ann", loft, cold_at: 22, hot_at: 25)
    _ = occupant("bo", loft, cold_at: 22, hot_at: 27)
    _ = occupant("cy", loft, cold_at: 16, hot_at: 20)
    tab = ann.open_tab(each("/", "/rooms", "/rooms/{loft}"))
    expect tab.texts(css(".badge:not(.fit)")) == ["No setting suits everyone", "Needs adjusting"]
    figures = "20°C bothers 3 people. 23°C would bother 1 person."
    expect tab.texts(css(".advice")) == ["{figures} Nobody is known to be fine at 23°C."]

    report(ann, loft, :fine, 23)
    wait(2s)
    expect tab.texts(css(".advice")) == [figures]
  })
}

test "a room that bothers nobody says so, even if its best setting is another" with test_tabs {
  play(() => {
    loft = add_room(signed_in("admin"), "Loft", 20)
    workers = ["ann", "bo", "cy"].map(name => occupant(name, loft, cold_at: 17, hot_at: 26))
    report(workers[0], loft, :fine, 22)
    tab = workers[1].open_tab("/")
    expect tab.is_visible("Bothers nobody")
    expect tab.is_visible("20°C bothers nobody, though more are known to be fine at 22°C.")
    tab.click("Rooms")
    expect tab.texts(css(".stats dd")) == ["1 of 1", "0", "0", "0"]
  })
}

test "in Fahrenheit, the chart has a column for each of that scale's degrees" with test_tabs {
  play(() => {
    ann = busy_office()
    signed_in("admin").send(Server.rooms.set_scale(:fahrenheit))
    tab = ann.open_tab("/")
    expect tab.count(css(".bars li")) == 28 and tab.texts(css(".axis .current")) == ["68"]

    // Two people are cold up to 22°C, which is 71.6°F.
    expect tab.attribute(css(".bars .best"), "aria-label") == "72°F: 0 cold, 0 fine, 1 hot"
  })
}

test "a room is flagged whether it's the cold or the hot who are outvoted" with test_tabs {
  play(() => {
    (degrees, cold_at, hot_at) = each((19, 17, 21), (24, 23, 27))
    loft = add_room(signed_in("admin"), "Loft", degrees)
    _ = occupant("ann", loft, cold_at: 17, hot_at: 21)
    _ = occupant("bo", loft, cold_at: 23, hot_at: 27)
    tab = occupant("cy", loft, cold_at, hot_at).open_tab(each("/", "/rooms", "/rooms/{loft}"))
    expect tab.is_visible("No setting suits everyone")
    remark = "Nobody is known to be fine at {degrees}°C."
    expect tab.is_visible("{degrees}°C bothers 1 person, and no setting bothers fewer. {remark}")
  })
}

test "a setting between two degrees has its own label under each chart" with test_tabs {
  play(() => {
    admin = signed_in("admin")
    loft = add_room(admin, "Loft", 16)
    workers = ["ann", "bo", "cy"].map(name => occupant(name, loft, cold_at: 17, hot_at: 26))
    admin.send(Server.rooms.set_scale(:fahrenheit))
    tab = workers[0].open_tab(each("/", "/rooms", "/rooms/{loft}"))

    // A narrow chart hides some of its labels, but never the current setting's.
    expect tab.texts(css("figure .axis .current:nth-child(3)")) == ["60.8"]
    expect tab.attribute(css("figure:has(.current) .bars li:nth-child(3)"), "aria-label")
      == "60.8°F: 3 cold, 0 fine, 0 hot"
  })
}
