import test_tabs { css }
import server/scenarios
import ../share/comfort { felt }
import ../share/temperature { celsius }
import ./helpers { add_room, joined, report_by_form, signed_in }
import ./main { play }
import ./sample_offices { busy_office }

test "a setting that's known to be fine beats an unknown one, which beats one that bothers" {
  person = comfort.from_history([felt(:cold, 19), felt(:fine, 23), felt(:hot, 26)])
  rooms = [19, 20, 23, 25, 26].map(it => Suggestion {
    room_id: "{it}",
    name: "{it}",
    setting: celsius(it),
  })

  (current, expected) = each((17, "23 20 25"), (26, "23 20 25"), (20, "23"), (23, ""))
  expect better_than(celsius(current), person, rooms).map(it => it.name).join(" ") == expected
}

test "a cold worker is shown better rooms, and moves to one" with scenarios, test_tabs {
  play(() => {
    tab = busy_office().open_tab("/")
    expect tab.is_visible("You're cold at your room's 20°C. You could try:")
    expect tab.texts(css(".better-rooms a")) == ["Booth", "Den", "Studio"]
    expect tab.texts(css(".better-rooms small")) == ["Set to 24°C", "Set to 25°C", "Set to 23°C"]
    expect tab.texts(css(".fit")) == ["Fine for you", "May suit you", "May suit you"]

    tab.click("Rooms")
    expect tab.texts(css(".fit"))
      == ["Fine for you", "May suit you", "Cold for you", "May suit you"]
    tab.click("Booth")
    tab.click("Make this my room")
    tab.click("Today")
    expect tab.is_visible("You're fine at your room's 24°C, so there's no need to move.")
    expect tab.count(css(".better-rooms a")) == 0
  })
}

test "a worker is told when there's nowhere better to go" with scenarios, test_tabs {
  play(() => {
    _ = add_room(signed_in("admin"), "Loft", 24)
    tab = joined("ann").open_tab("/")
    tab.click("I sit in Loft")
    expect tab.has_text(css(".better-rooms"), "Keep reporting to find out.")
    report_by_form(tab, :hot, 23)
    expect tab.is_visible(
      "You're hot at your room's 24°C, but no other room's setting would suit you."
    )
  })
}

test "a worker who doesn't know about their room is shown one that's fine"
    with scenarios, test_tabs {
  play(() => {
    admin = signed_in("admin")
    _ = (add_room(admin, "Loft", 24), add_room(admin, "Den", 21), add_room(admin, "Booth", 19))
    tab = joined("ann").open_tab("/")
    tab.click("I sit in Loft")
    report_by_form(tab, :fine, 21)
    expect tab.is_visible("Your reports don't say how your room's 24°C feels. You'd be fine in:")
    expect tab.texts(css(".better-rooms a")) == ["Den"]
    tab.click(css(".better-rooms a"))
    expect tab.texts(css("h1")) == ["Den"]
  })
}
