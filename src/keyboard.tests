// What can be read with a keyboard alone.
import test_tabs { css, role }
import server/scenarios { wait }
import ./helpers { report, signed_in }
import ./main { play }
import ./office
import ./sample_offices { busy_office, cold_loft }

with scenarios

test "a keyboard can read every column of a chart, which is one stop for Tab" with test_tabs {
  play(() => {
    tab = busy_office().open_tab("/")
    tab.press_in(css("h2 a"), "tab")
    for (key, tip) in [
      ("right", "21°C: 2 cold, 0 fine, 1 hot"),
      ("home", "15°C: 4 cold, 0 fine, 0 hot"),
      ("end", "30°C: 0 cold, 0 fine, 4 hot"),
      ("left", "29°C: 0 cold, 0 fine, 4 hot"),
    ] {
      tab.press(key)
      wait(1s)
      expect tab.texts(role(:tooltip)) == [tip]
    }

    tab.press("tab")
    expect tab.is_focused("Booth")
  })
}

test "Tab enters the office's chart at 20°C and a room's at its setting, and skips a small chart"
    with test_tabs {
  play(() => {
    (workers, loft) = cold_loft()
    tab = workers[0].open_tab("/rooms")
    expect tab.attribute(css(".whole-office .best"), "aria-label") == "23°C: 0 cold, 0 fine, 0 hot"
    tab.press_in("Sign out", "tab")
    expect tab.attribute(css(":focus"), "aria-label") == "20°C: 3 cold, 0 fine, 0 hot"
    tab.press("tab")
    expect tab.is_focused("Loft")
    expect tab.count(css(".compact [tabindex]")) == 0

    tab.press("enter")
    expect tab.address() == "/rooms/{loft}"
    tab.press_in("I no longer sit here", "tab")
    expect tab.attribute(css(":focus"), "aria-label") == "25°C: 0 cold, 0 fine, 0 hot"
  })
}

// A strip's tips only repeat its icons and its axis, a small chart links to the full one, and a
// time's title may be written out under it.
const only_under_a_mouse =
  ":is([data-tip], [title]):not(a, button, [tabindex], .strip *, .compact *, time:has(~ small))"

test "no screen has a tip that a keyboard can't reach" with test_tabs {
  play(() => {
    (_, admin) = (busy_office(), signed_in("admin"))
    den = copy admin.send(Server.office.rooms())[1].id
    report(admin, den, :cold, 19)
    tab = admin.open_tab("/")
    var unreachable = List<(Text, Int)>()
    for address in ["/", "/rooms", "/rooms/{den}", "/reports", "/people", "/account"] {
      tab.visit(address)
      count = tab.count(css(only_under_a_mouse))
      if count > 0 { unreachable.push((tab.title(), count)) }
    }

    expect unreachable == []
  })
}
