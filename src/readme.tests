// Follows the steps under "Try it" in README.md.
import test_tabs { css, open_tab }
import server/scenarios { checkpoint }
import ../share/comfort { Feeling }
import ./helpers { mailed_code, report_by_form, sign_in_by_form }
import ./main { play }

with scenarios, test_tabs

test "README.md's example ends in the chart that it describes" {
  play(() => {
    (tab, since) = (open_tab("/"), checkpoint())
    sign_in_by_form(tab, "admin", "a-password")
    for target in ["Rooms", "Add a room"] { tab.click(target) }
    tab.type("Name", "Loft")
    for target in ["Save", "People"] { tab.click(target) }
    for name in ["Ann", "Bo"] {
      tab.click("Invite someone")
      tab.type("Their name", name)
      tab.type("Their email", "{name.lower_ascii()}@example.com")
      tab.click("Invite")
    }

    for target in ["Today", "I sit in Loft", "I'm cold"] { tab.click(target) }
    for (name, feeling, degrees) in [("ann", Feeling.cold, 21), ("bo", Feeling.fine, 23)] {
      expect tab.count(css("figure")) == 0
      tab.visit("/reset#{mailed_code(name, since)}")
      tab.type("Password", "a-password")
      for target in ["Set password", "Sign in with it"] { tab.click(target) }
      sign_in_by_form(tab, name, "a-password")
      tab.click("I sit in Loft")
      report_by_form(tab, feeling, degrees)
    }

    expect tab.attribute(css(".bars .best"), "aria-label") == "23°C: 0 cold, 1 fine, 0 hot"
    expect tab.texts(css(".advice")) == ["20°C bothers 2 people. 23°C would bother nobody."]
  })
}
