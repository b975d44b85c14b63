import test_tabs { open_tab }
import server/scenarios { anonymous }
import ./account { join_by_form }
import ./main { play }

with scenarios

test "a new office has no rooms, and only shows that to someone who is signed in" with test_tabs {
  play(() => {
    expect anonymous().send(Server.office.rooms()) fails e and e.kind is :signed_out
    tab = open_tab("/")
    join_by_form(tab, "ann")
    expect tab.is_visible("No rooms have been listed yet.")
    open_tab("/").click("Sign out")
    expect tab.is_visible("Sign in") and not tab.is_visible("No rooms have been listed yet.")
  })
}
