import test_tabs { css, open_tab }
import server/scenarios { Reply, anonymous, becomes_true, checkpoint, wait }
import ./helpers { add_room, id_of, joined, mailed_code, occupant, sign_in_by_form, signed_in }
import ./main { play }
import ./people
import ./reset

pub fn post_join(name: Str, code: Text?) -> Reply {
  anonymous().post_call(Server.account.join(name, "{name}@example.com", "a-password", code))
}

test "signing in takes the right password, which its owner can change" with scenarios, test_tabs {
  play(() => {
    (_, tab) = (joined("ann"), open_tab("/"))
    sign_in_by_form(tab, "ann", "a-wrong-one")
    expect tab.is_visible("Those details don't match an account.")
    sign_in_by_form(tab, "ann", "a-password")
    tab.visit("/account")
    tab.type("Current password", "a-password")
    tab.type("New password", "another-password")
    tab.click("Change password")
    expect tab.is_visible("Your password has been changed.")
  })
}

test "a stranger can't make an account, even with whatever is mailed to them" with scenarios {
  play(() => {
    since = checkpoint()
    _ = post_join("eve", none)
    anonymous().send(Server.reset.send_link("eve@example.com"))
    wait(1m)
    if not since.outgoing_calls("MAIL").is_empty() {
      _ = post_join("eve", mailed_code("eve", since))
    }

    expect signed_in("admin").send(Server.people.list()).map(it => it.email)
      == ["admin@example.com"]
    expect anonymous().send(Server.account.sign_in("eve@example.com", "a-password")) fails e
      and e.message == "Those details don't match an account."
    expect since.outgoing_calls("MAIL").is_empty()
  })
}

test "joining gets the same refusal whoever has the address, and mails nothing" with scenarios {
  code: Text? = each(none, some("k7qm-2x9d-ht4b"))
  play(() => {
    since = checkpoint()
    (as_stranger, as_admin) = (post_join("eve", code), post_join("admin", code))
    expect as_stranger.status() == 403 and as_stranger.contains("You need an invitation to join.")
    expect as_admin.status() == 403 and as_admin.body == as_stranger.body
    wait(1m)
    expect since.outgoing_calls("MAIL").is_empty()
  })
}

test "a visitor can only sign in, and is told to ask for an invitation" with scenarios, test_tabs {
  play(() => {
    tab = open_tab("/")
    expect tab.texts(css("a, button")) == ["Sign in", "Forgot your password?"]
    expect tab.is_visible("New here? Ask your office manager for an invitation.")
  })
}

test "a session that ends hides the screen, and signing in again brings back what was typed"
    with scenarios, test_tabs {
  play(() => {
    admin = signed_in("admin")
    tab = occupant("ann", add_room(admin, "Loft", 20), cold_at: 18).open_tab("/")
    tab.type("The wall thermometer reads", "27")
    secrets = ["Loft", "18°C and below", "Hello, ann"]
    expect secrets.all(it => tab.screen().contains(it))

    ann_id = id_of(admin, "ann")
    admin.send(Server.people.set_disabled(ann_id, true))
    expect becomes_true(1m, () => tab.is_visible("Your session has ended."))
    expect tab.is_visible("Sign in") and tab.title() == "Sign in again"
    expect secrets.filter(it => tab.screen().contains(it)) == []

    admin.send(Server.people.set_disabled(ann_id, false))
    sign_in_by_form(tab, "ann", "a-password")
    expect tab.is_visible("Hello, ann") and tab.value("The wall thermometer reads") == "27"
  })
}

test "a screen that's forbidden or missing says so, and leads back to Today"
    with scenarios, test_tabs {
  (address, reason) = each(
    ("/people", "You don't have permission to do that."),
    ("/nowhere", "There's nothing at this address."),
  )
  play(() => {
    tab = joined("ann").open_tab(address)
    expect tab.texts(css("h1")) == [reason]
    tab.click("Back to Today")
    expect tab.address() == "/" and tab.is_visible("Hello, ann")
  })
}
