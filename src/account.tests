// Scenes get their users from `joined` and `signed_in`, and from people.tests.
import test_tabs { BrowserTab, css, open_tab }
import server/scenarios {
  Checkpoint, Reply, TestClient, anonymous, as_user, becomes_true, checkpoint, last_as_reply, wait,
}
import ./main { play }
import ./people { invited }
import ./reset

// `Server.FILE.NAME(…)` makes the call that the page would. A client's `send` sends it and returns
// the result, or fails as it would on the page. `post_call` returns the whole reply.
pub fn joined(name: Str) -> TestClient { invited(name).0 }

pub fn post_join(name: Str, code: Text?) -> Reply {
  anonymous().post_call(Server.account.join(name, "{name}@example.com", "a-password", code))
}

// Returns the code in the newest mail to them, which starts with that or with a link that ends in
// it.
pub fn mailed_code(name: Str, since: Checkpoint) -> Text {
  to_them: Text = "MAIL {name.lower_ascii()}@example.com"
  expect becomes_true(20s, () => not since.outgoing_calls(to_them).is_empty())
  line = copy last_as_reply(since.outgoing_calls(to_them)).body.lines()[0]
  Text(line.cut('#').1 else line)
}

// The settings in `play` add an admin, who is `signed_in("admin")`.
pub fn signed_in(name: Str) -> TestClient {
  signing_in = Server.account.sign_in("{name}@example.com", "a-password")
  as_user(name).with_login(anonymous().post_call(signing_in))
}

pub fn sign_in_by_form(tab: BrowserTab, name: Str, password: Str) {
  tab.type("Email", "{name}@example.com")
  tab.type("Password", password)
  tab.click("Sign in")
}

test "signing in takes the right password, which its owner can change" with scenarios, test_tabs {
  play(() => {
    (_, tab) = (joined("ann"), open_tab("/"))
    sign_in_by_form(tab, "ann", "a-wrong-one")
    expect tab.is_visible("Those details don't match an account.")
    sign_in_by_form(tab, "ann", "a-password")
    tab.visit("/account")
    tab.type("Current password", "a-password")
    tab.type("New password", "another-password")
    tab.click("Change password")
    expect tab.is_visible("Your password has been changed.")
  })
}

test "a stranger can't make an account, even with whatever is mailed to them" with scenarios {
  play(() => {
    since = checkpoint()
    _ = post_join("eve", none)
    anonymous().send(Server.reset.send_link("eve@example.com"))
    wait(1m)
    if not since.outgoing_calls("MAIL").is_empty() {
      _ = post_join("eve", mailed_code("eve", since))
    }

    expect signed_in("admin").send(Server.people.list()).map(it => it.email)
      == ["admin@example.com"]
    expect anonymous().send(Server.account.sign_in("eve@example.com", "a-password")) fails e
      and e.message == "Those details don't match an account."
    expect since.outgoing_calls("MAIL").is_empty()
  })
}

test "joining gets the same refusal whoever has the address, and mails nothing" with scenarios {
  code: Text? = each(none, some("k7qm-2x9d-ht4b"))
  play(() => {
    since = checkpoint()
    (as_stranger, as_admin) = (post_join("eve", code), post_join("admin", code))
    expect as_stranger.status() == 403 and as_stranger.contains("You need an invitation to join.")
    expect as_admin.status() == 403 and as_admin.body == as_stranger.body
    wait(1m)
    expect since.outgoing_calls("MAIL").is_empty()
  })
}

test "a visitor can only sign in, and is told to ask for an invitation" with scenarios, test_tabs {
  play(() => {
    tab = open_tab("/")
    expect tab.texts(css("a, button")) == ["Sign in", "Forgot your password?"]
    expect tab.is_visible("New here? Ask your office manager for an invitation.")
  })
}
