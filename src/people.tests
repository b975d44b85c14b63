import tasks
import test_tabs { BrowserTab, css, open_tab }
import server/scenarios { TestClient, anonymous, checkpoint, kill, set_peer, start, wait }
import ./account
import ./helpers {
  add_room, id_of, joined, mailed_code, send_invitation, sign_in_by_form, signed_in, use_link,
}
import ./main { play }
import ./people
import ./reset
import ./roles { Role }

fn listed_names(staff: TestClient) -> List<Text> {
  staff.send(Server.people.list()).map(it => it.name).sorted()
}

test "an admin invites someone as a manager, demotes them, and disables them"
    with scenarios, test_tabs {
  play(() => {
    (office, since) = (signed_in("admin").open_tab("/account"), checkpoint())
    office.click("People")
    office.click("Invite someone")
    office.type("Their name", "ann")
    office.type("Their email", "ann@example.com")
    office.type("Their role", "manager")
    office.click("Invite")
    expect office.texts(css("tbody .status")) == ["Active", "Invited"]
    expect use_link(mailed_code("ann", since))

    ann = signed_in("ann")
    expect ann.send(Server.people.list()).size == 2
    office.click("Change ann@example.com")
    office.click("Make worker")
    expect ann.send(Server.people.list()) fails e and e.kind is :forbidden
    office.click("Change ann@example.com")
    office.click("Disable")
    expect office.texts(css("tbody .status")) == ["Active", "Disabled"]
    expect ann.send(Server.people.list()) fails e and e.kind is :signed_out
  })
}

// Opens that person's menu on People, and returns its items.
fn open_menu(tab: BrowserTab, name: Str) -> List<Text> {
  tab.click("Change {name}@example.com")
  tab.texts(test_tabs.role(:menuitem))
}

test "People only offers a manager what they may do, and can be searched"
    with scenarios, test_tabs {
  play(() => {
    (mo, _) = (joined("mo", :manager), joined("ann"))
    _ = send_invitation(mo, "pat")
    tab = mo.open_tab("/people")
    expect ["admin", "ann", "mo", "pat"].filter(it => tab.is_visible("Change {it}@example.com"))
      == ["ann", "pat"]

    expect open_menu(tab, "pat") == ["Disable", "Withdraw the invitation"]
    tab.click("Withdraw the invitation")
    expect tab.texts(css("tbody tr > :first-child")) == ["Admin", "ann", "mo"]
    for (item, status) in [("Disable", "Disabled"), ("Enable", "Active")] {
      expect open_menu(tab, "ann") == [item]
      tab.click(item)
      expect tab.texts(css("tbody .status")) == ["Active", status, "Active"]
    }

    tab.type("Search people", "ann")
    wait(1s)
    expect tab.texts(css("tbody tr > :first-child")) == ["ann"]
    tab.click("Invite someone")
    expect tab.texts(css("dialog option")) == ["worker"]
  })
}

test "a manager can't give a role, or change their equals or an admin" with scenarios {
  play(() => {
    (ann, _) = (joined("ann", :manager), joined("bo", :manager))
    inviting = Server.people.invite("cy", "cy@example.com", :manager)
    expect ann.send(inviting) fails e and e.kind is :forbidden
    for person in ann.send(Server.people.list()) {
      expect ann.send(Server.people.set_disabled(person.id, true)) fails e and e.kind is :forbidden
    }
  })
}

test "a manager invites, withdraws and disables workers, but can't promote one" with scenarios {
  play(() => {
    (meg, ann) = (joined("meg", :manager), joined("ann"))
    ann_id = id_of(meg, "ann")
    for role in Role.all {
      expect meg.send(Server.people.set_role(ann_id, role)) fails e and e.kind is :forbidden
    }

    meg.send(Server.people.set_disabled(ann_id, true))
    expect ann.send(Server.account.my_name()) fails e and e.kind is :signed_out

    code = send_invitation(meg, "bo")
    meg.send(Server.people.withdraw(id_of(meg, "bo")))
    expect anonymous().send(Server.reset.set_password(code, "a-password")) fails e
      and e.kind is :invalid
    expect meg.send(Server.people.list()).map(it => it.name).sorted() == ["Admin", "ann", "meg"]
  })
}

test "someone whose invitation is withdrawn can't get in as if they'd forgotten their password"
    with scenarios {
  play(() => {
    admin = signed_in("admin")
    code = send_invitation(admin, "ben")
    admin.send(Server.people.withdraw(id_of(admin, "ben")))
    expect not use_link(code)

    wait(11m)  // Nobody is sent a second link within ten minutes.
    later = checkpoint()
    anonymous().send(Server.reset.send_link("ben@example.com"))
    wait(1m)
    expect later.outgoing_calls("MAIL").is_empty()
    expect anonymous().send(Server.account.sign_in("ben@example.com", "a-password")) fails e
      and e.message == "Those details don't match an account."
  })
}

test "with a wrong setting for mail, nobody is invited, and any address is refused a link"
    with scenarios {
  play(() => {
    start(["MAIL_FROM=nobody"])
    (admin, refusal) = (signed_in("admin"), "This site can't send email yet.")
    expect send_invitation(admin, "ann") fails e and e.message == refusal
    expect listed_names(admin) == ["Admin"]
    for email in ["admin@example.com", "eve@example.com"] {
      expect anonymous().send(Server.reset.send_link(email)) fails e and e.message == refusal
    }
  })
}

test "an admin can disable another, even the first, but not themselves" with scenarios {
  play(() => {
    (ann, first) = (joined("ann", :admin), signed_in("admin"))
    ann_id = id_of(ann, "ann")
    ann.send(Server.people.set_disabled(id_of(ann, "admin"), true))
    expect first.send(Server.people.list()) fails e and e.kind is :signed_out
    expect ann.send(Server.people.set_disabled(ann_id, true)) fails e and e.kind is :forbidden
  })
}

// ## The invitations of someone who is disabled or demoted

test "disabling an admin withdraws their open invitations for good, and no others" with scenarios {
  play(() => {
    (admin, ev) = (signed_in("admin"), joined("ev", :admin))
    ev_id = id_of(admin, "ev")
    (xi_code, yu_code) = (send_invitation(ev, "xi", :admin), send_invitation(ev, "yu"))
    zed_code = send_invitation(admin, "zed")
    expect use_link(yu_code)
    kill()
    start([])

    for is_disabled in [true, false] {
      admin.send(Server.people.set_disabled(ev_id, is_disabled))
      expect not use_link(xi_code)
      expect listed_names(admin) == ["Admin", "ev", "yu", "zed"]
    }

    expect signed_in("yu").send(Server.account.my_name()) == "yu"
    expect use_link(zed_code) and use_link(send_invitation(admin, "xi"))
  })
}

test "demoting a manager withdraws what they were the last to send, and promoting them doesn't"
    with scenarios {
  play(() => {
    (admin, mo) = (signed_in("admin"), joined("mo", :manager))
    mo_id = id_of(admin, "mo")
    (pat_code, _) = (send_invitation(mo, "pat"), send_invitation(mo, "quin"))
    quin_code = send_invitation(admin, "quin")
    role = Role.all[each(0..Role.all.size)]
    admin.send(Server.people.set_role(mo_id, role))

    expect listed_names(admin).has("pat") == (role is not :worker)
    expect use_link(pat_code) == (role is not :worker)
    expect use_link(quin_code)
  })
}

test "an invitation that's still waiting to be mailed is never sent, once its sender is disabled"
    with scenarios {
  play(() => {
    (admin, mo) = (signed_in("admin"), joined("mo", :manager))
    mo_id = id_of(admin, "mo")
    set_peer("smtp", :down)
    mo.send(Server.people.invite("pat", "pat@example.com", :worker))
    admin.send(Server.people.invite("zed", "zed@example.com", :worker))
    wait(1m)
    admin.send(Server.people.set_disabled(mo_id, true))

    since = checkpoint()
    set_peer("smtp", :ok)
    wait(1h)
    expect since.outgoing_calls("MAIL zed@example.com").size == 1
    expect since.outgoing_calls("MAIL pat@example.com").is_empty()
  })
}

test "an invitation that's sent just as its sender is disabled or demoted doesn't outlast that"
    with scenarios {
  set_time_limit(2m)
  play(() => {
    (admin, ev) = (signed_in("admin"), joined("ev", :admin))
    ev_id = id_of(admin, "ev")
    (is_disabled, body_delay) = (each(false, true), each(0s, 2s))
    replies = simulate(only: [], () => tasks.map_index(2, i => match i {
      0 => ev.with_slow_body(body_delay)
        .post_call(Server.people.invite("xi", "xi@example.com", :worker))
      _ if is_disabled => admin.post_call(Server.people.set_disabled(ev_id, true))
      else => admin.post_call(Server.people.set_role(ev_id, :worker))
    }))

    expect replies[1].status() == 200 and listed_names(admin) == ["Admin", "ev"]
  })
}

test "someone who accepts just as their sender is disabled has a whole account, or none"
    with scenarios {
  set_time_limit(2m)
  play(() => {
    (admin, mo) = (signed_in("admin"), joined("mo", :manager))
    mo_id = id_of(admin, "mo")
    (code, head_start) = (send_invitation(mo, "pat"), each(0s, 1s))
    outcomes = simulate(only: [], () => tasks.map_index(2, i => {
      if i == 0 { return use_link(code) }
      _ = tasks.sleep(head_start)
      admin.post_call(Server.people.set_disabled(mo_id, true)).status() == 200
    }))

    expect outcomes[1] and listed_names(admin).has("pat") == outcomes[0]
    if outcomes[0] {
      expect signed_in("pat").send(Server.account.my_name()) == "pat"
    }
  })
}

// The first admin takes every step that doesn't name who takes it.
type Coworker = ev | mo | pat | xi

type AccountStep =
  | invite(sender: Coworker?, Coworker, Role)
  | accept(Coworker)
  | withdraw(Coworker)
  | set_role(Coworker, Role)
  | set_disabled(Coworker, Bool)
  | restart

type AccountSteps = List<AccountStep> where it.size <= 10

// `sender` is whoever last invited them, or none for the first admin. `code` is their link's, for
// as long as that should work.
data Account {
  role: Role,
  sender: Coworker?,
  code: Text?,
  is_invited: Bool = true,
  is_disabled: Bool = false,
}

// What People should list, and every code that has been mailed.
data Staffing {
  admin: TestClient,
  accounts: Map<Coworker, Account> = Map(),
  codes: List<Text> = [],
}

fn Staffing.can_sign_in(self, who: Coworker) -> Bool {
  @accounts.get(who) is some(it) and not it.is_invited and not it.is_disabled
}

fn Staffing.drop_invitations(edit self, sender: Coworker) {
  @accounts.retain((_, it) => not (it.is_invited and it.sender == sender))
}

fn Staffing.apply(edit self, step: AccountStep) {
  match step {
    :invite(sender, who, role) => {
      if sender is some(coworker) and not @can_sign_in(coworker) { return }

      // Other tests say who may invite whom.
      code = send_invitation(signed_in(sender?.name else "admin"), who.name, role) catch e {
        expect e.kind is :forbidden | :invalid
        return
      }

      @accounts[who] = Account { role, sender, code }
      @codes.push(code)
    }
    :accept(who) => {
      edit account = @accounts.get(who) else return
      expect use_link(account.code.take() else return)
      account.is_invited = false
    }
    :withdraw(who) => {
      if @accounts.get(who)?.is_invited != true { return }
      @admin.send(Server.people.withdraw(id_of(@admin, who.name)))
      _ = @accounts.swap_remove(who)
    }
    :set_role(who, role) => {
      edit account = @accounts.get(who) else return
      @admin.send(Server.people.set_role(id_of(@admin, who.name), role))
      if Int(role) < Int(replace(edit account.role, role)) { @drop_invitations(who) }
    }
    :set_disabled(who, is_disabled) => {
      edit account = @accounts.get(who) else return
      @admin.send(Server.people.set_disabled(id_of(@admin, who.name), is_disabled))
      account.is_disabled = is_disabled
      if not is_disabled { return }
      account.code = none
      @drop_invitations(who)
    }
    :restart => {
      kill()
      start([])
    }
  }
}

// An admin and a manager then each have an invitation open.
const staff_opening: List<AccountStep> = [
  :invite(none, :ev, :admin), :accept(:ev), :invite(some(:ev), :xi, :admin),
  :invite(some(:ev), :mo, :manager), :accept(:mo), :invite(some(:mo), :pat, :worker),
]

test "an invitation lets someone in just while its last sender has kept their standing" (
  steps: AccountSteps,
) with scenarios {
  set_time_limit(5m)
  play(() => {
    var model = Staffing { admin: signed_in("admin") }
    for step in staff_opening + steps {
      model.apply(step)
      listed = model.admin.send(Server.people.list())
      for who in Coworker.all {
        expect listed.first_where(it => it.name == who.name).map(it => (it.role, it.is_invited))
          == model.accounts.get(who).map(it => (it.role, it.is_invited))
      }
    }

    for code in model.codes {
      expect use_link(code) == model.accounts.any((_, it) => it.code == code)
    }
  })
}

// ## A new office

const pointer = "Invite your coworkers"

test "the first admin is pointed to inviting coworkers, until they've invited one"
    with scenarios, test_tabs {
  play(() => {
    (admin, since) = (signed_in("admin"), checkpoint())
    office = admin.open_tab("/")
    expect office.is_visible(pointer) and office.is_visible("List the rooms")
    _ = add_room(admin, "Nook", 21)
    wait(2s)
    expect office.is_visible("I sit in Nook")

    office.click(pointer)
    office.click("Invite someone")
    office.type("Their name", "Ann")
    office.type("Their email", "ann@example.com")
    office.click("Invite")
    office.click("Today")
    expect office.is_visible("Hello, Admin") and not office.is_visible(pointer)

    tab = open_tab("/reset#{mailed_code("ann", since)}", browser: "ann's")
    tab.type("Password", "a-password")
    tab.click("Set password")
    tab.click("Sign in with it")
    sign_in_by_form(tab, "ann", "a-password")
    expect tab.is_visible("I sit in Nook") and not tab.is_visible(pointer)
    expect signed_in("ann").send(Server.people.invite("Ann", "ann+2@example.com", :worker)) fails e
      and e.kind is :forbidden
  })
}

test "the pointer comes back if the only invitation is withdrawn, but not if a coworker is disabled"
    with scenarios, test_tabs {
  play(() => {
    admin = signed_in("admin")
    admin.send(Server.people.invite("Ben", "ben@example.com", :worker))
    office = admin.open_tab("/")
    expect not office.is_visible(pointer)
    admin.send(Server.people.withdraw(id_of(admin, "ben")))
    wait(2s)
    expect office.is_visible(pointer)

    _ = joined("ann")
    admin.send(Server.people.set_disabled(id_of(admin, "ann"), true))
    wait(2s)
    expect not office.is_visible(pointer)
  })
}
