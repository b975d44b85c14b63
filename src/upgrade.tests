// Runs this release on the data of earlier ones.
import server/account as passwords
import server/backend
import server/email_codes
import server/http { Anyone, NoLimit, Request, Response, Staff }
import server/members
import server/password_reset
import server/rules
import server/saved_state
import server/scenarios { anonymous, checkpoint, wait }
import server/store
import server/verbs { Verbs }
import ../share/comfort { felt }
import ./account { post_join }
import ./helpers { add_room, id_of, joined, mailed_code, report, set_desks, signed_in, use_link }
import ./main { admin_settings, play_on_earlier, play_on_saved, start_this_release, usual_settings }
import ./office
import ./people
import ./reports
import ./reset
import ./routes
import ./seats
import ./state { database }

// An earlier release's server is played by today's routes, and those that it has since lost.
fn serve_with(add_lost_routes: fn(edit backend.Router)) {
  people.add_first_admin()
  http.serve(
    "127.0.0.1",
    scenarios.port,
    routes.config(),
    routes.identify,
    backend.error_response,
    store: database.upkeep(),
    router => {
      routes.add(edit router)
      add_lost_routes(edit router)
    },
  )
}

// ## The release that let anyone join

fn ask_for_code(_: Anyone<NoLimit>, request: Request) -> Response {
  email_codes.request(request, passwords.text_in(request, "email"), database)
  http.empty(204)
}

fn join_with_code(_: Anyone<NoLimit>, request: Request) -> Response {
  (name, code) = (passwords.text_in(request, "name"), passwords.text_in(request, "code"))
  members.sign_up(request, members.login_in(request, "email"), database, (draft, member) => {
    email_codes.confirm(edit draft.tx, member.owner(), code, database)
    draft.state.names.insert(member.id, name)
    http.empty(204)
  })
}

fn release_open_to_anyone() {
  with saved_state.Store = database.open(state.store_options) {
    serve_with(router => {
      router.write("POST /code", ask_for_code)
      router.with(members.slow, group => group.write("POST /join", join_with_code))
      router.background(() => email_codes.send_codes(database, (_, code) => Console.print(code)))
    })
  }
}

fn code_for(name: Str) -> Text {
  since = checkpoint()
  expect anonymous().post("/code", "email={name}@example.com", :form).status() == 204
  wait(5s)
  Text(since.output().trim())
}

test "someone who joined earlier keeps what they had, but an unused code is refused"
    with scenarios {
  play_on_earlier(release_open_to_anyone, admin_settings, () => {
    joining = "name=Cal&email=cal@example.com&password=a-password&code={code_for("cal")}"
    expect anonymous().post("/join", joining, :form).status() == 204
    nook = add_room(signed_in("admin"), "Nook", 21)
    signed_in("cal").send(Server.seats.move_to(nook))
    report(signed_in("cal"), nook, :cold, 19)
    unused = code_for("dee")

    start_this_release()
    cal = signed_in("cal")
    expect cal.send(Server.office.room(nook)).is_mine
    expect cal.send(Server.reports.mine()).map(it => it.report.observation) == [felt(:cold, 19)]

    expect post_join("dee", unused).contains("You need an invitation to join.")
    expect anonymous().send(Server.reset.set_password(unused, "a-password")) fails e
      and e.kind is :invalid
    expect signed_in("admin").send(Server.people.list()).map(it => it.name) == ["Admin", "Cal"]
  })
}

// ## The release that didn't record who sent an invitation

fn invite_unrecorded(caller: Staff<Text>, request: Request) -> Response {
  email = passwords.text_in(request, "email")
  database.write(request, caller, (edit db, edit tx) => {
    member = password_reset.invite(edit tx, email, members.as_staff(caller), database)
    db.names.insert(member.id, email)
    http.empty(204)
  })
}

fn release_without_senders() {
  with saved_state.Store = database.open(state.store_options) {
    serve_with(router => router.write("POST /invite", invite_unrecorded))
  }
}

test "an invitation whose sender wasn't recorded stays open when they're disabled" with scenarios {
  play_on_earlier(release_without_senders, usual_settings(), () => {
    (mo, since) = (joined("mo", :manager), checkpoint())
    expect mo.post("/invite", "email=pat@example.com", :form).status() == 204
    code = mailed_code("pat", since)

    start_this_release()
    admin = signed_in("admin")
    admin.send(Server.people.set_disabled(id_of(admin, "mo"), true))
    expect use_link(code)
  })
}

// ## The release that had no desks

data EarlierRoom { name: Text, setting: Int }

type EarlierState {
  rooms: store.Table<Text, EarlierRoom> = store.Table(),
  seats: store.Table<Text, Text> = store.Table(),
}

EarlierState is store.Tables

EarlierState is saved_state.Stored {
  fn rules(_before: EarlierState, _after: EarlierState, edit _tx: saved_state.Tx) {}
}

const earlier_database = saved_state.Database<EarlierState>.new()

fn save_office_without_desks() {
  with saved_state.Store = earlier_database.open(saved_state.Options {}) {
    earlier_database.change(rules.no_caller(), (db, _) => {
      db.rooms.insert("attic", EarlierRoom { name: "Attic", setting: 680 })
      db.rooms.insert("den", EarlierRoom { name: "Den", setting: 680 })
      for user_id in ["ann", "bo", "cy"] { db.seats.insert(user_id, "attic") }
      db.seats.insert("di", "den")
    })
  }
}

test "rooms that were saved without desks keep their occupants, and have no limit" with scenarios {
  play_on_saved(save_office_without_desks, admin_settings, () => {
    admin = signed_in("admin")
    expect admin.send(Server.office.rooms()).map(it => (it.occupants, it.details.desks, it.is_full))
      == [(3, none, false), (1, none, false)]
    set_desks(admin, "attic", 3)
    expect admin.send(Server.office.room("attic")).is_full
  })
}
