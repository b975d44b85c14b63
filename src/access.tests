import test_tabs
import server/access_test { Customer }
import server/request_search
import server/scenarios { Reply, TestClient, anonymous, wait }
import server/two_worlds
import ../share/comfort { felt }
import ./helpers { add_room, id_of, joined, occupant, report, set_desks, signed_in }
import ./lines
import ./main { play }
import ./office
import ./people
import ./reports
import ./seats
import ./swaps

// This fails if a user can see or change what's another's, or use what's only for staff. It finds
// each export by itself, so only what's meant to be shared is listed.
test "each route keeps users apart" with scenarios {
  set_time_limit(5m)
  access_test.run(play, set_up_users, [
    :shared("/_calls/account/join"),
    :shared("/_calls/reset/*"),
    :shared("/_calls/office/*"),
    :shared_input("/_calls/seats/* /_calls/lines/* /_calls/swaps/* /_calls/reports/add", "room_id"),
  ])
}

test "no request breaks a rule or gets a 500" (seed: request_search.Seed) with scenarios {
  set_time_limit(5m)

  // The search tries these, but can't make them succeed. One takes a mailed code, and the other
  // always refuses.
  request_search.run(
    play,
    seed,
    set_up_users,
    except: ["POST /_calls/reset/set_password", "POST /_calls/account/join"],
    requests: 150,
  )
}

// The first test lets a `:shared` route send anything. This one plays a scene twice, changing only
// a secret, and fails if any route then sends an outsider something different.
test "only a manager can tell what a worker's email address is" with scenarios {
  set_time_limit(5m)
  two_worlds.run(play, worlds => {
    (admin, bo) = (signed_in("admin"), joined("bo"))
    _ = add_room(admin, "Loft", 21)
    _ = worlds.secretly_either(
      owner: admin,
      outsiders: [bo, anonymous()],
      () => admin.post_call(Server.people.invite("Ann", "ann@example.com", :worker)),
      () => admin.post_call(Server.people.invite("Ann", "amy@example.com", :worker)),
    )
  })
}

test "a visitor can't tell that there's a room, or that someone has been invited" with scenarios {
  set_time_limit(5m)
  two_worlds.run(play, worlds => {
    (admin, _) = (signed_in("admin"), joined("bo"))
    _ = worlds.secretly(owner: admin, outsiders: [anonymous()], () => {
      nook = add_room(admin, "Nook", 21)
      admin.send(Server.seats.move_to(nook))
      report(admin, nook, :cold, 19)
      admin.post_call(Server.people.invite("Ann", "ann@example.com", :worker))
    })
  })
}

test "in a room that has no chart, nobody can tell that someone has reported" with scenarios {
  set_time_limit(5m)
  two_worlds.run(play, worlds => {
    admin = signed_in("admin")
    loft = add_room(admin, "Loft", 21)
    bo = occupant("bo", loft, cold_at: 18, hot_at: 25)
    ann = occupant("ann", loft)
    _ = worlds.secretly(
      owner: ann,
      outsiders: [bo, admin, anonymous()],
      () => ann.post_call(Server.reports.add(loft, felt(:cold, 22))),
    )
  })
}

test "the office's chart gives away nothing about a room that has no chart" with scenarios {
  set_time_limit(5m)
  two_worlds.run(play, worlds => {
    admin = signed_in("admin")
    (den, loft) = (add_room(admin, "Den", 19), add_room(admin, "Loft", 21))
    workers = ["bo", "cy", "di"].map(name => occupant(name, den, cold_at: 18, hot_at: 25))
    ann = occupant("ann", loft)
    _ = worlds.secretly(
      owner: ann,
      outsiders: [workers[0], admin],
      () => ann.post_call(Server.reports.add(loft, felt(:cold, 22))),
    )

    expect admin.send(Server.office.whole_chart())?.people == 3
  })
}

test "an open page is sent nothing for a report that it can't show" with scenarios, test_tabs {
  play(() => {
    loft = add_room(signed_in("admin"), "Loft", 21)
    ann = occupant("ann", loft, cold_at: 18, hot_at: 25)
    tab = occupant("bo", loft, cold_at: 19, hot_at: 24).open_tab("/")
    wait(2s)
    before = tab.received_text()
    report(ann, loft, :cold, 22)
    wait(2s)
    expect tab.received_text() == before

    ann.send(Server.seats.leave(loft))
    wait(2s)
    expect tab.received_text() != before
  })
}

test "in a room that has a chart, nobody can tell of a report that leaves its totals alone"
    with scenarios {
  set_time_limit(5m)
  two_worlds.run(play, worlds => {
    admin = signed_in("admin")
    loft = add_room(admin, "Loft", 21)
    workers = ["ann", "bo", "cy"].map(name => occupant(name, loft, cold_at: 20, hot_at: 25))
    _ = worlds.secretly(
      owner: workers[0],
      outsiders: [workers[1], joined("meg", :manager), anonymous()],
      () => workers[0].post_call(Server.reports.add(loft, felt(:cold, 18))),
    )
  })
}

// With charts, Ann and Bo feel alike, since a chart would rightly show the difference. A manager
// can tell by disabling one of them, and seeing which room's count falls, as README.md warns.
test "nobody can tell which of two people sits in which room" with scenarios {
  set_time_limit(5m)
  has_charts = each(false, true)
  two_worlds.run(
    play,
    worlds => {
      (admin, ann, bo) = (signed_in("admin"), joined("ann"), joined("bo"))
      (den, loft) = (add_room(admin, "Den", 19), add_room(admin, "Loft", 21))
      cy = occupant("cy", den, cold_at: 18, hot_at: 25)
      _ = occupant("di", loft, cold_at: 19, hot_at: 24)
      if has_charts {
        _ = occupant("ed", den, cold_at: 17, hot_at: 23)
        _ = occupant("flo", loft, cold_at: 21, hot_at: 27)
      }

      report(ann, den, :cold, 20)
      report(bo, loft, if has_charts { :cold } else { :hot }, 20)
      _ = worlds.secretly_either(
        owner: ann,
        outsiders: [cy, admin, anonymous()],
        () => seat_both(ann, den, bo, loft),
        () => seat_both(ann, loft, bo, den),
      )

      expect cy.send(Server.office.rooms()).all(room => (room.chart is not none) == has_charts)
    },
    except: ["POST /_calls/people/set_disabled"],
  )
}

fn seat_both(first: TestClient, first_room: Str, second: TestClient, second_room: Str) -> Reply {
  second.send(Server.seats.move_to(second_room))
  first.post_call(Server.seats.move_to(first_room))
}

// Cy gets an offer either way. As above, a manager can tell by disabling one of them.
test "nobody can tell which of a room's occupants is waiting for another" with scenarios {
  set_time_limit(5m)
  two_worlds.run(
    play,
    worlds => {
      (admin, ann, bo, cy) = (signed_in("admin"), joined("ann"), joined("bo"), joined("cy"))
      (den, loft) = (add_room(admin, "Den", 19), add_room(admin, "Loft", 21))
      _ = seat_both(ann, loft, bo, loft)
      cy.send(Server.seats.move_to(den))
      set_desks(admin, den, 1)
      _ = worlds.secretly_either(
        owner: ann,
        outsiders: [cy, admin, anonymous()],
        () => ann.post_call(Server.lines.ask_for(den)),
        () => bo.post_call(Server.lines.ask_for(den)),
      )
    },
    except: ["POST /_calls/people/set_disabled"],
  )
}

// List what a lower role may use after `except`, so that a route that's added later is refused too.
const only_for_admins = """
  /_calls/people/* except /_calls/people/list /_calls/people/invite /_calls/people/withdraw
  /_calls/people/set_disabled
  """

const only_for_users = """
  /_calls/* except /_calls/account/join /_calls/account/sign_in /_calls/reset/* /_calls/session
  /_calls/sign_out
  """

// This is called for each of two users, on one server. If the test can't make an export work, it
// prints a line to add here, and a release waits for that.
fn set_up_users(name: Str) -> Customer {
  (user, signed_out, admin) = (joined(name), joined("old-{name}"), signed_in("admin"))

  // Each user is only suited by their own spare room, so being offered the other's would be a leak.
  degrees = if name == access_test.names[0] { 17 } else { 25 }
  booth_id = add_room(admin, "Booth of {name}", degrees)
  set_desks(admin, booth_id, 1)
  signed_out.send(Server.seats.move_to(booth_id))
  expect signed_out.post("/_calls/sign_out", "").status() == 204
  (clerk, leaver) = (joined("clerk-{name}", :manager), joined("left-{name}", :manager))
  leaver_id = id_of(admin, "left-{name}")
  admin.send(Server.people.invite("Guest of {name}", "guest-{name}@example.com", :worker))
  admin.send(Server.people.set_role(id_of(admin, "guest-{name}"), :manager))

  room_id = add_room(admin, "Room of {name}", degrees)
  spare_id = add_room(leaver, "Spare room of {name}", degrees + 1)
  for author in [copy user, copy leaver] {
    author.send(Server.seats.move_to(room_id))
    report(author, room_id, :cold, degrees)
    report(author, room_id, :hot, degrees + 2)
  }

  // The user gives up a place in each way, and swaps with the clerk and back. Both then wait,
  // so the user has an offer.
  set_desks(admin, room_id, 2)
  _ = user.send(Server.lines.ask_for(booth_id))
  user.send(Server.seats.move_to(spare_id, giving_up: booth_id))
  clerk.send(Server.seats.move_to(room_id))
  _ = user.send(Server.lines.ask_for(booth_id))
  _ = user.send(Server.lines.ask_for(room_id, giving_up: booth_id))
  clerk.send(Server.swaps.accept(room_id, spare_id))
  _ = (user.send(Server.lines.ask_for(booth_id)), clerk.send(Server.lines.ask_for(room_id)))
  user.send(Server.swaps.accept(room_id, spare_id, giving_up: booth_id))
  _ = user.send(Server.lines.ask_for(room_id))
  clerk.send(Server.swaps.accept(room_id, spare_id))
  _ = (user.send(Server.lines.ask_for(booth_id)), clerk.send(Server.lines.ask_for(room_id)))

  Customer {
    people: [user],
    staff: [copy admin, copy clerk, copy leaver],  // They may see every user's data.
    staff_only: ["/_calls/people/*", "/_calls/rooms/*"],
    refused: [
      (signed_out, only_for_users),
      (anonymous(), only_for_users),
      (clerk, only_for_admins),
    ],
    leavers: [(leaver, admin.new_call(Server.people.set_disabled(leaver_id, true)))],
  }
}
