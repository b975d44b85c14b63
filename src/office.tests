// Who a room's chart counts.
import calls { Seen }
import tasks
import test_tabs { open_tab }
import server/scenarios { TestClient, anonymous, kill, start }
import ../share/comfort { felt }
import ./helpers { add_room, joined, occupant, report, sign_in_by_form, signed_in }
import ./main { play }
import ./reports
import ./seats

with scenarios

// Returns how many people the room's chart counts, and how many are cold at its current setting.
fn counted_and_cold(viewer: TestClient, room_id: Str) -> (Int, Int)? {
  shown = try viewer.send(Server.office.room(room_id)).chart
  (shown.people, shown.current.cold)
}

test "a new office has no rooms, and only shows that to someone who is signed in" with test_tabs {
  play(() => {
    expect anonymous().send(Server.office.rooms()) fails e and e.kind is :signed_out
    (_, tab) = (joined("ann"), open_tab("/"))
    sign_in_by_form(tab, "ann", "a-password")
    expect tab.is_visible("No rooms have been listed yet.")
    open_tab("/").click("Sign out")
    expect tab.is_visible("Sign in") and not tab.is_visible("No rooms have been listed yet.")
  })
}

test "a chart takes three occupants who have reported" {
  play(() => {
    admin = signed_in("admin")
    loft = add_room(admin, "Loft", 20)
    for name in ["ann", "bo"] { _ = occupant(name, loft, cold_at: 20, hot_at: 26) }
    cy = occupant("cy", loft)
    report(admin, loft, :cold, 20)  // The admin is only visiting.
    expect counted_and_cold(admin, loft) is none

    receipt = cy.send(Server.reports.add(loft, felt(:fine, 20)))
    expect counted_and_cold(admin, loft) == (3, 2)
    cy.send(Server.reports.delete(Seen.of(receipt.report)))
    expect counted_and_cold(admin, loft) is none
  })
}

test "someone who keeps complaining counts once, even after a restart" {
  play(() => {
    loft = add_room(signed_in("admin"), "Loft", 20)
    workers = ["ann", "bo", "cy"].map(name => occupant(name, loft, cold_at: 17, hot_at: 26))
    for degrees in [20, 20, 21, 22] { report(workers[0], loft, :cold, degrees) }
    kill()
    start([])
    expect counted_and_cold(workers[1], loft) == (3, 1)
  })
}

test "someone who moves counts in their new room, and not in the one where they reported" {
  play(() => {
    admin = signed_in("admin")
    (den, loft) = (add_room(admin, "Den", 20), add_room(admin, "Loft", 20))
    for name in ["bo", "cy", "di"] { _ = occupant(name, loft, cold_at: 17, hot_at: 26) }
    for name in ["ed", "flo"] { _ = occupant(name, den, cold_at: 17, hot_at: 26) }
    ann = occupant("ann", loft, cold_at: 21, hot_at: 26)
    expect counted_and_cold(ann, loft) == (4, 1)
    ann.send(Server.seats.move_to(den))
    expect counted_and_cold(ann, loft) == (3, 0) and counted_and_cold(ann, den) == (3, 1)
  })
}

test "people who report at the same moment are all counted" {
  play(() => {
    loft = add_room(signed_in("admin"), "Loft", 20)
    workers = ["ann", "bo", "cy", "di"].map(name => occupant(name, loft, cold_at: 17, hot_at: 26))
    _ = tasks.map_index(4, i => workers[i].post_call(Server.reports.add(loft, felt(:cold, 20))))
    expect counted_and_cold(workers[0], loft) == (4, 4)
  })
}
