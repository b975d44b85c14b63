import calls { Seen }
import tasks
import test_tabs { css }
import server/scenarios { TestClient, becomes_true }
import ./helpers { add_room, details_of, id_of, joined, occupant, set_desks, signed_in }
import ./main { play }
import ./people
import ./rooms
import ./office

with scenarios

fn headcounts(viewer: TestClient) -> List<Int> {
  viewer.send(Server.office.rooms()).map(room => room.occupants)
}

test "a worker sits in one room at a time" with test_tabs {
  play(() => {
    admin = signed_in("admin")
    (den, loft) = (add_room(admin, "Den", 19), add_room(admin, "Loft", 21))
    tab = joined("ann").open_tab("/rooms/{den}")
    tab.click("Make this my room")
    expect tab.is_visible("Set to 19°C · Just you")
    _ = occupant("bo", den)
    expect becomes_true(10s, () => tab.is_visible("Set to 19°C · You and 1 other"))

    tab.visit("/rooms/{loft}")
    tab.click("Make this my room")
    expect headcounts(admin) == [1, 1]
    tab.click("I no longer sit here")
    tab.click("Rooms")
    expect tab.texts(css(".room-facts"))
      == ["Set to 19°C · 1 person", "Set to 21°C · Nobody sits here"]
  })
}

test "a full room refuses a newcomer, and its last desk goes to just one of two" {
  play(() => {
    admin = signed_in("admin")
    (attic, den) = (add_room(admin, "Attic", 21), add_room(admin, "Den", 19))
    workers = ["ann", "bo", "cy"].map(name => occupant(name, attic))
      + ["di", "ed"].map(name => occupant(name, den))
    set_desks(admin, attic, 3)
    expect workers[3].send(Server.seats.move_to(attic)) fails e and e.message == "Attic is full."
    workers[0].send(Server.seats.move_to(attic))
    expect headcounts(admin) == [3, 2]

    set_desks(admin, attic, 4)
    replies = tasks.map_index(2, i => workers[3 + i].post_call(Server.seats.move_to(attic)))
    expect replies.count(it => it.status() == 200) == 1
    expect replies.count(it => it.contains("Attic is full.")) == 1
    expect headcounts(admin) == [4, 1]
  })
}

test "leaving from an old screen doesn't undo a later move" {
  play(() => {
    (admin, ann) = (signed_in("admin"), joined("ann"))
    (den, loft) = (add_room(admin, "Den", 19), add_room(admin, "Loft", 21))
    ann.send(Server.seats.move_to(den))
    ann.send(Server.seats.move_to(loft))
    ann.send(Server.seats.leave(den))
    expect headcounts(ann) == [0, 1]
  })
}

test "someone whose account is disabled no longer sits anywhere" {
  play(() => {
    (admin, ann) = (signed_in("admin"), joined("ann"))
    ann_id = id_of(admin, "ann")
    ann.send(Server.seats.move_to(add_room(admin, "Den", 19)))
    admin.send(Server.people.set_disabled(ann_id, true))
    expect headcounts(admin) == [0]
  })
}

test "enabling someone again, from an old screen, leaves them in their room" {
  play(() => {
    (admin, ann) = (signed_in("admin"), joined("ann"))
    ann_id = id_of(admin, "ann")
    ann.send(Server.seats.move_to(add_room(admin, "Den", 19)))
    admin.send(Server.people.set_disabled(ann_id, false))
    expect headcounts(admin) == [1]
  })
}

test "a room can be removed while one person sits in it and another is moving in" {
  play(() => {
    simulate(only: [], () => {
      (admin, ann) = (signed_in("admin"), joined("ann"))
      den = add_room(admin, "Den", 19)
      admin.send(Server.seats.move_to(den))
      replies = tasks.map_index(2, i => match i {
        0 => ann.post_call(Server.seats.move_to(den))
        else => admin.post_call(Server.rooms.remove(den, Seen.of(details_of("Den", 19))))
      })

      expect replies[0].status() is 200 | 404 and replies[1].status() == 200
      expect ann.send(Server.seats.move_to(den)) fails e
        and e.message == "That room is no longer listed."
    })
  })
}

test "someone who moves just as they're disabled isn't left counting in a room" {
  set_time_limit(2m)
  play(() => {
    (admin, ann) = (signed_in("admin"), joined("ann"))
    ann_id = id_of(admin, "ann")
    den = add_room(admin, "Den", 19)
    replies = simulate(only: [], () => tasks.map_index(2, i => match i {
      0 => admin.post_call(Server.people.set_disabled(ann_id, true))
      else => ann.post_call(Server.seats.move_to(den))
    }))

    expect replies[0].status() == 200 and replies[1].status() is 200 | 401
    expect headcounts(admin) == [0]
  })
}

test "a move that was still arriving when its sender was disabled is refused" {
  play(() => {
    (admin, ann) = (signed_in("admin"), joined("ann"))
    ann_id = id_of(admin, "ann")
    den = add_room(admin, "Den", 19)
    replies = tasks.map_index(2, i => {
      if i == 0 {
        return ann.with_slow_body(2s).post_call(Server.seats.move_to(den))
      }

      _ = tasks.sleep(1s)
      admin.post_call(Server.people.set_disabled(ann_id, true))
    })

    expect replies.map(it => it.status()) == [401, 200]
    expect headcounts(admin) == [0]
  })
}
