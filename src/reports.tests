import tasks
import server/scenarios { TestClient, anonymous, kill, start, wait }
import ../share/comfort { Feeling, felt }
import ../share/temperature { celsius }
import ./account { joined, signed_in }
import ./main { play }
import ./rooms { add_room, details_of }

with scenarios

pub fn report(author: TestClient, room_id: Str, feeling: Feeling, degrees: Int) {
  _ = author.send(Server.reports.add(room_id, felt(feeling, degrees)))
}

// Plays a scene with a worker and a room's id.
fn with_worker(scene: fn(TestClient, Text)) {
  play(() => scene(joined("ann"), add_room(signed_in("admin"), "Loft", 21)))
}

fn newest(author: TestClient) -> Report { copy author.send(Server.reports.mine())[0].report }

test "a report overrides those that it contradicts, until it's deleted" {
  with_worker((ann, loft) => {
    for degrees in [18, 21, 22] { report(ann, loft, :cold, degrees) }
    receipt = ann.send(Server.reports.add(loft, felt(:hot, 20)))
    expect receipt.overrides == 2
    expect ann.send(Server.reports.mine()).map(it => it.is_overridden) == [false, true, true, false]
    expect ann.send(Server.reports.my_comfort())
      == Comfort { cold_up_to: celsius(18), hot_from: celsius(20) }

    ann.send(Server.reports.delete(Seen.of(receipt.report)))
    expect ann.send(Server.reports.my_comfort()) == Comfort { cold_up_to: celsius(22) }
  })
}

test "nobody else can see or delete a report, not even an admin" {
  with_worker((ann, loft) => {
    report(ann, loft, :cold, 19)
    (other, seen) = (each(joined("bo"), signed_in("admin")), Seen.of(newest(ann)))
    expect other.send(Server.reports.mine()).is_empty()
    expect other.send(Server.reports.my_comfort()) == Comfort {}
    other.send(Server.reports.delete(seen))
    other.send(Server.reports.delete_all(seen))
    expect ann.send(Server.reports.mine()).size == 1
    expect anonymous().send(Server.reports.mine()) fails e and e.kind is :signed_out
  })
}

test "an old screen can't delete a report that it never showed" {
  with_worker((ann, loft) => {
    report(ann, loft, :cold, 19)
    seen = Seen.of(newest(ann))
    ann.send(Server.reports.delete(seen))
    report(ann, loft, :hot, 26)
    expect ann.send(Server.reports.delete(seen)) fails e
      and e.message == "That report has already been deleted."
    expect ann.send(Server.reports.delete_all(seen)) fails e and e.code == "changed_elsewhere"
    expect newest(ann).observation == felt(:hot, 26)
  })
}

test "reports outlast their room, but no more can be made there" {
  with_worker((ann, loft) => {
    report(ann, loft, :cold, 19)
    signed_in("admin").send(Server.rooms.remove(loft, Seen.of(details_of("Loft", 21))))
    expect report(ann, loft, :hot, 19) fails e and e.message == "That room is no longer listed."
    expect newest(ann).room_name == "Loft"
    expect ann.send(Server.reports.my_comfort()) == Comfort { cold_up_to: celsius(19) }
  })
}

test "a report is made once, even if it's sent again after the server is killed" {
  with_worker((ann, loft) => {
    same_call = ann.with_header("idempotency-key", "k1")
    report(same_call, loft, :cold, 19)
    kill()
    start([])
    report(same_call, loft, :cold, 19)
    expect ann.send(Server.reports.mine()).size == 1
    expect ann.send(Server.reports.my_comfort()) == Comfort { cold_up_to: celsius(19) }
  })
}

test "of contradictory reports that are sent at once, only the last to arrive counts" {
  with_worker((ann, loft) => {
    _ = tasks.map_index(3, i => ann.post_call(Server.reports.add(loft, felt(Feeling.all[i], 21))))
    expect ann.send(Server.reports.mine()).map(it => it.is_overridden) == [false, true, true]
    expect ann.send(Server.reports.my_comfort()).feeling_at(celsius(21))
      == newest(ann).observation.feeling
  })
}

test "the fifty-first report in a day has to wait" {
  with_worker((ann, loft) => {
    for _ in 0..50 { report(ann, loft, :fine, 21) }
    wait(23h)
    expect report(ann, loft, :fine, 21) fails e and e.message.contains("Try again tomorrow.")
    wait(1h)
    report(ann, loft, :fine, 21)
  })
}
