// Making, listing and deleting reports, and what they add up to.
import tasks
import test_tabs { BrowserTab, css }
import server/scenarios { anonymous, kill, start, wait }
import ../share/comfort { Feeling, felt }
import ../share/temperature { celsius }
import ./helpers { add_room, details_of, joined, newest_report, report, report_by_form, signed_in }
import ./rooms
import ./sample_offices { with_worker }

with scenarios

test "a report overrides those that it contradicts, until it's deleted" {
  with_worker((ann, loft) => {
    for degrees in [18, 21, 22] { report(ann, loft, :cold, degrees) }
    receipt = ann.send(Server.reports.add(loft, felt(:hot, 20)))
    expect receipt.overrides == 2
    expect ann.send(Server.reports.mine()).map(it => it.is_overridden) == [false, true, true, false]
    expect ann.send(Server.reports.my_comfort())
      == Comfort { cold_up_to: celsius(18), hot_from: celsius(20) }

    ann.send(Server.reports.delete(Seen.of(receipt.report)))
    expect ann.send(Server.reports.my_comfort()) == Comfort { cold_up_to: celsius(22) }
  })
}

test "nobody else can see or delete a report, not even an admin" {
  with_worker((ann, loft) => {
    report(ann, loft, :cold, 19)
    (other, seen) = (each(joined("bo"), signed_in("admin")), Seen.of(newest_report(ann)))
    expect other.send(Server.reports.mine()).is_empty()
    expect other.send(Server.reports.my_comfort()) == Comfort {}
    other.send(Server.reports.delete(seen))
    other.send(Server.reports.delete_all(seen))
    expect ann.send(Server.reports.mine()).size == 1
    expect anonymous().send(Server.reports.mine()) fails e and e.kind is :signed_out
  })
}

test "an old screen can't delete a report that it never showed" {
  with_worker((ann, loft) => {
    report(ann, loft, :cold, 19)
    seen = Seen.of(newest_report(ann))
    ann.send(Server.reports.delete(seen))
    report(ann, loft, :hot, 26)
    expect ann.send(Server.reports.delete(seen)) fails e
      and e.message == "That report has already been deleted."
    expect ann.send(Server.reports.delete_all(seen)) fails e and e.code == "changed_elsewhere"
    expect newest_report(ann).observation == felt(:hot, 26)
  })
}

test "reports outlast their room, but no more can be made there" {
  with_worker((ann, loft) => {
    report(ann, loft, :cold, 19)
    signed_in("admin").send(Server.rooms.remove(loft, Seen.of(details_of("Loft", 21))))
    expect report(ann, loft, :hot, 19) fails e and e.message == "That room is no longer listed."
    expect newest_report(ann).room_name == "Loft"
    expect ann.send(Server.reports.my_comfort()) == Comfort { cold_up_to: celsius(19) }
  })
}

test "a report is made once, even if it's sent again after the server is killed" {
  with_worker((ann, loft) => {
    same_call = ann.with_header("idempotency-key", "k1")
    report(same_call, loft, :cold, 19)
    kill()
    start([])
    report(same_call, loft, :cold, 19)
    expect ann.send(Server.reports.mine()).size == 1
    expect ann.send(Server.reports.my_comfort()) == Comfort { cold_up_to: celsius(19) }
  })
}

test "of contradictory reports that are sent at once, only the last to arrive counts" {
  with_worker((ann, loft) => {
    _ = tasks.map_index(3, i => ann.post_call(Server.reports.add(loft, felt(Feeling.all[i], 21))))
    expect ann.send(Server.reports.mine()).map(it => it.is_overridden) == [false, true, true]
    expect ann.send(Server.reports.my_comfort()).feeling_at(celsius(21))
      == newest_report(ann).observation.feeling
  })
}

test "the fifty-first report in a day has to wait" {
  with_worker((ann, loft) => {
    for _ in 0..50 { report(ann, loft, :fine, 21) }
    wait(23h)
    expect report(ann, loft, :fine, 21) fails e and e.message.contains("Try again tomorrow.")
    wait(1h)
    report(ann, loft, :fine, 21)
  })
}

// ## Through the page

fn limits(tab: BrowserTab) -> List<Text> { tab.texts(css(".limits dd")) }

test "a worker reports, sees what bothers them, and undoes a slip" with test_tabs {
  with_worker((ann, _) => {
    tab = ann.open_tab("/")
    expect limits(tab) == ["Not known", "Not known", "Not known"]
    report_by_form(tab, :cold, 18)
    report_by_form(tab, :hot, 26)
    report_by_form(tab, :fine, 21)
    tab.click("One degree higher")
    tab.click("I'm fine")
    expect limits(tab) == ["18°C and below", "21 to 22°C", "26°C and above"]
    expect Feeling.all.map(it => tab.count(css(".strip .{it.name}"))) == [4, 2, 5]

    wait(1m)
    report_by_form(tab, :hot, 20)
    expect tab.is_visible("Saved: hot at 20°C. That overrides 2 earlier reports.")
    expect limits(tab) == ["18°C and below", "Not known", "20°C and above"]
    tab.click("Undo")
    expect limits(tab) == ["18°C and below", "21 to 22°C", "26°C and above"]
  })
}

test "the form follows a change of scale, and earlier reports keep their meaning" with test_tabs {
  with_worker((ann, _) => {
    tab = ann.open_tab("/")
    report_by_form(tab, :cold, 19)
    signed_in("admin").send(Server.rooms.set_scale(:fahrenheit))
    wait(10s)
    expect tab.value("The wall thermometer reads") == "66"
    report_by_form(tab, :hot, 76)
    expect limits(tab) == ["66.2°F and below", "Not known", "76°F and above"]
  })
}

fn column(tab: BrowserTab, position: Int) -> List<Text> {
  tab.texts(css("tbody tr > :nth-child({position})"))
}

test "a worker reviews their reports, deletes one, and starts over" with test_tabs {
  with_worker((ann, loft) => {
    report(ann, loft, :hot, 27)
    report(ann, loft, :cold, 22)
    wait(3h)
    report(ann, add_room(signed_in("admin"), "Den", 20), :fine, 20)
    tab = ann.open_tab("/reports")
    expect column(tab, 1) == ["Fine", "Cold", "Hot"]
    expect column(tab, 2) == ["20°C", "22°C", "27°C"]
    expect column(tab, 3) == ["Den", "Loft", "Loft"]
    expect column(tab, 4)[1] == "3 hours ago Mar 1, 2027, 9:00 AM"
    expect column(tab, 5) == ["Counts", "Overridden", "Counts"]

    tab.click("Delete fine at 20°C")
    tab.click("Delete the report")
    expect column(tab, 5) == ["Counts", "Counts"]
    expect limits(tab) == ["22°C and below", "Not known", "27°C and above"]

    tab.click("Start over")
    tab.click("Delete them all")
    expect tab.is_visible("You haven't made any reports.")
    expect limits(tab) == ["Not known", "Not known", "Not known"]
  })
}
