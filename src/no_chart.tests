// What the screens say where there's no chart.
import test_tabs { css }
import server/scenarios { wait }
import ./helpers { add_room, occupant, report, set_desks, signed_in }
import ./main { play }
import ./office
import ./seats

with scenarios

const nothing_known: List<Text> = ["Not known", "Not known", "Not known"]

test "Rooms has no figures until there's a chart, and says which room is too small for one"
    with test_tabs {
  play(() => {
    admin = signed_in("admin")
    (booth, loft) = (add_room(admin, "Booth", 20), add_room(admin, "Loft", 20))
    set_desks(admin, booth, 2)
    tab = admin.open_tab("/rooms")
    for name in ["ann", "bo"] {
      expect tab.texts(css(".stats dd")) == ["0 of 2"] + nothing_known
      expect tab.texts(css(".badge")) == ["Too small for a chart", "Needs more reports"]
      _ = occupant(name, booth, cold_at: 20, hot_at: 25)
      wait(2s)
    }

    for name in ["cy", "di", "ed"] { _ = occupant(name, loft, fine_at: 20) }
    wait(2s)
    expect tab.texts(css(".stats dd")) == ["1 of 2", "0", "0", "0"]
    expect tab.texts(css(".badge")) == ["Too small for a chart", "Bothers nobody"]
    set_desks(admin, booth, 3)
    wait(2s)
    expect tab.texts(css(".badge")) == ["Needs more reports", "Bothers nobody"]
  })
}

// Whether reports could make a chart is found out here, by filling the room with people who report.
test "every screen asks for more reports just where those would make a chart" with test_tabs {
  set_time_limit(2m)
  play(() => {
    (admin, desks) = (signed_in("admin"), each(some(1), some(2), some(3), some(4), none))
    loft = add_room(admin, "Loft", 20)
    set_desks(admin, loft, desks)
    admin.send(Server.seats.move_to(loft))
    tab = admin.open_tab("/")

    var verdicts = List<Text>()
    for name in ["admin", "ann", "bo", "cy"] {
      if admin.send(Server.office.room(loft)).chart is not none { break }
      for address in ["/", "/rooms/{loft}", "/rooms"] {
        tab.visit(address)
        verdicts.push(tab.texts(css(".badge:not(.fit), .no-chart")).join(": "))
      }

      expect tab.texts(css(".stats dd")) == ["0 of 1"] + nothing_known
      if name != "admin" and admin.send(Server.office.room(loft)).is_full { break }
      if name == "admin" {
        report(admin, loft, :cold, 20)
      } else {
        _ = occupant(name, loft, cold_at: 20, hot_at: 25)
      }
    }

    verdict = if admin.send(Server.office.room(loft)).chart is none {
      "Too small for a chart: To keep reports private, a chart takes 3 people who sit in the room, and this one has only {(desks else 0).with_noun("desk", "desks")}."
    } else {
      "Needs more reports: To keep reports private, the chart appears once 3 people who sit here have reported."
    }

    expect verdicts.filter(it => it != verdict) == []
  })
}
