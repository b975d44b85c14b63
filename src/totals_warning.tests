// The warning about what totals can give away.
import calls { Seen }
import test_tabs { BrowserTab, css }
import server/scenarios { TestClient, wait }
import ../share/comfort { Feeling, Observation, felt }
import ../share/temperature { Temperature }
import ./helpers { newest_report }
import ./reports
import ./sample_offices { with_worker }
import ./seats

with scenarios

const warning = "Someone who compares a room's totals before and after you report or move "
  + "can work out exactly which temperatures bother you. That's easiest in a small room, "
  + "and a manager can bring it about by disabling or adding accounts."

const link_to_warning = "What totals can give away"

fn is_warned_ahead_of_buttons(tab: BrowserTab) -> Bool {
  shown = tab.texts(css("p, button"))
  shown.find(warning) is some(at) and Feeling.all.all(it => shown[at..].has("I'm {it.name}"))
}

test "a worker is told what totals can give away, before their first report" with test_tabs {
  with_worker((ann, _) => {
    tab = ann.open_tab("/")
    expect is_warned_ahead_of_buttons(tab)
    tab.click("My reports")
    expect tab.is_visible("You haven't made any reports.") and tab.is_visible(warning)

    tab.click("Today")
    tab.click("I'm cold")
    expect newest_report(ann).observation == felt(:cold, 21)
    expect not tab.is_visible(warning)
    expect tab.texts(css(".report-form .note"))
      == ["Only you can see your reports. Others see totals. {link_to_warning}"]
    tab.click(link_to_warning)
    expect tab.is_visible(warning) and not tab.has_text(css("main"), "guess")

    tab.click("Start over")
    tab.click("Delete them all")
    tab.click("Today")
    expect is_warned_ahead_of_buttons(tab)
  })
}

test "the warning fits a phone, right above the buttons, and its link opens with it in sight"
    with test_tabs {
  with_worker((ann, _) => {
    tab = ann.open_tab("/")
    tab.resize(320, 568)
    (words, button) = (tab.bounding_box(css("p", text: warning)), tab.bounding_box("I'm cold"))
    expect 0.0 <= button.y - (words.y + words.height) <= 32.0
    expect not tab.overflows_horizontally(css("html"))

    tab.click("I'm cold")
    wait(1m)  // for the toast to go
    tab.click(link_to_warning)
    linked = tab.bounding_box(css("p", text: warning))
    expect linked.y >= 0.0
      and linked.y + linked.height <= tab.bounding_box(css(".shell > header nav")).y
  })
}

// The steps that don't use the tab stand for the worker's other devices.
type WarningStep =
  | press(Feeling)
  | report_elsewhere(Feeling, Temperature)
  | delete_newest
  | start_over
  | take_seat
  | visit(Screen)

type Screen = today | rooms | room | reports | account
type WarningSteps = List<WarningStep> where it.size <= 8

fn WarningStep.apply(self, tab: BrowserTab, ann: TestClient, room_id: Str) {
  seen = ann.send(Server.reports.mine()).first().map(it => Seen.of(it.report))
  match self {
    :press(feeling) => {
      tab.click("Today")
      tab.click("I'm {feeling.name}")
    }
    :report_elsewhere(feeling, reading) =>
      _ = ann.send(Server.reports.add(room_id, Observation { feeling, reading }))
    :delete_newest => ann.send(Server.reports.delete(seen else return))
    :start_over => ann.send(Server.reports.delete_all(seen else return))
    :take_seat => ann.send(Server.seats.move_to(room_id))
    :visit(:today) => tab.visit("/")
    :visit(:room) => tab.visit("/rooms/{room_id}")
    :visit(screen) => tab.visit("/{screen.name}")
  }
}

test "any screen that offers a first report warns ahead of it, and My reports always warns" (
  steps: WarningSteps,
) with test_tabs {
  set_time_limit(5m)
  with_worker((ann, loft) => {
    tab = ann.open_tab("/")
    for step in steps {
      step.apply(tab, ann, loft)
      wait(2s)
      if tab.is_visible("I'm cold") {
        has_reports = not ann.send(Server.reports.mine()).is_empty()
        expect is_warned_ahead_of_buttons(tab) != has_reports
        expect tab.is_visible(link_to_warning) == has_reports
      }

      if tab.address() == "/reports" { expect tab.is_visible(warning) }
    }
  })
}
