// Undo, and leaving the page while it's on offer.
import test_tabs { BrowserTab, css }
import server/scenarios { becomes_true, wait }
import ../share/comfort { Observation, felt }
import ./helpers { report_by_form, sign_in_by_form, signed_in }
import ./reports
import ./sample_offices { with_worker }

with scenarios

fn saved_reports(author: Str) -> List<Observation> {
  signed_in(author).send(Server.reports.mine()).reversed().map(it => it.report.observation)
}

// Returns how long that took.
fn sign_out(tab: BrowserTab) -> Duration {
  began = Clock.now()
  tab.click("Sign out")
  expect becomes_true(1m, () => tab.is_visible("Sign in"))
  Clock.now() - began
}

test "a saved report doesn't hold up reloading or signing out, and can still be undone"
    with test_tabs {
  with_worker((ann, _) => {
    tab = ann.open_tab("/")
    usual_time = sign_out(tab)
    sign_in_by_form(tab, "ann", "a-password")
    report_by_form(tab, :fine, 20)
    expect tab.is_visible("Saved: fine at 20°C.")
    tab.reload()
    expect tab.browser_messages() == []

    report_by_form(tab, :cold, 18)
    expect tab.is_visible("Undo")
    expect sign_out(tab) <= usual_time + 10ms  // It varies by a few, with or without a report.
    sign_in_by_form(tab, "ann", "a-password")
    expect saved_reports("ann") == [felt(:fine, 20), felt(:cold, 18)]

    report_by_form(tab, :hot, 26)
    tab.click("Undo")
    expect saved_reports("ann") == [felt(:fine, 20), felt(:cold, 18)]
  })
}

type Press = report | undo | take_seat | leave_seat | start_over | link(Link) | pause
type Presses = List<Press> where it.size <= 6

table Link | label: Str {
  today    | "Today"
  rooms    | "Rooms"
  reports  | "My reports"
}

type Exit = reload | close | sign_out

// Each report gets its own reading, which tells its notice from the others.
fn Press.apply(self, tab: BrowserTab, degrees: Int, edit kept: List<Int>) {
  match self {
    :report => {
      tab.click("Today")
      report_by_form(tab, :fine, degrees)
      kept.push(degrees)
    }
    :undo => {
      oldest = ".toast:last-child"
      at = kept.find_where(it => tab.count(css(oldest, showing: "fine at {it}°C.")) == 1)
        else return
      tab.click(css("{oldest} button", text: "Undo"))
      kept.remove(at)
    }
    :take_seat | :leave_seat => {
      for link in ["Rooms", "Loft"] { tab.click(link) }
      button = if self is :take_seat { "Make this my room" } else { "I no longer sit here" }
      if tab.is_visible(button) { tab.click(button) }
    }
    :start_over => {
      if kept.is_empty() { return }
      for target in ["My reports", "Start over", "Delete them all"] { tab.click(target) }
      kept.clear()
    }
    :link(link) => tab.click(link.label)
    :pause => wait(6s)
  }
}

test "leaving is only held up by a change that's unsent, and keeps what was saved" (
  presses: Presses,
  exit: Exit,
) with test_tabs {
  set_time_limit(5m)
  with_worker((ann, _) => {
    tab = ann.open_tab("/")
    var kept = List<Int>()
    for i, press in [Press.report] + presses { press.apply(tab, 15 + i, edit kept) }
    match exit {
      :reload => tab.reload()
      :close => tab.close()
      :sign_out => expect sign_out(tab) < 1s
    }

    expect ann.open_tab("/").browser_messages() == []  // A closed tab can't be asked.
    expect saved_reports("ann") == kept.map(it => felt(:fine, it))
  })
}

test "each notice undoes its own report, on whichever screen is open" with test_tabs {
  with_worker((ann, _) => {
    tab = ann.open_tab("/")
    var kept = List<Int>()
    for i, press in [Press.report, :report, :link(:reports), :undo] {
      press.apply(tab, 20 + i, edit kept)
    }

    expect saved_reports("ann") == [felt(:fine, 21)]
    expect tab.count(css(".toast")) == 1
    wait(10s)
    tab.back()
    expect tab.count(css(".toast")) == 0
  })
}

test "the browser asks before a report or an Undo that's unsent is left" with test_tabs {
  with_worker((ann, _) => {
    tab = ann.open_tab("/")
    tab.click("I'm fine")
    wait(1s)
    tab.set_network(:lost_request(5))
    tab.click(each("I'm hot", "Undo"))
    if each(false, true) { tab.close() } else { tab.reload() }
    expect ann.open_tab("/").browser_messages() == ["Leave site?"]
  })
}
