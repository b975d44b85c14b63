// The notices that say that a report is saved, and offer to undo it.
import calls { Seen }
import page
import widgets/toasts
import ../../share/comfort { Observation }
import ../../share/temperature { Scale }
import ../../src/reports { Receipt, Report }

data Notice { key id: Text, text: Text, report: Report }

var notices: List<Notice> = []

pub fn offer_undo(receipt: Receipt, scale: Scale) {
  @notices.push(Notice {
    id: page.uuid(),
    text: confirmation(receipt, scale),
    report: receipt.report,
  })
}

// The layout draws this, so that Undo outlasts the form's screen.
pub view UndoOffers() {
  for notice in @notices { <UndoOffer notice={notice}/> }
}

// This waits in a task. The page would take a handler or an action that may yet save something for
// an unsent change, and hold up closing, reloading and signing out.
view UndoOffer(notice: Notice) {
  task wait_for_press {
    if await toasts.show_with_button(notice.text, "Undo", kind: :success) { undo(notice.report) }
    @notices.retain(it => it.id != notice.id)
  }
}

action undo(report: Report) {
  overlap if running

  // allow(unchecked-edit): no refresh can change a receipt.
  await Server.reports.delete(Seen.of(report))
}

fn confirmation(receipt: Receipt, scale: Scale) -> Text {
  Observation { feeling, reading } = receipt.report.observation
  saved = "Saved: {feeling.name} at {scale.show(reading)}."
  if receipt.overrides == 0 { return saved }
  "{saved} That overrides {receipt.overrides.with_noun("earlier report", "earlier reports")}."
}
