// The page. It has the screens that are imported here, and these claims hold for all of them.
import calls { CallError }
import site
import widgets/dialog
import ../../src/lines
import ../../src/reports
import ../../src/seats
import ../../src/swaps
import ./layout { Layout }
import ./account_screen
import ./people_screen
import ./report_form
import ./reports_screen
import ./reset_screens
import ./room_screen
import ./rooms_screen
import ./today_screen
import ./waiting
import ./welcome { Welcome }

// Every report is sent by the form, which warns of what totals can give away.
claim never uses reports.add except [report_form.ReportForm]

// Every wait starts at the button that first says what waiting leads to, and gives away.
claim never uses lines.ask_for except [waiting.WaitButton]

// The page only tells the server that a place in line is given up after a yes to a question.
claim before Server.seats.move_to(_, giving_up) {
  giving_up is none or dialog.confirm returned true
}

claim before Server.swaps.accept(_, _, giving_up) {
  giving_up is none or dialog.confirm returned true
}

claim before Server.lines.ask_for(_, _) { dialog.confirm returned true }

// The page runs with Stet's default settings.
const config = site.Config {}

// This takes a screen's place if there's no such address, or if a query that the screen awaits is
// refused.
view ErrorPage(error: CallError) at else in Layout {
  // If a session has just ended, the layout is already offering a sign-in.
  if error.kind is :signed_out and not Server.session_ended {
    <Welcome/>
  } else {
    <div class="empty">
      <h1>{error.message}</h1>
      <a class="button" href="/">"Back to Today"</a>
    </div>
  }
}
