// A person's own reports. No export here takes a user's id, so none can be aimed at someone else.
// In a mutation, `user.id` and `tx.user_id` are the same, but the claims have to suppose that.
import calls { Seen }
import server/backend { Tx, User }
import server/private_rows { Private }
import ../share/comfort { Comfort, Observation }
import ./access
import ./state { State }

pub data Report { key number: Int, observation: Observation, room_name: Text, made_at: Moment }
pub data ListedReport { report: Report, is_overridden: Bool }

// `overrides` is how many reports counted until this one was made, and now don't.
pub data Receipt { report: Report, overrides: Int }

// Each change goes through its author's whole history, so a script mustn't be able to pile one up.
const daily_limit = 50

export query my_comfort(user: User, db: State) -> Comfort { access.own_comfort(db, user) }

// Gives the newest first.
export query mine(user: User, db: State) -> List<ListedReport> {
  spec saved = access.own_reports(db, user)
  spec stands = comfort.which_stand(saved.map(it => it.1.observation))
  claim succeeds and result.size == saved.size
  claim succeeds and every i in 0..saved.size {
    listed = result[saved.size - 1 - i]
    is_saved_as(listed.report, saved[i].0, saved[i].1) and listed.is_overridden != stands[i]
  }

  history = history_of(db, user)
  standing = comfort.which_stand(observations(history))
  List
    .filled_by(history.size, i => ListedReport {
      report: history[i],
      is_overridden: not standing[i],
    })
    .reversed()
}

export mutation add(
  user: User,
  edit db: State,
  edit tx: Tx,
  room_id: Text,
  observation: Observation,
) -> Receipt {
  // It's refused only if the room has gone, or its author already has 50 from the last 24 hours.
  claim succeeds
    == ((old db).rooms.row(room_id) is not none
      and access.own_reports(old db, user).count(it => tx.now - it.1.made_at < 24h) < 50)

  // It's saved with the time, which the daily limit goes by, and their other reports stay as they
  // were.
  claim if succeeds and user.id == tx.user_id {
    access.report_of(db, user.id, result.report.number) is some(made)
      and is_saved_as(result.report, result.report.number, made)
      and made.made_at == tx.now
      and made.room_name == (old db).rooms.row(room_id)?.name
      and every other: Int {
        other == result.report.number
          or access.report_of(db, user.id, other) == access.report_of(old db, user.id, other)
      }
  }

  // It says what was sent, and is its author's newest.
  claim if succeeds and user.id == tx.user_id {
    access.report_of(db, user.id, result.report.number)?.observation == observation
      and every number: Int {
        access.report_of(old db, user.id, number) is none or number < result.report.number
      }
  }

  claim if succeeds and user.id == tx.user_id { is_up_to_date(db, user) }

  room_name = access.room(db, room_id).name
  earlier = history_of(db, user)
  if earlier.count(it => tx.now - it.made_at < 24h) >= daily_limit {
    fail calls.invalid(
      "You've made {daily_limit} reports in the last 24 hours. Try again tomorrow."
    )
  }

  number = (earlier.last()?.number else 0) + 1
  saved = state.Report { observation, room_name, made_at: tx.now }
  db.reports.insert((tx.user_id, number), Private(tx.user_id, saved))
  update_comfort(edit db, tx, history_of(db, user))

  Receipt {
    report: shown(number, saved),
    overrides: count_standing(earlier) + 1 - count_standing(history_of(db, user)),
  }
}

// The newest report's number is used again once it's deleted, so this compares the whole report.
export mutation delete(user: User, edit db: State, edit tx: Tx, seen: Seen<Report>) {
  // It's refused only if another report now has that number.
  claim fails
    == (access.report_of(old db, user.id, seen.value.number) is some(saved)
      and not is_saved_as(seen.value, seen.value.number, saved))

  claim if succeeds and user.id == tx.user_id and is_up_to_date(old db, user) {
    is_up_to_date(db, user)
  }

  claim if succeeds and user.id == tx.user_id {
    every number: Int {
      was = access.report_of(old db, user.id, number)
      access.report_of(db, user.id, number) == if number == seen.value.number { none } else { was }
    }
  }

  report = history_of(db, user).first_where(it => it.number == seen.value.number) else return
  seen.check_unchanged(report, message: "That report has already been deleted.")
  db.reports.remove((tx.user_id, report.number))
  update_comfort(edit db, tx, history_of(db, user))
}

export mutation delete_all(user: User, edit db: State, edit tx: Tx, newest_seen: Seen<Report>) {
  // It's refused only if the newest report isn't the one that was on the screen.
  claim fails
    == (access.own_reports(old db, user).last() is some((number, saved))
      and not is_saved_as(newest_seen.value, number, saved))

  claim if succeeds and user.id == tx.user_id and is_up_to_date(old db, user) {
    is_up_to_date(db, user)
  }

  claim if succeeds and user.id == tx.user_id {
    every number: Int { access.report_of(db, user.id, number) is none }
  }

  history = history_of(db, user)
  newest_seen.check_unchanged(history.last() else return)
  for report in history { db.reports.remove((tx.user_id, report.number)) }
  update_comfort(edit db, tx, [])
}

fn update_comfort(edit db: State, tx: Tx, history: [Report]) {
  if history.is_empty() {
    db.comforts.remove(tx.user_id)
  } else {
    db.comforts.put(tx.user_id, Private(tx.user_id, comfort.from_history(observations(history))))
  }
}

fn history_of(db: State, user: User) -> List<Report> {
  claim observations(result) == access.own_reports(db, user).map(it => it.1.observation)

  access.own_reports(db, user).map(((number, saved)) => shown(number, saved))
}

fn shown(number: Int, saved: state.Report) -> Report {
  Report {
    number,
    observation: saved.observation,
    room_name: saved.room_name,
    made_at: saved.made_at,
  }
}

fn observations(history: [Report]) -> List<Observation> { history.map(it => it.observation) }

fn count_standing(history: [Report]) -> Int {
  comfort.which_stand(observations(history)).count(stands => stands)
}

// Whether what's charted for the user is what their saved reports add up to.
spec fn is_up_to_date(db: State, user: User) -> Bool {
  history = access.own_reports(db, user).map(it => it.1.observation)
  access.comfort_of(db, user.id)
    == if history.is_empty() { none } else { some(comfort.from_history(history)) }
}

spec fn is_saved_as(sent: Report, number: Int, saved: state.Report) -> Bool {
  sent.number == number
    and sent.observation == saved.observation
    and sent.room_name == saved.room_name
    and sent.made_at == saved.made_at
}
