// Proves that a person's reports make no difference to what anyone else is sent, apart from the
// chart of the room where they sit, and the office's if that room has one. Nothing calls this code,
// which is only here for `stet prove`.
import server/backend { User }
import server/private_rows { Private }
import ../share/chart { OfficeChart }
import ../share/comfort { Comfort }
import ../share/temperature { Scale }
import ./access
import ./account
import ./lines
import ./office
import ./reports
import ./state { State }
import ./suggestions
import ./swaps

// Any change to one of a person's reports, and to what they add up to. None removes the row.
pub data Secret { author: Text, number: Int, report: state.Report?, comfort: Comfort? }

// Every query that takes the State. Add a case for each new one.
pub type Query =
  | my_name
  | is_lone_manager
  | scale
  | rooms
  | room(id: Text)
  | whole_chart
  | my_comfort
  | my_reports
  | better_rooms
  | offers
  | awaited

// Anyone but its author gets the same reply, or the same refusal, before the secret is saved and
// after. The exception is a reply that has or counts a room whose chart `may_show` it.
pub fn is_hidden(edit db: State, viewer: User, query: Query, secret: Secret) -> ProofOnly<Bool>
    fails nothing {
  claim result

  // Even in such a reply, these are what each room says of its line, as office.stet claims.
  claim every id: Text {
    access.waiting_count(db, id) == access.waiting_count(old db, id)
      and access.own_place(db, viewer, id) == access.own_place(old db, viewer, id)
  }

  if viewer.id == secret.author { return proof_only(true) }
  before = outcome(() => reply_to(query, viewer, db))
  secret.save(edit db)
  after = outcome(() => reply_to(query, viewer, db))

  proof own_reports_agree(old db, db, viewer)
  prove every id: Text {
    if not may_show(old db, db, id, secret.author) {
      access.room_chart(old db, id) == access.room_chart(db, id)
    }
  } by {
    charts_agree(old db, db, id, secret.author)
  }

  prove if not (any id: Text { may_show(old db, db, id, secret.author) }) {
    if access.office_chart(old db) returns first and access.office_chart(db) returns second {
      first == second
    }
  } by {
    office_charts_agree(old db, db, secret.author)
  }

  prove if query is :offers { identical(before, after) }
  prove if query is :better_rooms { identical(before, after) }
  prove if query is :my_reports { identical(before, after) }

  proof_only(
    identical(before, after) or match query {
      :room(id) => may_show(old db, db, id, secret.author)
      :rooms | :whole_chart => any id: Text { may_show(old db, db, id, secret.author) }
      else => false
    }
  )
}

// The author sits in the room, what their reports add up to has changed, and three there have
// reported.
spec fn may_show(a: State, b: State, room_id: Text, author: Text) -> Bool {
  a.seats.row(author) == room_id
    and access.comfort_of(a, author) != access.comfort_of(b, author)
    and (access.reporters(a, room_id).size >= 3 or access.reporters(b, room_id).size >= 3)
}

// ## Saving and asking

fn Secret.save(self, edit db: State) {
  match @report {
    some(report) => db.reports.put((@author, @number), Private(@author, report))
    none => db.reports.remove((@author, @number))
  }

  match @comfort {
    some(comfort) => db.comforts.put(@author, Private(@author, comfort))
    none => db.comforts.remove(@author)
  }
}

type Reply =
  | name(Text)
  | is_lone_manager(Bool)
  | scale(Scale)
  | rooms(List<office.Room>)
  | room(office.Room)
  | chart(OfficeChart?)
  | comfort(Comfort)
  | reports(List<reports.ListedReport>)
  | suggestions(List<suggestions.Suggestion>)
  | offers(List<swaps.Offer>)
  | awaited(lines.Awaited?)

fn reply_to(query: Query, viewer: User, db: State) -> Reply {
  match query {
    :my_name => :name(account.my_name(viewer, db))
    :is_lone_manager => :is_lone_manager(account.is_lone_manager(viewer, db))
    :scale => :scale(office.scale(viewer, db))
    :rooms => :rooms(office.rooms(viewer, db))
    :room(id) => :room(office.room(viewer, db, id))
    :whole_chart => :chart(office.whole_chart(viewer, db))
    :my_comfort => :comfort(reports.my_comfort(viewer, db))
    :my_reports => :reports(reports.mine(viewer, db))
    :better_rooms => :suggestions(suggestions.better_rooms(viewer, db))
    :offers => :offers(swaps.offers(viewer, db))
    :awaited => :awaited(lines.awaited(viewer, db))
  }
}

type Outcome<T, E> = replied(T) | refused(E)

fn outcome<T, E>(ask: fn() -> T fails E) -> Outcome<T, E> {
  :replied(ask() catch refusal { return :refused(refusal) })
}

// ## Lemmas

proof fn own_reports_agree(a: State, b: State, user: User) {
  require every number: Int {
    access.report_of(a, user.id, number) == access.report_of(b, user.id, number)
  }

  claim if access.own_reports(a, user) returns first
      and access.own_reports(b, user) returns second {
    identical(first, second)
  }

  if access.own_reports(a, user) returns first and access.own_reports(b, user) returns second {
    prove every (number, saved) in first {
      access.report_of(b, user.id, number) == saved and second.has((number, saved))
    }

    prove every (number, saved) in second {
      access.report_of(a, user.id, number) == saved and first.has((number, saved))
    }

    same_members_sorted(first, second, (x, y) => x.0 < y.0)
  }
}

proof fn charts_agree(a: State, b: State, room_id: Text, author: Text) {
  require identical(a.rooms, b.rooms) and identical(a.seats, b.seats) and a.scale == b.scale
  require every other: Text {
    other == author or access.comfort_of(a, other) == access.comfort_of(b, other)
  }

  require not may_show(a, b, room_id, author)
  claim access.room_chart(a, room_id) == access.room_chart(b, room_id)

  if a.seats.row(author) != room_id
      or access.comfort_of(a, author) == access.comfort_of(b, author) {
    prove identical(access.reporters(a, room_id), access.reporters(b, room_id))
  }
}

proof fn office_charts_agree(a: State, b: State, author: Text) {
  require identical(a.rooms, b.rooms) and identical(a.seats, b.seats) and a.scale == b.scale
  require every other: Text {
    other == author or access.comfort_of(a, other) == access.comfort_of(b, other)
  }

  require every id: Text { not may_show(a, b, id, author) }
  claim if access.office_chart(a) returns first and access.office_chart(b) returns second {
    first == second
  }

  prove every id: Text { access.is_charted(a, id) == access.is_charted(b, id) } by {
    charts_agree(a, b, id, author)
  }

  if access.office_chart(a) returns _ and access.office_chart(b) returns _ {
    same_members_sorted(access.charted_ids(a), access.charted_ids(b), (x, y) => x < y)
    prove identical(access.charted_ids(a), access.charted_ids(b))
    prove every id in access.charted_ids(a) { access.comfort_of(a, id) == access.comfort_of(b, id) }
    prove identical(access.office_reporters(a), access.office_reporters(b))
  }
}
