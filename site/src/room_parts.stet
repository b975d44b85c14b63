// What several screens say about a room, and the advice that goes with a chart.
import icons { Icon }
import ../../share/chart { Chart, Tally, fewest_people }
import ../../share/temperature { Scale }
import ../../src/office { Room }

pub view RoomFacts(room: Room, scale: Scale) {
  <p class="room-facts muted">
    "Set to {scale.show(room.details.setting)} · {who_sits_in(room)}"
    <DeskFacts room={room}/>
  </p>
}

pub view DeskFacts(room: Room) {
  desks = room.details.desks else return

  <span class="desk-facts">
    if room.is_full { <strong>"Full"</strong>" · " }
    "{room.occupants} of {desks.with_noun("desk", "desks")} taken"
    if room.is_full { " · {room.waiting} waiting" }
  </span>
}

fn who_sits_in(room: Room) -> Text {
  match (room.is_mine, room.occupants) {
    (true, 1) => "Just you"
    (true, count) => "You and {(count - 1).with_noun("other", "others")}"
    (false, 0) => "Nobody sits here"
    (false, count) => count.with_noun("person", "people")
  }
}

// Returns the number of desks, if they're too few for any reports to give the room a chart.
fn too_few_desks(room: Room) -> Int? {
  desks = try room.details.desks
  if desks < fewest_people { desks } else { none }
}

pub view RoomBadge(room: Room) {
  match room.chart {
    none if too_few_desks(room) is not none => <span class="badge">"Too small for a chart"</span>
    none => <span class="badge">"Needs more reports"</span>
    some(it) if it.is_split() or it.needs_adjusting() => {
      if it.is_split() {
        <span class="badge danger">"No setting suits everyone"</span>
      }
      if it.needs_adjusting() { <span class="badge warning">"Needs adjusting"</span> }
    }
    some(_) => <span class="badge success">"Bothers nobody"</span>
  }
}

pub fn advice(shown: Chart, scale: Scale) -> Text {
  with_caveat(what_to_do(shown, scale), shown.best, scale)
}

pub fn office_advice(best: Tally, scale: Scale) -> Text {
  setting = scale.show(best.setting)
  sentence = "The best setting is {setting}, which would bother {headcount(best.bothered())}."
  with_caveat(sentence, best, scale)
}

fn with_caveat(sentence: Str, best: Tally, scale: Scale) -> Text {
  if best.fine > 0 { return sentence }
  "{sentence} Nobody is known to be fine at {scale.show(best.setting)}."
}

// Says in a sentence what to do about a room.
fn what_to_do(shown: Chart, scale: Scale) -> Text {
  (best, now) = (shown.best.bothered(), shown.current.bothered())
  at_present = "{scale.show(shown.current.setting)} bothers {headcount(now)}"
  if shown.needs_adjusting() {
    return "{at_present}. {scale.show(shown.best.setting)} would bother {headcount(best)}."
  }

  if shown.best != shown.current {
    return "{at_present}, though more are known to be fine at {scale.show(shown.best.setting)}."
  }

  if shown.is_split() {
    "{at_present}, and no setting bothers fewer."
  } else {
    "{at_present}, so leave it there."
  }
}

fn headcount(count: Int) -> Text {
  if count == 0 { "nobody" } else { count.with_noun("person", "people") }
}

pub view WhyNoChart(room: Room) {
  <div class="no-chart">
    <Icon name={icons.lock}/>
    <p>
      if too_few_desks(room) is some(desks) {
        "To keep reports private, a chart takes {fewest_people} people who sit in the room, and this one has only {desks.with_noun("desk", "desks")}."
      } else {
        "To keep reports private, the chart appears once {fewest_people} people who sit here have reported."
      }
    </p>
  </div>
}
