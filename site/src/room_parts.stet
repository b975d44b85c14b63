// What several screens say about a room.
import ../../share/temperature { Scale }
import ../../src/office { Room }

pub view RoomFacts(room: Room, scale: Scale) {
  <p class="room-facts">"Set to {scale.show(room.details.setting)} · {who_sits_in(room)}"</p>
}

fn who_sits_in(room: Room) -> Text {
  match (room.is_mine, room.occupants) {
    (true, 1) => "Just you"
    (true, count) => "You and {(count - 1).with_noun("other", "others")}"
    (false, 0) => "Nobody sits here"
    (false, count) => count.with_noun("person", "people")
  }
}
