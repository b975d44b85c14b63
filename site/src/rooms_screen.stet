// Every room in the office.
import icons { Icon }
import ../../share/temperature { Scale }
import ../../src/account
import ../../src/office { Room }
import ../../src/rooms
import ./layout { Shell }
import ./room_forms { NewRoomDialog }
import ./room_parts { RoomFacts }

view RoomsScreen() at "/rooms" in Shell {
  live all_rooms = await Server.office.rooms()
  live scale = await Server.office.scale()
  live is_manager = await Server.account.is_manager()

  <title>"Rooms"</title>
  <header>
    <h1>"Rooms"</h1>
    if @is_manager { <ManagerTools scale={@scale}/> }
  </header>
  if @all_rooms.is_empty() { <p class="empty">"No rooms have been listed yet."</p> }
  <ul class="room-cards">
    for room in @all_rooms { <RoomCard room={room} scale={@scale}/> }
  </ul>
}

view ManagerTools(scale: Scale) {
  var is_adding = false

  <div class="segmented" role="group" aria-label="The office's scale">
    for choice in Scale.all {
      <button aria-pressed={choice == scale} on.click={await Server.rooms.set_scale(choice)}>
        {choice.symbol}
      </button>
    }
  </div>
  <button class="primary" on.click={@is_adding = true}>
    <Icon name={icons.plus}/>"Add a room"
  </button>
  if @is_adding {
    <NewRoomDialog scale={scale} on.close={@is_adding = false}/>
  }
}

view RoomCard(room: Room, scale: Scale) {
  <li class="card stack room-card">
    <hgroup>
      <h2><a href="/rooms/{room.id}">{room.details.name}</a></h2>
      <RoomFacts room={room} scale={scale}/>
    </hgroup>
  </li>
}
