// One room.
import calls
import icons { Icon }
import router
import widgets/dialog
import ../../share/temperature { Scale }
import ../../src/account
import ../../src/office { Room }
import ../../src/rooms
import ../../src/seats
import ./layout { Shell }
import ./room_forms { EditRoomDialog }
import ./room_parts { RoomFacts }

view RoomScreen(id: Text) at "/rooms/{id}" in Shell {
  live room = await Server.office.room(id)
  live scale = await Server.office.scale()
  live is_manager = await Server.account.is_manager()

  <title>{@room.details.name}</title>
  <header>
    <hgroup>
      <h1>{@room.details.name}</h1>
      <RoomFacts room={@room} scale={@scale}/>
    </hgroup>
    if @is_manager { <ManagerTools room={@room} scale={@scale}/> }
    if @room.is_mine {
      <button on.click={await Server.seats.leave(id)}>"I no longer sit here"</button>
    } else {
      <button on.click={await Server.seats.move_to(id)}>
        <Icon name={icons.armchair}/>"Make this my room"
      </button>
    }
  </header>
}

view ManagerTools(room: Room, scale: Scale) {
  live decision = calls.deciding_on(room.details)
  var is_editing = false

  fn remove() {
    is_sure = await dialog.confirm(
      "Remove {room.details.name}?",
      detail: "Anyone who sits there will have to choose another room. Their reports are kept.",
      accept: "Remove the room",
      is_destructive: true,
    )
    if not is_sure { return }
    await Server.rooms.remove(room.id, @decision.seen)
    router.replace("/rooms")
  }

  <button class="ghost" on.click={@is_editing = true}><Icon name={icons.pencil}/>"Edit"</button>
  <button class="ghost" on.click={await remove()}><Icon name={icons.trash_2}/>"Remove"</button>
  if @is_editing {
    <EditRoomDialog room={room} scale={scale} on.close={@is_editing = false}/>
  }
}
