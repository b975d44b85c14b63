// Every room in the office.
import ../../src/office
import ./layout { Shell }

view RoomsScreen() at "/" in Shell {
  live overview = await Server.office.overview()

  <title>"Rooms"</title>
  <h1>"Rooms"</h1>
  if @overview.rooms.is_empty() { <p class="empty">"No rooms have been listed yet."</p> }
  <ul class="list">
    for room in @overview.rooms {
      <li>"{room.details.name}: {@overview.scale.show(room.details.setting)}"</li>
    }
  </ul>
}
