// Asking to wait for a full room, giving up a place in line, and what Today says about those.
//
// Each screen learns of the user's wait in just one way. Today has every room, so it goes by their
// `my_place`. A room's own screen has no other room, so it asks `lines.awaited`.
import icons { Icon }
import widgets/dialog
import widgets/toasts
import ../../share/comfort { Comfort }
import ../../share/temperature { Scale }
import ../../src/lines { Awaited }
import ../../src/office { Room }
import ../../src/seats
import ./feelings { FeelingIcon }

const terms = "You'll be moved automatically when your turn comes, or when someone there swaps with you, which may be at once. "
  + "Its occupants will see which room you're in, which may identify you. "
  + "Moving or swapping into any other room ends your wait."

// This ends the terms when there's no line to name.
const one_line_only = "You'll lose your place in any other line."

fn loss_of_place(awaited: Awaited) -> Text { "You'll lose your place in line for {awaited.name}." }

// Gives what `lines.awaited` would.
pub fn awaited_among(rooms: [Room]) -> Awaited? {
  (room, _) = try place_among(rooms)
  Awaited { room_id: room.id, name: room.details.name }
}

// Gives the room that the user is waiting for, and their place in its line.
fn place_among(rooms: [Room]) -> (Room, Int)? {
  room = try rooms.first_where(it => it.my_place is not none)
  (room, try room.my_place)
}

pub fn announce_seat(room_name: Str) { toasts.show("You now sit in {room_name}.", kind: :success) }

// Someone who isn't waiting has nothing to lose, and isn't asked.
pub fn agrees_to_move(question: Str, awaited: Awaited?) -> Bool {
  detail = loss_of_place(awaited else return true)
  await dialog.confirm(question, detail: detail, accept: "Give up my place")
}

// For a room that has space.
pub fn take_seat(room: Room, awaited: Awaited?) {
  if await agrees_to_move("Move to {room.details.name}?", awaited) {
    await Server.seats.move_to(room.id, giving_up: awaited?.room_id)
  }
}

// For a full room that isn't the user's own.
pub view WaitButton(room: Room, awaited: Awaited?) {
  fn ask() {
    (name, giving_up) = (room.details.name, awaited?.room_id)
    detail = "{terms} {awaited.map(loss_of_place) else one_line_only}"
    is_sure = await dialog.confirm("Wait for {name}?", detail: detail, accept: "Join the line")
    if not is_sure { return }
    answer = await Server.lines.ask_for(room.id, giving_up: giving_up)
    if answer is :moved { announce_seat(name) }
  }

  if room.my_place is some(place) {
    <span class="badge primary">"You're number {place} in line"</span>
  } else {
    <button aria-label="Wait for a desk in {room.details.name}" on.click={await ask()}>
      <Icon name={icons.hourglass}/>"Wait for a desk"
    </button>
  }
}

// Draws nothing if the user isn't waiting.
pub view MyWait(rooms: List<Room>, mine: Comfort, scale: Scale) {
  (room, place) = place_among(rooms) else return

  <div key={room.id} class="card stack my-wait">
    <div class="card-title">
      <hgroup>
        <h2>"Waiting for "<a href="/rooms/{room.id}">{room.details.name}</a></h2>
        <p>"You're number {place} in line, and will be moved automatically."</p>
      </hgroup>
      <button on.click={await Server.lines.withdraw(room.id)}>"Withdraw"</button>
    </div>
    if mine.feeling_at(room.details.setting) is some(feeling) and feeling != :fine {
      <p class="alert warning">
        <FeelingIcon feeling={feeling}/>
        "You'd be {feeling.name} there, at {scale.show(room.details.setting)}. You'll still be moved, unless you withdraw."
      </p>
    }
  </div>
}

pub view MoveNote(room: Room) {
  <div class="alert success move-note" role="status">
    <Icon name={icons.armchair}/>
    <p>"You've been moved to {room.details.name}, which you were waiting for."</p>
    <button class="small end" on.click={await Server.lines.dismiss_note(room.id)}>"Dismiss"</button>
  </div>
}
