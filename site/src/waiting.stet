// Asking to wait for a full room, giving up a place in line, and what Today says about those.
import icons { Icon }
import widgets/dialog
import widgets/toasts
import ../../share/comfort { Comfort }
import ../../share/temperature { Scale }
import ../../src/lines { Awaited }
import ../../src/office { Room }
import ../../src/seats
import ./feelings { FeelingIcon }

const terms = "You'll be moved automatically when your turn comes, or when someone there swaps with you, which may be at once. "
  + "Its occupants will see which room you're in, which may identify you. "
  + "Moving or swapping into any other room ends your wait."

fn loss_of_place(awaited: Awaited?) -> Text {
  match awaited {
    some(it) => "You'll lose your place in line for {it.name}."
    none => "You'll lose your place in any other line."
  }
}

// Someone who isn't waiting has nothing to lose, and isn't asked.
pub fn agrees_to_move(question: Str, awaited: Awaited?) -> Bool {
  if awaited is none { return true }
  await dialog.confirm(question, detail: loss_of_place(awaited), accept: "Give up my place")
}

// For a room that has space.
pub fn take_seat(room: Room, awaited: Awaited?) {
  if await agrees_to_move("Move to {room.details.name}?", awaited) {
    await Server.seats.move_to(room.id, giving_up: awaited?.room_id)
  }
}

// For a full room that isn't the user's own.
pub view WaitButton(room: Room, awaited: Awaited?) {
  fn ask() {
    (name, giving_up) = (room.details.name, awaited?.room_id)
    detail = "{terms} {loss_of_place(awaited)}"
    is_sure = await dialog.confirm("Wait for {name}?", detail: detail, accept: "Join the line")
    if not is_sure { return }
    answer = await Server.lines.ask_for(room.id, giving_up: giving_up)
    if answer is :moved { toasts.show("You now sit in {name}.", kind: :success) }
  }

  if room.my_place is some(place) {
    <span class="badge primary">"You're number {place} in line"</span>
  } else {
    <button aria-label="Wait for a desk in {room.details.name}" on.click={await ask()}>
      <Icon name={icons.hourglass}/>"Wait for a desk"
    </button>
  }
}

pub view MyWait(room: Room, place: Int, mine: Comfort, scale: Scale) {
  <div class="card stack my-wait">
    <div class="card-title">
      <hgroup>
        <h2>"Waiting for "<a href="/rooms/{room.id}">{room.details.name}</a></h2>
        <p>"You're number {place} in line, and will be moved automatically."</p>
      </hgroup>
      <button on.click={await Server.lines.withdraw(room.id)}>"Withdraw"</button>
    </div>
    if mine.feeling_at(room.details.setting) is some(feeling) and feeling != :fine {
      <p class="alert warning">
        <FeelingIcon feeling={feeling}/>
        "You'd be {feeling.name} there, at {scale.show(room.details.setting)}. You'll still be moved, unless you withdraw."
      </p>
    }
  </div>
}

pub view MoveNote(room: Room) {
  <div class="alert success move-note" role="status">
    <Icon name={icons.armchair}/>
    <p>"You've been moved to {room.details.name}, which you were waiting for."</p>
    <button class="small end" on.click={await Server.lines.dismiss_note(room.id)}>"Dismiss"</button>
  </div>
}
