// Where a worker says what the thermometer reads, and how that feels.
import calls { Seen }
import icons { Icon }
import widgets/toasts
import ../../share/comfort { Feeling, Observation }
import ../../share/temperature { Scale }
import ../../src/office { Room }
import ../../src/reports { Receipt }
import ./feelings { FeelingIcon }

// The form starts at `likely_room`, and at its setting, which the reading is usually close to.
pub view ReportForm(rooms: List<Room>, likely_room: Room, scale: Scale) {
  var chosen_id = likely_room.id
  live room_id = if rooms.any(it => it.id == @chosen_id) { @chosen_id } else { likely_room.id }
  var degrees: Int? = scale.nearest_degree(likely_room.details.setting)
  live reading = if @degrees is some(typed) { scale.reading(typed) } else { none }

  fn send(feeling: Feeling) {
    observation = Observation { feeling, reading: @reading else return }
    offer_undo(await Server.reports.add(@room_id, observation), scale)
  }

  fn step(by: Int) {
    from = @degrees else scale.nearest_degree(likely_room.details.setting)
    @degrees = (from.clamp(scale.lowest, scale.highest) + by).clamp(scale.lowest, scale.highest)
  }

  <div class="card stack report-form">
    <h2>"How does it feel?"</h2>
    <label>
      "I'm in"
      <select value={@room_id} on.change={@chosen_id = value} data-never-store="">
        for room in rooms { <option value={room.id}>{room.details.name}</option> }
      </select>
    </label>
    <div>
      <label for="reading">"The wall thermometer reads"</label>
      <div class="thermometer">
        <button class="icon" aria-label="One degree lower" on.click={step(-1)}>
          <Icon name={icons.minus}/>
        </button>
        <div>
          <input
            id="reading"
            inputmode="numeric"
            autocomplete="off"
            data-never-store=""
            value={edit @degrees}
          />
          {scale.symbol}
        </div>
        <button class="icon" aria-label="One degree higher" on.click={step(1)}>
          <Icon name={icons.plus}/>
        </button>
      </div>
      if @reading is none {
        <p class="danger" role="alert">
          "Enter the nearest whole degree, from {scale.lowest} to {scale.highest}."
        </p>
      }
    </div>
    <div class="feelings" role="group" aria-label="I feel">
      for feeling in Feeling.all {
        <button class={feeling.name} disabled={@reading is none} on.click={await send(feeling)}>
          <FeelingIcon feeling={feeling}/>"I'm {feeling.name}"
        </button>
      }
    </div>
    <small class="note">
      <Icon name={icons.lock}/>"Only you can see your reports. Others see totals."
    </small>
  </div>
}

action offer_undo(receipt: Receipt, scale: Scale) {
  overlap if running

  if await toasts.show_with_button(confirmation(receipt, scale), "Undo", kind: :success) {
    // allow(unchecked-edit): no refresh can change a receipt.
    await Server.reports.delete(Seen.of(receipt.report))
  }
}

fn confirmation(receipt: Receipt, scale: Scale) -> Text {
  Observation { feeling, reading } = receipt.report.observation
  saved = "Saved: {feeling.name} at {scale.show(reading)}."
  if receipt.overrides == 0 { return saved }
  "{saved} That overrides {receipt.overrides.with_noun("earlier report", "earlier reports")}."
}
