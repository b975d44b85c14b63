// Where a worker says what the thermometer reads, and how that feels.
import icons { Icon }
import ../../share/comfort { Feeling, Observation }
import ../../share/temperature { Scale, Temperature }
import ../../src/office { Room }
import ../../src/reports
import ./feelings { FeelingIcon }
import ./totals_warning { TotalsWarning }
import ./undo_notices { offer_undo }

// The form starts at `likely_room`, and at its setting, which the reading is usually close to. One
// press sends a report, so other people's changes mustn't swap what the worker means to send.
pub view ReportForm(rooms: List<Room>, likely_room: Room, scale: Scale, has_reports: Bool) {
  var room_id = likely_room.id
  var is_room_chosen = false
  var degrees: Int? = scale.nearest_degree(likely_room.details.setting)
  var is_reading_entered = false
  live reading = if @degrees is some(typed) { scale.reading(typed) } else { none }
  live own_room_id = rooms.first_where(it => it.is_mine)?.id

  // What `degrees` was rounded from, so that changing the scale and changing it back loses nothing.
  var unrounded: Temperature? = likely_room.details.setting

  task follow_scale {
    restart on scale

    @degrees = @unrounded.map(it => scale.nearest_degree(it))
  }

  // Taking a seat fills in whatever the worker hasn't. Being moved while waiting is someone else's
  // change, and the worker is still looking at the old room's thermometer.
  task follow_seat {
    restart on @own_room_id

    own_room = rooms.first_where(it => it.is_mine) else return
    if own_room.has_move_note { return }
    if not @is_room_chosen { @room_id = own_room.id }
    if @room_id == own_room.id and not @is_reading_entered {
      @unrounded = own_room.details.setting
      @degrees = scale.nearest_degree(own_room.details.setting)
    }
  }

  task leave_removed_room {
    run while not rooms.any(it => it.id == @room_id)

    @room_id = likely_room.id
    @is_room_chosen = false
  }

  fn keep_entry() {
    @unrounded = @reading
    @is_reading_entered = true
  }

  fn send(feeling: Feeling) {
    observation = Observation { feeling, reading: @reading else return }
    offer_undo(await Server.reports.add(@room_id, observation), scale)
  }

  fn step(by: Int) {
    from = @degrees else scale.nearest_degree(likely_room.details.setting)
    @degrees = (from.clamp(scale.lowest, scale.highest) + by).clamp(scale.lowest, scale.highest)
    keep_entry()
  }

  <div class="card stack report-form">
    <h2>"How does it feel?"</h2>
    <label>
      "I'm in"
      <select value={edit @room_id} on.change={@is_room_chosen = true} data-never-store="">
        for room in rooms { <option value={room.id}>{room.details.name}</option> }
      </select>
    </label>
    <div>
      <label for="reading">"The wall thermometer reads"</label>
      <div class="thermometer">
        <button class="icon" aria-label="One degree lower" on.click={step(-1)}>
          <Icon name={icons.minus}/>
        </button>
        <div>
          <input
            id="reading"
            inputmode="numeric"
            autocomplete="off"
            data-never-store=""
            value={edit @degrees}
            on.input={keep_entry()}
          />
          {scale.symbol}
        </div>
        <button class="icon" aria-label="One degree higher" on.click={step(1)}>
          <Icon name={icons.plus}/>
        </button>
      </div>
      if @reading is none {
        <p class="danger" role="alert">
          "Enter the nearest whole degree, from {scale.lowest} to {scale.highest}."
        </p>
      }
    </div>
    if not has_reports { <TotalsWarning/> }
    <div
      class="feelings"
      role="group"
      aria-label="I feel"
      aria-describedby={if not has_reports { "totals-warning" }}
    >
      for feeling in Feeling.all {
        <button class={feeling.name} disabled={@reading is none} on.click={await send(feeling)}>
          <FeelingIcon feeling={feeling}/>"I'm {feeling.name}"
        </button>
      }
    </div>
    <small class="note">
      <Icon name={icons.lock}/>
      <span>
        "Only you can see your reports. Others see totals. "
        if has_reports { <a href="/reports">"What totals can give away"</a> }
      </span>
    </small>
  </div>
}
