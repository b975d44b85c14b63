// One room, with its chart and what to do about it.
import calls { Edit }
import icons { Icon }
import router
import widgets/dialog
import ../../share/chart { Chart, Tally }
import ../../share/temperature { Scale }
import ../../src/account
import ../../src/lines
import ../../src/office { Details, Room }
import ../../src/reports
import ../../src/rooms
import ../../src/seats
import ./charts { RoomChart, counts_of }
import ./layout { Shell }
import ./room_forms { EditRoomDialog }
import ./room_parts { RoomBadge, RoomFacts, WhyNoChart, advice }
import ./waiting { WaitButton, take_seat }

view RoomScreen(id: Text) at "/rooms/{id}" in Shell {
  live room = await Server.office.room(id)
  live scale = await Server.office.scale()
  live mine = await Server.reports.my_comfort()
  live awaited = await Server.lines.awaited()
  live is_manager = await Server.account.is_manager()

  <title>{@room.details.name}</title>
  <header>
    <hgroup>
      <h1>{@room.details.name}</h1>
      <RoomFacts room={@room} scale={@scale}/>
    </hgroup>
    if @is_manager { <ManagerTools room={@room} scale={@scale}/> }
    if @room.is_mine {
      <button on.click={await Server.seats.leave(id)}>"I no longer sit here"</button>
    } else if @room.is_full {
      <WaitButton room={@room} awaited={@awaited}/>
    } else {
      <button on.click={await take_seat(@room, @awaited)}>
        <Icon name={icons.armchair}/>"Make this my room"
      </button>
    }
  </header>
  if @room.chart is some(shown) {
    <dl class="stats">
      <SettingFigure label="Best setting" tally={shown.best} scale={@scale}/>
      <SettingFigure label="Current setting" tally={shown.current} scale={@scale}/>
      <div><dt>"Have reported"</dt><dd>"{shown.people} of {@room.occupants}"</dd></div>
    </dl>
    <div class="card stack tall-chart">
      <div class="row">
        <RoomBadge room={@room}/>
        <p class="advice">{advice(shown, @scale)}</p>
        if @is_manager and shown.best != shown.current {
          <AdoptBest room={@room} shown={shown} scale={@scale}/>
        }
      </div>
      <RoomChart shown={shown} mine={@mine} scale={@scale}/>
    </div>
  } else {
    <div class="stack">
      <div class="row"><RoomBadge room={@room}/></div>
      <WhyNoChart room={@room}/>
    </div>
  }
}

view SettingFigure(label: Str, tally: Tally, scale: Scale) {
  <div>
    <dt>{label}</dt>
    <dd>{scale.show(tally.setting)}</dd>
    <dd>{counts_of(tally)}</dd>
  </div>
}

// The app doesn't control the thermostat, so the manager turns it and then says so.
view AdoptBest(room: Room, shown: Chart, scale: Scale) {
  live wanted = Details { ..room.details, setting: shown.best.setting }

  <button
    class="primary end"
    on.click={_ = await Server.rooms.update(room.id, Edit.of(room.details, @wanted))}
  >
    "I've set it to {scale.show(@wanted.setting)}"
  </button>
}

view ManagerTools(room: Room, scale: Scale) {
  live decision = calls.deciding_on(room.details)
  var is_editing = false

  fn remove() {
    is_sure = await dialog.confirm(
      "Remove {room.details.name}?",
      detail: "Anyone who sits there will have to choose another room. Their reports are kept.",
      accept: "Remove the room",
      is_destructive: true,
    )
    if not is_sure { return }
    await Server.rooms.remove(room.id, @decision.seen)
    router.replace("/rooms")
  }

  <button class="ghost" on.click={@is_editing = true}><Icon name={icons.pencil}/>"Edit"</button>
  <button class="ghost" on.click={await remove()}><Icon name={icons.trash_2}/>"Remove"</button>
  if @is_editing {
    <EditRoomDialog room={room} scale={scale} on.close={@is_editing = false}/>
  }
}
