// Every room in the office.
import icons { Icon }
import ../../share/chart { OfficeChart, fewest_people }
import ../../share/comfort { Comfort }
import ../../share/temperature { Scale }
import ../../src/account
import ../../src/office { Room }
import ../../src/reports
import ../../src/rooms
import ./charts { SmallChart, WholeOfficeChart }
import ./feelings { FitBadge }
import ./layout { Shell }
import ./room_forms { NewRoomDialog }
import ./room_parts { RoomBadge, RoomFacts, WhyNoChart, advice, office_advice }

view RoomsScreen() at "/rooms" in Shell {
  live all_rooms = await Server.office.rooms()
  live whole_chart = await Server.office.whole_chart()
  live scale = await Server.office.scale()
  live mine = await Server.reports.my_comfort()
  live is_manager = await Server.account.is_manager()

  <title>"Rooms"</title>
  <header>
    <h1>"Rooms"</h1>
    if @is_manager { <ManagerTools scale={@scale}/> }
  </header>
  if @all_rooms.is_empty() {
    <p class="empty">"No rooms have been listed yet."</p>
  } else {
    <OfficeFigures all_rooms={@all_rooms}/>
  }
  if @whole_chart is some(shown) {
    <WholeOffice shown={shown} mine={@mine} scale={@scale}/>
  }
  <ul class="room-cards">
    for room in @all_rooms { <RoomCard room={room} mine={@mine} scale={@scale}/> }
  </ul>
}

// These only cover the rooms that have a chart.
view OfficeFigures(all_rooms: List<Room>) {
  live charted = all_rooms.filter_map(room => room.chart)

  <dl class="stats">
    <div><dt>"Rooms with a chart"</dt><dd>"{@charted.size} of {all_rooms.size}"</dd></div>
    <SumOfRooms label="People bothered now" counts={@charted.map(it => it.current.bothered())}/>
    <SumOfRooms label="Bothered at best settings" counts={@charted.map(it => it.best.bothered())}/>
    <SumOfRooms label="Rooms that can't suit all" counts={@charted.map(it => Int(it.is_split()))}/>
  </dl>
}

// `counts` has one for each room that has a chart.
view SumOfRooms(label: Str, counts: List<Int>) {
  <div>
    <dt>{label}</dt>
    <dd>
      {if counts.is_empty() { "Not known" } else { "{counts.sum()}" }}
    </dd>
  </div>
}

view WholeOffice(shown: OfficeChart, mine: Comfort, scale: Scale) {
  <div class="card stack whole-office">
    <hgroup>
      <h2>"One setting for the whole office"</h2>
      <p>
        "If every room had the same setting. To keep reports private, a room only counts once {fewest_people} people who sit there have reported."
      </p>
    </hgroup>
    <p>{office_advice(shown.best, scale)}</p>
    <WholeOfficeChart shown={shown} mine={mine} scale={scale}/>
  </div>
}

view ManagerTools(scale: Scale) {
  var is_adding = false

  <div class="segmented" role="group" aria-label="The office's scale">
    for choice in Scale.all {
      <button
        data-tip="Show everyone {choice.symbol}"
        aria-pressed={choice == scale}
        on.click={await Server.rooms.set_scale(choice)}
      >
        {choice.symbol}
      </button>
    }
  </div>
  <button class="primary" on.click={@is_adding = true}>
    <Icon name={icons.plus}/>"Add a room"
  </button>
  if @is_adding {
    <NewRoomDialog scale={scale} on.close={@is_adding = false}/>
  }
}

view RoomCard(room: Room, mine: Comfort, scale: Scale) {
  <li class="card stack room-card">
    <hgroup>
      <h2><a href="/rooms/{room.id}">{room.details.name}</a></h2>
      <RoomFacts room={room} scale={scale}/>
    </hgroup>
    <div class="row">
      <RoomBadge room={room}/>
      if not mine.is_unknown() {
        <FitBadge feeling={mine.feeling_at(room.details.setting)}/>
      }
    </div>
    if room.chart is some(shown) {
      <SmallChart shown={shown} scale={scale}/>
      <p class="advice">{advice(shown, scale)}</p>
    } else {
      <WhyNoChart room={room}/>
    }
  </li>
}
