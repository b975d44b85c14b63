// The first screen, where a worker makes a report and sees what follows from it.
import icons { Icon }
import ../../share/comfort { Comfort }
import ../../share/temperature { Scale }
import ../../src/account
import ../../src/office { Room }
import ../../src/reports
import ../../src/suggestions
import ../../src/swaps
import ./better_rooms { BetterRooms }
import ./charts { RoomChart }
import ./feelings { ComfortSummary }
import ./layout { Shell }
import ./report_form { ReportForm }
import ./room_parts { RoomBadge, RoomFacts, WhyNoChart, advice }
import ./swap_offers { SwapOffers }
import ./waiting { MoveNote, MyWait, WaitButton, awaited_among, take_seat }

view TodayScreen() at "/" in Shell {
  live name = await Server.account.my_name()
  live rooms = await Server.office.rooms()
  live scale = await Server.office.scale()
  live mine = await Server.reports.my_comfort()
  live better = await Server.suggestions.better_rooms()
  live offers = await Server.swaps.offers()
  live is_manager = await Server.account.is_manager()
  live is_lone_manager = await Server.account.is_lone_manager()
  live my_room = @rooms.first_where(room => room.is_mine)

  <h1>"Hello, {@name}"</h1>
  if @my_room is some(room) and room.has_move_note { <MoveNote room={room}/> }
  if @is_lone_manager {
    <p class="alert">
      <Icon name={icons.user_plus}/>
      <span>
        "You're the only one here so far, and people join by invitation. "
        <a href="/people">"Invite your coworkers"</a>
      </span>
    </p>
  }
  if @rooms.first() is some(first_room) {
    likely_room = @my_room else first_room
    <div class="today">
      <div class="stack">
        // The key is constant, since the form has to keep its entries when `likely_room` changes.
        <ReportForm
          key={1}
          rooms={@rooms}
          likely_room={likely_room}
          scale={@scale}
          has_reports={not @mine.is_unknown()}
        />
        <ComfortSummary mine={@mine} scale={@scale}/>
      </div>
      <div class="stack">
        <MyWait rooms={@rooms} mine={@mine} scale={@scale}/>
        if not @offers.is_empty() {
          <SwapOffers offers={@offers} rooms={@rooms} mine={@mine} scale={@scale}/>
        }
        if @my_room is some(room) {
          <MyRoom room={room} mine={@mine} scale={@scale}/>
          <BetterRooms
            better={@better}
            offers={@offers}
            rooms={@rooms}
            current={room.details.setting}
            mine={@mine}
            scale={@scale}
          />
        } else {
          <SeatPicker rooms={@rooms} scale={@scale}/>
        }
      </div>
    </div>
  } else {
    <NoRooms is_manager={@is_manager}/>
  }
}

view NoRooms(is_manager: Bool) {
  <div class="empty">
    <Icon name={icons.door_open}/>
    <p>"No rooms have been listed yet."</p>
    if is_manager {
      <a class="button primary" href="/rooms">"List the rooms"</a>
    } else {
      <p>"Once your office manager adds them, you can say here how they feel."</p>
    }
  </div>
}

view SeatPicker(rooms: List<Room>, scale: Scale) {
  live awaited = awaited_among(rooms)

  <div class="card stack seat-picker">
    <hgroup>
      <h2>"Where do you sit?"</h2>
      <p>"Choose your room, so that you count toward its best setting."</p>
    </hgroup>
    <ul class="list room-choices">
      for room in rooms {
        <li>
          <div>
            <a href="/rooms/{room.id}">{room.details.name}</a>
            <RoomFacts room={room} scale={scale}/>
          </div>
          if room.is_full {
            <WaitButton room={room} awaited={@awaited}/>
          } else {
            <button
              aria-label="I sit in {room.details.name}"
              on.click={await take_seat(room, @awaited)}
            >
              <Icon name={icons.armchair}/>"I sit here"
            </button>
          }
        </li>
      }
    </ul>
  </div>
}

view MyRoom(room: Room, mine: Comfort, scale: Scale) {
  <div class="card stack">
    <div class="card-title">
      <hgroup>
        <h2>"Your room: "<a href="/rooms/{room.id}">{room.details.name}</a></h2>
        <RoomFacts room={room} scale={scale}/>
      </hgroup>
      <div class="row"><RoomBadge room={room}/></div>
    </div>
    if room.chart is some(shown) {
      <p class="advice">{advice(shown, scale)}</p>
      <RoomChart shown={shown} mine={mine} scale={scale}/>
    } else {
      <WhyNoChart room={room}/>
    }
  </div>
}
