// Tells a worker how their own room's setting suits them, and which others would suit them better.
import ../../share/comfort { Comfort }
import ../../share/temperature { Scale, Setting }
import ../../src/office { Room }
import ../../src/suggestions { Suggestion }
import ../../src/swaps { Offer }
import ./feelings { FitBadge }
import ./room_parts { DeskFacts }
import ./swap_offers { SwapButton }
import ./waiting { WaitButton, awaited_among }

pub view BetterRooms(
  better: List<Suggestion>,
  offers: List<Offer>,
  rooms: List<Room>,
  current: Setting,
  mine: Comfort,
  scale: Scale,
) {
  live awaited = awaited_among(rooms)

  <div class="card stack better-rooms">
    <hgroup>
      <h2>"Would another room suit you better?"</h2>
      <p>{answer(mine, current, scale, has_better: not better.is_empty())}</p>
    </hgroup>
    if not better.is_empty() {
      <ul class="list room-choices">
        for suggestion in better {
          room = rooms.first_where(it => it.id == suggestion.room_id) else continue
          <li>
            <div>
              <a href="/rooms/{room.id}">{suggestion.name}</a>
              <small>"Set to {scale.show(suggestion.setting)}"<DeskFacts room={room}/></small>
            </div>
            <FitBadge feeling={mine.feeling_at(suggestion.setting)}/>
            if room.is_full {
              match offers.first_where(it => it.room_id == room.id) {
                some(offer) => <SwapButton offer={offer} awaited={@awaited}/>
                none => <WaitButton room={room} awaited={@awaited}/>
              }
            }
          </li>
        }
      </ul>
    }
  </div>
}

fn answer(mine: Comfort, current: Setting, scale: Scale, has_better: Bool) -> Text {
  here = "your room's {scale.show(current)}"
  match (mine.feeling_at(current), has_better) {
    (some(:fine), _) => "You're fine at {here}, so there's no need to move."
    (some(feeling), true) => "You're {feeling.name} at {here}. You could try:"
    (some(feeling), false) =>
      "You're {feeling.name} at {here}, but no other room's setting would suit you."
    (none, true) => "Your reports don't say how {here} feels. You'd be fine in:"
    (none, false) => "Your reports don't say how {here} feels. Keep reporting to find out."
  }
}
