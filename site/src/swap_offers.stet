// The rooms that a worker could have in exchange for their own.
import icons { Icon }
import ../../share/comfort { Comfort }
import ../../share/temperature { Scale }
import ../../src/lines { Awaited }
import ../../src/office { Room }
import ../../src/swaps { Offer }
import ./feelings { FitBadge }
import ./waiting { agrees_to_move, announce_seat, awaited_among }

pub view SwapOffers(offers: List<Offer>, rooms: List<Room>, mine: Comfort, scale: Scale) {
  live awaited = awaited_among(rooms)

  <div class="card stack swap-offers">
    <hgroup>
      <h2>"Would you swap rooms?"</h2>
      <p>"Someone in each of these is waiting for yours. If you swap, you both move at once."</p>
    </hgroup>
    <ul class="list room-choices">
      for offer in offers {
        <li>
          <div>
            <a href="/rooms/{offer.room_id}">{offer.name}</a>
            <small>"Set to {scale.show(offer.setting)}"</small>
          </div>
          <FitBadge feeling={mine.feeling_at(offer.setting)}/>
          <SwapButton offer={offer} awaited={@awaited}/>
        </li>
      }
    </ul>
  </div>
}

pub view SwapButton(offer: Offer, awaited: Awaited?) {
  <button aria-label="Swap for {offer.name}" on.click={await swap(offer, awaited)}>
    <Icon name={icons.arrow_left_right}/>"Swap"
  </button>
}

fn swap(offer: Offer, awaited: Awaited?) {
  if await agrees_to_move("Swap for {offer.name}?", awaited) {
    await Server.swaps.accept(offer.own_room_id, offer.room_id, giving_up: awaited?.room_id)
    announce_seat(offer.name)
  }
}
