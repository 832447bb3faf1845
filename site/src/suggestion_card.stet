// A visit that nobody has claimed yet.
import calls { Seen }
import icons { Icon }
import messages
import time { Date }
import widgets/menus
import widgets/toasts
import ../../share/clock { Slot }
import ../../src/agenda { Suggestion }
import ../../src/rooms { Room }
import ../../src/visits { Proposal }
import ./visit_parts { ErrandList, Heading }

table Say                               | text: Literal? {
  claim_visit                           | `Claim`
  claim_named(room: Text, time: Text)   | `Claim room {room} at {time}`
  claimed(room: Text, time: Text)       | `Room {room} at {time} is on your round.`
  earlier                               | `Earlier`
  earlier_named(room: Text, time: Text) | `Claim room {room} earlier than {time}`
  claim_for(time: Text)                 | `Claim for {time}`
}

Say is translated

// This is outside the card, which goes as soon as the claim is saved.
action send_claim(seen: Seen<Proposal>, slot: Slot, room_number: Text) {
  queue if running

  await Server.visits.claim_visit(seen, slot)
  toasts.show(say(:claimed(room_number, clock.text(slot))), kind: :success)
}

pub view SuggestionCard(room: Room, day: Date, suggestion: Suggestion) {
  live errand_ids = suggestion.errands.map(errand => errand.id)
  live decision =
    calls.deciding_on(Proposal { guest_id: room.guest_id, day, errand_ids: @errand_ids })
  live at = clock.text(suggestion.at)

  fn claim_for(slot: Slot) { send_claim(@decision.seen, slot, room.number) }

  <li class="visit card">
    <Heading room={room} at={suggestion.at}/>
    <div class="visit-buttons">
      if not suggestion.earlier.is_empty() {
        <menus.Menu
          class="ghost"
          popup_class="time-menu"
          aria-label={say(:earlier_named(room.number, @at))}
        >
          view label() { {say(:earlier)} <Icon name={icons.chevron_down}/> }
          for slot in suggestion.earlier key slot {
            <menus.MenuItem on.click={claim_for(slot)}>
              {say(:claim_for(clock.text(slot)))}
            </menus.MenuItem>
          }
        </menus.Menu>
      }
      <button
        class="main-step"
        aria-label={say(:claim_named(room.number, @at))}
        on.click={claim_for(suggestion.at)}
      >
        {say(:claim_visit)}
      </button>
    </div>
    <ErrandList errands={suggestion.errands}/>
  </li>
}
