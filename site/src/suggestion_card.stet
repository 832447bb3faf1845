// A visit that nobody has claimed yet.
import calls
import icons { Icon }
import messages
import time { Date }
import widgets/menus
import widgets/toasts
import ../../share/clock { Slot }
import ../../src/agenda { Suggestion }
import ../../src/rooms { Room }
import ../../src/visits { Proposal }
import ./visit_parts { ErrandList, Heading }

table Say                               | text: Literal? {
  claim_visit                           | `Claim`
  claim_named(room: Text, time: Text)   | `Claim room {room} at {time}`
  claimed(room: Text, time: Text)       | `Room {room} at {time} is on your round.`
  earlier                               | `Earlier`
  earlier_named(room: Text, time: Text) | `Claim room {room} earlier than {time}`
  claim_for(time: Text)                 | `Claim for {time}`
  no_free_time                          | `You have no free time for this visit.`
}

Say is translated

pub view SuggestionCard(room: Room, day: Date, suggestion: Suggestion) {
  live errand_ids = suggestion.errands.map(errand => errand.id)
  live decision =
    calls.deciding_on(Proposal { guest_id: room.guest_id, day, errand_ids: @errand_ids })

  fn claim_for(slot: Slot) {
    confirmation = say(:claimed(room.number, clock.text(slot)))
    await Server.visits.claim_visit(@decision.seen, slot)
    toasts.show(confirmation, kind: :success)
  }

  <li class="visit card">
    <Heading room={room} at={suggestion.at}/>
    <div class="visit-buttons">
      if suggestion.free_at is some(free_at) {
        at = clock.text(free_at)
        if not suggestion.earlier.is_empty() {
          <menus.Menu
            class="ghost"
            popup_class="time-menu"
            aria-label={say(:earlier_named(room.number, at))}
          >
            view label() { {say(:earlier)} <Icon name={icons.chevron_down}/> }
            for slot in suggestion.earlier key slot {
              <menus.MenuItem on.click={await claim_for(slot)}>
                {say(:claim_for(clock.text(slot)))}
              </menus.MenuItem>
            }
          </menus.Menu>
        }
        <button
          class="main-step"
          aria-label={say(:claim_named(room.number, at))}
          on.click={await claim_for(free_at)}
        >
          {say(if free_at == suggestion.at { :claim_visit } else { :claim_for(at) })}
        </button>
      } else {
        <small class="muted">{say(:no_free_time)}</small>
      }
    </div>
    <ErrandList errands={suggestion.errands}/>
  </li>
}
