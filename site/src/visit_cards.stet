// A visit as staff see it: when, where and what to bring.
import ../../share/clock { Slot }
import ../../src/agenda { DueErrand, Suggestion }
import ../../src/rooms { Room }
import ./words { ItemIcon }

pub view SuggestionCard(room: Room, suggestion: Suggestion) {
  <li class="visit card">
    <Summary room={room} at={suggestion.at} errands={suggestion.errands}/>
  </li>
}

view Summary(room: Room, at: Slot, errands: [DueErrand]) {
  <strong class="visit-time">{clock.text(at)}</strong>
  <h3>
    <a href="/rooms/{room.guest_id}">{words.room_name(room.number)}</a>
    " "
    <small class="muted">{room.guest}</small>
  </h3>
  <ul class="errands">
    for errand in errands { <li><ErrandLabel errand={errand}/></li> }
  </ul>
}

pub view ErrandLabel(errand: DueErrand) {
  <span class="errand-label">
    <ItemIcon item={errand.item}/>
    <span>
      {words.item_name(errand.item)} " "
      <small class="muted">{words.window_text(errand.window)}</small>
    </span>
  </span>
}
