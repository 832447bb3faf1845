// The pieces that staff's screens draw a visit from.
import icons { Icon }
import messages
import ../../share/clock { Slot }
import ../../src/agenda { DueErrand }
import ../../src/rooms { Room }
import ./words { ItemIcon }

table Say | text: Literal? {
  resting | `Resting now`
  late    | `Late`
}

Say is translated

pub view Heading(room: Room, at: Slot, children: view()) {
  <strong class="visit-time">{clock.text(at)}</strong>
  <h3>
    <a href="/rooms/{room.guest_id}">{words.room_name(room.number)}</a>
    <small class="muted">{room.guest}</small>
    children()
  </h3>
}

pub view ErrandList(errands: [DueErrand]) {
  <ul class="errands">
    for errand in errands { <li><ErrandLabel errand={errand}/></li> }
  </ul>
}

pub view ErrandLabel(errand: DueErrand) {
  <span class="errand-label">
    <ItemIcon item={errand.item}/>
    <span>
      "{words.item_name(errand.item)} "
      <small class="muted">{words.window_text(errand.window)}</small>
    </span>
  </span>
}

pub view RestingBadge() {
  <span class="badge resting"><Icon name={icons.moon}/>{say(:resting)}</span>
}

pub view LateBadge() { <span class="badge warning">{say(:late)}</span> }
