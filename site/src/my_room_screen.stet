// A guest's only screen: when the next knock is, who is late, what's coming, and her quiet hours.
import icons { Icon }
import locale
import messages
import ../../share/clock { When }
import ../../share/items { Item }
import ../../share/lateness
import ../../src/my_room { GuestDay, Knock, LateVisit, MyRoom }
import ./layout { Shell }
import ./quiet_hours { DailyQuietHours, RestNow }
import ./track { Hours, Mark, Marker, Track }
import ./words { ItemIcon }

table Say                                    | text: Literal? {
  my_room                                    | `My room`
  not_checked_in                             | `You don't have a room at the moment. It will show here once the front desk checks you in.`
  quiet_now                                  | `It's quiet time`
  next_knock(time: Text)                     | `Next knock at {time}`
  next_knock_tomorrow(time: Text)            | `Next knock tomorrow at {time}`
  no_knocks                                  | `No more knocks are planned for today or tomorrow`
  may_knock                                  | `Someone may still knock`
  late(staff: Text, items: Text, time: Text) | `{staff} is late with {items}, due at {time}.`
  late_since(staff: Text, items: Text, time: Text, day: Text) | `{staff} is late with {items}, due at {time} on {day}.`
  nothing_planned                            | `Nothing is planned.`
  may_move                                   | `An expected time can still change, but never into your quiet hours.`
  expected                                   | `Expected`
  claimed(staff: Text)                       | `{staff} is coming`
  done                                       | `Done`
  blocked(items: Text)                       | `Your quiet hours leave no time for: {items}. Staff can see this, and can find another time.`
}

Say is translated

view MyRoomScreen() at "/my-room" in Shell {
  live found = await Server.my_room.show()

  <title>{say(:my_room)}</title>
  <main class="flow my-room">
    if @found is some(room) {
      outlook = outlook_of(room)
      is_anyone_late = not outlook.other_late.is_empty()
      <Banner room={room} outlook={outlook}/>
      <div class="guest-columns">
        <RestNow resting_until={room.resting_until}/>
        <div class="stack guest-days">
          <DayCard day={room.today} now={room.now} is_anyone_late={is_anyone_late}/>
          <DayCard day={room.tomorrow} now={room.now} is_anyone_late={is_anyone_late}/>
        </div>
        <DailyQuietHours periods={room.quiet_hours}/>
      </div>
    } else {
      <p class="empty">{say(:not_checked_in)}</p>
    }
  </main>
}

data NextKnock { when: When, items: List<Item> }

// What she's told to expect. Each late visit is either her next knock or among `other_late`.
data Outlook { next: NextKnock?, other_late: List<LateVisit> }

// The earliest late visit that's still expected is her next knock, even if it's yesterday's.
fn outlook_of(room: MyRoom) -> Outlook {
  var late = copy room.late
  position = late.find_where(visit => lateness.is_still_expected(visit.when, room.now))
    else return Outlook { next: first_to_come(room), other_late: late }
  visit = late.remove(position)
  Outlook { next: NextKnock { when: visit.when, items: visit.items }, other_late: late }
}

fn first_to_come(room: MyRoom) -> NextKnock? {
  for knock in room.today.knocks {
    if knock.progress is not :done and knock.at >= room.now.slot {
      return on_day(room.today, knock)
    }
  }

  on_day(room.tomorrow, try room.tomorrow.knocks.first())
}

fn on_day(day: GuestDay, knock: Knock) -> NextKnock {
  NextKnock { when: When { day: day.day, slot: knock.at }, items: knock.items }
}

view Banner(room: MyRoom, outlook: Outlook) {
  <div class="next-knock" class.is-quiet={room.is_quiet_now}>
    <div>
      <p>
        {words.room_name(room.number)}
        if room.is_quiet_now { " · {say(:quiet_now)}" }
      </p>
      if outlook.next is some(next) {
        <h1>{next_text(next.when, room.now)}</h1>
        <p>{item_list(next.items)}</p>
      } else {
        <h1>
          {say(if outlook.other_late.is_empty() { :no_knocks } else { :may_knock })}
        </h1>
      }
      for i, visit in outlook.other_late key i {
        <p class="late-visit">{late_text(visit, room.now)}</p>
      }
    </div>
    if room.is_quiet_now {
      <Icon name={icons.moon_star}/>
    } else {
      <Icon name={icons.door_closed}/>
    }
  </div>
}

fn next_text(due: When, now: When) -> Text {
  time = clock.text(due.slot)
  say(if due.day > now.day { :next_knock_tomorrow(time) } else { :next_knock(time) })
}

fn late_text(visit: LateVisit, now: When) -> Text {
  (items, time) = (item_list(visit.items), clock.text(visit.when.slot))
  if visit.when.day == now.day { return say(:late(visit.staff, items, time)) }
  say(:late_since(visit.staff, items, time, words.day_name(visit.when.day, now.day)))
}

fn item_list(items: [Item]) -> Text { locale.list(items.map(words.item_name)) }

// Someone who is late may knock on either day, so then neither is said to be free of knocks.
view DayCard(day: GuestDay, now: When, is_anyone_late: Bool) {
  <div class="card stack guest-day">
    <h2>{words.day_name(day.day, now.day)}</h2>
    <div>
      <Track quiet={day.quiet} day={day.day} now={now}>
        for i, knock in day.knocks key i {
          <Marker
            at={knock.at}
            mark={mark_for(knock)}
            label="{clock.text(knock.at)} {item_list(knock.items)}"
          />
        }
      </Track>
      <Hours/>
    </div>
    if day.knocks.is_empty() and not is_anyone_late { <p class="muted">{say(:nothing_planned)}</p> }
    <ul class="knocks">
      for i, knock in day.knocks key i { <KnockRow knock={knock}/> }
    </ul>
    if day.knocks.any(knock => knock.progress is :expected) {
      <small class="muted">{say(:may_move)}</small>
    }
    if not day.blocked.is_empty() {
      <p class="alert warning">{say(:blocked(item_list(day.blocked)))}</p>
    }
  </div>
}

table mark_for(knock: Knock) -> Mark {
  Knock { progress: :expected, .. }   => :suggested
  Knock { progress: :claimed(_), .. } => :claimed
  else                                => :done
}

view KnockRow(knock: Knock) {
  <li>
    <strong>{clock.text(knock.at)}</strong>
    <div class="errands">
      for i, item in knock.items key i {
        <span class="errand-label"><ItemIcon item={item}/>{words.item_name(item)}</span>
      }
    </div>
    match knock.progress {
      :expected => <span class="badge">{say(:expected)}</span>
      :claimed(staff) => <span class="badge primary">{say(:claimed(staff))}</span>
      :done => <span class="badge success">{say(:done)}</span>
    }
  </li>
}
