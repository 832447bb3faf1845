// A guest's only screen: when the next knock is, what's coming, and her quiet hours.
import icons { Icon }
import locale
import messages
import time { Date }
import ../../share/clock { When }
import ../../share/items { Item }
import ../../share/lateness
import ../../src/my_room { GuestDay, Knock, MyRoom }
import ./layout { Shell }
import ./quiet_hours { DailyQuietHours, RestNow }
import ./track { Hours, Mark, Marker, Track }
import ./words { ItemIcon }

table Say                         | text: Literal? {
  my_room                         | `My room`
  not_checked_in                  | `You don't have a room at the moment. It will show here once the front desk checks you in.`
  quiet_now                       | `It's quiet time`
  next_knock(time: Text)          | `Next knock at {time}`
  next_knock_tomorrow(time: Text) | `Next knock tomorrow at {time}`
  no_knocks                       | `No more knocks are planned for today or tomorrow`
  nothing_planned                 | `Nothing is planned.`
  may_move                        | `An expected time can still change, but never into your quiet hours.`
  expected                        | `Expected`
  claimed(staff: Text)            | `{staff} is coming`
  done                            | `Done`
  blocked(items: Text)            | `Your quiet hours leave no time for: {items}. Staff can see this, and can find another time.`
}

Say is translated

view MyRoomScreen() at "/my-room" in Shell {
  live found = await Server.my_room.show()

  <title>{say(:my_room)}</title>
  <main class="flow my-room">
    if @found is some(room) {
      <NextKnock room={room}/>
      <div class="guest-columns">
        <RestNow resting_until={room.resting_until}/>
        <div class="stack guest-days">
          <DayCard day={room.today} now={room.now}/>
          <DayCard day={room.tomorrow} now={room.now}/>
        </div>
        <DailyQuietHours periods={room.quiet_hours}/>
      </div>
    } else {
      <p class="empty">{say(:not_checked_in)}</p>
    }
  </main>
}

view NextKnock(room: MyRoom) {
  live today = next_knock_today(room)
  live tomorrow = room.tomorrow.knocks.first()

  <div class="next-knock" class.is-quiet={room.is_quiet_now}>
    <div>
      <p>
        {words.room_name(room.number)}
        if room.is_quiet_now { " · {say(:quiet_now)}" }
      </p>
      if @today is some(knock) {
        <h1>{say(:next_knock(clock.text(knock.at)))}</h1>
        <p>{item_list(knock.items)}</p>
      } else if @tomorrow is some(knock) {
        <h1>{say(:next_knock_tomorrow(clock.text(knock.at)))}</h1>
        <p>{item_list(knock.items)}</p>
      } else {
        <h1>{say(:no_knocks)}</h1>
      }
    </div>
    if room.is_quiet_now {
      <Icon name={icons.moon_star}/>
    } else {
      <Icon name={icons.door_closed}/>
    }
  </div>
}

fn next_knock_today(room: MyRoom) -> Knock? {
  yesterday = clock.days_after(room.now.day, -1)
  if first_expected(room.from_yesterday, yesterday, room.now) is some(late) { return late }
  first_expected(room.today.knocks, room.now.day, room.now)
}

fn first_expected(knocks: [Knock], day: Date, now: When) -> Knock? {
  knocks.first_where(knock => {
    knock.progress is not :done and lateness.is_still_expected(When { day, slot: knock.at }, now)
  })
}

fn item_list(items: [Item]) -> Text { locale.list(items.map(words.item_name)) }

view DayCard(day: GuestDay, now: When) {
  <div class="card stack guest-day">
    <h2>{words.day_name(day.day, now.day)}</h2>
    <div>
      <Track quiet={day.quiet} day={day.day} now={now}>
        for i, knock in day.knocks key i {
          <Marker
            at={knock.at}
            mark={mark_for(knock)}
            label="{clock.text(knock.at)} {item_list(knock.items)}"
          />
        }
      </Track>
      <Hours/>
    </div>
    if day.knocks.is_empty() { <p class="muted">{say(:nothing_planned)}</p> }
    <ul class="knocks">
      for i, knock in day.knocks key i { <KnockRow knock={knock}/> }
    </ul>
    if day.knocks.any(knock => knock.progress is :expected) {
      <small class="muted">{say(:may_move)}</small>
    }
    if not day.blocked.is_empty() {
      <p class="alert warning">{say(:blocked(item_list(day.blocked)))}</p>
    }
  </div>
}

table mark_for(knock: Knock) -> Mark {
  Knock { progress: :expected, .. }   => :suggested
  Knock { progress: :claimed(_), .. } => :claimed
  else                                => :done
}

view KnockRow(knock: Knock) {
  <li>
    <strong>{clock.text(knock.at)}</strong>
    <div class="errands">
      for i, item in knock.items key i {
        <span class="errand-label"><ItemIcon item={item}/>{words.item_name(item)}</span>
      }
    </div>
    match knock.progress {
      :expected => <span class="badge">{say(:expected)}</span>
      :claimed(staff) => <span class="badge primary">{say(:claimed(staff))}</span>
      :done => <span class="badge success">{say(:done)}</span>
    }
  </li>
}
