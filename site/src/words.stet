// How every screen names items, days and times.
import icons { Icon }
import locale
import messages
import time { Date }
import ../../share/clock
import ../../share/items { Item }
import ../../share/window { Window }

table Say            | text: Literal? {
  breakfast          | `Breakfast`
  lunch              | `Lunch`
  snack              | `Afternoon snack`
  dinner             | `Dinner`
  soup               | `Evening soup`
  tea                | `Tea`
  linens             | `Fresh linens`
  towels             | `Towels`
  laundry            | `Laundry`
  water              | `Drinking water`
  diapers            | `Diapers`
  toiletries         | `Toiletries`
  parcel             | `Parcel`
  trash              | `Trash pickup`
  no_quiet           | `No quiet hours on this day`
  quiet(times: Text) | `Quiet on this day: {times}`
  today              | `Today`
  tomorrow           | `Tomorrow`
  room(number: Text) | `Room {number}`
}

Say is translated

table item_row(item: Item) -> Say {
  :breakfast  => :breakfast
  :lunch      => :lunch
  :snack      => :snack
  :dinner     => :dinner
  :soup       => :soup
  :tea        => :tea
  :linens     => :linens
  :towels     => :towels
  :laundry    => :laundry
  :water      => :water
  :diapers    => :diapers
  :toiletries => :toiletries
  :parcel     => :parcel
  :trash      => :trash
}

pub fn item_name(item: Item) -> Text { say(item_row(item)) }

pub fn room_name(number: Str) -> Text { say(:room(number)) }

pub fn day_name(day: Date, today: Date) -> Text {
  match time.days_between(today, day) {
    0 => say(:today)
    1 => say(:tomorrow)
    else => locale.date(day, :month_and_day)
  }
}

pub fn window_text(window: Window) -> Text {
  "{clock.text(window.earliest)}–{clock.text(window.latest)}"
}

// The time at which a stretch of quiet slots is over.
pub fn end_text(stretch: Window) -> Text { clock.text((stretch.latest + 1) % clock.slots_per_day) }

pub fn quiet_summary(stretches: [Window]) -> Text {
  if stretches.is_empty() { return say(:no_quiet) }
  say(:quiet(locale.list(stretches.map(it => "{clock.text(it.earliest)}–{end_text(it)}"))))
}

pub view ItemIcon(item: Item) {
  <span class="item-icon kind-{item.kind.name}">
    match item {
      :breakfast => <Icon name={icons.egg_fried}/>
      :lunch => <Icon name={icons.utensils}/>
      :snack => <Icon name={icons.apple}/>
      :dinner => <Icon name={icons.cooking_pot}/>
      :soup => <Icon name={icons.soup}/>
      :tea => <Icon name={icons.coffee}/>
      :linens => <Icon name={icons.bed}/>
      :towels => <Icon name={icons.bath}/>
      :laundry => <Icon name={icons.shirt}/>
      :water => <Icon name={icons.glass_water}/>
      :diapers => <Icon name={icons.baby}/>
      :toiletries => <Icon name={icons.droplets}/>
      :parcel => <Icon name={icons.package}/>
      :trash => <Icon name={icons.trash_2}/>
    }
  </span>
}
