// What staff can bring or do. An errand is one of these and has no text of its own, so there's
// nowhere to write a medical detail.
import ./window { Window, between }

pub type Kind = meal | linen | supply

pub table Item | kind: Kind {
  breakfast    | :meal
  lunch        | :meal
  snack        | :meal
  dinner       | :meal
  soup         | :meal
  tea          | :meal
  linens       | :linen
  towels       | :linen
  laundry      | :linen
  water        | :supply
  diapers      | :supply
  toiletries   | :supply
  parcel       | :supply
  trash        | :supply
}

// The window that a new errand starts with.
pub table Item.usual_window(self) -> Window {
  :breakfast => between("07:30", "08:30")
  :lunch     => between("11:30", "12:30")
  :snack     => between("14:30", "16:00")
  :dinner    => between("17:30", "18:30")
  :soup      => between("20:00", "21:00")
  :linens    => between("09:00", "16:00")
  :trash     => between("15:00", "21:00")
  else       => between("09:00", "18:00")
}

// What most guests are brought every day.
pub const daily_routine: List<Item> = [:breakfast, :lunch, :dinner, :linens, :trash]
