// Follows each errand through generated claims, call-offs, moves and Undos. The server gives an
// errand a new id when it's moved, so this keeps its own record of which is which.
import time { Date }
import ../share/clock { When }
import ../share/window { between }
import ./claiming
import ./entering
import ./quiet { Quiet, monday, on, period }
import ./stay { Stay, entry }
import ./visit { Visit }

// Which day, or which of the errands or visits.
type Choice = Int where 0 <= it <= 2

type Step =
  | claim_visit(day: Choice, which: Choice)
  | call_off
  | move(which: Choice, day: Choice, is_in_evening: Bool)
  | remove(Choice)
  | finish(Choice)
  | undo(which: Choice, can_go: Bool)
  | hand_back(Choice)
  | next_day

type Steps = List<Step> where 8 <= it.size <= 40

const days: List<Date> = List.filled_by(3, i => clock.days_after(monday, i))

// An errand's id, and the day that it's due.
type Listing = (Text, Date)

// `first_listed` has how each errand that's been moved was listed at the start.
data Room {
  stay: Stay,
  now: When,
  first_listed: Map<Listing, Listing> = Map(),
  removed: List<Listing> = [],
}

fn Room.identify(self, listing: Listing) -> Listing { @first_listed.get(listing) else listing }

fn Room.waiting(self) -> List<Listing> {
  days.flat_map(day => @stay.waiting_on(day).map(errand => (copy errand.id, day)))
}

fn Room.errands_of(self, visit: Visit) -> List<Listing> {
  visit.errands.map(errand => @identify((copy errand.id, visit.when.day)))
}

fn Room.in_visits(self) -> List<Listing> {
  @stay.visits.filter(it => it.status is not :called_off).flat_map(it => @errands_of(it))
}

fn Room.expect_no_removed_errand_claimed(self) {
  claimed = @stay.visits.filter(it => it.status is :claimed).flat_map(it => @errands_of(it))
  expect not claimed.any(it => @removed.has(it))
}

fn Room.day_from(self, day: Choice) -> Date { max(days[day], @now.day) }

fn Room.act(edit self, step: Step, new_id: Str) {
  match step {
    :claim_visit(choice, which) => {
      day = @day_from(choice)
      suggestions = @stay.plan(day, @now).suggestions
      suggestion = suggestions.get(which % max(suggestions.size, 1)) else return
      (when, ids) = (When { day, slot: suggestion.at }, suggestion.errands.map(it => it.id))
      claiming.claim_visit(edit @stay, new_id, "mei", when, ids, @now)
    }
    :call_off => {
      @stay.set_quiet(Quiet { daily: [period("09:00", "22:00")] }, @now)
      @stay.set_quiet(Quiet {}, @now)
    }
    :move(which, choice, is_in_evening) => {
      listing = @waiting().get(which) else return
      day = @day_from(choice)
      window = if is_in_evening { between("18:00", "20:00") } else { between("11:00", "13:00") }
      entering.reschedule(edit @stay, listing.0, listing.1, new_id, day, window, @now)
      @first_listed[(Text(new_id), day)] = @identify(listing)
    }
    :remove(which) => {
      listing = @waiting().get(which) else return
      entering.remove(edit @stay, listing.0, listing.1)
      @removed.push(@identify(listing))
    }
    :finish(which) => {
      visit = @stay.visits.get(which) else return
      is_taken = visit.status is :called_off and @errands_of(visit).any(it => @in_visits().has(it))
      is_too_soon =
        visit.errands.any(it => (@now.day, @now.slot) < (visit.when.day, it.window.earliest))
      claiming.finish(edit @stay, which, @now) catch _ {
        expect is_taken or is_too_soon
        return
      }

      expect not is_too_soon
    }
    :undo(which, can_go) => {
      done = @stay.visits.filter(it => it.status is :done and it.when.day == @now.day)
      visit = done.get(which % max(done.size, 1)) else return
      position = @stay.visits.find(visit) else panic("it's one of them")
      waiting_before = @waiting()
      _ = claiming.undo(edit @stay, position, can_go, @now)
      expect waiting_before.all(it => @waiting().has(it))
      @expect_no_removed_errand_claimed()
    }
    :hand_back(which) => if which < @stay.visits.size { _ = @stay.visits.remove(which) }
    :next_day => @now.day = min(clock.days_after(@now.day, 1), days[2])
  }
}

// Every run begins with a visit that's called off, since only then is an errand in two places.
const opening: List<Step> = [:claim_visit(0, 0), :call_off]

test "an errand is waiting or in one visit until it's removed, however it's moved" (steps: Steps) {
  entries = [entry(:lunch, "11:30", "12:30", is_daily: true), entry(:linens, "09:00", "16:00")]
  var room = Room { stay: Stay { room: "301", entries }, now: on(monday, "11:30") }
  entered = room.waiting()
  for i, step in opening + steps {
    room.act(step, "{i}")
    (waiting, in_visits) = (room.waiting().map(it => room.identify(it)), room.in_visits())
    for errand in entered {
      if room.removed.has(errand) {
        expect not waiting.has(errand)
      } else {
        expect (waiting + in_visits).count(it => it == errand) == 1
      }
    }
  }
}
