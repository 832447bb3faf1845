// Finds the fewest knocks that serve a set of windows.
import ../share/clock { Slot }
import ../share/window { Window }

// Whether each window has one of these times in it.
pub spec fn serves(times: [Slot], windows: [Window]) -> Bool {
  every window in windows {
    any time in times { window.has(time) }
  }
}

// The window that closes first has to be served by its deadline, and waiting until then lets the
// most others share the knock. So this takes that deadline, drops the windows that it serves, and
// goes on with the rest.
pub fn fewest_knocks(windows: [Window]) -> List<Slot> {
  claim serves(result, windows)
  claim every time in result {
    any window in windows { window.latest == time }
  }

  // Each knock is the first that fits some window.
  claim every i, time in result {
    any window in windows {
      window.has(time) and every j in 0..i { result[j] < window.earliest }
    }
  }

  claim every other: List<Slot> {
    if serves(other, windows) { result.size <= other.size }
  }

  var knocks = List<Slot>()
  var unserved: List<Window> = copy windows
  while unserved.min_by(window => window.latest) is some(most_urgent) {
    invariant every window in windows {
      unserved.has(window) or any time in knocks { window.has(time) }
    }

    invariant every time in knocks {
      any window in windows { window.latest == time }
    }

    invariant every i, time in knocks {
      any window in windows {
        window.has(time) and every j in 0..i { knocks[j] < window.earliest }
      }
    }

    invariant every time in knocks { time <= latest(knocks) }
    invariant every window in unserved { windows.has(window) and window.earliest > latest(knocks) }

    // No other plan has got this far with fewer knocks.
    invariant every other: List<Slot> {
      if serves(other, windows) { knocks.size <= count_through(other, latest(knocks)) }
    }

    deadline = most_urgent.latest
    prove every other: List<Slot> {
      if serves(other, windows) {
        count_through(other, latest(knocks)) < count_through(other, deadline)
      }
    } by {
      count_grows(other, latest(knocks), deadline)
    }

    knocks.push(deadline)
    unserved = unserved.filter(window => not window.has(deadline))
  }

  knocks
}

spec fn latest(knocks: [Slot]) -> Int { knocks.last() else -1 }

spec fn count_through(times: [Slot], limit: Int) -> Int { times.count(time => time <= limit) }

// Moving the limit past one of the times counts at least one more.
proof fn count_grows(times: [Slot], low: Int, high: Int) {
  require low <= high
  claim count_through(times, low) <= count_through(times, high)
  claim if any time in times { low < time <= high } {
    count_through(times, low) < count_through(times, high)
  }

  if not times.is_empty() { count_grows(times[..times.size - 1], low, high) }
}
