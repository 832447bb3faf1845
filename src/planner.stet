// Groups one room's errands for one day into visits.
import ../share/clock { Slot }
import ../share/window { Window }
import ./bundling
import ./errand { Errand }

pub data Suggestion { at: Slot, errands: List<Errand> }

// An errand that needs no knock of its own, since it fits a visit that's already claimed.
pub data Offer { at: Slot, errand: Errand }

pub data Plan { suggestions: List<Suggestion>, offers: List<Offer>, flagged: List<Errand> }

pub spec fn fits_one_of(errand: Errand, times: [Slot]) -> Bool {
  any time in times { errand.window.earliest <= time <= errand.window.latest }
}

pub spec fn Plan.places(self, errand: Errand) -> Bool {
  (any suggestion in @suggestions { suggestion.errands.has(errand) })
    or (any offer in @offers { offer.errand == errand })
}

// `permitted` has the times at which staff may knock, and `claimed` has those of them at which
// someone is going to.
pub fn plan(errands: [Errand], permitted: [Slot], claimed: [Slot]) -> Plan {
  proved require every time in claimed { permitted.has(time) }

  claim every suggestion in result.suggestions {
    permitted.has(suggestion.at) and every errand in suggestion.errands {
      errands.has(errand) and errand.window.has(suggestion.at)
    }
  }

  // Nobody is sent to knock with nothing to bring.
  claim every suggestion in result.suggestions { not suggestion.errands.is_empty() }

  // Suggestions at different times have no errand in common.
  claim every one in result.suggestions {
    every other in result.suggestions {
      every errand in one.errands {
        if other.errands.has(errand) { one.at == other.at }
      }
    }
  }

  claim every offer in result.offers { claimed.has(offer.at) and offer.errand.window.has(offer.at) }
  claim every offer in result.offers { errands.has(offer.errand) }
  claim every offer in result.offers {
    every suggestion in result.suggestions { not suggestion.errands.has(offer.errand) }
  }

  claim every errand in result.flagged { errands.has(errand) }
  claim every errand in errands {
    result.flagged.has(errand) == not fits_one_of(errand, permitted)
  }

  claim every errand in errands { result.places(errand) == fits_one_of(errand, permitted) }

  // No other choice of permitted times would serve the same errands with fewer new knocks.
  claim every other: List<Slot> {
    if is_enough(other, errands, permitted, claimed) { result.suggestions.size <= other.size }
  }

  needing_a_knock = errands.filter(errand => first_fit(errand, claimed) is none)
  windows = needing_a_knock.filter_map(errand => cut_to_deadline(errand.window, permitted))
  knocks = bundling.fewest_knocks(windows)
  prove every i, at in knocks {
    any errand in errands {
      errand.window.has(at) and every j in 0..i { not errand.window.has(knocks[j]) }
    }
  }

  prove every at in knocks {
    any errand in errands { first_fit(errand, knocks) == at }
  }

  left_over = errands.filter(errand => first_fit(errand, knocks) is none)
  Plan {
    suggestions: knocks.map(at => Suggestion {
      at,
      errands: errands.filter(errand => first_fit(errand, knocks) == at),
    }),
    offers: left_over.filter_map(errand => some(Offer {
      at: try first_fit(errand, claimed),
      errand,
    })),
    flagged: errands.filter(errand => first_fit(errand, permitted) is none),
  }
}

// Whether knocking at `times` as well as at the claimed ones is permitted, and serves every errand
// that can be served.
pub spec fn is_enough(
  times: [Slot],
  errands: [Errand],
  permitted: [Slot],
  claimed: [Slot],
) -> Bool {
  (every time in times { permitted.has(time) }) and every errand in errands {
    if fits_one_of(errand, permitted) { fits_one_of(errand, times) or fits_one_of(errand, claimed) }
  }
}

fn first_fit(errand: Errand, times: [Slot]) -> Slot? {
  claim (result is none) == not fits_one_of(errand, times)
  claim if result is some(time) { times.has(time) and errand.window.has(time) }

  times.first_where(time => errand.window.has(time))
}

// An errand's real deadline is the last permitted time in its window.
fn cut_to_deadline(window: Window, permitted: [Slot]) -> Window? {
  claim (result is none) == every time in permitted { not window.has(time) }
  claim if result is some(cut) {
    cut.earliest == window.earliest
      and cut.latest <= window.latest
      and permitted.has(cut.latest)
      and every time in permitted {
        if window.has(time) { cut.has(time) }
      }
  }

  deadline = try permitted.filter(time => window.has(time)).max()
  Window { earliest: window.earliest, latest: deadline }
}
