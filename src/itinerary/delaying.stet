// Putting off a call and all the later ones.
part of itinerary

pub type DelayRefusal = calls_overlap | moves_boundary

// Returns the itinerary with the call at a position, and each later one, put off by some days.
pub fn Itinerary.delayed(self, at: Size, days: Int) -> Itinerary fails DelayRefusal {
  require at < @calls.size and days != 0

  // Those calls all move by the same days, and nothing else changes.
  claim if succeeds {
    result.cargoes == @cargoes and result.calls.size == @calls.size and every i, call in @calls {
      result.calls[i].id == call.id
        and result.calls[i].voyage == call.voyage
        and result.calls[i].arrived == call.arrived + if i < at { 0 } else { days }
        and result.calls[i].departed == call.departed + if i < at { 0 } else { days }
    }
  }

  // No two calls come to overlap or to change places, and no voyage ends on another day.
  claim if succeeds and are_listed_in_order(@calls) { are_listed_in_order(result.calls) }
  claim if succeeds {
    every i, call in @calls {
      if ends_a_voyage(@calls, i) { result.calls[i] == call }
    }
  }

  // It's refused only for a call that would do one of those.
  claim if fails :calls_overlap {
    at > 0 and not is_listed_before(@calls[at - 1], @calls[at], days)
  }

  claim if fails :moves_boundary {
    any i in at..@calls.size { ends_a_voyage(@calls, i) }
  }

  if at > 0 and not @calls[at - 1].precedes(@calls[at].put_off(days)) {
    fail DelayRefusal.calls_overlap
  }

  // Any voyage but the latest ends with one of these calls, and only an approval may move that.
  if @calls[at].voyage != @calls[@calls.size - 1].voyage { fail DelayRefusal.moves_boundary }

  var calls = copy @calls
  for i in at..calls.size { calls[i] = calls[i].put_off(days) }
  Itinerary { calls, cargoes: @cargoes }
}

spec fn are_listed_in_order(calls: [Call]) -> Bool {
  every at in 1..calls.size { is_listed_before(calls[at - 1], calls[at], 0) }
}

// Whether a call is over when another, put off by some days, begins, and also sorts before it by
// arrival, departure and id.
spec fn is_listed_before(first: Call, next: Call, days: Int) -> Bool {
  (arrived, departed) = (next.arrived + days, next.departed + days)
  first.departed <= arrived
    and (first.arrived < arrived
      or (first.arrived == arrived and first.departed < departed)
      or (first.arrived == arrived and first.departed == departed and first.id < next.id))
}

fn Call.put_off(self, days: Int) -> Call {
  Call { ..self, arrived: @arrived + days, departed: @departed + days }
}
