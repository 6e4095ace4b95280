// The changes to the calls that take a controller's approval. changes.stet picks the function for a
// proposal, and has the rules of a void, since those depend on the books too.
part of itinerary

// Every change is to a voyage and the one after it. A split makes `next`, and a join ends it.
pub data VoyagePair { first: Int, next: Int }

fn VoyagePair.has(self, voyage: Int) -> Bool { voyage == @first or voyage == @next }

// ## Redrawing a boundary
// `last_call` is the id of the call with which the first voyage is to end. Each of these three
// claims that it only gives calls their new voyages, that a cargo only stands in its way if it
// would really be separated, and that a change which makes sense is refused for no other reason.

pub fn Itinerary.split(self, voyages: VoyagePair, last_call: Int) -> Itinerary fails Refusal {
  claim if succeeds {
    is_redrawn(self, result, voyages, last_call) and is_new(@calls, voyages.next)
  }

  claim if fails :separates_cargo { separates_a_cargo(self, voyages, last_call) }
  claim if is_inside(@calls, last_call, voyages.first) and is_new(@calls, voyages.next) {
    succeeds or fails :separates_cargo
  }

  end = @end_of(voyages.first)
  if @calls.any(call => call.voyage == voyages.next) { fail Refusal.voyage_exists }
  @redrawn(voyages, @boundary_after(last_call, voyages, end))
}

pub fn Itinerary.joined(self, voyages: VoyagePair) -> Itinerary fails Refusal {
  claim if succeeds { is_redrawn(self, result, voyages, none) }
  claim if fails :separates_cargo { separates_a_cargo(self, voyages, none) }
  claim if are_neighbours(@calls, voyages) { succeeds or fails :separates_cargo }

  (_, end) = @ends_of(voyages)
  @redrawn(voyages, end)
}

pub fn Itinerary.with_boundary_moved(self, voyages: VoyagePair, last_call: Int) -> Itinerary
    fails Refusal {
  claim if succeeds { is_redrawn(self, result, voyages, last_call) }
  claim if fails :separates_cargo { separates_a_cargo(self, voyages, last_call) }
  claim if are_neighbours(@calls, voyages)
      and (is_inside(@calls, last_call, voyages.first)
        or is_inside(@calls, last_call, voyages.next)) {
    succeeds or fails :separates_cargo
  }

  (old_boundary, end) = @ends_of(voyages)
  boundary = @boundary_after(last_call, voyages, end)
  if boundary == old_boundary { fail Refusal.same_boundary }
  @redrawn(voyages, boundary)
}

// Returns the position after a voyage's last call.
fn Itinerary.end_of(self, voyage: Int) -> Int fails Refusal {
  last = @calls.find_last_where(call => call.voyage == voyage) else fail Refusal.unknown_voyage
  last + 1
}

// The same for both voyages, which have to be neighbours.
fn Itinerary.ends_of(self, voyages: VoyagePair) -> (Int, Int) fails Refusal {
  (boundary, end) = (@end_of(voyages.first), @end_of(voyages.next))
  if @calls.get(boundary)?.voyage != voyages.next { fail Refusal.not_consecutive }
  (boundary, end)
}

// Returns the position at which the next voyage would begin. `end` is the one after both voyages.
fn Itinerary.boundary_after(self, last_call: Int, voyages: VoyagePair, end: Int) -> Int
    fails Refusal {
  at = @position_of(last_call) else fail Refusal.call_outside_voyages
  if not voyages.has(@calls[at].voyage) { fail Refusal.call_outside_voyages }
  if at + 1 == end { fail Refusal.empty_voyage }
  at + 1
}

// Gives the first voyage those of the pair's calls that are before a position, and the next the
// rest.
fn Itinerary.redrawn(self, voyages: VoyagePair, boundary: Int) -> Itinerary fails Refusal {
  proved require are_together(@calls, voyages)

  if @cargoes.any(cargo => cargo.loaded < boundary <= cargo.carried_to(@calls)) {
    fail Refusal.separates_cargo
  }

  var calls = copy @calls
  for at in 0..calls.size {
    invariant every i, call in @calls {
      calls[i] == if i < at { call.refiled(voyages, i < boundary) } else { call }
    }

    calls[at] = calls[at].refiled(voyages, at < boundary)
  }

  Itinerary { calls, cargoes: @cargoes }
}

fn Call.refiled(self, voyages: VoyagePair, is_before_boundary: Bool) -> Call {
  if not voyages.has(@voyage) { return self }
  Call { ..self, voyage: if is_before_boundary { voyages.first } else { voyages.next } }
}

// ## Changing a boundary call

// Returns the two voyages that a boundary call lies between.
pub fn Itinerary.voyages_around(self, call_id: Int) -> VoyagePair fails Refusal {
  @voyages_at(@boundary_call(call_id))
}

// Returns a call's position, as long as it still lies between these two voyages.
pub fn Itinerary.position_between(self, voyages: VoyagePair, call_id: Int) -> Int fails Refusal {
  at = @boundary_call(call_id)
  if @voyages_at(at) != voyages { fail Refusal.not_at_boundary }
  at
}

fn Itinerary.boundary_call(self, call_id: Int) -> Int fails Refusal {
  at = @position_of(call_id) else fail Refusal.not_at_boundary
  if not @is_at_boundary(at) { fail Refusal.not_at_boundary }
  at
}

fn Itinerary.voyages_at(self, at: Int) -> VoyagePair {
  VoyagePair { first: @calls[at].voyage, next: @calls[at + 1].voyage }
}

pub fn Itinerary.redated(
  self,
  voyages: VoyagePair,
  call_id: Int,
  arrived: DayNumber,
  departed: DayNumber,
) -> Itinerary fails Refusal {
  // It changes the dates of the call between the two voyages, and nothing else.
  claim if succeeds {
    result.cargoes == @cargoes and result.calls.size == @calls.size and any at in 0..@calls.size {
      @calls[at].id == call_id and meet_at(@calls, at + 1, voyages) and every i, call in @calls {
        result.calls[i] == if i == at { Call { ..call, arrived, departed } } else { call }
      }
    }
  }

  // Any other departure that keeps that call between its neighbours is accepted.
  claim every at in 0..@calls.size {
    if is_only_call(@calls, at, call_id) and meet_at(@calls, at + 1, voyages) {
      succeeds == (keeps_place(@calls, at, arrived, departed) and departed != @calls[at].departed)
    }
  }

  at = @position_between(voyages, call_id)
  if not @can_redate(at, arrived, departed) { fail Refusal.calls_overlap }
  if departed == @calls[at].departed { fail Refusal.same_departure }

  var calls = copy @calls
  calls[at] = Call { ..calls[at], arrived, departed }
  Itinerary { calls, cargoes: @cargoes }
}

// Takes out the call at a position, and gives the cargoes their calls' new positions.
pub fn Itinerary.without(self, at: Size) -> Itinerary {
  proved require at + 1 < @calls.size
  proved require every cargo in @cargoes { cargo.loaded != at and cargo.discharge != :at(at) }

  var calls = copy @calls
  _ = calls.remove(at)
  cargoes = @cargoes.map(cargo => Cargo {
    ..cargo,
    loaded: position_without(cargo.loaded, at),
    discharge: match cargo.discharge {
      :at(call) => :at(position_without(call, at))
      :expected(day) => :expected(day)
    },
  })

  Itinerary { calls, cargoes }
}

// Where a call is once another has been taken out.
pub fn position_without(position: Size, gone: Size) -> Size {
  if position > gone { position - 1 } else { position }
}

// ## Terms for the claims

// No call or cargo is added, lost, reordered or altered, but for each call's voyage.
spec fn is_redrawn(from: Itinerary, to: Itinerary, voyages: VoyagePair, last_call: Int?) -> Bool {
  to.cargoes == from.cargoes and to.calls.size == from.calls.size and every at, call in from.calls {
    to.calls[at] == Call { ..call, voyage: voyage_after(from, at, voyages, last_call) }
  }
}

// A cargo would be in two voyages, or its voyage would end while it's aboard.
spec fn separates_a_cargo(from: Itinerary, voyages: VoyagePair, last_call: Int?) -> Bool {
  any cargo in from.cargoes {
    voyage_after(from, cargo.loaded, voyages, last_call)
      != voyage_after(from, cargo.carried_to(from.calls), voyages, last_call)
  }
}

// The voyage that the call at a position should come to be in. A join has no last call, so the
// first voyage gets all the calls of both.
spec fn voyage_after(from: Itinerary, at: Int, voyages: VoyagePair, last_call: Int?) -> Int {
  was = from.calls.get(at)?.voyage else 0
  if was != voyages.first and was != voyages.next { return was }
  if last_call is some(id) and is_after(from, at, id) { voyages.next } else { voyages.first }
}

spec fn is_after(route: Itinerary, at: Int, call_id: Int) -> Bool {
  any earlier in 0..route.calls.size { earlier < at and route.calls[earlier].id == call_id }
}

spec fn is_new(calls: [Call], voyage: Int) -> Bool {
  every call in calls { call.voyage != voyage }
}

// The call is one of the voyage's, and not its last.
spec fn is_inside(calls: [Call], call_id: Int, voyage: Int) -> Bool {
  any at in 1..calls.size {
    is_only_call(calls, at - 1, call_id)
      and calls[at - 1].voyage == voyage
      and calls[at].voyage == voyage
  }
}

spec fn are_neighbours(calls: [Call], voyages: VoyagePair) -> Bool {
  any at in 1..calls.size { meet_at(calls, at, voyages) }
}

// No other voyage's call lies among those of the pair.
spec fn are_together(calls: [Call], voyages: VoyagePair) -> Bool {
  every last in 0..calls.size {
    every first in 0..last {
      every between in first..last {
        if voyages.has(calls[first].voyage) and voyages.has(calls[last].voyage) {
          voyages.has(calls[between].voyage)
        }
      }
    }
  }
}

// The first voyage ends, and the next begins, just before the call at a position.
pub spec fn meet_at(calls: [Call], at: Int, voyages: VoyagePair) -> Bool {
  voyages.first != voyages.next
    and calls.get(at - 1)?.voyage == voyages.first
    and calls.get(at)?.voyage == voyages.next
}

// The call at a position has this id, and no other call does.
pub spec fn is_only_call(calls: [Call], at: Int, id: Int) -> Bool {
  every i, call in calls { (call.id == id) == (i == at) }
}
