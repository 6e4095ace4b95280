// The changes to the calls that take a controller's approval.
part of itinerary

// Every change is to `voyage` and the one after it. A split makes `next`, and a join ends it.
pub data Change { voyage: Int, next: Int, kind: Kind }

// `last_call` is the id of the call with which `voyage` will end, and `call` of the one with which
// it ends now.
pub type Kind =
  | split(last_call: Int)
  | join
  | move_boundary(last_call: Int)
  | correct_call(call: Int, arrived: DayNumber, departed: DayNumber)
  | void_call(call: Int)

// Returns the change of this kind to the two voyages that a boundary call lies between.
pub fn Itinerary.change_at(self, call_id: Int, kind: Kind) -> Change fails Refusal {
  at = @boundary_call(call_id)
  Change { voyage: @calls[at].voyage, next: @calls[at + 1].voyage, kind }
}

fn Itinerary.boundary_call(self, call_id: Int) -> Int fails Refusal {
  at = @position_of(call_id) else fail Refusal.not_at_boundary
  if not @is_at_boundary(at) { fail Refusal.not_at_boundary }
  at
}

// Returns the itinerary with the change made. A void depends on the charges too, and moves their
// positions, so Snapshot.regrouped has the rest of that.
pub fn Itinerary.regrouped(self, change: Change) -> Itinerary fails Refusal {
  // A split, a join or a move adds, loses, reorders or alters no call or cargo, and leaves other
  // voyages alone.
  claim if succeeds and regroups_calls(change) {
    result.cargoes == @cargoes and result.calls.size == @calls.size
  }

  claim if succeeds and regroups_calls(change) {
    every at, call in @calls {
      result.calls[at] == Call { ..call, voyage: voyage_after(change, self, at) }
    }
  }

  // A cargo only stands in the way of a change that would really separate it, or that would
  // end its voyage while it's aboard.
  claim if fails :separates_cargo {
    any cargo in @cargoes {
      voyage_after(change, self, cargo.loaded)
        != voyage_after(change, self, cargo.carried_to(@calls))
    }
  }

  // A change that makes sense is refused for no other reason.
  claim every at in 1..@calls.size {
    if is_fair(change, @calls, at) { succeeds or fails :separates_cargo }
  }

  // A correction or a void is of the call between its two voyages, and touches no other. Each cargo
  // keeps its calls, its income and its way of earning it.
  claim if succeeds and change.kind is :correct_call(id, arrived, departed) {
    result.cargoes == @cargoes and result.calls.size == @calls.size and any at in 0..@calls.size {
      @calls[at].id == id and meet_at(@calls, at + 1, change) and every i, call in @calls {
        result.calls[i] == if i == at { Call { ..call, arrived, departed } } else { call }
      }
    }
  }

  claim if succeeds and change.kind is :void_call(id) {
    @boundary_for(change) returns after
      and @calls[after - 1].id == id
      and meet_at(@calls, after, change)
      and not @has_cargo_at(after - 1)
      and result.calls == @calls[..after - 1] + @calls[after..]
  }

  claim if succeeds {
    result.cargoes.size == @cargoes.size and every i, cargo in @cargoes {
      result.cargoes[i].income == cargo.income
        and result.cargoes[i].earning == cargo.earning
        and result.calls[result.cargoes[i].loaded].id == @calls[cargo.loaded].id
        and match (cargo.discharge, result.cargoes[i].discharge) {
          (:at(was), :at(now)) => result.calls[now].id == @calls[was].id
          (was, now) => now == was
        }
    }
  }

  // Neither leaves a voyage without a call.
  claim if succeeds and not regroups_calls(change) {
    every call in @calls {
      any kept in result.calls { kept.voyage == call.voyage }
    }
  }

  // Any other departure that keeps a boundary call between its neighbours is accepted.
  claim every at in 0..@calls.size {
    if change.kind is :correct_call(id, arrived, departed)
        and is_only_call(@calls, at, id)
        and meet_at(@calls, at + 1, change) {
      succeeds == (keeps_place(@calls, at, arrived, departed) and departed != @calls[at].departed)
    }
  }

  // So is the void of one that has no cargo, and isn't its voyage's first.
  claim every at in 1..@calls.size {
    if change.kind is :void_call(id)
        and is_only_call(@calls, at, id)
        and meet_at(@calls, at + 1, change) {
      succeeds
        == (@calls[at - 1].voyage == change.voyage
          and every cargo in @cargoes { cargo.discharge != :at(at) })
    }
  }

  boundary = @boundary_for(change)
  if change.kind is :correct_call(_, arrived, departed) {
    return @redated(boundary - 1, arrived, departed)
  }

  if change.kind is :void_call(_) { return @without(boundary - 1) }

  if @cargoes.any(cargo => cargo.loaded < boundary <= cargo.carried_to(@calls)) {
    fail Refusal.separates_cargo
  }

  var calls = copy @calls
  for at in 0..calls.size {
    invariant every i, call in @calls {
      calls[i] == if i < at { redrawn(call, change, i < boundary) } else { call }
    }

    calls[at] = redrawn(calls[at], change, at < boundary)
  }

  Itinerary { calls, cargoes: @cargoes }
}

fn Itinerary.redated(self, at: Int, arrived: DayNumber, departed: DayNumber) -> Itinerary
    fails Refusal {
  if not @can_redate(at, arrived, departed) { fail Refusal.calls_overlap }
  if departed == @calls[at].departed { fail Refusal.same_departure }

  var calls = copy @calls
  calls[at] = Call { ..calls[at], arrived, departed }
  Itinerary { calls, cargoes: @cargoes }
}

fn Itinerary.without(self, at: Int) -> Itinerary fails Refusal {
  if @has_cargo_at(at) { fail Refusal.call_in_use }
  if @is_alone_in_voyage(at) { fail Refusal.only_call }

  var calls = copy @calls
  _ = calls.remove(at)
  cargoes = @cargoes.map(cargo => Cargo {
    ..cargo,
    loaded: position_without(cargo.loaded, at),
    discharge: match cargo.discharge {
      :at(call) => :at(position_without(call, at))
      :expected(day) => :expected(day)
    },
  })

  Itinerary { calls, cargoes }
}

// Where a call is once another has been taken out.
pub fn position_without(position: Size, gone: Size) -> Size {
  if position > gone { position - 1 } else { position }
}

spec fn regroups_calls(change: Change) -> Bool {
  change.kind is :split(_) | :join | :move_boundary(_)
}

// The voyage that the call at a position should be in, once a change has been made.
spec fn voyage_after(change: Change, before: Itinerary, at: Int) -> Int {
  was = before.calls.get(at)?.voyage else 0
  match change.kind {
    :split(last_call) => if was == change.voyage and is_after(before, at, last_call) {
      change.next
    } else {
      was
    }
    :join => if was == change.next { change.voyage } else { was }
    :move_boundary(last_call) => {
      if was != change.voyage and was != change.next { return was }
      if is_after(before, at, last_call) { change.next } else { change.voyage }
    }
    :correct_call(_, _, _) | :void_call(_) => was
  }
}

// Whether a change is one that an accountant may ask for, at the gap before the call at a position.
spec fn is_fair(change: Change, calls: [Call], at: Int) -> Bool {
  left = calls.get(at - 1) else return false
  right = calls.get(at) else return false
  is_inside_a_voyage = left.voyage == right.voyage
  match change.kind {
    :join => meet_at(calls, at, change)
    :split(last_call) => is_only_call(calls, at - 1, last_call)
      and is_inside_a_voyage
      and left.voyage == change.voyage
      and every call in calls { call.voyage != change.next }
    :move_boundary(last_call) => is_only_call(calls, at - 1, last_call)
      and is_inside_a_voyage
      and (left.voyage == change.voyage or left.voyage == change.next)
      and any gap in 1..calls.size { meet_at(calls, gap, change) }
    :correct_call(_, _, _) | :void_call(_) => false
  }
}

spec fn meet_at(calls: [Call], at: Int, change: Change) -> Bool {
  change.voyage != change.next
    and calls.get(at - 1)?.voyage == change.voyage
    and calls.get(at)?.voyage == change.next
}

spec fn is_only_call(calls: [Call], at: Int, id: Int) -> Bool {
  every i, call in calls { (call.id == id) == (i == at) }
}

spec fn is_after(itinerary: Itinerary, at: Int, call_id: Int) -> Bool {
  any earlier in 0..itinerary.calls.size { earlier < at and itinerary.calls[earlier].id == call_id }
}

fn redrawn(call: Call, change: Change, is_before_boundary: Bool) -> Call {
  if not change.affects(call.voyage) { return call }
  Call { ..call, voyage: if is_before_boundary { change.voyage } else { change.next } }
}

pub fn Change.affects(self, voyage: Int) -> Bool { voyage == @voyage or voyage == @next }

// Returns the position of the first call that will come after `change.voyage`.
pub fn Itinerary.boundary_for(self, change: Change) -> Int fails Refusal {
  match change.kind {
    :correct_call(call, _, _) | :void_call(call) => {
      if @change_at(call, change.kind) != change { fail Refusal.not_at_boundary }
      @boundary_call(call) + 1
    }
    :join => @ends_of(change).1
    :split(last_call) | :move_boundary(last_call) => {
      (boundary, end) = @ends_of(change)
      at = @position_of(last_call) else fail Refusal.call_outside_voyages
      if not change.affects(@calls[at].voyage) { fail Refusal.call_outside_voyages }
      if at + 1 == end { fail Refusal.empty_voyage }
      if at + 1 == boundary { fail Refusal.same_boundary }
      at + 1
    }
  }
}

// Returns the positions that now come after `change.voyage`, and after both of its voyages.
fn Itinerary.ends_of(self, change: Change) -> (Int, Int) fails Refusal {
  last =
    @calls.find_last_where(call => call.voyage == change.voyage) else fail Refusal.unknown_voyage
  last_of_next = @calls.find_last_where(call => call.voyage == change.next)
  var end = last + 1
  if change.kind is :split(_) {
    if last_of_next is not none { fail Refusal.voyage_exists }
  } else {
    end = 1 + (last_of_next else fail Refusal.unknown_voyage)
    if @calls.get(last + 1)?.voyage != change.next { fail Refusal.not_consecutive }
  }

  (last + 1, end)
}
