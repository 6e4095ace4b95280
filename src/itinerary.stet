// A ship's port calls and cargoes, and how the calls are grouped into voyages.
import json { Json }
import sql { Row }
import time { DayNumber }
import ./daily { Accrual }
import ./money { Amount }

// A call has one voyage, so it can't be in two, or in none.
pub data Call { id: Int, arrived: DayNumber, departed: DayNumber, voyage: Int }
  where @arrived <= @departed

pub type Earning = on_discharge | by_days
pub Earning is Json, Row

// A cargo is aboard while its discharge is only expected.
pub type Discharge = at(call: Size) | expected(day: DayNumber)

// `loaded` and the discharge's `call` are positions among the ship's calls.
pub data Cargo { loaded: Size, discharge: Discharge, income: Amount, earning: Earning }

pub fn Cargo.is_aboard(self) -> Bool { @discharge is :expected(_) }

// The calls are in the order that the ship made them.
pub type Itinerary { pub readonly calls: List<Call>, pub readonly cargoes: List<Cargo> }
  claim are_in_order(@calls)
  claim voyages_are_unbroken(@calls)
  claim every cargo in @cargoes { is_in_one_voyage(cargo, @calls) }

spec fn are_in_order(calls: [Call]) -> Bool {
  every later in 0..calls.size {
    every earlier in 0..later { calls[earlier].departed <= calls[later].departed }
  }
}

// Whatever lies between two calls of a voyage is in that voyage too.
spec fn voyages_are_unbroken(calls: [Call]) -> Bool {
  every last in 0..calls.size {
    every first in 0..last {
      every between in first..last {
        if calls[first].voyage == calls[last].voyage { calls[between].voyage == calls[last].voyage }
      }
    }
  }
}

// A cargo that's aboard is in the latest voyage, which is the one that hasn't ended.
spec fn is_in_one_voyage(cargo: Cargo, calls: [Call]) -> Bool {
  match cargo.discharge {
    :at(call) =>
      cargo.loaded < call < calls.size and calls[cargo.loaded].voyage == calls[call].voyage
    :expected(_) =>
      cargo.loaded < calls.size and calls[cargo.loaded].voyage == calls[calls.size - 1].voyage
  }
}

// Returns the position of the last call that a cargo is carried to, so far.
pub fn Cargo.carried_to(self, calls: [Call]) -> Int {
  claim if @discharge is :at(call) { result == call } else { result == calls.size - 1 }

  if @discharge is :at(call) { call } else { calls.size - 1 }
}

// Returns none if the calls are out of order, a voyage is broken, or a cargo isn't inside one.
pub fn Itinerary.of(take calls: List<Call>, take cargoes: List<Cargo>) -> Itinerary? {
  claim if result is some(made) { made.calls == old calls and made.cargoes == old cargoes }

  var seen = Set<Int>()
  for at, call in calls {
    invariant every earlier in 0..at { seen.has(calls[earlier].voyage) }

    if at > 0 and calls[at - 1].departed > call.departed { return none }
    if at > 0 and calls[at - 1].voyage != call.voyage and seen.has(call.voyage) { return none }
    seen.add(call.voyage)
  }

  for cargo in cargoes {
    last = cargo.carried_to(calls)
    if not (cargo.loaded <= last < calls.size) or cargo.discharge == :at(cargo.loaded) {
      return none
    }

    if calls[cargo.loaded].voyage != calls[last].voyage { return none }
  }

  Itinerary { calls, cargoes }
}

pub fn Itinerary.position_of(self, call_id: Int) -> Int? {
  @calls.find_where(call => call.id == call_id)
}

// A boundary call is the last of any voyage but the ship's latest. That voyage ends with its
// departure.
pub fn Itinerary.is_at_boundary(self, at: Int) -> Bool {
  claim if 0 <= at < @calls.size { result == ends_a_voyage(@calls, at) }

  at + 1 < @calls.size and @calls[at].voyage != @calls[at + 1].voyage
}

// The ship has later calls, and none of them is in this call's voyage.
pub spec fn ends_a_voyage(calls: [Call], at: Int) -> Bool {
  at + 1 < calls.size
    and every i, later in calls { i <= at or later.voyage != calls.get(at)?.voyage }
}

pub fn Itinerary.is_alone_in_voyage(self, at: Int) -> Bool {
  voyage = @calls[at].voyage
  @calls.get(at - 1)?.voyage != voyage and @calls.get(at + 1)?.voyage != voyage
}

pub fn Itinerary.has_cargo_at(self, at: Int) -> Bool {
  @cargoes.any(cargo => cargo.loaded == at or cargo.discharge == :at(at))
}

// Returns the position that a new call would take, or none if the ship was in another port then. It
// can leave one port and reach the next on the same day.
pub fn Itinerary.place_for(self, arrived: DayNumber, departed: DayNumber) -> Int? {
  at = @calls.partition_point(call => (call.arrived, call.departed) <= (arrived, departed))
  if at > 0 and @calls[at - 1].departed > arrived { return none }
  if at < @calls.size and departed > @calls[at].arrived { return none }
  at
}

// Returns the voyage that has the day on which a new call at a position departs, or none if the
// ship has no calls.
pub fn Itinerary.voyage_for(self, at: Int, departed: DayNumber) -> Int? {
  previous = @calls.get(at - 1)
  if previous?.departed == departed { return previous?.voyage }
  @calls.get(at)?.voyage else previous?.voyage
}

// Whether the call at a position would keep its place with other dates.
pub fn Itinerary.can_redate(self, at: Int, arrived: DayNumber, departed: DayNumber) -> Bool {
  claim result == keeps_place(@calls, at, arrived, departed)

  call = Call { ..@calls[at], arrived, departed }
  (at == 0 or @calls[at - 1].precedes(call))
    and (at + 1 == @calls.size or call.precedes(@calls[at + 1]))
}

// With these dates a call overlaps neither neighbour, and is still listed between them.
spec fn keeps_place(calls: [Call], at: Int, arrived: Int, departed: Int) -> Bool {
  id = calls.get(at)?.id else 0
  (if calls.get(at - 1) is some(left) {
    left.departed <= arrived and (left.arrived < departed or left.id < id)
  })
    and (if calls.get(at + 1) is some(right) {
      departed <= right.arrived and (arrived < right.departed or id < right.id)
    })
}

// Calls that begin and end on the same day are in the order that they were recorded.
fn Call.precedes(self, later: Call) -> Bool {
  @departed <= later.arrived and (@arrived < later.departed or @id < later.id)
}

// ## Delaying

pub type DelayRefusal = calls_overlap | moves_boundary

// Returns the itinerary with the call at a position, and each later one, put off by some days.
pub fn Itinerary.delayed(self, at: Size, days: Int) -> Itinerary fails DelayRefusal {
  require at < @calls.size and days != 0

  // Those calls all move by the same days, and nothing else changes.
  claim if succeeds {
    result.cargoes == @cargoes and result.calls.size == @calls.size and every i, call in @calls {
      result.calls[i].id == call.id
        and result.calls[i].voyage == call.voyage
        and result.calls[i].arrived == call.arrived + if i < at { 0 } else { days }
        and result.calls[i].departed == call.departed + if i < at { 0 } else { days }
    }
  }

  // No two calls come to overlap or to change places, and no voyage ends on another day.
  claim if succeeds and are_listed_in_order(@calls) { are_listed_in_order(result.calls) }
  claim if succeeds {
    every i, call in @calls {
      if ends_a_voyage(@calls, i) { result.calls[i] == call }
    }
  }

  // It's refused only for a call that would do one of those.
  claim if fails :calls_overlap {
    at > 0 and not is_listed_before(@calls[at - 1], @calls[at], days)
  }

  claim if fails :moves_boundary {
    any i in at..@calls.size { ends_a_voyage(@calls, i) }
  }

  if at > 0 and not @calls[at - 1].precedes(@calls[at].put_off(days)) {
    fail DelayRefusal.calls_overlap
  }

  // Any voyage but the latest ends with one of these calls, and only an approval may move that.
  if @calls[at].voyage != @calls[@calls.size - 1].voyage { fail DelayRefusal.moves_boundary }

  var calls = copy @calls
  for i in at..calls.size { calls[i] = calls[i].put_off(days) }
  Itinerary { calls, cargoes: @cargoes }
}

spec fn are_listed_in_order(calls: [Call]) -> Bool {
  every at in 1..calls.size { is_listed_before(calls[at - 1], calls[at], 0) }
}

// Whether a call is over when another, put off by some days, begins, and also sorts before it by
// arrival, departure and id.
spec fn is_listed_before(first: Call, next: Call, days: Int) -> Bool {
  (arrived, departed) = (next.arrived + days, next.departed + days)
  first.departed <= arrived
    and (first.arrived < arrived
      or (first.arrived == arrived and first.departed < departed)
      or (first.arrived == arrived and first.departed == departed and first.id < next.id))
}

fn Call.put_off(self, days: Int) -> Call {
  Call { ..self, arrived: @arrived + days, departed: @departed + days }
}

// ## Earning

fn Itinerary.last_day(self, cargo: Cargo) -> DayNumber {
  match cargo.discharge {
    :at(call) => @calls[call].departed
    :expected(day) => max(day, @calls[cargo.loaded].departed)
  }
}

// Whether a cargo is still aboard that should have been discharged by the end of a day.
pub fn Itinerary.has_overdue_cargo(self, day: DayNumber) -> Bool {
  claim result
    == any cargo in @cargoes { cargo.discharge is :expected(_) and day >= @days_of(cargo).1 }

  @cargoes.any(cargo => cargo.is_aboard() and @last_day(cargo) <= day)
}

// Returns a cargo's income, with the days that earn it.
pub fn Itinerary.freight(self, cargo: Cargo) -> Accrual {
  require cargo.loaded < @calls.size
  claim result.amount == cargo.income
  claim every day: Int { result.cents_by(day) == @earned_by(cargo, day) }

  last_day = @last_day(cargo)
  first_day = match cargo.earning {
    :on_discharge => last_day
    :by_days => @calls[cargo.loaded].arrived
  }

  Accrual { first_day, last_day, amount: cargo.income }
}

// A cargo's first day and its last, for claims.
pub spec fn Itinerary.days_of(self, cargo: Cargo) -> (Int, Int) {
  loading = @calls.get(cargo.loaded) else return (0, 0)
  match cargo.discharge {
    :at(call) => (loading.arrived, @calls.get(call)?.departed else 0)
    :expected(day) => (loading.arrived, max(day, loading.departed))
  }
}

// What a cargo has earned by the end of a day, in cents.
pub spec fn Itinerary.earned_by(self, cargo: Cargo, day: Int) -> Int {
  (first, last) = @days_of(cargo)
  if day >= last { return cargo.income.units }
  if day < first or cargo.earning == :on_discharge { return 0 }
  cargo.income.units * (day - first + 1) / (last - first + 1)
}

// Earned by days, any run of a cargo's days has its exact share, to within less than a cent.
pub proof fn freight_is_divided_by_days(route: Itinerary, cargo: Cargo, from: Int, through: Int) {
  spec first = route.days_of(cargo).0
  spec last = route.days_of(cargo).1

  require cargo.earning == :by_days and first <= from <= through <= last

  spec all_days = last - first + 1
  spec cents = route.earned_by(cargo, through) - route.earned_by(cargo, from - 1)
  claim -all_days < cents * all_days - cargo.income.units * (through - from + 1) < all_days
}

// ## Regrouping

// Every change is to `voyage` and the one after it. A split makes `next`, and a join ends it.
pub data Change { voyage: Int, next: Int, kind: Kind }

// `last_call` is the id of the call with which `voyage` will end, and `call` of the one with which
// it ends now.
pub type Kind =
  | split(last_call: Int)
  | join
  | move_boundary(last_call: Int)
  | correct_call(call: Int, arrived: DayNumber, departed: DayNumber)
  | void_call(call: Int)

pub type Refusal =
  | unknown_voyage
  | voyage_exists
  | not_consecutive
  | call_outside_voyages
  | empty_voyage
  | same_boundary
  | separates_cargo
  | not_at_boundary
  | calls_overlap
  | call_in_use

// Returns the change of this kind to the two voyages that a boundary call lies between.
pub fn Itinerary.change_at(self, call_id: Int, kind: Kind) -> Change fails Refusal {
  at = @boundary_call(call_id)
  Change { voyage: @calls[at].voyage, next: @calls[at + 1].voyage, kind }
}

fn Itinerary.boundary_call(self, call_id: Int) -> Int fails Refusal {
  at = @position_of(call_id) else fail Refusal.not_at_boundary
  if not @is_at_boundary(at) { fail Refusal.not_at_boundary }
  at
}

// Returns the itinerary with the change made. A void depends on the charges too, and moves their
// positions, so Snapshot.regrouped has the rest of that.
pub fn Itinerary.regrouped(self, change: Change) -> Itinerary fails Refusal {
  // A split, a join or a move adds, loses, reorders or alters no call or cargo, and leaves other
  // voyages alone.
  claim if succeeds and regroups_calls(change) {
    result.cargoes == @cargoes and result.calls.size == @calls.size
  }

  claim if succeeds and regroups_calls(change) {
    every at, call in @calls {
      result.calls[at] == Call { ..call, voyage: voyage_after(change, self, at) }
    }
  }

  // A cargo only stands in the way of a change that would really separate it, or that would
  // end its voyage while it's aboard.
  claim if fails :separates_cargo {
    any cargo in @cargoes {
      voyage_after(change, self, cargo.loaded)
        != voyage_after(change, self, cargo.carried_to(@calls))
    }
  }

  // A change that makes sense is refused for no other reason.
  claim every at in 1..@calls.size {
    if is_fair(change, @calls, at) { succeeds or fails :separates_cargo }
  }

  // A correction or a void is of the call between its two voyages, and touches no other. Each cargo
  // keeps its calls, its income and its way of earning it.
  claim if succeeds and change.kind is :correct_call(id, arrived, departed) {
    result.cargoes == @cargoes and result.calls.size == @calls.size and any at in 0..@calls.size {
      @calls[at].id == id and meet_at(@calls, at + 1, change) and every i, call in @calls {
        result.calls[i] == if i == at { Call { ..call, arrived, departed } } else { call }
      }
    }
  }

  claim if succeeds and change.kind is :void_call(id) {
    @boundary_for(change) returns after
      and @calls[after - 1].id == id
      and meet_at(@calls, after, change)
      and not @has_cargo_at(after - 1)
      and result.calls == @calls[..after - 1] + @calls[after..]
  }

  claim if succeeds {
    result.cargoes.size == @cargoes.size and every i, cargo in @cargoes {
      result.cargoes[i].income == cargo.income
        and result.cargoes[i].earning == cargo.earning
        and result.calls[result.cargoes[i].loaded].id == @calls[cargo.loaded].id
        and match (cargo.discharge, result.cargoes[i].discharge) {
          (:at(was), :at(now)) => result.calls[now].id == @calls[was].id
          (was, now) => now == was
        }
    }
  }

  // Neither leaves a voyage without a call.
  claim if succeeds and not regroups_calls(change) {
    every call in @calls {
      any kept in result.calls { kept.voyage == call.voyage }
    }
  }

  // Any other departure that keeps a boundary call between its neighbours is accepted.
  claim every at in 0..@calls.size {
    if change.kind is :correct_call(id, arrived, departed)
        and is_only_call(@calls, at, id)
        and meet_at(@calls, at + 1, change) {
      succeeds == (keeps_place(@calls, at, arrived, departed) and departed != @calls[at].departed)
    }
  }

  // So is the void of one that has no cargo, and isn't its voyage's first.
  claim every at in 1..@calls.size {
    if change.kind is :void_call(id)
        and is_only_call(@calls, at, id)
        and meet_at(@calls, at + 1, change) {
      succeeds
        == (@calls[at - 1].voyage == change.voyage
          and every cargo in @cargoes { cargo.discharge != :at(at) })
    }
  }

  boundary = @boundary_for(change)
  if change.kind is :correct_call(_, arrived, departed) {
    return @redated(boundary - 1, arrived, departed)
  }

  if change.kind is :void_call(_) { return @without(boundary - 1) }

  if @cargoes.any(cargo => cargo.loaded < boundary <= cargo.carried_to(@calls)) {
    fail Refusal.separates_cargo
  }

  var calls = copy @calls
  for at in 0..calls.size {
    invariant every i, call in @calls {
      calls[i] == if i < at { redrawn(call, change, i < boundary) } else { call }
    }

    calls[at] = redrawn(calls[at], change, at < boundary)
  }

  Itinerary { calls, cargoes: @cargoes }
}

fn Itinerary.redated(self, at: Int, arrived: DayNumber, departed: DayNumber) -> Itinerary
    fails Refusal {
  if not @can_redate(at, arrived, departed) { fail Refusal.calls_overlap }
  if departed == @calls[at].departed { fail Refusal.same_boundary }

  var calls = copy @calls
  calls[at] = Call { ..calls[at], arrived, departed }
  Itinerary { calls, cargoes: @cargoes }
}

fn Itinerary.without(self, at: Int) -> Itinerary fails Refusal {
  if @has_cargo_at(at) { fail Refusal.call_in_use }
  if @is_alone_in_voyage(at) { fail Refusal.empty_voyage }

  var calls = copy @calls
  _ = calls.remove(at)
  cargoes = @cargoes.map(cargo => Cargo {
    ..cargo,
    loaded: position_without(cargo.loaded, at),
    discharge: match cargo.discharge {
      :at(call) => :at(position_without(call, at))
      :expected(day) => :expected(day)
    },
  })

  Itinerary { calls, cargoes }
}

// Where a call is once another has been taken out.
pub fn position_without(position: Size, gone: Size) -> Size {
  if position > gone { position - 1 } else { position }
}

spec fn regroups_calls(change: Change) -> Bool {
  change.kind is :split(_) | :join | :move_boundary(_)
}

// The voyage that the call at a position should be in, once a change has been made.
spec fn voyage_after(change: Change, before: Itinerary, at: Int) -> Int {
  was = before.calls.get(at)?.voyage else 0
  match change.kind {
    :split(last_call) => if was == change.voyage and is_after(before, at, last_call) {
      change.next
    } else {
      was
    }
    :join => if was == change.next { change.voyage } else { was }
    :move_boundary(last_call) => {
      if was != change.voyage and was != change.next { return was }
      if is_after(before, at, last_call) { change.next } else { change.voyage }
    }
    :correct_call(_, _, _) | :void_call(_) => was
  }
}

// Whether a change is one that an accountant may ask for, at the gap before the call at a position.
spec fn is_fair(change: Change, calls: [Call], at: Int) -> Bool {
  left = calls.get(at - 1) else return false
  right = calls.get(at) else return false
  is_inside_a_voyage = left.voyage == right.voyage
  match change.kind {
    :join => meet_at(calls, at, change)
    :split(last_call) => is_only_call(calls, at - 1, last_call)
      and is_inside_a_voyage
      and left.voyage == change.voyage
      and every call in calls { call.voyage != change.next }
    :move_boundary(last_call) => is_only_call(calls, at - 1, last_call)
      and is_inside_a_voyage
      and (left.voyage == change.voyage or left.voyage == change.next)
      and any gap in 1..calls.size { meet_at(calls, gap, change) }
    :correct_call(_, _, _) | :void_call(_) => false
  }
}

spec fn meet_at(calls: [Call], at: Int, change: Change) -> Bool {
  change.voyage != change.next
    and calls.get(at - 1)?.voyage == change.voyage
    and calls.get(at)?.voyage == change.next
}

spec fn is_only_call(calls: [Call], at: Int, id: Int) -> Bool {
  every i, call in calls { (call.id == id) == (i == at) }
}

spec fn is_after(itinerary: Itinerary, at: Int, call_id: Int) -> Bool {
  any earlier in 0..itinerary.calls.size { earlier < at and itinerary.calls[earlier].id == call_id }
}

fn redrawn(call: Call, change: Change, is_before_boundary: Bool) -> Call {
  if not change.affects(call.voyage) { return call }
  Call { ..call, voyage: if is_before_boundary { change.voyage } else { change.next } }
}

pub fn Change.affects(self, voyage: Int) -> Bool { voyage == @voyage or voyage == @next }

// Returns the position of the first call that will come after `change.voyage`.
pub fn Itinerary.boundary_for(self, change: Change) -> Int fails Refusal {
  match change.kind {
    :correct_call(call, _, _) | :void_call(call) => {
      if @change_at(call, change.kind) != change { fail Refusal.not_at_boundary }
      @boundary_call(call) + 1
    }
    :join => @ends_of(change).1
    :split(last_call) | :move_boundary(last_call) => {
      (boundary, end) = @ends_of(change)
      at = @position_of(last_call) else fail Refusal.call_outside_voyages
      if not change.affects(@calls[at].voyage) { fail Refusal.call_outside_voyages }
      if at + 1 == end { fail Refusal.empty_voyage }
      if at + 1 == boundary { fail Refusal.same_boundary }
      at + 1
    }
  }
}

// Returns the positions that now come after `change.voyage`, and after both of its voyages.
fn Itinerary.ends_of(self, change: Change) -> (Int, Int) fails Refusal {
  last =
    @calls.find_last_where(call => call.voyage == change.voyage) else fail Refusal.unknown_voyage
  last_of_next = @calls.find_last_where(call => call.voyage == change.next)
  var end = last + 1
  if change.kind is :split(_) {
    if last_of_next is not none { fail Refusal.voyage_exists }
  } else {
    end = 1 + (last_of_next else fail Refusal.unknown_voyage)
    if @calls.get(last + 1)?.voyage != change.next { fail Refusal.not_consecutive }
  }

  (last + 1, end)
}
