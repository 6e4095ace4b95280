// A ship's port calls and cargoes, and how the calls are grouped into voyages.
import json { Json }
import sql { Row }
import time { Date, DayNumber }
import ./daily { Accrual }
import ./money { Amount }
import ./refusals { Refusal }

part itinerary/recording, itinerary/delaying, itinerary/earning, itinerary/regrouping

// A call has one voyage, so it can't be in two, or in none.
pub data Call { id: Int, arrived: DayNumber, departed: DayNumber, voyage: Int }
  where @arrived <= @departed

pub type Earning = on_discharge | by_days
pub Earning is Json, Row

// A cargo is aboard while its discharge is only expected.
pub type Discharge = at(call: Size) | expected(day: DayNumber)

// Requests and rows both keep a discharge in two fields, and are both checked to fill just one.
pub fn Discharge.of(call: Size?, expected_on: Date?) -> Discharge {
  match (call, expected_on) {
    (some(at), none) => :at(at)
    (none, some(day)) => :expected(day.day_number())
    else => panic("a cargo has either a discharge call or an expected day")
  }
}

// `loaded` and the discharge's `call` are positions among the ship's calls.
pub data Cargo { loaded: Size, discharge: Discharge, income: Amount, earning: Earning }

pub fn Cargo.is_aboard(self) -> Bool { @discharge is :expected(_) }

// The calls are in the order that the ship made them.
pub type Itinerary { pub readonly calls: List<Call>, pub readonly cargoes: List<Cargo> }
  claim are_in_order(@calls)
  claim voyages_are_unbroken(@calls)
  claim every cargo in @cargoes { is_in_one_voyage(cargo, @calls) }

spec fn are_in_order(calls: [Call]) -> Bool {
  every later in 0..calls.size {
    every earlier in 0..later { calls[earlier].departed <= calls[later].departed }
  }
}

// Whatever lies between two calls of a voyage is in that voyage too.
spec fn voyages_are_unbroken(calls: [Call]) -> Bool {
  every last in 0..calls.size {
    every first in 0..last {
      every between in first..last {
        if calls[first].voyage == calls[last].voyage { calls[between].voyage == calls[last].voyage }
      }
    }
  }
}

// A cargo that's aboard is in the latest voyage, which is the one that hasn't ended.
spec fn is_in_one_voyage(cargo: Cargo, calls: [Call]) -> Bool {
  match cargo.discharge {
    :at(call) =>
      cargo.loaded < call < calls.size and calls[cargo.loaded].voyage == calls[call].voyage
    :expected(_) =>
      cargo.loaded < calls.size and calls[cargo.loaded].voyage == calls[calls.size - 1].voyage
  }
}

// Returns the position of the last call that a cargo is carried to, so far.
pub fn Cargo.carried_to(self, calls: [Call]) -> Int {
  claim if @discharge is :at(call) { result == call } else { result == calls.size - 1 }

  if @discharge is :at(call) { call } else { calls.size - 1 }
}

// Returns none if the calls are out of order, a voyage is broken, or a cargo isn't inside one.
pub fn Itinerary.of(take calls: List<Call>, take cargoes: List<Cargo>) -> Itinerary? {
  claim if result is some(made) { made.calls == old calls and made.cargoes == old cargoes }

  var seen = Set<Int>()
  for at, call in calls {
    invariant every earlier in 0..at { seen.has(calls[earlier].voyage) }

    if at > 0 and calls[at - 1].departed > call.departed { return none }
    if at > 0 and calls[at - 1].voyage != call.voyage and seen.has(call.voyage) { return none }
    seen.add(call.voyage)
  }

  for cargo in cargoes {
    last = cargo.carried_to(calls)
    if not (cargo.loaded <= last < calls.size) or cargo.discharge == :at(cargo.loaded) {
      return none
    }

    if calls[cargo.loaded].voyage != calls[last].voyage { return none }
  }

  Itinerary { calls, cargoes }
}

pub fn Itinerary.position_of(self, call_id: Int) -> Int? {
  @calls.find_where(call => call.id == call_id)
}

// A boundary call is the last of any voyage but the ship's latest. That voyage ends with its
// departure.
pub fn Itinerary.is_at_boundary(self, at: Int) -> Bool {
  claim if 0 <= at < @calls.size { result == ends_a_voyage(@calls, at) }

  at + 1 < @calls.size and @calls[at].voyage != @calls[at + 1].voyage
}

// The ship has later calls, and none of them is in this call's voyage.
pub spec fn ends_a_voyage(calls: [Call], at: Int) -> Bool {
  at + 1 < calls.size
    and every i, later in calls { i <= at or later.voyage != calls.get(at)?.voyage }
}

pub fn Itinerary.is_alone_in_voyage(self, at: Int) -> Bool {
  voyage = @calls[at].voyage
  @calls.get(at - 1)?.voyage != voyage and @calls.get(at + 1)?.voyage != voyage
}

pub fn Itinerary.has_cargo_at(self, at: Int) -> Bool {
  @cargoes.any(cargo => cargo.loaded == at or cargo.discharge == :at(at))
}
