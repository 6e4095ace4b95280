// What a regrouping asks for, and what that does to a ship's calls and books.
import json { Json }
import sql { Row }
import time { Date }
import ./books { Books, Charge, Snapshot }
import ./itinerary { Itinerary, VoyagePair, is_only_call, meet_at }
import ./ledger { Kind }
import ./refusals { Refusal }

pub type ChangeKind = split | join | move_boundary | correct_call | void_call
pub ChangeKind is Json, Row

// A change is stored, shown and applied in this one shape. `last_call_id` is the call with which a
// split or a move is to end the voyage. `call_id` is the boundary call of a correction or a void,
// and the dates are a correction's.
pub data Change is Row {
  kind: ChangeKind,
  voyage_id: Int,
  next_voyage_id: Int,
  last_call_id: Int? = none,
  call_id: Int? = none,
  arrived_on: Date? = none,
  departed_on: Date? = none,
}

pub Change is Json { writes_null = true }

fn Change.voyages(self) -> VoyagePair { VoyagePair { first: @voyage_id, next: @next_voyage_id } }

// Whether the books, and not only the calls, have a say in whether the change can be made.
pub fn Change.depends_on_books(self) -> Bool { @kind == :void_call }

// Returns the calls and the books with the change made.
pub fn Change.applied_to(self, before: Snapshot) -> Snapshot fails Refusal {
  // It has the answer of the function for its kind, whose own claims say what that is.
  claim if succeeds { @calls_after(before) == result.route } else { @calls_after(before) is none }
  claim if succeeds { keeps_the_entries(before, result) }

  (route, books, voyages) = (before.route, before.books, @voyages())
  match (@kind, @last_call_id, @call_id, @arrived_on, @departed_on) {
    (:split, some(call), _, _, _) => Snapshot { route: route.split(voyages, call), books }
    (:join, _, _, _, _) => Snapshot { route: route.joined(voyages), books }
    (:move_boundary, some(call), _, _, _) => Snapshot {
      route: route.with_boundary_moved(voyages, call),
      books,
    }
    (:correct_call, _, some(call), some(arrived), some(departed)) => Snapshot {
      route: route.redated(voyages, call, arrived.day_number(), departed.day_number()),
      books,
    }
    (:void_call, _, some(call), _, _) => voided(before, voyages, call)
    else => panic("a proposal and the table's constraints give each kind its call and its dates")
  }
}

fn voided(before: Snapshot, voyages: VoyagePair, call_id: Int) -> Snapshot fails Refusal {
  spec calls = before.route.calls

  // It takes out the call between the two voyages, which has no cargo, and touches no other.
  claim if succeeds {
    any at in 0..calls.size {
      calls[at].id == call_id
        and meet_at(calls, at + 1, voyages)
        and not before.route.has_cargo_at(at)
        and result.route.calls == calls[..at] + calls[at + 1..]
    }
  }

  claim if succeeds { keeps_the_entries(before, result) }

  // It leaves no voyage without a call.
  claim if succeeds {
    every call in calls {
      any kept in result.route.calls { kept.voyage == call.voyage }
    }
  }

  // It's accepted just if that call isn't its voyage's first, and has no cargo and no charge.
  claim every at in 1..calls.size {
    if is_only_call(calls, at, call_id) and meet_at(calls, at + 1, voyages) {
      succeeds
        == (calls[at - 1].voyage == voyages.first
          and (every cargo in before.route.cargoes { cargo.discharge != :at(at) })
          and every charge in before.books.charges { charge.call != at })
    }
  }

  at = before.route.position_between(voyages, call_id)
  if before.is_in_use(at) { fail Refusal.call_in_use }
  if before.route.is_alone_in_voyage(at) { fail Refusal.only_call }

  charges = before.books.charges.map(charge => Charge {
    ..charge,
    call: itinerary.position_without(charge.call, at),
  })

  Snapshot { route: before.route.without(at), books: Books { ..before.books, charges } }
}

// ## Terms and lemmas for the claims

// The calls that a change's own function returns, or none if that refuses it.
spec fn Change.calls_after(self, before: Snapshot) -> Itinerary? {
  (route, voyages) = (before.route, VoyagePair { first: @voyage_id, next: @next_voyage_id })
  match @kind {
    :split if @last_call_id is some(id) and route.split(voyages, id) returns made => made
    :join if route.joined(voyages) returns made => made
    :move_boundary
      if @last_call_id is some(id) and route.with_boundary_moved(voyages, id) returns made => made
    :correct_call
      if (@call_id, @arrived_on, @departed_on) is (some(id), some(from), some(to))
        and route.redated(voyages, id, from.day_number(), to.day_number()) returns made => made
    :void_call if @call_id is some(id) and voided(before, voyages, id) returns made => made.route
    else => none
  }
}

// Every charge and cargo is on the same calls, whatever their positions now are, and nothing else
// about the money has changed.
spec fn keeps_the_entries(from: Snapshot, to: Snapshot) -> Bool {
  keeps_the_books(from, to) and keeps_the_cargoes(from.route, to.route)
}

spec fn keeps_the_books(from: Snapshot, to: Snapshot) -> Bool {
  to.books == Books { ..from.books, charges: to.books.charges }
    and to.books.charges.size == from.books.charges.size
    and every i, charge in from.books.charges {
      to.books.charges[i].amount == charge.amount
        and to.route.calls.get(to.books.charges[i].call)?.id
          == from.route.calls.get(charge.call)?.id
    }
}

spec fn keeps_the_cargoes(from: Itinerary, to: Itinerary) -> Bool {
  to.cargoes.size == from.cargoes.size and every i, cargo in from.cargoes {
    to.cargoes[i].income == cargo.income
      and to.cargoes[i].earning == cargo.earning
      and to.calls[to.cargoes[i].loaded].id == from.calls[cargo.loaded].id
      and match (cargo.discharge, to.cargoes[i].discharge) {
        (:at(was), :at(now)) => to.calls[now].id == from.calls[was].id
        (was, now) => now == was
      }
  }
}

// A proposal that doesn't depend on the books is accepted or refused alike, whatever they have.
pub proof fn books_have_no_other_say(
  change: Change,
  route: Itinerary,
  books: Books,
  others: Books,
) {
  require not change.depends_on_books()

  claim (change.applied_to(Snapshot { route, books }) returns _)
    == (change.applied_to(Snapshot { route, books: others }) returns _)
}

// A ledger after a regrouping has the totals of the one before it.
pub proof fn regrouping_keeps_the_totals(before: Snapshot, change: Change, kind: Kind) {
  require before.books.charges.all(charge => charge.call < before.route.calls.size)
  require before.books.daily_costs.is_empty() or not before.route.calls.is_empty()
  require before.books.period_ends.is_sorted()

  claim if change.applied_to(before) returns after {
    after.books.ledger(after.route).total(kind) == before.books.ledger(before.route).total(kind)
  }
}
