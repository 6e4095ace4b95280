// What a regrouping asks for, and what that does to a ship's calls and books.
import time { DayNumber }
import ./books { Books, Charge, Snapshot }
import ./itinerary { Itinerary, VoyagePair, is_only_call, meet_at }
import ./ledger
import ./refusals { Refusal }

pub data Change { voyage: Int, next: Int, kind: Kind }

// `last_call` is the id of the call with which `voyage` will end, and `call` of the one with which
// it ends now.
pub type Kind =
  | split(last_call: Int)
  | join
  | move_boundary(last_call: Int)
  | correct_call(call: Int, arrived: DayNumber, departed: DayNumber)
  | void_call(call: Int)

fn Change.voyages(self) -> VoyagePair { VoyagePair { first: @voyage, next: @next } }

// Whether the books, and not only the calls, have a say in whether the change can be made.
pub fn Change.depends_on_books(self) -> Bool { @kind is :void_call(_) }

// Returns the calls and the books with the change made.
pub fn Change.applied_to(self, before: Snapshot) -> Snapshot fails Refusal {
  claim if succeeds { keeps_the_entries(before, result) }

  (route, books, voyages) = (before.route, before.books, @voyages())
  match @kind {
    :split(call) => Snapshot { route: route.split(voyages, call), books }
    :join => Snapshot { route: route.joined(voyages), books }
    :move_boundary(call) => Snapshot { route: route.with_boundary_moved(voyages, call), books }
    :correct_call(call, arrived, departed) => Snapshot {
      route: route.redated(voyages, call, arrived, departed),
      books,
    }
    :void_call(call) => voided(before, voyages, call)
  }
}

fn voided(before: Snapshot, voyages: VoyagePair, call_id: Int) -> Snapshot fails Refusal {
  spec calls = before.route.calls

  // It takes out the call between the two voyages, which has no cargo, and touches no other.
  claim if succeeds {
    any at in 0..calls.size {
      calls[at].id == call_id
        and meet_at(calls, at + 1, voyages)
        and not before.route.has_cargo_at(at)
        and result.route.calls == calls[..at] + calls[at + 1..]
    }
  }

  claim if succeeds { keeps_the_entries(before, result) }

  // It leaves no voyage without a call.
  claim if succeeds {
    every call in calls {
      any kept in result.route.calls { kept.voyage == call.voyage }
    }
  }

  // It's accepted just if that call isn't its voyage's first, and has no cargo and no charge.
  claim every at in 1..calls.size {
    if is_only_call(calls, at, call_id) and meet_at(calls, at + 1, voyages) {
      succeeds
        == (calls[at - 1].voyage == voyages.first
          and (every cargo in before.route.cargoes { cargo.discharge != :at(at) })
          and every charge in before.books.charges { charge.call != at })
    }
  }

  at = before.route.position_between(voyages, call_id)
  if before.is_in_use(at) { fail Refusal.call_in_use }
  if before.route.is_alone_in_voyage(at) { fail Refusal.only_call }

  charges = before.books.charges.map(charge => Charge {
    ..charge,
    call: itinerary.position_without(charge.call, at),
  })

  Snapshot { route: before.route.without(at), books: Books { ..before.books, charges } }
}

// ## Terms and lemmas for the claims

// Every charge and cargo is on the same calls, whatever their positions now are, and nothing else
// about the money has changed.
spec fn keeps_the_entries(from: Snapshot, to: Snapshot) -> Bool {
  keeps_the_books(from, to) and keeps_the_cargoes(from.route, to.route)
}

spec fn keeps_the_books(from: Snapshot, to: Snapshot) -> Bool {
  to.books == Books { ..from.books, charges: to.books.charges }
    and to.books.charges.size == from.books.charges.size
    and every i, charge in from.books.charges {
      to.books.charges[i].amount == charge.amount
        and to.route.calls.get(to.books.charges[i].call)?.id
          == from.route.calls.get(charge.call)?.id
    }
}

spec fn keeps_the_cargoes(from: Itinerary, to: Itinerary) -> Bool {
  to.cargoes.size == from.cargoes.size and every i, cargo in from.cargoes {
    to.cargoes[i].income == cargo.income
      and to.cargoes[i].earning == cargo.earning
      and to.calls[to.cargoes[i].loaded].id == from.calls[cargo.loaded].id
      and match (cargo.discharge, to.cargoes[i].discharge) {
        (:at(was), :at(now)) => to.calls[now].id == from.calls[was].id
        (was, now) => now == was
      }
  }
}

// A ledger after a regrouping has the totals of the one before it.
pub proof fn regrouping_keeps_the_totals(before: Snapshot, change: Change, kind: ledger.Kind) {
  require before.books.charges.all(charge => charge.call < before.route.calls.size)
  require before.books.daily_costs.is_empty() or not before.route.calls.is_empty()
  require before.books.period_ends.is_sorted()

  claim if change.applied_to(before) returns after {
    after.books.ledger(after.route).total(kind) == before.books.ledger(before.route).total(kind)
  }
}
