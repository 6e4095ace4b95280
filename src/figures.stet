// A ledger and an itinerary, as the accountants read them.
import json { Json }
import time { Date }
import ./itinerary { Call, Itinerary }
import ./ledger { Account, Ledger }
import ./money { Money }

pub data Figures is Json {
  cargo_income: Money,
  port_charges: Money,
  daily_costs: Money,
  profit: Money,
}

fn Figures.new(cargo_income: Money, port_charges: Money, daily_costs: Money) -> Figures {
  Figures {
    cargo_income,
    port_charges,
    daily_costs,
    profit: cargo_income - port_charges - daily_costs,
  }
}

// A voyage's balances for a period, with its income less its costs as the profit.
pub spec fn Figures.are_of(self, filed: Ledger, voyage: Int, period: Int) -> Bool {
  @cargo_income == filed.balance(Account { voyage, period, kind: :cargo_income })
    and @port_charges == filed.balance(Account { voyage, period, kind: :port_charges })
    and @daily_costs == filed.balance(Account { voyage, period, kind: :daily_costs })
    and @profit.units == @cargo_income.units - @port_charges.units - @daily_costs.units
}

pub fn Figures.of(filed: Ledger, voyage: Int, period: Int) -> Figures {
  claim result.are_of(filed, voyage, period)

  Figures(
    filed.balance(Account { voyage, period, kind: :cargo_income }),
    filed.balance(Account { voyage, period, kind: :port_charges }),
    filed.balance(Account { voyage, period, kind: :daily_costs }),
  )
}

// One voyage's figures for one period.
pub data Line is Json { period: Int, voyage_id: Int, figures: Figures }

// Returns the lines that aren't all zeros, by period and then by voyage.
pub fn lines(filed: Ledger) -> List<Line> {
  claim every line in result { line.figures.are_of(filed, line.voyage_id, line.period) }
  claim every account: Account {
    filed.balance(account) == 0 or has_line(result, account.voyage, account.period)
  }

  var used = Set<(Int, Int)>()
  for account, amount in filed.balances {
    invariant every done: Account {
      _rest.has(done) or filed.balance(done) == 0 or used.has((done.period, done.voyage))
    }

    if amount != 0 { used.add((account.period, account.voyage)) }
  }

  used.keys().sorted().map(((period, voyage_id)) => Line {
    period,
    voyage_id,
    figures: Figures.of(filed, voyage_id, period),
  })
}

pub spec fn has_line(among: [Line], voyage: Int, period: Int) -> Bool {
  any line in among { line.voyage_id == voyage and line.period == period }
}

pub fn total(parts: [Line]) -> Figures {
  Figures(
    parts.sum(line => line.figures.cargo_income),
    parts.sum(line => line.figures.port_charges),
    parts.sum(line => line.figures.daily_costs),
  )
}

// A voyage's calls and days. A ship's first voyage has no first day, and its last has no last day.
pub data Outline { call_ids: List<Int> = [], first_day: Date? = none, last_day: Date? = none }
pub Outline is Json { writes_null = true }

// Returns each voyage's outline, in the order that they were sailed.
pub fn outlines(route: Itinerary) -> Map<Int, Outline> {
  claim every voyage: Int { lists_calls(result.get(voyage), route.calls, voyage) }

  var found = Map<Int, Outline>()
  for at, call in route.calls {
    invariant every voyage: Int { lists_calls(found.get(voyage), route.calls[..at], voyage) }

    edit outline = found.get_or_insert(call.voyage, Outline {})
    if at > 0 and outline.call_ids.is_empty() {
      outline.first_day = Date.from_day_number(route.calls[at - 1].departed + 1)
    }

    outline.call_ids.push(call.id)
    outline.last_day = if at + 1 < route.calls.size {
      Date.from_day_number(call.departed)
    } else {
      none
    }
  }

  found
}

// The outline has just the voyage's calls, in order.
pub spec fn lists_calls(outline: Outline?, calls: [Call], voyage: Int) -> Bool {
  own = calls.filter(call => call.voyage == voyage).map(call => call.id)
  if outline is some(found) { found.call_ids == own } else { own.size == 0 }
}
