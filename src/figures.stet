// A ledger and an itinerary, as the accountants read them.
import json { Json }
import time { Date }
import ./itinerary { Itinerary }
import ./ledger { Account, Ledger }
import ./money { Money }

pub data Figures is Json {
  cargo_income: Money,
  port_charges: Money,
  daily_costs: Money,
  profit: Money,
}

fn Figures.new(cargo_income: Money, port_charges: Money, daily_costs: Money) -> Figures {
  Figures {
    cargo_income,
    port_charges,
    daily_costs,
    profit: cargo_income - port_charges - daily_costs,
  }
}

pub fn Figures.of(filed: Ledger, voyage: Int, period: Int) -> Figures {
  Figures(
    filed.balance(Account { voyage, period, kind: :cargo_income }),
    filed.balance(Account { voyage, period, kind: :port_charges }),
    filed.balance(Account { voyage, period, kind: :daily_costs }),
  )
}

// One voyage's figures for one period.
pub data Line is Json { period: Int, voyage_id: Int, figures: Figures }

// Returns the lines that aren't all zeros, by period and then by voyage.
pub fn lines(filed: Ledger) -> List<Line> {
  var used = Set<(Int, Int)>()
  for account, amount in filed.balances {
    if amount != 0 { used.add((account.period, account.voyage)) }
  }

  used.keys().sorted().map(((period, voyage_id)) => Line {
    period,
    voyage_id,
    figures: Figures.of(filed, voyage_id, period),
  })
}

pub fn total(parts: [Line]) -> Figures {
  Figures(
    parts.sum(line => line.figures.cargo_income),
    parts.sum(line => line.figures.port_charges),
    parts.sum(line => line.figures.daily_costs),
  )
}

// A voyage's calls and days. A ship's first voyage has no first day, and its last has no last day.
pub data Outline { call_ids: List<Int> = [], first_day: Date? = none, last_day: Date? = none }
pub Outline is Json { writes_null = true }

// Returns each voyage's outline, in the order that they were sailed.
pub fn outlines(route: Itinerary) -> Map<Int, Outline> {
  var found = Map<Int, Outline>()
  for at, call in route.calls {
    edit outline = found.get_or_insert(call.voyage, Outline {})
    if at > 0 and outline.call_ids.is_empty() {
      outline.first_day = Date.from_day_number(route.calls[at - 1].departed + 1)
    }

    outline.call_ids.push(call.id)
    outline.last_day = if at + 1 < route.calls.size {
      Date.from_day_number(call.departed)
    } else {
      none
    }
  }

  found
}
