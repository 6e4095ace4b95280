// Loads a ship's rows as the values that the rules work on.
import sql { Row }
import time { Date }
import server/db { Tx }
import server/row
import ./access { LockedShip, ReportedLines, Ship }
import ./books { Books, Charge, Snapshot }
import ./daily { Accrual }
import ./itinerary { Call, Cargo, Discharge, Earning, Itinerary }
import ./ledger { Account, Kind, Ledger }
import ./money { Amount, Money }

data CallRow is Row { id: Int, arrived_on: Date, departed_on: Date, voyage_id: Int }

pub data CargoRow is Row {
  load_call_id: Int,
  discharge_call_id: Int?,
  expected_discharge_on: Date?,
  income: Amount,
  earning: Earning,
}

fn CargoRow.cargo(self, positions: Map<Int, Size>) -> Cargo {
  Cargo {
    loaded: positions[@load_call_id],
    discharge: Discharge.of(@discharge_call_id.map(id => positions[id]), @expected_discharge_on),
    income: @income,
    earning: @earning,
  }
}

pub fn load_itinerary(edit tx: Tx, ship: Ship) -> Itinerary {
  calls = load_calls(edit tx, ship)
  cargoes = tx.all<CargoRow>("""
    select load_call_id, discharge_call_id, expected_discharge_on, income, earning
    from {ship.cargoes()}
    """)
  itinerary_from(calls, cargoes)
}

// Returns the income of each of these cargoes, with the days that earn it.
pub fn load_freights(edit tx: Tx, ship: Ship, cargoes: [CargoRow]) -> List<Accrual> {
  route = itinerary_from(load_calls(edit tx, ship), cargoes)
  route.cargoes.map(cargo => route.freight(cargo))
}

fn load_calls(edit tx: Tx, ship: Ship) -> List<Call> {
  tx.all<CallRow>("""
    select id, arrived_on, departed_on, voyage_id from {ship.calls()}
    order by arrived_on, departed_on, id
    """)
    .map(call => Call {
      id: call.id,
      arrived: call.arrived_on.day_number(),
      departed: call.departed_on.day_number(),
      voyage: call.voyage_id,
    })
}

fn itinerary_from(take calls: List<Call>, rows: [CargoRow]) -> Itinerary {
  positions = positions_by_id(calls)
  Itinerary.of(calls, rows.map(stored => stored.cargo(positions)))
    else panic("the database keeps calls in order, voyages unbroken, and each cargo in one")
}

data ChargesRow is Row { call_id: Int, amount: Money }
data DailyCostRow is Row { first_day: Date, last_day: Date, amount: Amount }

pub fn load_books(edit tx: Tx, ship: Ship, route: Itinerary) -> Books {
  positions = positions_by_id(route.calls)
  charges = tx.all<ChargesRow>(
    "select call_id, sum(amount) as amount from {ship.charges()} group by call_id"
  )
  costs = tx.all<DailyCostRow>("select first_day, last_day, amount from {ship.daily_costs()}")
  ends = tx.all<Date>("select ends_on from {ship.periods()} order by number")

  Books {
    charges: charges.map(charge => Charge {
      call: positions[charge.call_id],
      amount: charge.amount,
    }),
    daily_costs: costs.map(cost => Accrual {
      first_day: cost.first_day.day_number(),
      last_day: cost.last_day.day_number(),
      amount: cost.amount,
    }),
    period_ends: ends.map(end => end.day_number()),
  }
}

pub fn load_snapshot(edit tx: Tx, ship: Ship) -> Snapshot {
  route = load_itinerary(edit tx, ship)
  books = load_books(edit tx, ship, route)
  Snapshot { route, books }
}

// One report, with its adjustments to earlier periods.
pub fn load_report(edit tx: Tx, ship: Ship, number: Int) -> Ledger {
  sum_lines(edit tx, ship.reported_lines().where("report = {number}"))
}

// Each closed period as its own report gave it, with no later adjustments.
pub fn load_first_reported(edit tx: Tx, ship: Ship) -> Ledger {
  sum_lines(edit tx, ship.reported_lines().where("report = period"))
}

pub fn load_all_reported(edit tx: Tx, ship: Ship) -> Ledger {
  sum_lines(edit tx, ship.reported_lines())
}

data BalanceRow is Row { voyage_id: Int, period: Int, kind: Kind, amount: Money }

// An account that has come back to zero is left out. Each regrouping can leave thousands of those,
// whereas the rest were all in one ledger, so the quotas bound them.
fn sum_lines(edit tx: Tx, lines: sql.Rows<ReportedLines>) -> Ledger {
  balances = tx.all<BalanceRow>("""
    select voyage_id, period, kind, sum(amount) as amount from {lines}
    group by voyage_id, period, kind having sum(amount) <> 0
    """)

  var summed = Ledger.new()
  for line in balances {
    summed.post(
      Account { voyage: line.voyage_id, period: line.period, kind: line.kind },
      line.amount,
    )
  }

  summed
}

fn positions_by_id(calls: [Call]) -> Map<Int, Size> {
  var positions = Map<Int, Size>()
  for at, call in calls { positions[call.id] = at }
  positions
}

// Stores what a regrouping has done to the calls.
pub fn save_calls(edit tx: Tx, locked: LockedShip, before: Itinerary, after: Itinerary) {
  var moved = Map<Int, List<Int>>()
  positions = positions_by_id(after.calls)
  for was in before.calls {
    at = positions.get(was.id) else {
      tx.must_change("update {locked.calls()} set voided_by = {locked.by} where id = {was.id}")
      continue
    }

    call = after.calls[at]
    if call.voyage != was.voyage { moved.get_or_insert(call.voyage, []).push(call.id) }
    if (call.arrived, call.departed) != (was.arrived, was.departed) {
      tx.must_change("""
        update {locked.calls()}
        set arrived_on = {Date.from_day_number(call.arrived)},
          departed_on = {Date.from_day_number(call.departed)}
        where id = {call.id}
        """)
    }
  }

  for voyage, ids in moved {
    tx.must_change("update {locked.calls()} set voyage_id = {voyage} where id = any({ids})")
  }
}

// A voyage is just an id. It's on the ship's itinerary while some call has it.
pub fn add_voyage(edit tx: Tx, locked: LockedShip) -> Int {
  row.required(
    tx.execute_one<Int>(
      "insert into {locked.voyages()} (ship_id) values ({locked.ship.id}) returning id"
    )
  )
}

// The voyage for a call of a ship that has none. Nothing takes the first voyage's place, so it's
// also the one that a ship is left with before it loses all its calls.
pub fn first_voyage(edit tx: Tx, locked: LockedShip) -> Int {
  tx.one<Int>("select id from {locked.voyages()} where is_first") else row.required(
    tx.execute_one<Int>(
      "insert into {locked.voyages()} (ship_id, is_first) values ({locked.ship.id}, true) returning id"
    )
  )
}
