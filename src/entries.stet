// Accountants record port charges, daily costs and cargoes, correct cargoes, and void mistakes. No
// entry names a voyage or a period, so none has to be rewritten when those change.
import error
import json { Json }
import sql { Row }
import time { Date }
import server/db { Page, Tx }
import server/http { Created, SignedIn }
import server/row
import server/verbs { Verbs }
import ./access { Accountant }
import ./api { Added, Day, Paging, Quota, Remark }
import ./itinerary { Earning, Itinerary }
import ./money { Amount, Money }
import ./records

pub fn add_routes(edit router: http.Router<Text>) {
  router.change("POST /ships/:ship_id/charges", add_charge)
  router.query("GET /ships/:ship_id/charges", list_charges)
  router.change("DELETE /ships/:ship_id/charges/:id", void_charge)
  router.change("POST /ships/:ship_id/daily-costs", add_daily_cost)
  router.query("GET /ships/:ship_id/daily-costs", list_daily_costs)
  router.change("DELETE /ships/:ship_id/daily-costs/:id", void_daily_cost)
  router.change("POST /ships/:ship_id/cargoes", add_cargo)
  router.query("GET /ships/:ship_id/cargoes", list_cargoes)
  router.change("PUT /ships/:ship_id/cargoes/:id", correct_cargo)
  router.change("DELETE /ships/:ship_id/cargoes/:id", void_cargo)
}

const not_a_call: Literal = "isn't one of this ship's calls"

// ## Port charges

data NewCharge is Json { call_id: Int, description: Remark, amount: Amount }

data ChargeView is Json, Row {
  id: Int,
  call_id: Int,
  description: Text,
  amount: Amount,
  recorded_by: Int,
}

fn add_charge(accountant: Accountant, edit tx: Tx, ship_id: Int, new: NewCharge) -> Created<Added> {
  locked = accountant.lock_ship(edit tx, ship_id)
  Quota.charges.check_room(
    row.required(tx.one<Int>("select count(*) from {locked.ship.charges()}"))
  )
  call_id = error.check_field(
    "call_id",
    tx.one<Int>("select id from {locked.ship.calls()} where id = {new.call_id}"),
    not_a_call,
  )

  Created(row.required(tx.execute_one<Added>("""
    insert into {locked.charges()} (ship_id, call_id, description, amount, recorded_by)
    values ({ship_id}, {call_id}, {new.description}, {new.amount}, {locked.by}) returning id
    """)))
}

fn list_charges(
  reader: SignedIn<Text>,
  edit tx: Tx,
  ship_id: Int,
  paging: Paging,
) -> Page<ChargeView> {
  ship = access.find_ship(reader, edit tx, ship_id)
  tx.page<ChargeView>(ship.charges(), "id", paging.page())
}

fn void_charge(accountant: Accountant, edit tx: Tx, ship_id: Int, id: Int) {
  locked = accountant.lock_ship(edit tx, ship_id)
  tx.must_change("update {locked.charges()} set voided_by = {locked.by} where id = {id}")
}

// ## Daily costs

data NewDailyCost is Json { first_day: Day, last_day: Day, description: Remark, amount: Amount }
  where @first_day <= @last_day, "can't end before it begins"

data DailyCostView is Json, Row {
  id: Int,
  first_day: Date,
  last_day: Date,
  description: Text,
  amount: Amount,
  recorded_by: Int,
}

fn add_daily_cost(
  accountant: Accountant,
  edit tx: Tx,
  ship_id: Int,
  new: NewDailyCost,
) -> Created<Added> {
  locked = accountant.lock_ship(edit tx, ship_id)
  Quota.daily_costs.check_room(
    row.required(tx.one<Int>("select count(*) from {locked.ship.daily_costs()}"))
  )
  if tx.one<Int>("select id from {locked.ship.calls()} limit 1") is none {
    fail error.conflict(
      "Record a call first, so that there's a voyage to bear the cost.",
      code: "no_calls",
    )
  }

  Created(row.required(tx.execute_one<Added>("""
    insert into {locked.daily_costs()} (ship_id, first_day, last_day, description, amount, recorded_by)
    values ({ship_id}, {new.first_day}, {new.last_day}, {new.description}, {new.amount}, {locked.by})
    returning id
    """)))
}

fn list_daily_costs(
  reader: SignedIn<Text>,
  edit tx: Tx,
  ship_id: Int,
  paging: Paging,
) -> Page<DailyCostView> {
  ship = access.find_ship(reader, edit tx, ship_id)
  tx.page<DailyCostView>(ship.daily_costs(), "id", paging.page())
}

fn void_daily_cost(accountant: Accountant, edit tx: Tx, ship_id: Int, id: Int) {
  locked = accountant.lock_ship(edit tx, ship_id)
  tx.must_change("update {locked.daily_costs()} set voided_by = {locked.by} where id = {id}")
}

// ## Cargoes

// A null is refused for `earning`, and counts as absent for the two fields that are `T??`.
data NewCargo {
  load_call_id: Int,
  discharge_call_id: Int??,
  expected_discharge_on: Day??,
  description: Remark,
  income: Amount,
  earning: Earning?,
}
  where (@discharge_call_id is some(some(_))) != (@expected_discharge_on is some(some(_))),
    "needs either discharge_call_id or expected_discharge_on"

NewCargo is Json { null_is_none = false }

fn NewCargo.discharge_call(self) -> Int? { try @discharge_call_id }
fn NewCargo.expected_day(self) -> Day? { try @expected_discharge_on }

// `earned` and `unearned` are for the day that a list asks about.
data CargoView {
  id: Int,
  load_call_id: Int,
  discharge_call_id: Int?,
  expected_discharge_on: Date?,
  description: Text,
  income: Amount,
  earning: Earning,
  recorded_by: Int,
  earned: Money? = none,
  unearned: Money? = none,
}

CargoView is Row {
  skip earned
  skip unearned
}

CargoView is Json { writes_null = true }

// Refuses a cargo that doesn't fit the ship's calls.
fn check_calls(route: Itinerary, new: NewCargo) {
  loaded = error.check_field("load_call_id", route.position_of(new.load_call_id), not_a_call)
  discharge_call_id = new.discharge_call() else {
    if route.calls[loaded].voyage == route.calls.last()?.voyage { return }
    fail error.conflict(
      "That call's voyage has ended, so its cargoes can't be aboard.",
      code: "separates_cargo",
    )
  }

  discharged =
    error.check_field("discharge_call_id", route.position_of(discharge_call_id), not_a_call)
  if discharged <= loaded {
    fail error.conflict(
      "A cargo is discharged at a later call than its loading.",
      code: "discharge_not_after_loading",
    )
  }

  if route.calls[loaded].voyage != route.calls[discharged].voyage {
    fail error.conflict(
      "Those calls are in different voyages. Regroup them first.",
      code: "separates_cargo",
    )
  }
}

fn add_cargo(accountant: Accountant, edit tx: Tx, ship_id: Int, new: NewCargo) -> Created<Added> {
  locked = accountant.lock_ship(edit tx, ship_id)
  route = records.load_itinerary(edit tx, locked.ship)
  Quota.cargoes.check_room(route.cargoes.size)
  check_calls(route, new)

  Created(row.required(tx.execute_one<Added>("""
    insert into {locked.cargoes()}
      (ship_id, load_call_id, discharge_call_id, expected_discharge_on, description, income, earning,
        recorded_by)
    values ({ship_id}, {new.load_call_id}, {new.discharge_call()}, {new.expected_day()},
      {new.description}, {new.income}, {new.earning else Earning.on_discharge}, {locked.by})
    returning id
    """)))
}

// A query's Bool would take other spellings too, such as 1.
type TrueOrFalse = Text where it == "true" or it == "false", "has to be true or false"

data CargoQuery { aboard: TrueOrFalse? = none, on: Day? = none }
CargoQuery is http.Query { null_is_none = false }

fn list_cargoes(
  reader: SignedIn<Text>,
  edit tx: Tx,
  ship_id: Int,
  query: CargoQuery,
  paging: Paging,
) -> Page<CargoView> {
  ship = access.find_ship(reader, edit tx, ship_id)
  var rows = ship.cargoes()
  if query.aboard == "true" { rows = rows.where("discharge_call_id is null") }
  if query.aboard == "false" { rows = rows.where("discharge_call_id is not null") }

  var page = tx.page<CargoView>(rows, "id", paging.page())
  day = query.on else return page
  freights = records.load_freights(edit tx, ship, page.items.map(cargo => cargo.id))
  for edit cargo in page.items {
    earned = freights[cargo.id].accrued(day.day_number())
    cargo.earned = earned
    cargo.unearned = cargo.income - earned
  }

  page
}

fn correct_cargo(accountant: Accountant, edit tx: Tx, ship_id: Int, id: Int, new: NewCargo) {
  locked = accountant.lock_ship(edit tx, ship_id)
  _ = error.found(tx.one<Int>("select id from {locked.ship.cargoes()} where id = {id}"))
  check_calls(records.load_itinerary(edit tx, locked.ship), new)

  tx.must_change("""
    update {locked.cargoes()}
    set load_call_id = {new.load_call_id}, discharge_call_id = {new.discharge_call()},
      expected_discharge_on = {new.expected_day()}, description = {new.description},
      income = {new.income}, earning = coalesce({new.earning}, earning), recorded_by = {locked.by}
    where id = {id}
    """)
}

fn void_cargo(accountant: Accountant, edit tx: Tx, ship_id: Int, id: Int) {
  locked = accountant.lock_ship(edit tx, ship_id)
  tx.must_change("update {locked.cargoes()} set voided_by = {locked.by} where id = {id}")
}
