// Accountants record port charges and daily costs, and void mistakes. No entry names a voyage or a
// period, so none has to be rewritten when those change.
import error
import json { Json }
import sql { Row }
import time { Date }
import server/db { Page, Tx }
import server/http { Created, SignedIn }
import server/row
import server/verbs { Verbs }
import ./access { Accountant }
import ./api { Added, Day, Paging, Quota, Remark, not_a_call }
import ./money { Amount }

pub fn add_routes(edit router: http.Router<Text>) {
  router.change("POST /ships/:ship_id/charges", add_charge)
  router.query("GET /ships/:ship_id/charges", list_charges)
  router.change("DELETE /ships/:ship_id/charges/:id", void_charge)
  router.change("POST /ships/:ship_id/daily-costs", add_daily_cost)
  router.query("GET /ships/:ship_id/daily-costs", list_daily_costs)
  router.change("DELETE /ships/:ship_id/daily-costs/:id", void_daily_cost)
}

// ## Port charges

data NewCharge is Json { call_id: Int, description: Remark, amount: Amount }

data ChargeView is Json, Row {
  id: Int,
  call_id: Int,
  description: Text,
  amount: Amount,
  recorded_by: Int,
}

fn add_charge(accountant: Accountant, edit tx: Tx, ship_id: Int, new: NewCharge) -> Created<Added> {
  locked = accountant.lock_ship(edit tx, ship_id)
  Quota.charges.check_room(
    row.required(tx.one<Int>("select count(*) from {locked.ship.charges()}"))
  )
  call_id = error.check_field(
    "call_id",
    tx.one<Int>("select id from {locked.ship.calls()} where id = {new.call_id}"),
    not_a_call,
  )

  Created(row.required(tx.execute_one<Added>("""
    insert into {locked.charges()} (ship_id, call_id, description, amount, recorded_by)
    values ({ship_id}, {call_id}, {new.description}, {new.amount}, {locked.by}) returning id
    """)))
}

fn list_charges(
  reader: SignedIn<Text>,
  edit tx: Tx,
  ship_id: Int,
  paging: Paging,
) -> Page<ChargeView> {
  ship = access.find_ship(reader, edit tx, ship_id)
  tx.page<ChargeView>(ship.charges(), "id", paging.page())
}

fn void_charge(accountant: Accountant, edit tx: Tx, ship_id: Int, id: Int) {
  locked = accountant.lock_ship(edit tx, ship_id)
  tx.must_change("update {locked.charges()} set voided_by = {locked.by} where id = {id}")
}

// ## Daily costs

data NewDailyCost is Json { first_day: Day, last_day: Day, description: Remark, amount: Amount }
  where @first_day <= @last_day, "can't end before it begins"

data DailyCostView is Json, Row {
  id: Int,
  first_day: Date,
  last_day: Date,
  description: Text,
  amount: Amount,
  recorded_by: Int,
}

fn add_daily_cost(
  accountant: Accountant,
  edit tx: Tx,
  ship_id: Int,
  new: NewDailyCost,
) -> Created<Added> {
  locked = accountant.lock_ship(edit tx, ship_id)
  Quota.daily_costs.check_room(
    row.required(tx.one<Int>("select count(*) from {locked.ship.daily_costs()}"))
  )
  if tx.one<Int>("select id from {locked.ship.calls()} limit 1") is none {
    fail error.conflict(
      "Record a call first, so that there's a voyage to bear the cost.",
      code: "no_calls",
    )
  }

  Created(row.required(tx.execute_one<Added>("""
    insert into {locked.daily_costs()} (ship_id, first_day, last_day, description, amount, recorded_by)
    values ({ship_id}, {new.first_day}, {new.last_day}, {new.description}, {new.amount}, {locked.by})
    returning id
    """)))
}

fn list_daily_costs(
  reader: SignedIn<Text>,
  edit tx: Tx,
  ship_id: Int,
  paging: Paging,
) -> Page<DailyCostView> {
  ship = access.find_ship(reader, edit tx, ship_id)
  tx.page<DailyCostView>(ship.daily_costs(), "id", paging.page())
}

fn void_daily_cost(accountant: Accountant, edit tx: Tx, ship_id: Int, id: Int) {
  locked = accountant.lock_ship(edit tx, ship_id)
  tx.must_change("update {locked.daily_costs()} set voided_by = {locked.by} where id = {id}")
}
