// Accountants record a ship's cargoes, correct them and void mistakes.
import error
import json { Json }
import sql { Row }
import time { Date }
import server/db { Page, Tx }
import server/http { Created, SignedIn }
import server/row
import server/verbs { Verbs }
import ./access { Accountant }
import ./api { Added, Day, Paging, Quota, Remark, not_a_call }
import ./itinerary { Discharge, Earning, Itinerary }
import ./money { Amount, Money }
import ./records { CargoRow }

pub fn add_routes(edit router: http.Router<Text>) {
  router.change("POST /ships/:ship_id/cargoes", add_cargo)
  router.query("GET /ships/:ship_id/cargoes", list_cargoes)
  router.change("PUT /ships/:ship_id/cargoes/:id", correct_cargo)
  router.change("DELETE /ships/:ship_id/cargoes/:id", void_cargo)
}

// ## Recording, correcting and voiding

// A whole cargo, whether it's new or corrected.
data CargoBody is Json {
  load_call_id: Int,
  discharge_call_id: Int?,
  expected_discharge_on: Day?,
  description: Remark,
  income: Amount,
  earning: SentEarning = SentEarning {},
}
  where (@discharge_call_id is none) != (@expected_discharge_on is none),
    "needs either discharge_call_id or expected_discharge_on"

// If a body names no earning, a new cargo earns on discharge, and a corrected one keeps its own.
// It's read as an Earning, and not as an optional, so that a null is refused.
type SentEarning { named: Earning? = none }

SentEarning is StandIn {
  fn from_stand_in(take named: Earning) -> SentEarning? { SentEarning { named } }
  fn stand_in(self) -> Earning { @named else panic("a request's body is never written") }
}

// Refuses a cargo that doesn't fit the ship's calls.
fn check_calls(route: Itinerary, body: CargoBody) {
  loaded = error.check_field("load_call_id", route.position_of(body.load_call_id), not_a_call)
  discharge = Discharge.of(
    body.discharge_call_id.map(id => {
      error.check_field("discharge_call_id", route.position_of(id), not_a_call)
    }),
    body.expected_discharge_on,
  )

  voyage = route.calls[loaded].voyage
  match discharge {
    :expected(_) if route.calls.last()?.voyage != voyage => fail error.conflict(
      "That call's voyage has ended, so its cargoes can't be aboard.",
      code: "separates_cargo",
    )
    :at(call) if call <= loaded => fail error.conflict(
      "A cargo is discharged at a later call than its loading.",
      code: "discharge_not_after_loading",
    )
    :at(call) if route.calls[call].voyage != voyage => fail error.conflict(
      "Those calls are in different voyages. Regroup them first.",
      code: "separates_cargo",
    )
    :expected(_) | :at(_) => {}
  }
}

fn add_cargo(accountant: Accountant, edit tx: Tx, ship_id: Int, body: CargoBody) -> Created<Added> {
  locked = accountant.lock_ship(edit tx, ship_id)
  route = records.load_itinerary(edit tx, locked.ship)
  Quota.cargoes.check_room(route.cargoes.size)
  check_calls(route, body)

  Created(row.required(tx.execute_one<Added>("""
    insert into {locked.cargoes()}
      (ship_id, load_call_id, discharge_call_id, expected_discharge_on, description, income, earning,
        recorded_by)
    values ({ship_id}, {body.load_call_id}, {body.discharge_call_id},
      {body.expected_discharge_on}, {body.description}, {body.income},
      {body.earning.named else Earning.on_discharge}, {locked.by})
    returning id
    """)))
}

fn correct_cargo(accountant: Accountant, edit tx: Tx, ship_id: Int, id: Int, body: CargoBody) {
  locked = accountant.lock_ship(edit tx, ship_id)
  _ = error.found(tx.one<Int>("select id from {locked.ship.cargoes()} where id = {id}"))
  check_calls(records.load_itinerary(edit tx, locked.ship), body)

  tx.must_change("""
    update {locked.cargoes()}
    set load_call_id = {body.load_call_id}, discharge_call_id = {body.discharge_call_id},
      expected_discharge_on = {body.expected_discharge_on}, description = {body.description},
      income = {body.income}, earning = coalesce({body.earning.named}, earning),
      recorded_by = {locked.by}
    where id = {id}
    """)
}

fn void_cargo(accountant: Accountant, edit tx: Tx, ship_id: Int, id: Int) {
  locked = accountant.lock_ship(edit tx, ship_id)
  tx.must_change("update {locked.cargoes()} set voided_by = {locked.by} where id = {id}")
}

// ## Listing

// `earned` and `unearned` are for the day that a list asks about.
data CargoView {
  id: Int,
  load_call_id: Int,
  discharge_call_id: Int?,
  expected_discharge_on: Date?,
  description: Text,
  income: Amount,
  earning: Earning,
  recorded_by: Int,
  earned: Money? = none,
  unearned: Money? = none,
}

CargoView is Row {
  skip earned
  skip unearned
}

CargoView is Json { writes_null = true }

fn CargoView.row(self) -> CargoRow {
  CargoRow {
    load_call_id: @load_call_id,
    discharge_call_id: @discharge_call_id,
    expected_discharge_on: @expected_discharge_on,
    income: @income,
    earning: @earning,
  }
}

// A query's Bool would take other spellings too, such as 1.
type TrueOrFalse = Text where it == "true" or it == "false", "has to be true or false"

data CargoQuery { aboard: TrueOrFalse? = none, on: Day? = none }
CargoQuery is http.Query { null_is_none = false }

fn list_cargoes(
  reader: SignedIn<Text>,
  edit tx: Tx,
  ship_id: Int,
  query: CargoQuery,
  paging: Paging,
) -> Page<CargoView> {
  ship = access.find_ship(reader, edit tx, ship_id)
  var rows = ship.cargoes()
  if query.aboard == "true" { rows = rows.where("discharge_call_id is null") }
  if query.aboard == "false" { rows = rows.where("discharge_call_id is not null") }

  var page = tx.page<CargoView>(rows, "id", paging.page())
  day = query.on else return page
  freights = records.load_freights(edit tx, ship, page.items.map(cargo => cargo.row()))
  for at, edit cargo in page.items {
    earned = freights[at].accrued(day.day_number())
    cargo.earned = earned
    cargo.unearned = cargo.income - earned
  }

  page
}
