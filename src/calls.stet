// Accountants record a ship's port calls, correct them and void mistakes.
import error
import json { Json }
import sql { Row }
import time { Date }
import server/db { Page, Tx }
import server/http { Created, SignedIn }
import server/row
import server/verbs { Verbs }
import ./access { Accountant, LockedShip }
import ./api { Day, Name, Paging, Quota }
import ./itinerary { Itinerary }
import ./records
import ./refusals { Refusal, needs_regrouping }

pub fn add_routes(edit router: http.Router<Text>) {
  router.change("POST /ships/:ship_id/calls", add_call)
  router.query("GET /ships/:ship_id/calls", list_calls)
  router.change("PUT /ships/:ship_id/calls/:id", correct_call)
  router.change("DELETE /ships/:ship_id/calls/:id", void_call)
}

// ## Recording

data NewCall is Json { port: Name, arrived_on: Day, departed_on: Day, starts_voyage: Bool = false }
  where @arrived_on <= @departed_on, "can't depart before it arrives"

data AddedCall is Json, Row { id: Int, voyage_id: Int }

fn add_call(accountant: Accountant, edit tx: Tx, ship_id: Int, new: NewCall) -> Created<AddedCall> {
  // No voyage is started, which would end the latest, while a cargo is aboard.
  claim before records.add_voyage(_, _) {
    last records.load_itinerary returned loaded
      and every cargo in loaded.cargoes { cargo.discharge is :at(_) }
  }

  locked = accountant.lock_ship(edit tx, ship_id)
  route = records.load_itinerary(edit tx, locked.ship)
  Quota.calls.check_room(route.calls.size)
  at = route.place_for(new.arrived_on.day_number(), new.departed_on.day_number())
    else fail error.conflict("The ship was in another port then.", code: "calls_overlap")

  // A ship's first call has no voyage to end, so it's the same with or without `starts_voyage`.
  starts_voyage = new.starts_voyage and not route.calls.is_empty()
  if starts_voyage { check_new_voyage(edit tx, locked, route, at, new.arrived_on) }

  voyage_id = if starts_voyage {
    records.add_voyage(edit tx, locked)
  } else {
    route.voyage_for(at, new.departed_on.day_number()) else records.first_voyage(edit tx, locked)
  }

  added = row.required(tx.execute_one<AddedCall>("""
    insert into {locked.calls()} (ship_id, voyage_id, port, arrived_on, departed_on)
    values ({ship_id}, {voyage_id}, {new.port}, {new.arrived_on}, {new.departed_on})
    returning id, voyage_id
    """))

  Created(added)
}

// Refuses to let a new call at a position start a voyage, which would end the latest one.
fn check_new_voyage(edit tx: Tx, locked: LockedShip, route: Itinerary, at: Int, arrived_on: Date) {
  // A boundary among the calls that are already recorded is a regrouping, which needs a review.
  if at < route.calls.size {
    fail error.conflict(
      "Only the latest call can start a voyage. Propose a split.",
      code: "not_latest_call",
    )
  }

  // Voided calls count too. Otherwise an accountant could split the latest voyage with no review,
  // by voiding its later calls and recording them again as a new voyage.
  if has_voided_since(edit tx, locked, route.calls[at - 1].voyage, arrived_on) {
    fail needs_regrouping("The latest voyage had a call then, or later. Propose a split.")
  }

  if route.cargoes.any(cargo => cargo.is_aboard()) {
    fail error.conflict(
      "The latest voyage still has a cargo aboard. Record its discharge first.",
      code: "separates_cargo",
    )
  }
}

// Whether a call that departed on or after a day was voided from a voyage.
fn has_voided_since(edit tx: Tx, locked: LockedShip, voyage: Int, day: Date) -> Bool {
  voided = tx.one<Int>("""
    select id from {locked.voided_calls()} where voyage_id = {voyage} and departed_on >= {day}
    limit 1
    """)
  voided is not none
}

// ## Listing

data CallView is Json, Row {
  id: Int,
  voyage_id: Int,
  port: Text,
  arrived_on: Date,
  departed_on: Date,
}

fn list_calls(reader: SignedIn<Text>, edit tx: Tx, ship_id: Int, paging: Paging) -> Page<CallView> {
  ship = access.find_ship(reader, edit tx, ship_id)
  tx.page<CallView>(ship.calls(), "arrived_on, departed_on, id", paging.page())
}

// ## Correcting and voiding

// What's left out stays as it is.
data Correction { port: Name?, arrived_on: Day?, departed_on: Day? }
  where @port is not none or @arrived_on is not none or @departed_on is not none,
    "needs port, arrived_on or departed_on",
    not (@arrived_on is some(arrived) and @departed_on is some(departed) and departed < arrived),
    "can't depart before it arrives"

Correction is Json { null_is_none = false }

fn correct_call(accountant: Accountant, edit tx: Tx, ship_id: Int, id: Int, new: Correction) {
  // Nothing is written if it would change the day on which a voyage ends.
  claim before LockedShip.calls(_) {
    last records.load_itinerary returned loaded
      and loaded.position_of(id) is some(place)
      and (if itinerary.ends_a_voyage(loaded.calls, place) and new.departed_on is some(day) {
        loaded.calls[place].departed == day.day_number()
      })
  }

  locked = accountant.lock_ship(edit tx, ship_id)
  route = records.load_itinerary(edit tx, locked.ship)
  at = error.found(route.position_of(id))
  was = route.calls[at]
  arrived = new.arrived_on?.day_number() else was.arrived
  departed = new.departed_on?.day_number() else was.departed
  if departed < arrived {
    fail error.bad_request("The call would depart before it arrives.")
  }

  if not route.can_redate(at, arrived, departed) { fail Refusal.calls_overlap.conflict() }

  if route.is_at_boundary(at) and departed != was.departed {
    fail needs_regrouping("That would change the voyage's last day. Propose a correct_call.")
  }

  // The dates are those that were just checked. No rule needs the port, so that wasn't loaded.
  tx.must_change("""
    update {locked.calls()}
    set arrived_on = {Date.from_day_number(arrived)}, departed_on = {Date.from_day_number(departed)},
      port = coalesce({new.port}, port)
    where id = {id}
    """)
}

fn void_call(accountant: Accountant, edit tx: Tx, ship_id: Int, id: Int) {
  // Nothing is written if a voyage ends with the call.
  claim before LockedShip.calls(_) {
    last records.load_itinerary returned loaded
      and loaded.position_of(id) is some(place)
      and not itinerary.ends_a_voyage(loaded.calls, place)
  }

  locked = accountant.lock_ship(edit tx, ship_id)
  now = records.load_snapshot(edit tx, locked.ship)
  route = now.route
  at = error.found(route.position_of(id))
  if now.is_in_use(at) { fail Refusal.call_in_use.conflict() }

  // That would be a join with no review. A ship's only call can go, since it gets its voyage back.
  if route.is_alone_in_voyage(at) and route.calls.size > 1 {
    fail needs_regrouping(Refusal.only_call.words)
  }

  if route.is_at_boundary(at) {
    fail needs_regrouping("The voyage ends with that call. Propose a void_call.")
  }

  tx.must_change("update {locked.calls()} set voided_by = {locked.by} where id = {id}")
}
