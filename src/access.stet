// Who is calling, and which rows they may reach. A statement takes each table from one of these
// functions, so a handler can't forget a check.

import error
import json { Json }
import keys
import sql { Row }
import server/auth
import server/db { Tx }
import server/http { SignedIn, Staff }
import server/tables
import server/verbs

// ## Callers

// Anyone who is signed in may read the ships. Each role has writes of its own, which no other may
// make, so nobody approves their own work. The library knows a role by its number, and the admin is
// its Staff.
pub type Role = accountant | controller | admin
pub Role is Json
pub Role is Row

pub check Accountant { pub readonly id: Int }

pub Accountant is verbs.Caller<Text> {
  checks = ["accountant"]
  fn admit(take by: SignedIn<Text>, _given: (), edit _tx: verbs.NoDatabase) -> Accountant {
    Accountant { id: id_in_role(by, :accountant) }
  }
}

pub check Controller { pub readonly id: Int }

pub Controller is verbs.Caller<Text> {
  checks = ["controller"]
  fn admit(take by: SignedIn<Text>, _given: (), edit _tx: verbs.NoDatabase) -> Controller {
    Controller { id: id_in_role(by, :controller) }
  }
}

fn id_in_role(caller: SignedIn<Text>, role: Role) -> Int {
  if caller.role != Int(role) { fail error.forbidden() }
  caller.id.to_int() else panic("sign_in gives an account's number as its id")
}

// The first migration adds this account, which is an admin.
pub const admin_id = 1

data TokenOwner is Row { id: Int, role: Role }

// The admin's token is a setting. Every other is stored, as its hash.
pub fn sign_in(request: http.SignInRequest, admin_token: keys.Key) -> auth.SignIn<Text> {
  proof = auth.verify_key("ADMIN_TOKEN", request.bearer(), admin_token) catch e {
    return auth.key_unavailable(e)
  }

  if proof is not none {
    return auth.by_proof_lookup(proof, _ => :found("{admin_id}", Int(Role.admin)))
  }

  auth.by_hash(request.bearer(), hash => {
    owner = Accounts.whole().find_by_token<TokenOwner>("token_hash", hash) else return :unknown
    :found("{owner.id}", Int(owner.role))
  })
}

// ## Tables

pub type Accounts {}

Accounts is tables.OfMember {
  name = "account"
  member_column = "id"
}

pub fn accounts_for_staff(staff: Staff<Text>) -> sql.Writable<Accounts, sql.Everyone> {
  Accounts.whole().for_staff(staff)
}

pub type Ships {}
Ships is tables.Shared { name = "ship" }

pub fn ships(_: SignedIn<Text>) -> sql.Rows<Ships> { Ships.rows().read_only() }

pub fn ships_to_add(_: Accountant) -> sql.Writable<Ships, sql.Everyone> { Ships.rows() }

// ## One ship's books
// They're read through a Ship, and written through a LockedShip. So writes to a ship take turns,
// and what one has read is still true when it commits. A voided row is kept, and no route shows it.

pub check Ship { pub readonly id: Int }
pub check LockedShip { pub readonly ship: Ship, pub readonly by: Int }

data ShipKey is Row { id: Int }

pub fn find_ship(reader: SignedIn<Text>, edit tx: Tx, id: Int) -> Ship {
  Ship { id: error.found(tx.find<ShipKey>(ships(reader), id)).id }
}

pub fn Accountant.lock_ship(self, edit tx: Tx, id: Int) -> LockedShip { lock(edit tx, id, @id) }
pub fn Controller.lock_ship(self, edit tx: Tx, id: Int) -> LockedShip { lock(edit tx, id, @id) }

fn lock(edit tx: Tx, id: Int, by: Int) -> LockedShip {
  LockedShip {
    ship: Ship { id: error.found(tx.find_for_update<ShipKey>(Ships.rows(), id)).id },
    by,
  }
}

pub type Voyages {}

Voyages is tables.Shared {
  name = "voyage"
  fixed = ["ship_id", "is_first"]
}

pub fn LockedShip.voyages(self) -> sql.Writable<Voyages, sql.Everyone> {
  Voyages.rows().restrict_to("ship_id = {@ship.id}")
}

pub type Calls {}

Calls is tables.Shared {
  name = "port_call"
  fixed = ["ship_id"]
}

pub fn Ship.calls(self) -> sql.Rows<Calls> {
  Calls.rows().where("ship_id = {@id} and voided_by is null").read_only()
}

pub fn LockedShip.calls(self) -> sql.Writable<Calls, sql.Everyone> {
  Calls.rows().restrict_to("ship_id = {@ship.id}").where("voided_by is null")
}

pub fn LockedShip.voided_calls(self) -> sql.Rows<Calls> {
  Calls.rows().where("ship_id = {@ship.id} and voided_by is not null").read_only()
}

pub type Charges {}

Charges is tables.Shared {
  name = "port_charge"
  fixed = ["ship_id"]
}

pub fn Ship.charges(self) -> sql.Rows<Charges> {
  Charges.rows().where("ship_id = {@id} and voided_by is null").read_only()
}

pub fn LockedShip.charges(self) -> sql.Writable<Charges, sql.Everyone> {
  Charges.rows().restrict_to("ship_id = {@ship.id}").where("voided_by is null")
}

pub type DailyCosts {}

DailyCosts is tables.Shared {
  name = "daily_cost"
  fixed = ["ship_id"]
}

pub fn Ship.daily_costs(self) -> sql.Rows<DailyCosts> {
  DailyCosts.rows().where("ship_id = {@id} and voided_by is null").read_only()
}

pub fn LockedShip.daily_costs(self) -> sql.Writable<DailyCosts, sql.Everyone> {
  DailyCosts.rows().restrict_to("ship_id = {@ship.id}").where("voided_by is null")
}

pub type Cargoes {}

Cargoes is tables.Shared {
  name = "cargo"
  fixed = ["ship_id"]
}

pub fn Ship.cargoes(self) -> sql.Rows<Cargoes> {
  Cargoes.rows().where("ship_id = {@id} and voided_by is null").read_only()
}

pub fn LockedShip.cargoes(self) -> sql.Writable<Cargoes, sql.Everyone> {
  Cargoes.rows().restrict_to("ship_id = {@ship.id}").where("voided_by is null")
}

pub type Periods {}

Periods is tables.Shared {
  name = "closed_period"
  fixed = ["ship_id"]
}

pub fn Ship.periods(self) -> sql.Rows<Periods> {
  Periods.rows().where("ship_id = {@id}").read_only()
}

pub fn LockedShip.periods(self) -> sql.Writable<Periods, sql.Everyone> {
  Periods.rows().restrict_to("ship_id = {@ship.id}")
}

pub type ReportedLines {}

ReportedLines is tables.Shared {
  name = "reported_line"
  fixed = ["ship_id"]
}

pub fn Ship.reported_lines(self) -> sql.Rows<ReportedLines> {
  ReportedLines.rows().where("ship_id = {@id}").read_only()
}

pub fn LockedShip.reported_lines(self) -> sql.Writable<ReportedLines, sql.Everyone> {
  ReportedLines.rows().restrict_to("ship_id = {@ship.id}")
}

pub type Regroupings {}

Regroupings is tables.Shared {
  name = "regrouping"

  // A proposal stays as it was made, so a controller decides on the one that they read.
  fixed = [
    "ship_id", "kind", "voyage_id", "next_voyage_id", "last_call_id", "call_id", "arrived_on",
    "departed_on", "reason", "proposed_by",
  ]
}

pub fn Ship.regroupings(self) -> sql.Rows<Regroupings> {
  Regroupings.rows().where("ship_id = {@id}").read_only()
}

pub fn LockedShip.regroupings(self) -> sql.Writable<Regroupings, sql.Everyone> {
  Regroupings.rows().restrict_to("ship_id = {@ship.id}")
}
