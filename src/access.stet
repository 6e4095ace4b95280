// Who is calling, and which rows they may reach. A statement takes each table from one of these
// functions, so a handler can't forget a check.

import error
import json { Json }
import keys
import sql { Row }
import server/auth
import server/http { SignedIn, Staff }
import server/tables
import server/verbs

// ## Callers

// Anyone who is signed in may read. Each role has writes of its own, which no other may make, so
// nobody approves their own work. The library knows a role by its number, and the admin is its
// Staff.
pub type Role = accountant | controller | admin
pub Role is Json
pub Role is Row

pub check Accountant { pub readonly id: Int }

pub Accountant is verbs.Caller<Text> {
  checks = ["accountant"]
  fn admit(take by: SignedIn<Text>, _given: (), edit _tx: verbs.NoDatabase) -> Accountant {
    Accountant { id: id_in_role(by, :accountant) }
  }
}

fn id_in_role(caller: SignedIn<Text>, role: Role) -> Int {
  if caller.role != Int(role) { fail error.forbidden() }
  caller.id.to_int() else panic("sign_in gives an account's number as its id")
}

// The first migration adds this account, which is an admin.
const admin_id: Str = "1"

data TokenOwner is Row { id: Int, role: Role }

// The admin's token is a setting. Every other is stored, as its hash.
pub fn sign_in(request: http.SignInRequest, admin_token: keys.Key) -> auth.SignIn<Text> {
  proof = auth.verify_key("ADMIN_TOKEN", request.bearer(), admin_token) catch e {
    return auth.key_unavailable(e)
  }

  if proof is not none {
    return auth.by_proof_lookup(proof, _ => :found(copy admin_id, Int(Role.admin)))
  }

  auth.by_hash(request.bearer(), hash => {
    owner = Accounts.whole().find_by_token<TokenOwner>("token_hash", hash) else return :unknown
    :found("{owner.id}", Int(owner.role))
  })
}

// ## Tables

pub type Accounts {}

Accounts is tables.OfMember {
  name = "account"
  member_column = "id"
}

pub fn accounts_for_staff(staff: Staff<Text>) -> sql.Writable<Accounts, sql.Everyone> {
  Accounts.whole().for_staff(staff)
}

pub type Ships {}
Ships is tables.Shared { name = "ship" }

pub fn ships(_: SignedIn<Text>) -> sql.Rows<Ships> { Ships.rows().read_only() }

pub fn ships_to_add(_: Accountant) -> sql.Writable<Ships, sql.Everyone> { Ships.rows() }
