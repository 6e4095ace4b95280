// An accountant proposes a regrouping, and a controller reviews it. Only an approval moves calls
// between voyages, or changes the day on which a voyage ends.
import error
import format { Flat }
import json { Json }
import sql { Row }
import server/db { Page, Tx }
import server/http { Created, SignedIn }
import server/row
import server/verbs { Verbs }
import ./access { Accountant, Controller, LockedShip, Ship }
import ./api { Added, Day, Paging, Remark }
import ./books { Books, Snapshot }
import ./changes { Change, ChangeKind }
import ./itinerary { Itinerary }
import ./records
import ./review { Review }

pub fn add_routes(edit router: http.Router<Text>) {
  router.change("POST /ships/:ship_id/regroupings", propose)
  router.query("GET /ships/:ship_id/regroupings", list_regroupings)
  router.query("GET /ships/:ship_id/regroupings/:id", show_regrouping)
  router.change("POST /ships/:ship_id/regroupings/:id/approve", approve)
  router.change("POST /ships/:ship_id/regroupings/:id/reject", reject)
}

type Status = pending | approved | rejected
Status is Json, Row

data Regrouping is Row {
  id: Int,
  change: Flat<Change>,
  reason: Text,
  proposed_by: Int,
  proposed_at: Moment,
  status: Status,
  decided_by: Int?,
  decided_at: Moment?,
}

Regrouping is Json { writes_null = true }

fn regroup_or_refuse(before: Snapshot, change: Change) -> Snapshot {
  change.applied_to(before) catch refusal { fail refusal.conflict() }
}

// ## Proposing

data Proposal is Json { change: Wanted, reason: Remark }

// The change as it's sent. Each kind has its own fields, and leaves out the voyages that the server
// works out.
type Wanted =
  | split(Split)
  | join(Join)
  | move_boundary(Move)
  | correct_call(NewDates)
  | void_call(Void)

Wanted is Json { tag = :member("type") }

data Split { voyage_id: Int, last_call_id: Int }
data Join { voyage_id: Int, next_voyage_id: Int }
data Move { voyage_id: Int, next_voyage_id: Int, last_call_id: Int }
data Void { call_id: Int }

data NewDates { call_id: Int, arrived_on: Day, departed_on: Day }
  where @arrived_on <= @departed_on, "can't depart before it arrives"

fn change_for(wanted: Wanted, edit tx: Tx, locked: LockedShip, route: Itinerary) -> Change {
  match wanted {
    // The new voyage gets its id now, so that the review can name it.
    :split(split) => Change {
      kind: :split,
      voyage_id: split.voyage_id,
      next_voyage_id: records.add_voyage(edit tx, locked),
      last_call_id: split.last_call_id,
    }
    :join(join) => Change {
      kind: :join,
      voyage_id: join.voyage_id,
      next_voyage_id: join.next_voyage_id,
    }
    :move_boundary(move) => Change {
      kind: :move_boundary,
      voyage_id: move.voyage_id,
      next_voyage_id: move.next_voyage_id,
      last_call_id: move.last_call_id,
    }
    :correct_call(new) => Change {
      ..change_at_boundary(:correct_call, new.call_id, route),
      arrived_on: new.arrived_on,
      departed_on: new.departed_on,
    }
    :void_call(void) => change_at_boundary(:void_call, void.call_id, route)
  }
}

fn change_at_boundary(kind: ChangeKind, call_id: Int, route: Itinerary) -> Change {
  voyages = route.voyages_around(call_id) catch refusal { fail refusal.conflict() }
  Change { kind, voyage_id: voyages.first, next_voyage_id: voyages.next, call_id }
}

fn propose(
  accountant: Accountant,
  edit tx: Tx,
  ship_id: Int,
  proposal: Proposal,
) -> Created<Added> {
  locked = accountant.lock_ship(edit tx, ship_id)
  route = records.load_itinerary(edit tx, locked.ship)
  change = change_for(proposal.change, edit tx, locked, route)

  // The books take far longer to load than the calls, so they're left out where they have no say.
  books = if change.depends_on_books() {
    records.load_books(edit tx, locked.ship, route)
  } else {
    Books.empty()
  }

  _ = regroup_or_refuse(Snapshot { route, books }, change)

  Created(row.required(tx.execute_one<Added>("""
    insert into {locked.regroupings()}
      (ship_id, kind, voyage_id, next_voyage_id, last_call_id, call_id, arrived_on, departed_on,
        reason, proposed_by)
    values ({ship_id}, {change.kind}, {change.voyage_id}, {change.next_voyage_id},
      {change.last_call_id}, {change.call_id}, {change.arrived_on}, {change.departed_on},
      {proposal.reason}, {locked.by})
    returning id
    """)))
}

// ## Reviewing

data Filter is http.Query { status: Status? = none }

fn list_regroupings(
  reader: SignedIn<Text>,
  edit tx: Tx,
  ship_id: Int,
  filter: Filter,
  paging: Paging,
) -> Page<Regrouping> {
  var rows = access.find_ship(reader, edit tx, ship_id).regroupings()
  if filter.status is some(status) { rows = rows.where("status = {status}") }
  tx.page<Regrouping>(rows, "id", paging.page())
}

// A pending regrouping is reviewed against the books as they are now. If they no longer allow it,
// `blocked_by` has the refusal's code. An approved one has the review that its controller approved.
data Detail is Json { regrouping: Regrouping, review: Review? = none, blocked_by: Literal? = none }

fn show_regrouping(reader: SignedIn<Text>, edit tx: Tx, ship_id: Int, id: Int) -> Detail {
  // A pending regrouping is shown with the very review that an approval would now ask for.
  claim before records.load_itinerary(_, ship) {
    last access.find_ship returned found and found == ship
  }

  claim before records.load_books(_, ship, _) {
    last access.find_ship returned found and found == ship
  }

  claim if succeeds and result.regrouping.status == :pending and result.review is some(shown) {
    last Change.applied_to(change, from) returned to
      and change == result.regrouping.change.value
      and is_current_review(shown, change, from, to)
  }

  ship = access.find_ship(reader, edit tx, ship_id)
  regrouping = error.found(tx.find<Regrouping>(ship.regroupings(), id))
  if regrouping.status != :pending {
    kept = tx.one<json.AsText<Review>>(
      "select review from {ship.regroupings()} where id = {id} and review is not null"
    )
    return Detail { regrouping, review: kept?.value }
  }

  before = records.load_snapshot(edit tx, ship)
  change = regrouping.change.value
  after = change.applied_to(before) catch refusal {
    return Detail { regrouping, blocked_by: refusal.code }
  }

  Detail { regrouping, review: Review.of(change, before, after) }
}

// ## Deciding

// The fingerprint of the review that the controller read.
data Approval is Json { fingerprint: Text }

fn approve(controller: Controller, edit tx: Tx, ship_id: Int, id: Int, approval: Approval) {
  // The ship is locked before anything is read, so what's read is still so at the commit.
  claim before Controller.lock_ship(_, _, wanted) { wanted == ship_id }
  claim before find_pending(_, locked, wanted) { wanted == id and is_locked(locked.ship) }
  claim before records.load_itinerary(_, ship) { is_locked(ship) }
  claim before records.load_books(_, ship, _) { is_locked(ship) }

  // What's saved is the pending change, made to the calls as they are now. The review that's kept
  // with it is of the books as they are now, and has the fingerprint that the controller sent.
  claim before save_approval(_, locked, saved_id, from, to, shown) {
    is_locked(locked.ship)
      and saved_id == id
      and last find_pending returned pending
      and is_current_review(shown, pending.change.value, from, to)
      and shown.fingerprint == approval.fingerprint
  }

  claim if succeeds { save_approval returned _ }

  locked = controller.lock_ship(edit tx, ship_id)
  change = find_pending(edit tx, locked, id).change.value
  before = records.load_snapshot(edit tx, locked.ship)
  after = regroup_or_refuse(before, change)
  current = Review.of(change, before, after)
  if current.fingerprint != approval.fingerprint {
    fail error.conflict("That isn't the current review. Read it again.", code: "review_changed")
  }

  save_approval(edit tx, locked, id, before, after, current)
}

fn save_approval(
  edit tx: Tx,
  locked: LockedShip,
  id: Int,
  before: Snapshot,
  after: Snapshot,
  shown: Review,
) {
  claim before records.save_calls(_, ship, from, to) {
    ship == locked and from == before.route and to == after.route
  }

  claim if succeeds { records.save_calls returned _ }

  records.save_calls(edit tx, locked, before.route, after.route)
  tx.must_change("""
    update {locked.regroupings()}
    set status = 'approved', decided_by = {locked.by}, decided_at = now(),
      review = {json.AsText(shown)}
    where id = {id}
    """)
}

fn reject(controller: Controller, edit tx: Tx, ship_id: Int, id: Int) {
  locked = controller.lock_ship(edit tx, ship_id)
  _ = find_pending(edit tx, locked, id)
  tx.must_change("""
    update {locked.regroupings()}
    set status = 'rejected', decided_by = {locked.by}, decided_at = now() where id = {id}
    """)
}

fn find_pending(edit tx: Tx, locked: LockedShip, id: Int) -> Regrouping {
  regrouping = error.found(tx.find<Regrouping>(locked.ship.regroupings(), id))
  if regrouping.status != :pending {
    fail error.conflict("That regrouping is already {regrouping.status}.", code: "already_decided")
  }

  regrouping
}

// ## Terms for the claims

spec fn is_locked(ship: Ship) -> Bool {
  last Controller.lock_ship returned locked and locked.ship == ship
}

// Whether a review is of this change, made to the calls and the books that were just loaded.
spec fn is_current_review(shown: Review, change: Change, from: Snapshot, to: Snapshot) -> Bool {
  last records.load_itinerary returned route
    and route == from.route
    and last records.load_books(_, _, loaded_for) returned books
    and loaded_for == from.route
    and books == from.books
    and change.applied_to(from) returns made
    and made == to
    and shown == Review.of(change, from, to)
}
