// An accountant proposes a regrouping, and a controller reviews it.
import error
import json { Json }
import sql { Row }
import server/db { Page, Tx }
import server/http { Created, SignedIn }
import server/row
import server/verbs { Verbs }
import ./access { Accountant }
import ./api { Added, Paging, Remark }
import ./itinerary { Change, Itinerary, Refusal }
import ./records
import ./review { Review }

pub fn add_routes(edit router: http.Router<Text>) {
  router.change("POST /ships/:ship_id/regroupings", propose)
  router.query("GET /ships/:ship_id/regroupings", list_regroupings)
  router.query("GET /ships/:ship_id/regroupings/:id", show_regrouping)
}

type Kind = split | join | move_boundary
Kind is Json, Row

type Status = pending | approved | rejected
Status is Json, Row

data Regrouping is Row {
  id: Int,
  kind: Kind,
  voyage_id: Int,
  next_voyage_id: Int,
  last_call_id: Int?,
  reason: Text,
  proposed_by: Int,
  proposed_at: Moment,
  status: Status,
  decided_by: Int?,
  decided_at: Moment?,
}

Regrouping is Json { writes_null = true }

fn Regrouping.change(self) -> Change {
  Change {
    voyage: @voyage_id,
    next: @next_voyage_id,
    kind: match (@kind, @last_call_id) {
      (:join, _) => :join
      (:split, some(call)) => :split(call)
      (:move_boundary, some(call)) => :move_boundary(call)
      (_, none) => panic("a constraint gives every split and move a last call")
    },
  }
}

table explain(refusal: Refusal) -> Literal {
  :unknown_voyage       => "The ship has no such voyage now."
  :voyage_exists        => "That split has already been made."
  :not_consecutive      => "The next voyage has to come straight after the first."
  :call_outside_voyages => "That call isn't in a voyage that's being changed."
  :empty_voyage         => "That would leave the next voyage with no calls."
  :same_boundary        => "The voyage already ends with that call."
  :separates_cargo      => "That would separate a cargo's loading from its discharge."
}

fn regroup_or_refuse(route: Itinerary, change: Change) -> Itinerary {
  route.regrouped(change) catch refusal {
    fail error.conflict("{explain(refusal)}", code: "{refusal}")
  }
}

// ## Proposing

data Proposal is Json { change: Wanted, reason: Remark }

// `last_call_id` is the call with which `voyage_id` is to end.
type Wanted = split(Split) | join(Join) | move_boundary(Move)
Wanted is Json { tag = :member("type") }

data Split { voyage_id: Int, last_call_id: Int }
data Join { voyage_id: Int, next_voyage_id: Int }
data Move { voyage_id: Int, next_voyage_id: Int, last_call_id: Int }

fn propose(
  accountant: Accountant,
  edit tx: Tx,
  ship_id: Int,
  proposal: Proposal,
) -> Created<Added> {
  locked = accountant.lock_ship(edit tx, ship_id)
  change = match proposal.change {
    // The new voyage gets its id now, so that the review can name it.
    :split(wanted) => Change {
      voyage: wanted.voyage_id,
      next: records.add_voyage(edit tx, locked),
      kind: :split(wanted.last_call_id),
    }
    :join(wanted) => Change { voyage: wanted.voyage_id, next: wanted.next_voyage_id, kind: :join }
    :move_boundary(wanted) => Change {
      voyage: wanted.voyage_id,
      next: wanted.next_voyage_id,
      kind: :move_boundary(wanted.last_call_id),
    }
  }

  _ = regroup_or_refuse(records.load_itinerary(edit tx, locked.ship), change)

  (kind, last_call_id): (Kind, Int?) = match change.kind {
    :split(call) => (:split, some(call))
    :join => (:join, none)
    :move_boundary(call) => (:move_boundary, some(call))
  }

  Created(row.required(tx.execute_one<Added>("""
    insert into {locked.regroupings()}
      (ship_id, kind, voyage_id, next_voyage_id, last_call_id, reason, proposed_by)
    values ({ship_id}, {kind}, {change.voyage}, {change.next}, {last_call_id}, {proposal.reason},
      {locked.by})
    returning id
    """)))
}

// ## Reviewing

data Filter is http.Query { status: Status? = none }

fn list_regroupings(
  reader: SignedIn<Text>,
  edit tx: Tx,
  ship_id: Int,
  filter: Filter,
  paging: Paging,
) -> Page<Regrouping> {
  var rows = access.find_ship(reader, edit tx, ship_id).regroupings()
  if filter.status is some(status) { rows = rows.where("status = {status}") }
  tx.page<Regrouping>(rows, "id", paging.page())
}

// A pending regrouping is reviewed against the books as they are now. If they no longer allow it,
// `blocked_by` says why.
data Detail is Json { regrouping: Regrouping, review: Review? = none, blocked_by: Refusal? = none }

fn show_regrouping(reader: SignedIn<Text>, edit tx: Tx, ship_id: Int, id: Int) -> Detail {
  ship = access.find_ship(reader, edit tx, ship_id)
  regrouping = error.found(tx.find<Regrouping>(ship.regroupings(), id))
  before = records.load_itinerary(edit tx, ship)
  change = regrouping.change()
  after = before.regrouped(change) catch refusal {
    return Detail { regrouping, blocked_by: refusal }
  }

  Detail {
    regrouping,
    review: Review.of(records.load_books(edit tx, ship, before), change, before, after),
  }
}
