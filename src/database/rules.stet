// Every rule that's in force today. The database checks them at each commit, whichever route or
// program made the change. Each is a step that has run, so to change one, move it to retired.stet,
// drop it in database.stet, and add another under a new name.
//
// Besides their keys, the tables' own constraints say that:
// - a call has a voyage of its own ship, and doesn't depart before it arrives
// - a daily cost doesn't end before it begins
// - a cargo has either a discharge call or an expected day
// - a report's lines are for its own period or an earlier one
// - a regrouping has just the call and the dates that its kind needs, has a controller once it's
//   decided, and has a review once it's approved
// - the first admin has no stored token
import server/db_rules

// ## Calls and voyages

// In the order of the calls, the voyage changes one time fewer than there are voyages.
pub const voyages_are_unbroken = db_rules.always(
  "voyages_are_unbroken",
  "ship",
  """
    (select count(*) filter (where calls.voyage_id is distinct from calls.previous)
        = count(distinct calls.voyage_id)
      from (
        select voyage_id, lag(voyage_id) over (order by arrived_on, departed_on, id) as previous
        from port_call where ship_id = ship.id and voided_by is null) calls)
    """,
)

pub const calls_do_not_overlap = db_rules.always(
  "calls_do_not_overlap",
  "ship",
  """
    not exists (select 1
      from (
        select arrived_on, lag(departed_on) over (order by arrived_on, departed_on, id) as sailed_on
        from port_call where ship_id = ship.id and voided_by is null) calls
      where calls.arrived_on < calls.sailed_on)
    """,
)

pub const call_is_not_deleted = db_rules.on_delete("call_is_not_deleted", "port_call", "false")

// A voyage's only call can't be voided, unless it's the ship's only call.
pub const voiding_empties_no_voyage = db_rules.on_update(
  "voiding_empties_no_voyage",
  "port_call",
  """
    new.voided_by is not distinct from old.voided_by
      or exists (select 1 from port_call
        where ship_id = old.ship_id and voyage_id = old.voyage_id and voided_by is null)
      or not exists (select 1 from port_call where ship_id = old.ship_id and voided_by is null)
    """,
)

// A boundary call is only voided, or given another departure, in the transaction that approves
// that. A call is at a boundary if the next one is in another voyage. `now()` is the same
// throughout a transaction, so an earlier approval doesn't count.
pub const boundary_moves_by_approval = db_rules.on_update(
  "boundary_moves_by_approval",
  "port_call",
  """
    (new.voided_by is not distinct from old.voided_by and new.departed_on = old.departed_on)
      or old.voyage_id = coalesce(
        (select voyage_id from port_call
          where ship_id = old.ship_id and voided_by is null and id <> old.id
            and (departed_on, arrived_on, id) > (old.departed_on, old.arrived_on, old.id)
          order by departed_on, arrived_on, id limit 1),
        old.voyage_id)
      or exists (select 1 from regrouping
        where ship_id = old.ship_id and call_id = old.id
          and status = 'approved' and decided_at = now()
          and case when new.voided_by is null then departed_on = new.departed_on
            else kind = 'void_call' end)
    """,
)

// The rule above looks from where the call was, and can miss a boundary if other calls have moved
// too. This one looks from where it is now.
pub const moved_call_ends_no_voyage = db_rules.on_update(
  "moved_call_ends_no_voyage",
  "port_call",
  """
    new.departed_on = old.departed_on
      or new.voyage_id = coalesce(
        (select voyage_id from port_call
          where ship_id = new.ship_id and voided_by is null
            and (departed_on, arrived_on, id) > (new.departed_on, new.arrived_on, new.id)
          order by departed_on, arrived_on, id limit 1),
        new.voyage_id)
      or exists (select 1 from regrouping
        where ship_id = new.ship_id and call_id = new.id
          and status = 'approved' and decided_at = now() and departed_on = new.departed_on)
    """,
)

// ## Charges, daily costs and cargoes

pub const voided_call_has_no_entries = db_rules.always(
  "voided_call_has_no_entries",
  "port_call",
  """
    voided_by is null or not (
      exists (select 1 from port_charge where call_id = port_call.id and voided_by is null)
      or exists (select 1 from cargo where load_call_id = port_call.id and voided_by is null)
      or exists (select 1 from cargo where discharge_call_id = port_call.id and voided_by is null))
    """,
)

// A ship that has daily costs has a call.
pub const daily_costs_have_a_voyage = db_rules.always(
  "daily_costs_have_a_voyage",
  "ship",
  """
    exists (select 1 from port_call where ship_id = ship.id and voided_by is null)
      or not exists (select 1 from daily_cost where ship_id = ship.id and voided_by is null)
    """,
)

pub const discharge_is_in_the_same_voyage = db_rules.always(
  "discharge_is_in_the_same_voyage",
  "cargo",
  """
    voided_by is not null or discharge_call_id is null
      or (select voyage_id from port_call where id = cargo.load_call_id)
        = (select voyage_id from port_call where id = cargo.discharge_call_id)
    """,
)

pub const discharge_follows_loading = db_rules.always(
  "discharge_follows_loading",
  "cargo",
  """
    voided_by is not null or discharge_call_id is null
      or exists (select 1 from port_call loading, port_call discharge
        where loading.id = cargo.load_call_id and discharge.id = cargo.discharge_call_id
          and (loading.arrived_on, loading.departed_on, loading.id)
            < (discharge.arrived_on, discharge.departed_on, discharge.id))
    """,
)

// With a join on the call's id, the whole ship would be checked again for each call that moves.
pub const cargo_aboard_is_in_latest_voyage = db_rules.always(
  "cargo_aboard_is_in_latest_voyage",
  "ship",
  """
    not exists (
      select load_call_id from cargo
      where ship_id = ship.id and voided_by is null and discharge_call_id is null
      intersect
      select id from port_call
      where ship_id = ship.id and voyage_id <> (select voyage_id from port_call
        where ship_id = ship.id and voided_by is null
        order by departed_on desc, arrived_on desc, id desc limit 1))
    """,
)

// ## Closed periods

pub const period_follows_the_last = db_rules.on_insert(
  "period_follows_the_last",
  "closed_period",
  """
    new.number = 1 or exists (select 1 from closed_period
      where ship_id = new.ship_id and number = new.number - 1 and ends_on < new.ends_on)
    """,
)

// A period isn't closed through the last day of a cargo that's aboard.
pub const closing_has_no_overdue_cargo = db_rules.on_insert(
  "closing_has_no_overdue_cargo",
  "closed_period",
  """
    not exists (select 1 from cargo join port_call loading on loading.id = cargo.load_call_id
      where cargo.ship_id = new.ship_id and cargo.voided_by is null and cargo.discharge_call_id is null
        and greatest(cargo.expected_discharge_on, loading.departed_on) <= new.ends_on)
    """,
)

pub const period_is_not_changed =
  db_rules.on_update("period_is_not_changed", "closed_period", "false")

pub const period_is_not_deleted =
  db_rules.on_delete("period_is_not_deleted", "closed_period", "false")

pub const line_is_not_changed = db_rules.on_update("line_is_not_changed", "reported_line", "false")
pub const line_is_not_deleted = db_rules.on_delete("line_is_not_deleted", "reported_line", "false")

// A report has just the lines that it was closed with.
pub const report_gains_no_lines = db_rules.always(
  "report_gains_no_lines",
  "closed_period",
  """
    line_count = (select count(*) from reported_line
      where ship_id = closed_period.ship_id and report = closed_period.number)
    """,
)

// ## Regroupings

pub const decision_is_final =
  db_rules.on_update("decision_is_final", "regrouping", "old.status = 'pending'")
