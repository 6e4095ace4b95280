// Nothing here is in force. Later steps undo all of these, but they have run, so they stay in the
// history and can't change.
import server/db
import server/db_rules

// ## Rules that needed a discharge call
// discharge_is_in_the_same_voyage and discharge_follows_loading took their place, which allow for a
// cargo that's aboard.

pub const cargo_is_in_one_voyage = db_rules.always(
  "cargo_is_in_one_voyage",
  "cargo",
  """
    voided_by is not null
      or (select voyage_id from port_call where id = cargo.load_call_id)
        = (select voyage_id from port_call where id = cargo.discharge_call_id)
    """,
)

pub const cargo_is_loaded_first = db_rules.always(
  "cargo_is_loaded_first",
  "cargo",
  """
    voided_by is not null or exists (select 1 from port_call loading, port_call discharge
      where loading.id = cargo.load_call_id and discharge.id = cargo.discharge_call_id
        and (loading.arrived_on, loading.departed_on, loading.id)
          < (discharge.arrived_on, discharge.departed_on, discharge.id))
    """,
)

// ## Former stays
// A table kept the dates that a call had before it was voided or corrected, and five rules stopped
// another voyage from taking them. The table is gone too. Now a boundary call needs an approval.

const needs_regrouping: Literal = "That would regroup the ship's calls. Propose a regrouping first."

pub const create_former_stay = db.step(
  "create_former_stay",
  """
    create table former_stay (
      ship_id bigint not null,
      voyage_id bigint not null,
      arrived_on date not null,
      departed_on date not null,
      primary key (ship_id, departed_on, arrived_on),
      foreign key (ship_id, voyage_id) references voyage (ship_id, id))
    """,
).block_rollback()

pub const call_leaves_its_former_stay = db_rules.on_update(
  "call_leaves_its_former_stay",
  "port_call",
  """
    (new.voided_by is null and new.arrived_on = old.arrived_on and new.departed_on = old.departed_on)
      or exists (select 1 from former_stay
        where ship_id = old.ship_id and voyage_id = old.voyage_id
          and departed_on = old.departed_on and arrived_on = old.arrived_on)
    """,
)

pub const former_stays_keep_their_voyage = db_rules.always(
  "former_stays_keep_their_voyage",
  "ship",
  """
    (select count(*) from (
        select stays.voyage_id,
          lag(stays.voyage_id) over (order by stays.departed_on, stays.arrived_on, stays.id) as previous
        from (
          select voyage_id, arrived_on, departed_on, id from port_call
          where ship_id = ship.id and voided_by is null
          union all
          select voyage_id, arrived_on, departed_on, null from former_stay where ship_id = ship.id) stays) runs
      where runs.voyage_id is distinct from runs.previous)
    <= (select greatest(count(distinct voyage_id), 1) from port_call
      where ship_id = ship.id and voided_by is null)
    """,
  message: needs_regrouping,
)

pub const former_stay_is_in_no_other_voyage = db_rules.always(
  "former_stay_is_in_no_other_voyage",
  "former_stay",
  """
    not exists (select 1 from port_call
      where ship_id = former_stay.ship_id and departed_on = former_stay.departed_on
        and arrived_on = former_stay.arrived_on
        and voided_by is null and voyage_id <> former_stay.voyage_id)
    """,
  message: needs_regrouping,
)

pub const drop_stays_taken_over = db.step(
  "drop_stays_taken_over",
  """
    delete from former_stay
    where (select bool_and(voyage_id <> former_stay.voyage_id) from port_call
      where ship_id = former_stay.ship_id and voided_by is null
        and arrived_on < former_stay.departed_on and former_stay.arrived_on < departed_on)
    """,
)

pub const new_call_takes_over_no_stay = db_rules.on_insert(
  "new_call_takes_over_no_stay",
  "port_call",
  """
    not exists (select 1 from former_stay
      where ship_id = new.ship_id and arrived_on < new.departed_on and new.arrived_on < departed_on
        and (select bool_and(voyage_id <> former_stay.voyage_id) from port_call
          where ship_id = former_stay.ship_id and voided_by is null
            and arrived_on < former_stay.departed_on and former_stay.arrived_on < departed_on))
    """,
  message: needs_regrouping,
)

pub const changed_call_hands_over_no_stay = db_rules.on_update(
  "changed_call_hands_over_no_stay",
  "port_call",
  """
    (new.voided_by is not distinct from old.voided_by
        and new.arrived_on = old.arrived_on and new.departed_on = old.departed_on)
      or not exists (select 1 from former_stay
        where ship_id = new.ship_id
          and ((arrived_on < new.departed_on and new.arrived_on < departed_on)
            or (arrived_on < old.departed_on and old.arrived_on < departed_on))
          and (select bool_and(voyage_id <> former_stay.voyage_id) from port_call
            where ship_id = former_stay.ship_id and voided_by is null
              and arrived_on < former_stay.departed_on and former_stay.arrived_on < departed_on))
    """,
  message: needs_regrouping,
)
