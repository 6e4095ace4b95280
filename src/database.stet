// The tables. `stet test` checks every statement in the program against them.
import server/db
import server/db_rules
import server/idempotency_sql

pub type Migrations {}

// The message of some rules that have since been dropped. Their steps have run, so it can't change.
const needs_regrouping: Literal = "That would regroup the ship's calls. Propose a regrouping first."

// At startup the server runs any of these that it hasn't run before. To change a table, add a step
// at the end, and never edit one that has run.
pub Migrations is db.Schema {
  steps = [
    db.app_id("42ebf5c0b5d0a6bc"),
    idempotency_sql.create_table,
    db.step(
      "create_account",
      """
        create table account (
          id bigserial primary key,
          name text not null,
          role text not null,
          token_hash bytea unique);
        insert into account (name, role) values ('admin', 'admin')
        """,
    ),
    db.step(
      "create_ship",
      "create table ship (id bigserial primary key, name text not null unique)",
    ),
    db.step(
      "create_port_call",
      """
        create table voyage (
          id bigserial primary key,
          ship_id bigint not null references ship,
          unique (ship_id, id));
        create table port_call (
          id bigserial primary key,
          ship_id bigint not null references ship,
          voyage_id bigint not null,
          port text not null,
          arrived_on date not null,
          departed_on date not null check (arrived_on <= departed_on),
          voided_by bigint references account,
          unique (ship_id, id),
          foreign key (ship_id, voyage_id) references voyage (ship_id, id))
        """,
    ),
    db.step(
      "create_entries",
      """
        create table port_charge (
          id bigserial primary key,
          ship_id bigint not null,
          call_id bigint not null,
          description text not null,
          amount numeric(12, 2) not null,
          recorded_by bigint not null references account,
          voided_by bigint references account,
          foreign key (ship_id, call_id) references port_call (ship_id, id));
        create index on port_charge (ship_id, id);
        create index on port_charge (call_id);
        create table daily_cost (
          id bigserial primary key,
          ship_id bigint not null references ship,
          first_day date not null,
          last_day date not null check (first_day <= last_day),
          description text not null,
          amount numeric(12, 2) not null,
          recorded_by bigint not null references account,
          voided_by bigint references account);
        create index on daily_cost (ship_id, id);
        create table cargo (
          id bigserial primary key,
          ship_id bigint not null,
          load_call_id bigint not null,
          discharge_call_id bigint not null,
          description text not null,
          income numeric(12, 2) not null,
          recorded_by bigint not null references account,
          voided_by bigint references account,
          foreign key (ship_id, load_call_id) references port_call (ship_id, id),
          foreign key (ship_id, discharge_call_id) references port_call (ship_id, id));
        create index on cargo (ship_id, id);
        create index on cargo (load_call_id);
        create index on cargo (discharge_call_id)
        """,
    ),
    db_rules.always(
      "cargo_is_in_one_voyage",
      "cargo",
      """
        voided_by is not null
          or (select voyage_id from port_call where id = cargo.load_call_id)
            = (select voyage_id from port_call where id = cargo.discharge_call_id)
        """,
    ),
    // A report's lines for a period before its own are adjustments.
    db.step(
      "create_closed_period",
      """
        create table closed_period (
          ship_id bigint not null references ship,
          number bigint not null,
          ends_on date not null,
          closed_by bigint not null references account,
          closed_at timestamptz not null default now(),
          line_count bigint not null,
          primary key (ship_id, number));
        create table reported_line (
          ship_id bigint not null,
          report bigint not null,
          period bigint not null check (period between 1 and report),
          voyage_id bigint not null,
          kind text not null,
          amount numeric(19, 2) not null,
          primary key (ship_id, report, period, voyage_id, kind),
          foreign key (ship_id, report) references closed_period,
          foreign key (ship_id, voyage_id) references voyage (ship_id, id))
        """,
    ),
    db_rules.on_update("period_is_not_changed", "closed_period", "false"),
    db_rules.on_delete("period_is_not_deleted", "closed_period", "false"),
    db_rules.on_update("line_is_not_changed", "reported_line", "false"),
    db_rules.on_delete("line_is_not_deleted", "reported_line", "false"),
    db_rules.always(
      "report_gains_no_lines",
      "closed_period",
      """
        line_count = (select count(*) from reported_line
          where ship_id = closed_period.ship_id and report = closed_period.number)
        """,
    ),
    db.step(
      "create_regrouping",
      """
        create table regrouping (
          id bigserial primary key,
          ship_id bigint not null,
          kind text not null,
          voyage_id bigint not null,
          next_voyage_id bigint not null,
          last_call_id bigint check ((last_call_id is null) = (kind = 'join')),
          reason text not null,
          proposed_by bigint not null references account,
          proposed_at timestamptz not null default now(),
          status text not null default 'pending',
          decided_by bigint references account check ((decided_by is null) = (status = 'pending')),
          decided_at timestamptz,
          review jsonb check ((review is not null) = (status = 'approved')),
          foreign key (ship_id, voyage_id) references voyage (ship_id, id),
          foreign key (ship_id, next_voyage_id) references voyage (ship_id, id),
          foreign key (ship_id, last_call_id) references port_call (ship_id, id));
        create index on regrouping (ship_id, id)
        """,
    ),
    db_rules.on_update("decision_is_final", "regrouping", "old.status = 'pending'"),
    // In the order of the calls, the voyage changes one time fewer than there are voyages.
    db_rules.always(
      "voyages_are_unbroken",
      "ship",
      """
        (select count(*) filter (where calls.voyage_id is distinct from calls.previous)
            = count(distinct calls.voyage_id)
          from (
            select voyage_id, lag(voyage_id) over (order by arrived_on, departed_on, id) as previous
            from port_call where ship_id = ship.id and voided_by is null) calls)
        """,
    ),
    db_rules.always(
      "calls_do_not_overlap",
      "ship",
      """
        not exists (select 1
          from (
            select arrived_on, lag(departed_on) over (order by arrived_on, departed_on, id) as sailed_on
            from port_call where ship_id = ship.id and voided_by is null) calls
          where calls.arrived_on < calls.sailed_on)
        """,
    ),
    db_rules.always(
      "cargo_is_loaded_first",
      "cargo",
      """
        voided_by is not null or exists (select 1 from port_call loading, port_call discharge
          where loading.id = cargo.load_call_id and discharge.id = cargo.discharge_call_id
            and (loading.arrived_on, loading.departed_on, loading.id)
              < (discharge.arrived_on, discharge.departed_on, discharge.id))
        """,
    ),
    db_rules.always(
      "voided_call_has_no_entries",
      "port_call",
      """
        voided_by is null or not (
          exists (select 1 from port_charge where call_id = port_call.id and voided_by is null)
          or exists (select 1 from cargo where load_call_id = port_call.id and voided_by is null)
          or exists (select 1 from cargo where discharge_call_id = port_call.id and voided_by is null))
        """,
    ),
    db_rules.always(
      "daily_costs_have_a_voyage",
      "ship",
      """
        exists (select 1 from port_call where ship_id = ship.id and voided_by is null)
          or not exists (select 1 from daily_cost where ship_id = ship.id and voided_by is null)
        """,
    ),
    // The dates that a call had before it was voided or corrected, and the voyage that it was in.
    // An older build wouldn't save them, or clear them at an approval.
    db.step(
      "create_former_stay",
      """
        create table former_stay (
          ship_id bigint not null,
          voyage_id bigint not null,
          arrived_on date not null,
          departed_on date not null,
          primary key (ship_id, departed_on, arrived_on),
          foreign key (ship_id, voyage_id) references voyage (ship_id, id))
        """,
    ).block_rollback(),
    db_rules.on_delete("call_is_not_deleted", "port_call", "false"),
    db_rules.on_update(
      "call_leaves_its_former_stay",
      "port_call",
      """
        (new.voided_by is null and new.arrived_on = old.arrived_on and new.departed_on = old.departed_on)
          or exists (select 1 from former_stay
            where ship_id = old.ship_id and voyage_id = old.voyage_id
              and departed_on = old.departed_on and arrived_on = old.arrived_on)
        """,
    ),
    // With the former stays put back among the calls, there are no more runs than before. So a call
    // can't take a place that another voyage had, and a voyage can't lose its last call to another.
    db_rules.always(
      "former_stays_keep_their_voyage",
      "ship",
      """
        (select count(*) from (
            select stays.voyage_id,
              lag(stays.voyage_id) over (order by stays.departed_on, stays.arrived_on, stays.id) as previous
            from (
              select voyage_id, arrived_on, departed_on, id from port_call
              where ship_id = ship.id and voided_by is null
              union all
              select voyage_id, arrived_on, departed_on, null from former_stay where ship_id = ship.id) stays) runs
          where runs.voyage_id is distinct from runs.previous)
        <= (select greatest(count(distinct voyage_id), 1) from port_call
          where ship_id = ship.id and voided_by is null)
        """,
      message: needs_regrouping,
    ),
    // One-day calls can share their dates, so the order alone doesn't settle those.
    db_rules.always(
      "former_stay_is_in_no_other_voyage",
      "former_stay",
      """
        not exists (select 1 from port_call
          where ship_id = former_stay.ship_id and departed_on = former_stay.departed_on
            and arrived_on = former_stay.arrived_on
            and voided_by is null and voyage_id <> former_stay.voyage_id)
        """,
      message: needs_regrouping,
    ),
    db.step(
      "index_calls_by_departure",
      "create index on port_call (ship_id, departed_on, arrived_on)",
    ),
    db_rules.on_insert(
      "period_follows_the_last",
      "closed_period",
      """
        new.number = 1 or exists (select 1 from closed_period
          where ship_id = new.ship_id and number = new.number - 1 and ends_on < new.ends_on)
        """,
    ),
    // A former stay is taken over if some calls overlap it, and all of them are in other voyages.
    // The next two rules refuse that, so those that are already taken over have to go first.
    db.step(
      "drop_stays_taken_over",
      """
        delete from former_stay
        where (select bool_and(voyage_id <> former_stay.voyage_id) from port_call
          where ship_id = former_stay.ship_id and voided_by is null
            and arrived_on < former_stay.departed_on and former_stay.arrived_on < departed_on)
        """,
    ),
    db_rules.on_insert(
      "new_call_takes_over_no_stay",
      "port_call",
      """
        not exists (select 1 from former_stay
          where ship_id = new.ship_id and arrived_on < new.departed_on and new.arrived_on < departed_on
            and (select bool_and(voyage_id <> former_stay.voyage_id) from port_call
              where ship_id = former_stay.ship_id and voided_by is null
                and arrived_on < former_stay.departed_on and former_stay.arrived_on < departed_on))
        """,
      message: needs_regrouping,
    ),
    // A call can move onto another voyage's stay, or leave its own to another voyage's call.
    db_rules.on_update(
      "changed_call_hands_over_no_stay",
      "port_call",
      """
        (new.voided_by is not distinct from old.voided_by
            and new.arrived_on = old.arrived_on and new.departed_on = old.departed_on)
          or not exists (select 1 from former_stay
            where ship_id = new.ship_id
              and ((arrived_on < new.departed_on and new.arrived_on < departed_on)
                or (arrived_on < old.departed_on and old.arrived_on < departed_on))
              and (select bool_and(voyage_id <> former_stay.voyage_id) from port_call
                where ship_id = former_stay.ship_id and voided_by is null
                  and arrived_on < former_stay.departed_on and former_stay.arrived_on < departed_on))
        """,
      message: needs_regrouping,
    ),
    // The first admin signs in with ADMIN_TOKEN. A stored token would outlast a change to that.
    db.step(
      "first_admin_has_no_stored_token",
      """
        update account set token_hash = null where id = 1;
        alter table account add check (id <> 1 or token_hash is null)
        """,
    ),
    // A ship with no calls gets this voyage back. In the first release it could lose its oldest.
    db.step(
      "mark_first_voyages",
      """
        alter table voyage add column is_first boolean not null default false;
        create unique index on voyage (ship_id) where is_first;
        update voyage set is_first = true where id in (
          select coalesce(
            (select voyage_id from port_call where ship_id = ship.id and voided_by is null
              order by arrived_on, departed_on, id limit 1),
            (select voyage_id from former_stay where ship_id = ship.id limit 1))
          from ship)
        """,
    ).block_rollback(),
    db_rules.on_update(
      "voiding_empties_no_voyage",
      "port_call",
      """
        new.voided_by is not distinct from old.voided_by
          or exists (select 1 from port_call
            where ship_id = old.ship_id and voyage_id = old.voyage_id and voided_by is null)
          or not exists (select 1 from port_call where ship_id = old.ship_id and voided_by is null)
        """,
    ),
    db_rules.drop("call_leaves_its_former_stay"),
    db_rules.drop("former_stays_keep_their_voyage"),
    db_rules.drop("former_stay_is_in_no_other_voyage"),
    db_rules.drop("new_call_takes_over_no_stay"),
    db_rules.drop("changed_call_hands_over_no_stay"),
    db.step("drop_former_stay", "drop table former_stay"),
    // `regrouping_check` was the first check in create_regrouping, on `last_call_id`.
    db.step(
      "add_regrouping_call",
      """
        alter table regrouping
          add column call_id bigint,
          add column arrived_on date,
          add column departed_on date,
          add foreign key (ship_id, call_id) references port_call (ship_id, id),
          drop constraint regrouping_check,
          add constraint regrouping_check check (
            (last_call_id is not null) = (kind in ('split', 'move_boundary'))
              and (call_id is null) = (kind in ('split', 'join', 'move_boundary'))),
          add constraint regrouping_dates_check check (
            (arrived_on is not null) = (kind = 'correct_call')
              and (departed_on is not null) = (kind = 'correct_call')
              and arrived_on <= departed_on)
        """,
    ),
    // A call is at a boundary if the next one is in another voyage. `now()` is the same throughout
    // a transaction, so an earlier approval doesn't count.
    db_rules.on_update(
      "boundary_moves_by_approval",
      "port_call",
      """
        (new.voided_by is not distinct from old.voided_by and new.departed_on = old.departed_on)
          or old.voyage_id = coalesce(
            (select voyage_id from port_call
              where ship_id = old.ship_id and voided_by is null and id <> old.id
                and (departed_on, arrived_on, id) > (old.departed_on, old.arrived_on, old.id)
              order by departed_on, arrived_on, id limit 1),
            old.voyage_id)
          or exists (select 1 from regrouping
            where ship_id = old.ship_id and call_id = old.id
              and status = 'approved' and decided_at = now()
              and case when new.voided_by is null then departed_on = new.departed_on
                else kind = 'void_call' end)
        """,
    ),
    // An older build would close a period without the income that's earned by days.
    db.step(
      "add_cargo_earning",
      "alter table cargo add column earning text not null default 'on_discharge'",
    ).block_rollback(),
    // A cargo with no discharge call is aboard. The two rules about that call come to allow for it.
    db.step(
      "add_cargo_expected_discharge",
      """
        alter table cargo
          add column expected_discharge_on date,
          alter column discharge_call_id drop not null,
          add constraint cargo_discharge_check
            check ((discharge_call_id is null) <> (expected_discharge_on is null));
        create index cargo_aboard on cargo (ship_id, id) where discharge_call_id is null
        """,
    ).block_rollback(),
    db_rules.always(
      "discharge_is_in_the_same_voyage",
      "cargo",
      """
        voided_by is not null or discharge_call_id is null
          or (select voyage_id from port_call where id = cargo.load_call_id)
            = (select voyage_id from port_call where id = cargo.discharge_call_id)
        """,
    ),
    db_rules.drop("cargo_is_in_one_voyage"),
    db_rules.always(
      "discharge_follows_loading",
      "cargo",
      """
        voided_by is not null or discharge_call_id is null
          or exists (select 1 from port_call loading, port_call discharge
            where loading.id = cargo.load_call_id and discharge.id = cargo.discharge_call_id
              and (loading.arrived_on, loading.departed_on, loading.id)
                < (discharge.arrived_on, discharge.departed_on, discharge.id))
        """,
    ),
    db_rules.drop("cargo_is_loaded_first"),
    // With a join on the call's id, the whole ship would be checked again for each call that moves.
    db_rules.always(
      "cargo_aboard_is_in_latest_voyage",
      "ship",
      """
        not exists (
          select load_call_id from cargo
          where ship_id = ship.id and voided_by is null and discharge_call_id is null
          intersect
          select id from port_call
          where ship_id = ship.id and voyage_id <> (select voyage_id from port_call
            where ship_id = ship.id and voided_by is null
            order by departed_on desc, arrived_on desc, id desc limit 1))
        """,
    ),
    db_rules.on_insert(
      "closing_has_no_overdue_cargo",
      "closed_period",
      """
        not exists (select 1 from cargo join port_call loading on loading.id = cargo.load_call_id
          where cargo.ship_id = new.ship_id and cargo.voided_by is null and cargo.discharge_call_id is null
            and greatest(cargo.expected_discharge_on, loading.departed_on) <= new.ends_on)
        """,
    ),
    // boundary_moves_by_approval looks up the next call for each one that a delay moves.
    db.step(
      "index_calls_in_order",
      "create index on port_call (ship_id, departed_on, arrived_on, id) where voided_by is null",
    ),
    // That rule looks from where the call was, and can miss a boundary if other calls have moved
    // too. This one looks from where it is now.
    db_rules.on_update(
      "moved_call_ends_no_voyage",
      "port_call",
      """
        new.departed_on = old.departed_on
          or new.voyage_id = coalesce(
            (select voyage_id from port_call
              where ship_id = new.ship_id and voided_by is null
                and (departed_on, arrived_on, id) > (new.departed_on, new.arrived_on, new.id)
              order by departed_on, arrived_on, id limit 1),
            new.voyage_id)
          or exists (select 1 from regrouping
            where ship_id = new.ship_id and call_id = new.id
              and status = 'approved' and decided_at = now() and departed_on = new.departed_on)
        """,
    ),
  ]
}
