// The database's history, as its migrations in order. `stet test` checks every statement in the
// program against the tables that they leave.
//
// To see which rules are in force today, read database/rules.stet. Those in database/retired.stet
// are all dropped by a later step.
import server/db
import server/db_rules
import server/idempotency_sql
import ./database/retired
import ./database/rules

pub type Migrations {}

// At startup the server runs any of these that it hasn't run before. To change a table, add a step
// at the end, and never edit one that has run. Tests of an upgrade start from the earlier lists.
pub Migrations is db.Schema {
  steps = first_tables + former_stays + boundary_approvals + later_steps
}

// The first release.
pub const first_tables: List<db.Step> = [
  db.app_id("42ebf5c0b5d0a6bc"),
  idempotency_sql.create_table,
  db.step(
    "create_account",
    """
      create table account (
        id bigserial primary key,
        name text not null,
        role text not null,
        token_hash bytea unique);
      insert into account (name, role) values ('admin', 'admin')
      """,
  ),
  db.step("create_ship", "create table ship (id bigserial primary key, name text not null unique)"),
  db.step(
    "create_port_call",
    """
      create table voyage (
        id bigserial primary key,
        ship_id bigint not null references ship,
        unique (ship_id, id));
      create table port_call (
        id bigserial primary key,
        ship_id bigint not null references ship,
        voyage_id bigint not null,
        port text not null,
        arrived_on date not null,
        departed_on date not null check (arrived_on <= departed_on),
        voided_by bigint references account,
        unique (ship_id, id),
        foreign key (ship_id, voyage_id) references voyage (ship_id, id))
      """,
  ),
  db.step(
    "create_entries",
    """
      create table port_charge (
        id bigserial primary key,
        ship_id bigint not null,
        call_id bigint not null,
        description text not null,
        amount numeric(12, 2) not null,
        recorded_by bigint not null references account,
        voided_by bigint references account,
        foreign key (ship_id, call_id) references port_call (ship_id, id));
      create index on port_charge (ship_id, id);
      create index on port_charge (call_id);
      create table daily_cost (
        id bigserial primary key,
        ship_id bigint not null references ship,
        first_day date not null,
        last_day date not null check (first_day <= last_day),
        description text not null,
        amount numeric(12, 2) not null,
        recorded_by bigint not null references account,
        voided_by bigint references account);
      create index on daily_cost (ship_id, id);
      create table cargo (
        id bigserial primary key,
        ship_id bigint not null,
        load_call_id bigint not null,
        discharge_call_id bigint not null,
        description text not null,
        income numeric(12, 2) not null,
        recorded_by bigint not null references account,
        voided_by bigint references account,
        foreign key (ship_id, load_call_id) references port_call (ship_id, id),
        foreign key (ship_id, discharge_call_id) references port_call (ship_id, id));
      create index on cargo (ship_id, id);
      create index on cargo (load_call_id);
      create index on cargo (discharge_call_id)
      """,
  ),
  retired.cargo_is_in_one_voyage,
  // A report's lines for a period before its own are adjustments.
  db.step(
    "create_closed_period",
    """
      create table closed_period (
        ship_id bigint not null references ship,
        number bigint not null,
        ends_on date not null,
        closed_by bigint not null references account,
        closed_at timestamptz not null default now(),
        line_count bigint not null,
        primary key (ship_id, number));
      create table reported_line (
        ship_id bigint not null,
        report bigint not null,
        period bigint not null check (period between 1 and report),
        voyage_id bigint not null,
        kind text not null,
        amount numeric(19, 2) not null,
        primary key (ship_id, report, period, voyage_id, kind),
        foreign key (ship_id, report) references closed_period,
        foreign key (ship_id, voyage_id) references voyage (ship_id, id))
      """,
  ),
  rules.period_is_not_changed,
  rules.period_is_not_deleted,
  rules.line_is_not_changed,
  rules.line_is_not_deleted,
  rules.report_gains_no_lines,
  db.step(
    "create_regrouping",
    """
      create table regrouping (
        id bigserial primary key,
        ship_id bigint not null,
        kind text not null,
        voyage_id bigint not null,
        next_voyage_id bigint not null,
        last_call_id bigint check ((last_call_id is null) = (kind = 'join')),
        reason text not null,
        proposed_by bigint not null references account,
        proposed_at timestamptz not null default now(),
        status text not null default 'pending',
        decided_by bigint references account check ((decided_by is null) = (status = 'pending')),
        decided_at timestamptz,
        review jsonb check ((review is not null) = (status = 'approved')),
        foreign key (ship_id, voyage_id) references voyage (ship_id, id),
        foreign key (ship_id, next_voyage_id) references voyage (ship_id, id),
        foreign key (ship_id, last_call_id) references port_call (ship_id, id));
      create index on regrouping (ship_id, id)
      """,
  ),
  rules.decision_is_final,
]

// The second release added more rules, and kept the dates that calls used to have.
pub const former_stays: List<db.Step> = [
  rules.voyages_are_unbroken,
  rules.calls_do_not_overlap,
  retired.cargo_is_loaded_first,
  rules.voided_call_has_no_entries,
  rules.daily_costs_have_a_voyage,
  retired.create_former_stay,
  rules.call_is_not_deleted,
  retired.call_leaves_its_former_stay,
  retired.former_stays_keep_their_voyage,
  retired.former_stay_is_in_no_other_voyage,
  db.step(
    "index_calls_by_departure",
    "create index on port_call (ship_id, departed_on, arrived_on)",
  ),
  rules.period_follows_the_last,
]

// Those dates were dropped again. Instead, it takes an approval to change a boundary call.
pub const boundary_approvals: List<db.Step> = [
  retired.drop_stays_taken_over,
  retired.new_call_takes_over_no_stay,
  retired.changed_call_hands_over_no_stay,
  // The first admin signs in with ADMIN_TOKEN. A stored token would outlast a change to that.
  db.step(
    "first_admin_has_no_stored_token",
    """
      update account set token_hash = null where id = 1;
      alter table account add check (id <> 1 or token_hash is null)
      """,
  ),
  // A ship with no calls gets this voyage back. In the first release it could lose its oldest.
  db.step(
    "mark_first_voyages",
    """
      alter table voyage add column is_first boolean not null default false;
      create unique index on voyage (ship_id) where is_first;
      update voyage set is_first = true where id in (
        select coalesce(
          (select voyage_id from port_call where ship_id = ship.id and voided_by is null
            order by arrived_on, departed_on, id limit 1),
          (select voyage_id from former_stay where ship_id = ship.id limit 1))
        from ship)
      """,
  ).block_rollback(),
  rules.voiding_empties_no_voyage,
  db_rules.drop("call_leaves_its_former_stay"),
  db_rules.drop("former_stays_keep_their_voyage"),
  db_rules.drop("former_stay_is_in_no_other_voyage"),
  db_rules.drop("new_call_takes_over_no_stay"),
  db_rules.drop("changed_call_hands_over_no_stay"),
  db.step("drop_former_stay", "drop table former_stay"),
  // `regrouping_check` was the first check in create_regrouping, on `last_call_id`.
  db.step(
    "add_regrouping_call",
    """
      alter table regrouping
        add column call_id bigint,
        add column arrived_on date,
        add column departed_on date,
        add foreign key (ship_id, call_id) references port_call (ship_id, id),
        drop constraint regrouping_check,
        add constraint regrouping_check check (
          (last_call_id is not null) = (kind in ('split', 'move_boundary'))
            and (call_id is null) = (kind in ('split', 'join', 'move_boundary'))),
        add constraint regrouping_dates_check check (
          (arrived_on is not null) = (kind = 'correct_call')
            and (departed_on is not null) = (kind = 'correct_call')
            and arrived_on <= departed_on)
      """,
  ),
  rules.boundary_moves_by_approval,
]

// Cargoes came to earn by days and to be aboard, and calls to be delayed.
const later_steps: List<db.Step> = [
  // An older build would close a period without the income that's earned by days.
  db.step(
    "add_cargo_earning",
    "alter table cargo add column earning text not null default 'on_discharge'",
  ).block_rollback(),
  // A cargo with no discharge call is aboard.
  db.step(
    "add_cargo_expected_discharge",
    """
      alter table cargo
        add column expected_discharge_on date,
        alter column discharge_call_id drop not null,
        add constraint cargo_discharge_check
          check ((discharge_call_id is null) <> (expected_discharge_on is null));
      create index cargo_aboard on cargo (ship_id, id) where discharge_call_id is null
      """,
  ).block_rollback(),
  rules.discharge_is_in_the_same_voyage,
  db_rules.drop("cargo_is_in_one_voyage"),
  rules.discharge_follows_loading,
  db_rules.drop("cargo_is_loaded_first"),
  rules.cargo_aboard_is_in_latest_voyage,
  rules.closing_has_no_overdue_cargo,
  // boundary_moves_by_approval looks up the next call for each one that a delay moves.
  db.step(
    "index_calls_in_order",
    "create index on port_call (ship_id, departed_on, arrived_on, id) where voided_by is null",
  ),
  rules.moved_call_ends_no_voyage,
]
