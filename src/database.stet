// The tables, and the rules that the database keeps whichever route writes to them.
import server/db
import server/db_rules
import server/idempotency_sql

pub type Migrations {}

// At startup the server runs any of these that it hasn't run before. To change a table, add a step
// at the end, and never edit one that has run.
pub Migrations is db.Schema {
  steps = [
    // Another app has another id, so neither starts on the other's database.
    db.app_id("eec73b59ceabc743"),
    idempotency_sql.create_table,
    db.step(
      "create_account",
      """
        create table account (
          id bigserial primary key,
          name text not null,
          role text not null,
          token_hash bytea unique);
        insert into account (name, role) values ('admin', 'chief')
        """,
    ),
    db.step(
      "create_race",
      """
        create table race (
          id bigint primary key default 1 check (id = 1),
          starts_at timestamptz not null,
          runners bigint not null,
          planned_cases_per_1000_runners bigint not null,
          fast_seconds_per_km bigint not null,
          slow_seconds_per_km bigint not null,
          handling_seconds bigint not null)
        """,
    ),
    db.step(
      "create_station",
      """
        create table station (
          id bigserial primary key,
          name text not null unique,
          meters bigint not null,
          place text not null,
          captain_id bigint references account)
        """,
    ),
    db.step(
      "create_stock",
      """
        create table stock (
          id bigint primary key references station,
          delivered bigint not null,
          received bigint not null,
          sent bigint not null,
          opened bigint not null,
          written_off bigint not null,
          on_hand bigint not null,
          constraint stock_not_negative
            check (least(delivered, received, sent, opened, written_off, on_hand) >= 0),
          constraint stock_adds_up
            check (delivered + received = on_hand + sent + opened + written_off));
        insert into stock select id, 0, 0, 0, 0, 0, 0 from station;
        create table entry (
          id bigserial primary key,
          station_id bigint not null references station,
          account_id bigint not null references account,
          at timestamptz not null,
          kind text not null,
          cases bigint not null,
          note text not null);
        create index entry_by_station on entry (station_id, id)
        """,
    ),
    db.step(
      "create_marker",
      """
        create table marker (id bigserial primary key, meters bigint not null unique);
        create table runner_count (
          id bigserial primary key,
          marker_id bigint not null references marker on delete cascade,
          at timestamptz not null,
          passed bigint not null,
          is_last boolean not null);
        create index runner_count_by_marker on runner_count (marker_id, at)
        """,
    ),
    db.step(
      "create_report",
      """
        create table report (
          id bigint primary key references station,
          at timestamptz not null,
          dry_at timestamptz,
          dry_opened bigint)
        """,
    ),
    db.step(
      "create_road",
      """
        create table road (
          id bigserial primary key,
          from_place text not null,
          to_place text not null,
          seconds bigint not null,
          is_one_way boolean not null);
        create table crossing (
          road_id bigint not null references road on delete cascade,
          crossed_id bigint not null references road on delete cascade,
          primary key (road_id, crossed_id));
        create index crossing_by_crossed on crossing (crossed_id);
        create table closure (
          id bigserial primary key,
          road_id bigint not null references road,
          starts_at timestamptz not null,
          ends_at timestamptz not null check (starts_at < ends_at));
        create index closure_by_road on closure (road_id)
        """,
    ),
    db.step(
      "create_van",
      """
        create table van (
          id bigserial primary key,
          name text not null unique,
          capacity bigint not null,
          place text not null,
          is_in_service boolean not null,
          driver_id bigint references account)
        """,
    ),
    db.step(
      "create_move",
      """
        create table move (
          id bigserial primary key,
          van_id bigint not null references van,
          from_station_id bigint not null references stock,
          to_station_id bigint not null references stock,
          cases bigint not null,
          state text not null default 'ordered',
          loaded bigint not null default 0,
          on_board bigint not null default 0,
          unloaded bigint not null default 0,
          written_off bigint not null default 0,
          constraint move_not_negative check (least(on_board, unloaded, written_off) >= 0),
          constraint move_adds_up check (loaded = on_board + unloaded + written_off));
        create unique index one_job_for_each_van on move (van_id)
          where state in ('ordered', 'loaded');
        create index move_by_source on move (from_station_id);
        create index move_by_destination on move (to_station_id)
        """,
    ),
    // With stock_adds_up and move_adds_up, this makes the whole race's cases add up.
    db_rules.always(
      "stock_agrees_with_moves",
      "stock",
      """
        sent = (select coalesce(sum(loaded), 0) from move where from_station_id = stock.id)
        and received = (select coalesce(sum(unloaded), 0) from move where to_station_id = stock.id)
        """,
    ),
    // An earlier build let a van's capacity fall below its job. Such an order could only ever be
    // loaded in part, and a van can plainly carry what it has on board.
    db.step(
      "fit_jobs_to_vans",
      """
        update move set cases = capacity from van
          where van.id = van_id and state = 'ordered' and cases > capacity;
        update van set capacity = on_board from move
          where van.id = van_id and on_board > capacity
        """,
    ),
    db_rules.always(
      "van_can_carry_its_job",
      "van",
      """
        capacity >= (
          select coalesce(max(case when state = 'ordered' then cases else on_board end), 0)
          from move where van_id = van.id and state in ('ordered', 'loaded'))
        """,
    ),
    // Nothing reads the report's dry_at and dry_opened after this, so a later release may drop
    // them.
    db.step(
      "create_dry_spell",
      """
        create table dry_spell (
          id bigserial primary key,
          station_id bigint not null references station,
          reported_at timestamptz,
          opened bigint,
          ends_at timestamptz not null,
          supply bigint not null,
          check ((reported_at is null) = (opened is null)));
        create index dry_spell_by_station on dry_spell (station_id);
        insert into dry_spell (station_id, reported_at, opened, ends_at, supply)
          select id, dry_at, dry_opened, dry_at, dry_opened from report where dry_at is not null
        """,
    ),
    db.step(
      "note_redirects",
      "alter table move add column is_redirected boolean not null default false",
    ),
    // A depot is a row of station, so the two never share an id or a name, and the same rules keep
    // the books of both. An older build would take a depot for a station, so it must not start.
    db.step(
      "add_depots",
      """
        alter table station
          add column is_depot boolean not null default false,
          add column fill_to bigint not null default 0,
          add constraint station_or_depot
            check (case when is_depot then meters = 0 else fill_to = 0 end)
        """,
    ).block_rollback(),
    // A station's log is now worked out from its events, on top of the log that it had until now.
    // An older build wouldn't keep them, so it must not start.
    db.step(
      "create_event",
      """
        create table event (
          id bigserial primary key,
          station_id bigint not null references station,
          kind text not null,
          at timestamptz not null,
          supply bigint not null,
          opened bigint not null);
        create index event_by_station on event (station_id, id);
        create table inherited_report (
          id bigint primary key references station,
          at timestamptz not null,
          opened bigint not null);
        insert into inherited_report select id, at, opened from report join stock using (id);
        create table inherited_dry_spell (like dry_spell);
        insert into inherited_dry_spell select * from dry_spell
        """,
    ).block_rollback(),
  ]
}
