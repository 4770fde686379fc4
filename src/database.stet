// The tables.
import server/db
import server/db_rules
import server/idempotency_sql

pub type Migrations {}

// At startup the server runs any of these that it hasn't run before. To change a table, add a step
// at the end, and never edit one that has run.
pub Migrations is db.Schema {
  steps = [
    db.app_id("14ed82f89cd0c95c"),
    idempotency_sql.create_table,
    db.step(
      "create_station",
      """
        create table station (
          id bigserial primary key,
          name text not null unique,
          time_zone text not null,
          tubes jsonb not null)
        """,
    ),
    db.step(
      "create_account",
      """
        create table account (
          id bigserial primary key,
          name text not null,
          role text not null,
          station_id bigint references station,
          token_hash bytea unique,
          check ((role = 'station') = (station_id is not null)));
        insert into account (name, role) values ('admin', 'manager')
        """,
    ),
    db.step(
      "create_payment",
      """
        create table payment (
          station_id bigint not null references station,
          number bigint not null,
          at timestamptz not null,
          booked_at timestamptz not null,
          day date not null,
          price bigint not null,
          taken jsonb not null,
          returned jsonb not null,
          primary key (station_id, number));
        create index payment_by_time on payment (station_id, booked_at, number);
        create index payment_by_day on payment (station_id, day);
        alter table station add column uploaded_through timestamptz
        """,
    ),
    db.step(
      "create_visit",
      """
        create table visit (
          id bigserial primary key,
          station_id bigint not null references station,
          collector_id bigint not null references account,
          at timestamptz not null,
          recorded_at timestamptz not null default now(),
          refill jsonb not null,
          box_seal text,
          books jsonb not null,
          spilled bigint not null default 0);
        create unique index visit_by_time on visit (station_id, at);
        create unique index visit_by_seal on visit (box_seal)
        """,
    ),
    db.step(
      "create_box_count",
      """
        create table box_count (
          id bigserial primary key,
          visit_id bigint not null references visit,
          auditor_id bigint not null references account,
          at timestamptz not null default now(),
          counted jsonb not null,
          expected_then jsonb not null);
        create index box_count_by_visit on box_count (visit_id, id)
        """,
    ),
    db.step(
      "withdraw_visits",
      """
        alter table visit add column withdrawn_at timestamptz;
        alter table visit add column withdrawn_by bigint references account;
        drop index visit_by_time, visit_by_seal;
        create unique index visit_by_time on visit (station_id, at) where withdrawn_at is null;
        create unique index visit_by_seal on visit (box_seal) where withdrawn_at is null;
        create index visit_by_station on visit (station_id, id)
        """,
    ),

    // Only a record that arrives afterward can show that a refill spilled.
    db_rules.on_insert(
      "new_refill_fits",
      "visit",
      "(select spilled from visit where id = new.id) = 0",
    ).ignorable(),
    db.step("add_unmet_price", "alter table payment add column unmet_price bigint").ignorable(),
    db.step("add_planning", "alter table station add column planning jsonb not null default '\{}'")
      .ignorable(),
    db.step("add_last_dated_at", "alter table payment add column last_dated_at timestamptz")
      .ignorable(),

    // It's only read from a station's latest payment. A possible date was never booked any earlier.
    db.step(
      "fill_last_dated_at",
      """
        update payment set last_dated_at = coalesce(
          (select dated.booked_at from payment dated
            where dated.station_id = payment.station_id and dated.at between 'epoch' and dated.booked_at
            order by dated.number desc limit 1),
          'epoch')
        where (station_id, number) in
          (select id, (select max(number) from payment where station_id = station.id) from station)
        """,
    ).ignorable(),
    db.step("add_ancient_at", "alter table payment add column ancient_at bigint").ignorable(),
  ]
}
