// The tables.
import server/db
import server/idempotency_sql

pub type Migrations {}

// At startup the server runs any of these that it hasn't run before. To change a table, add a step
// at the end, and never edit one that has run.
pub Migrations is db.Schema {
  steps = [
    db.app_id("14ed82f89cd0c95c"),
    idempotency_sql.create_table,
    db.step(
      "create_station",
      """
        create table station (
          id bigserial primary key,
          name text not null unique,
          time_zone text not null,
          tubes jsonb not null)
        """,
    ),
    db.step(
      "create_account",
      """
        create table account (
          id bigserial primary key,
          name text not null,
          role text not null,
          station_id bigint references station,
          token_hash bytea unique,
          check ((role = 'station') = (station_id is not null)));
        insert into account (name, role) values ('admin', 'manager')
        """,
    ),
  ]
}
