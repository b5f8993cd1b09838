// The tables, and the rules that the database keeps whichever route writes to them.
import server/db
import server/idempotency_sql

pub type Migrations {}

// At startup the server runs any of these that it hasn't run before. To change a table, add a step
// at the end, and never edit one that has run.
pub Migrations is db.Schema {
  steps = [
    // Another app has another id, so neither starts on the other's database. Only change it if you
    // copy this project to begin a new app.
    db.app_id("e07a60912523c492"),
    idempotency_sql.create_table,
    db.step(
      "create_account",
      """
        create table account (
          id bigserial primary key,
          name text not null,
          role text not null,
          token_hash bytea unique);
        insert into account (name, role) values ('admin', 'restorer')
        """,
    ),
    db.step(
      "create_run",
      """
        create table run (
          id bigserial primary key,
          title text not null,
          deposit_percent integer not null check (deposit_percent between 0 and 100),
          status text not null default 'open');
        create table part (
          id bigserial primary key,
          run_id bigint not null references run,
          name text not null,
          unique (run_id, name));
        create table tier (
          part_id bigint not null references part,
          min_quantity integer not null check (min_quantity > 0),
          unit_price numeric(14, 2) not null check (unit_price > 0),
          primary key (part_id, min_quantity))
        """,
    ),
  ]
}
