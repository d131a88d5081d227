// The tables, and the rules that the database itself keeps.
import server/db
import server/idempotency_sql

pub type Migrations {}

// At startup the server runs any of these that it hasn't run before. To change a table, add a step
// at the end, and never edit one that has run.
pub Migrations is db.Schema {
  steps = [
    db.app_id("5e361fec24f617a4"),
    idempotency_sql.create_table,
    db.step(
      "create_account",
      """
        create table account (
          id bigserial primary key,
          name text not null,
          role text not null,
          token_hash bytea unique);
        insert into account (name, role) values ('admin', 'lead')
        """,
    ),
    db.step("create_bin", "create table bin (name text primary key)"),
    db.step(
      "create_design",
      """
        create table kind (name text primary key, unplug_limit bigint check (unplug_limit >= 0));
        create table design (name text primary key);
        create table slot (
          design text not null references design,
          name text not null,
          position bigint not null,
          kind text not null references kind,
          revisions text[] not null,
          behind text[] not null,
          primary key (design, name),
          unique (design, position))
        """,
    ),
  ]
}
