// The tables, and the rules that the database keeps whichever route or program writes to them.
import server/db
import server/db_rules
import server/idempotency_sql

pub type Migrations {}

// At startup the server runs any of these that it hasn't run before. To change a table, add a step
// at the end, and never edit one that has run.
pub Migrations is db.Schema {
  steps = [
    // Another app has another id, so neither starts on the other's database.
    db.app_id("043291b623b406c4"),
    idempotency_sql.create_table,
    db.step(
      "create_account",
      """
        create table account (
          id bigserial primary key,
          name text not null,
          role text not null check (role in ('digger', 'supervisor', 'director')),
          token_hash bytea unique);
        insert into account (name, role) values ('Site director', 'director')
        """,
    ),
    db.step(
      "create_trench",
      "create table trench (id bigserial primary key, name text not null unique)",
    ),
    db.step(
      "create_context",
      """
        create table context (
          number bigserial primary key,
          trench bigint not null references trench,
          description text not null,
          recorded_by bigint not null references account,
          recorded_at timestamptz not null default now());
        create index context_by_trench on context (trench, number)
        """,
    ),
    db.step(
      "create_bag",
      """
        create table bag (
          id bigserial primary key,
          context bigint not null references context,
          material text not null,
          description text not null,
          recorded_by bigint not null references account,
          recorded_at timestamptz not null default now());
        create index bag_by_context on bag (context, id)
        """,
    ),
    db.step(
      "create_relation",
      """
        create table relation (
          id bigserial primary key,
          above bigint not null references context,
          below bigint not null references context,
          recorded_by bigint not null references account,
          recorded_at timestamptz not null default now(),
          unique (above, below));
        create index relation_by_below on relation (below)
        """,
    ),
    db_rules.on_insert(
      "new_relation_makes_no_loop",
      "relation",
      """
        not exists (
          with recursive beneath (number) as (
            select new.below
            union
            select unnest(array(select below from relation where above = beneath.number)) from beneath)
          select 1 from beneath where beneath.number = new.above)
        """,
    ),
  ]
}
