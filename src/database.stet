// The tables, and the rules that the database keeps whichever route or program writes to them.
//
// The steps below are a history, in which some rules come and go. This is what's in force today:
// each table, with its rules and triggers. A test compares those names with the database's.
//
// account: The team. There's one director, who has no stored token.
//   account_is_never_deleted
//   account_keeps_its_role
//
// trench: Each has a name of its own.
//   trench_is_never_deleted
//
// context: `current_number` is its layer, which is `merged_into` if it's been merged away.
//   context_is_never_deleted
//   context_keeps_its_origin            Its number, trench, maker and time don't change.
//   new_context_is_not_merged
//   context_follows_standing_merges     Its layer is the one that they lead to.
//   renumbering_takes_both_locks        This is a trigger, which turns.stet explains.
//
// bag: A key keeps `context` the layer of its label, `recorded_in`. Its material is a known one.
//   bag_is_never_deleted
//   bag_keeps_its_origin                Its id, maker and time don't change.
//
// relation: Keys keep `above` and `below` the layers of `recorded_above` and `recorded_below`.
//   relation_keeps_its_origin           Its id, maker and time don't change.
//   relation_keeps_its_ends             The numbers that it was recorded with don't change.
//   relation_makes_no_loop              A new one's lower end isn't beneath itself.
//   sheet_makes_no_loop                 Nor is its `sheet`, which stands in if it's an end.
//   carried_upper_end_makes_no_loop     An end that's renumbered isn't beneath itself.
//   carried_lower_end_makes_no_loop
//
// context_merge: The history. Only one merge that stands absorbs a context, and an undo is whole.
//   merge_is_never_deleted
//   merge_is_by_a_supervisor
//   merge_in_the_history_was_made
//   new_merge_stands_and_keeps_a_layer  It isn't undone yet, and `kept` isn't an old number.
//   merge_only_changes_by_one_undo
//   undo_is_by_a_supervisor
//   undo_in_the_history_was_made
//
// `relation.sheet` is only there for speed, and no route reads it. A sheet's relations all have its
// new context there, so one walk down from that checks them all for a loop. Any other has null, and
// takes a walk of its own. No value of it lets a loop through.
//
// turns.stet also calls the function `retry_if_a_rule_is_broken`. The library has its own tables,
// for idempotency keys, steps and rules.
import server/db
import server/db_rules
import server/idempotency_sql

pub type Migrations {}

// At startup the server runs any of these that it hasn't run before. To change a table, add a step
// at the end, and bring the summary above up to date. Never edit or move a step that has run.
// `ignorable` marks one that an older build can serve beside without knowing of it.
pub Migrations is db.Schema {
  steps = [
    // ## The first release
    //
    // Another app has another id, so neither starts on the other's database.
    db.app_id("043291b623b406c4"),
    idempotency_sql.create_table,
    db.step(
      "create_account",
      """
        create table account (
          id bigserial primary key,
          name text not null,
          role text not null check (role in ('digger', 'supervisor', 'director')),
          token_hash bytea unique);
        insert into account (name, role) values ('Site director', 'director')
        """,
    ),
    db.step(
      "create_trench",
      "create table trench (id bigserial primary key, name text not null unique)",
    ),
    // A context that's merged away keeps its row. `merged_into` names the context that its layer is
    // now known by, and the last key makes that one that hasn't been merged away itself.
    db.step(
      "create_context",
      """
        create table context (
          number bigserial primary key,
          trench bigint not null references trench,
          description text not null,
          recorded_by bigint not null references account,
          recorded_at timestamptz not null default now(),
          merged_into bigint check (merged_into <> number),
          current_number bigint not null generated always as (coalesce(merged_into, number)) stored,
          unique (number, current_number),
          foreign key (merged_into, merged_into) references context (number, current_number));
        create index context_by_trench on context (trench, number);
        create index context_by_merged_into on context (merged_into)
        """,
    ),
    // A bag has the number that it was recorded under, and that context's current number. The key
    // ties the two together, and carries the bag over when the context is merged away.
    db.step(
      "create_bag",
      """
        create table bag (
          id bigserial primary key,
          context bigint not null,
          recorded_in bigint not null,
          material text not null,
          description text not null,
          recorded_by bigint not null references account,
          recorded_at timestamptz not null default now(),
          constraint bag_follows_context foreign key (recorded_in, context)
            references context (number, current_number) on update cascade);
        create index bag_by_context on bag (context, id)
        """,
    ),
    // Each end of a relation follows its context as a bag does.
    //
    // `n_distinct` has Postgres expect two relations under each context. Otherwise, where one
    // topsoil has most of them, it scans the whole table for each context that a walk comes to.
    db.step(
      "create_relation",
      """
        create table relation (
          id bigserial primary key,
          above bigint not null,
          below bigint not null,
          recorded_above bigint not null,
          recorded_below bigint not null,
          recorded_by bigint not null references account,
          recorded_at timestamptz not null default now(),
          foreign key (recorded_above, above)
            references context (number, current_number) on update cascade,
          foreign key (recorded_below, below)
            references context (number, current_number) on update cascade);
        create index relation_by_above on relation (above, below);
        create index relation_by_below on relation (below);
        alter table relation alter column above set (n_distinct = -0.5)
        """,
    ),
    // Dropped. `relation_makes_no_loop` and `sheet_makes_no_loop` do its job now.
    db_rules.on_insert(
      "new_relation_makes_no_loop",
      "relation",
      """
        not exists (
          with recursive beneath (number) as (
            select new.below
            union
            select unnest(array(select below from relation where above = beneath.number)) from beneath)
          select 1 from beneath where beneath.number = new.above)
        """,
    ),
    // A relation can't be pointed elsewhere, so only a new one or a merge could make a loop.
    db_rules.on_update(
      "relation_keeps_its_ends",
      "relation",
      "new.recorded_above = old.recorded_above and new.recorded_below = old.recorded_below",
    ),
    // `add_undo_to_merge` adds three columns, and lets a context be absorbed again after an undo.
    db.step(
      "create_merge",
      """
        create table context_merge (
          id bigserial primary key,
          kept bigint not null references context,
          absorbed bigint not null unique references context,
          reason text not null,
          merged_by bigint not null references account,
          merged_at timestamptz not null default now())
        """,
    ),
    // Dropped. `carried_upper_end_makes_no_loop` and its twin for the lower end do its job now.
    db_rules.on_update(
      "merge_makes_no_loop",
      "context",
      """
        new.current_number = old.current_number or not exists (
          with recursive beneath (number) as (
            select below from relation where above = new.current_number
            union
            select unnest(array(select below from relation where above = beneath.number))
            from beneath)
          select 1 from beneath where beneath.number = new.current_number)
        """,
    ),
    // Dropped. `context_follows_standing_merges` does its job now.
    db_rules.on_update(
      "merge_is_in_the_history",
      "context",
      """
        new.current_number = old.current_number or exists (
          select 1 from context_merge
          where absorbed = old.current_number and kept = new.current_number)
        """,
    ),
    db_rules.on_insert(
      "merge_is_by_a_supervisor",
      "context_merge",
      """
        exists (select 1 from account where id = new.merged_by and role in ('supervisor', 'director'))
        """,
    ),
    // ## What no program may delete or rewrite
    //
    // Only a relation may be deleted. The foreign keys alone would let go of any row that nothing
    // refers to, such as a bag.
    db_rules.on_delete("account_is_never_deleted", "account", "false").ignorable(),
    db_rules.on_delete("trench_is_never_deleted", "trench", "false").ignorable(),
    db_rules.on_delete("context_is_never_deleted", "context", "false").ignorable(),
    db_rules.on_delete("bag_is_never_deleted", "bag", "false").ignorable(),
    db_rules.on_delete("merge_is_never_deleted", "context_merge", "false").ignorable(),
    // Dropped. `merge_only_changes_by_one_undo` does its job now.
    db_rules.on_update("merge_is_never_rewritten", "context_merge", "false").ignorable(),
    // With `context_follows_standing_merges`, these two make the history a true and full account.
    db_rules.on_insert(
      "merge_in_the_history_was_made",
      "context_merge",
      """
        (select merged_into from context where number = new.absorbed)
          = (select current_number from context where number = new.kept)
        """,
    ).ignorable(),
    db_rules.on_insert("new_context_is_not_merged", "context", "new.merged_into is null")
      .ignorable(),
    // Dropped. `context_follows_standing_merges` only lets a context come back by an undo.
    db_rules.on_update(
      "merged_context_stays_merged",
      "context",
      "old.merged_into is null or new.merged_into is not null",
    ).ignorable(),
    // A record's maker may correct it, so changing who made it would hand over that right.
    db_rules.on_update(
      "context_keeps_its_origin",
      "context",
      """
        (new.number, new.trench, new.recorded_by, new.recorded_at)
          = (old.number, old.trench, old.recorded_by, old.recorded_at)
        """,
    ).ignorable(),
    db_rules.on_update(
      "bag_keeps_its_origin",
      "bag",
      "(new.id, new.recorded_by, new.recorded_at) = (old.id, old.recorded_by, old.recorded_at)",
    ).ignorable(),
    db_rules.on_update(
      "relation_keeps_its_origin",
      "relation",
      "(new.id, new.recorded_by, new.recorded_at) = (old.id, old.recorded_by, old.recorded_at)",
    ).ignorable(),
    db_rules.on_update(
      "account_keeps_its_role",
      "account",
      "(new.id, new.role) = (old.id, old.role)",
    ).ignorable(),
    // Signing in trusts a stored token's role, so none may be a director's.
    db.step(
      "director_has_no_stored_token",
      """
        alter table account add constraint one_director_with_no_token
          check (role <> 'director' or (id = 1 and token_hash is null))
        """,
    ).ignorable(),
    // These are the cases of `bags.Material`. A search for pottery would miss any other spelling.
    db.step(
      "add_bag_material_check",
      """
        alter table bag add constraint bag_has_a_known_material check (material in (
          'pottery', 'bone', 'shell', 'flint', 'stone', 'metal', 'glass', 'building_material',
          'organic', 'other')) not valid
        """,
    ).ignorable(),
    db.step(
      "validate_bag_material_check",
      "alter table bag validate constraint bag_has_a_known_material",
    ).ignorable(),
    // ## Merging a large layer
    //
    // A merge finds the rows to carry over by these keys, once for each context that it renumbers.
    db.step(
      "index_bag_by_label",
      "create index concurrently if not exists bag_by_label on bag (recorded_in, context)",
    ),
    db.step(
      "index_relation_by_recorded_above",
      "create index concurrently if not exists relation_by_recorded_above on relation (recorded_above, above)",
    ),
    db.step(
      "index_relation_by_recorded_below",
      "create index concurrently if not exists relation_by_recorded_below on relation (recorded_below, below)",
    ),
    // ## Undos
    //
    // A merge stands until it's undone. Its row stays, so a context may be absorbed many times, but
    // only by one merge that stands. That index isn't a partial one, which Postgres would take for
    // tiny until it had measured the table, and scan whole at each step of a walk.
    //
    // `n_distinct` is as for the relations. It only counts once the table is measured again.
    db.step(
      "add_undo_to_merge",
      """
        alter table context_merge
          add column undone_by bigint references account,
          add column undone_at timestamptz,
          add column undo_reason text,
          add constraint undo_is_recorded_whole
            check (num_nulls(undone_by, undone_at, undo_reason) in (0, 3)),
          drop constraint context_merge_absorbed_key,
          alter column kept set (n_distinct = -0.5);
        create unique index one_standing_merge
          on context_merge (absorbed, nullif(undone_at is null, false));
        create index merge_by_kept on context_merge (kept);
        do $$ begin
          if exists (select from pg_stats where tablename = 'context_merge') then
            analyze context_merge;
          end if;
        end $$
        """,
    ),
    // With `merge_in_the_history_was_made`, the next three keep the layers exactly what the merges
    // that stand make them. A context that's renumbered has to agree with the one that it was
    // merged into, and with each that was merged into it.
    db_rules.on_update(
      "context_follows_standing_merges",
      "context",
      """
        new.current_number = old.current_number or (
          new.merged_into is not distinct from (
            select (select current_number from context where number = context_merge.kept)
            from context_merge where absorbed = new.number and undone_at is null)
          and not exists (
            select 1 from context_merge
            where kept = new.number and undone_at is null
              and new.current_number
                <> (select current_number from context where number = context_merge.absorbed)))
        """,
    ),
    // If it kept an old number, merges could go round in a ring, which agrees with any layer.
    db_rules.on_insert(
      "new_merge_stands_and_keeps_a_layer",
      "context_merge",
      """
        new.undone_at is null
          and not exists (select 1 from context_merge where absorbed = new.kept and undone_at is null)
        """,
    ),
    db_rules.on_update(
      "undo_in_the_history_was_made",
      "context_merge",
      "new.undone_at is null or (select merged_into is null from context where number = new.absorbed)",
    ),
    db_rules.on_update(
      "undo_is_by_a_supervisor",
      "context_merge",
      """
        new.undone_by is null or exists (
          select 1 from account where id = new.undone_by and role in ('supervisor', 'director'))
        """,
    ),
    db_rules.on_update(
      "merge_only_changes_by_one_undo",
      "context_merge",
      """
        old.undone_at is null and new.undone_at is not null
          and (new.id, new.kept, new.absorbed, new.reason, new.merged_by, new.merged_at)
            = (old.id, old.kept, old.absorbed, old.reason, old.merged_by, old.merged_at)
        """,
    ),
    // Each of these would refuse an undo, and those above take their place.
    db_rules.drop("merge_is_in_the_history"),
    db_rules.drop("merged_context_stays_merged"),
    db_rules.drop("merge_is_never_rewritten"),
    // `merges.carry_by_label` has one plan serve for every context. With these it uses the index,
    // even where a few contexts have nearly all the rows.
    db.step("expect_few_bags_by_label", "alter table bag alter recorded_in set (n_distinct = -0.5)")
      .ignorable(),
    db.step(
      "expect_few_relations_by_recorded_ends",
      """
        alter table relation
          alter recorded_above set (n_distinct = -0.5), alter recorded_below set (n_distinct = -0.5)
        """,
    ).ignorable(),
    // ## Checking for loops, a sheet or a layer at a time
    //
    // Dropped. It had the last of a sheet's relations walk for them all, and guessed those from
    // their ids and times, so an import could get a loop past it. `relation_makes_no_loop` and
    // `sheet_makes_no_loop` do its job now.
    db_rules.on_insert(
      "new_relations_make_no_loop",
      "relation",
      """
        not exists (
          with recursive fellow (id) as (
            select id from relation
            where id between new.id - 20 and new.id + 20 and id <> new.id
              and recorded_at = now() and new.recorded_at = now()
              and greatest(recorded_above, recorded_below)
                = greatest(new.recorded_above, new.recorded_below)
          ), top (number) as (
            select case
              when new.recorded_above > new.recorded_below and exists (select 1 from fellow)
              then new.above else new.below end
            where not exists (select 1 from fellow where fellow.id > new.id)
          ), beneath (number) as (
            select unnest(array(select below from relation where above = top.number)) from top
            union
            select unnest(array(select below from relation where above = beneath.number)) from beneath)
          select 1 from beneath where beneath.number = (select top.number from top))
        """,
    ).ignorable(),
    db_rules.drop("new_relation_makes_no_loop").ignorable(),
    // A loop through a relation goes through both of its ends, so it's enough that either one isn't
    // beneath itself. Each new relation has one of its own ends checked: its `sheet` if that's an
    // end, and otherwise the lower one. So none relies on another's check.
    //
    // A rule is checked once for all the rows that agree in the columns that it reads. The first
    // reads only `sheet`, so a sheet doesn't hold up every other relation for 200 walks.
    db.step("add_sheet_to_relation", "alter table relation add column sheet bigint").ignorable(),
    db_rules.on_insert(
      "sheet_makes_no_loop",
      "relation",
      """
        new.sheet is null or not exists (
          with recursive beneath (number) as (
            select below from relation where above = new.sheet
            union
            select unnest(array(select below from relation where above = beneath.number)) from beneath)
          select 1 from beneath where beneath.number = new.sheet)
        """,
    ).ignorable(),
    db_rules.on_insert(
      "relation_makes_no_loop",
      "relation",
      """
        new.sheet in (new.above, new.below) or not exists (
          with recursive beneath (number) as (
            select below from relation where above = new.below
            union
            select unnest(array(select below from relation where above = beneath.number)) from beneath)
          select 1 from beneath where beneath.number = new.below)
        """,
    ).ignorable(),
    db_rules.drop("new_relations_make_no_loop").ignorable(),
    // A merge is checked at each end of a relation that it carries over. A rule about the context
    // could be checked before they've all been carried. As above, a whole layer shares each walk.
    db_rules.on_update(
      "carried_upper_end_makes_no_loop",
      "relation",
      """
        new.above = old.above or not exists (
          with recursive beneath (number) as (
            select below from relation where above = new.above
            union
            select unnest(array(select below from relation where above = beneath.number)) from beneath)
          select 1 from beneath where beneath.number = new.above)
        """,
    ).ignorable(),
    db_rules.on_update(
      "carried_lower_end_makes_no_loop",
      "relation",
      """
        new.below = old.below or not exists (
          with recursive beneath (number) as (
            select below from relation where above = new.below
            union
            select unnest(array(select below from relation where above = beneath.number)) from beneath)
          select 1 from beneath where beneath.number = new.below)
        """,
    ).ignorable(),
    db_rules.drop("merge_makes_no_loop").ignorable(),
    // ## Taking turns
    //
    // turns.stet explains these two. 23R01 is the error for a broken rule.
    db.step(
      "renumbering_takes_both_locks",
      """
        create function take_both_locks() returns trigger language plpgsql as $$ begin
          perform pg_advisory_xact_lock(hashtext('matrix'));
          perform pg_advisory_xact_lock(hashtext('layers'));
          return null;
        end $$;
        create trigger renumbering_takes_both_locks before update of merged_into on context
          for each statement execute function take_both_locks()
        """,
    ).ignorable(),
    db.step(
      "create_retry_if_a_rule_is_broken",
      """
        create function retry_if_a_rule_is_broken() returns void language plpgsql as $$ begin
          set constraints all immediate;
        exception when sqlstate '23R01' then
          raise serialization_failure using message = sqlerrm;
        end $$
        """,
    ).ignorable(),
  ]
}
