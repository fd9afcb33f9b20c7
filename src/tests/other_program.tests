// Writes to the tables past the routes, as another program might.
import sql { Statement }
import server/db
import server/test_db

// ## Sending statements

// For writes that have to succeed, such as a test's setup. Each is committed by itself.
pub fn write_all(statements: [Statement]) {
  with db.Pool = db.new_pool(), db.Db = test_db.of_scene() {
    for statement in statements { _ = db.execute(statement) }
  }
}

pub fn write(statement: Statement) { write_all([statement]) }

// What the database made of a write.
pub type Verdict = saved | refused(reason: Text)

// Whether it was refused by a rule or a constraint whose name contains `name`.
pub fn Verdict.breaks(self, name: Str) -> Bool {
  self is :refused(reason) and reason.contains(name)
}

pub fn attempt(statement: Statement) -> Verdict {
  write(statement) catch e { return :refused(e.operator_message()) }
  :saved
}

// When an import has its constraints checked.
pub type Checks = at_commit | after_each | after_the_first

// Sends the statements in one serializable transaction.
pub fn attempt_import(statements: [Statement], checks: Checks) -> Verdict {
  with db.Pool = db.new_pool(), db.Db = test_db.of_scene() {
    db.serializable(tx => {
      if checks != :at_commit { tx.execute("set constraints all immediate") }
      for statement in statements {
        tx.execute(statement)
        if checks == :after_the_first { tx.execute("set constraints all deferred") }
      }
    }) catch e {
      return :refused(e.operator_message())
    }
  }

  :saved
}

// ## Statements
// Each is in the director's name, unless it's given `by`.

// Relates each upper context to its lower one. An import may give the relations their own `ids`,
// and say that they're from any context's `sheet`.
pub fn relating(pairs: [(Int, Int)], ids: [Int] = [], sheet: Int? = none) -> Statement {
  (aboves, belows) = (pairs.map(pair => pair.0), pairs.map(pair => pair.1))
  """
    insert into relation (id, above, below, recorded_above, recorded_below, recorded_by, sheet)
    select coalesce(id, nextval('relation_id_seq')), above, below, above, below, 1, {sheet}::int8
    from unnest({ids}::int8[], {aboves}::int8[], {belows}::int8[]) given (id, above, below)
    """
}

// Records a merge, and renumbers the whole layer that it absorbs.
pub fn merging(kept: Int, absorbed: Int, by: Int = 1, reason: Str = "One floor") -> Statement {
  """
    with history as (
      insert into context_merge (kept, absorbed, reason, merged_by)
      values ({kept}, {absorbed}, {reason}, {by}))
    update context set merged_into = {kept} where current_number = {absorbed}
    """
}

// Marks a merge as undone, and renumbers the contexts in `layer` as the first of them. It writes
// `reason` as that of both the merge and its undo, so one that isn't the merge's own rewrites that.
pub fn undoing(id: Int, layer: [Int], by: Int = 1, reason: Str = "One floor") -> Statement {
  """
    with renumbered as (
      update context set merged_into = nullif(({layer}::int8[])[1], number)
      where number = any({layer}))
    update context_merge
    set undone_by = {by}, undone_at = now(), undo_reason = {reason}, reason = {reason}
    where id = {id}
    """
}
