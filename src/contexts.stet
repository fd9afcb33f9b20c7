// Contexts: the layers and features that the dig has found. Their numbers run across the whole
// site.
import error
import json { Json }
import sql { Row }
import server/db { Page, Tx }
import server/http { Created }
import server/row
import server/row_ids { Id }
import server/verbs { Verbs }
import ./access { Contexts, Member }
import ./fields { Description, Paging }
import ./trenches

pub fn add_routes(edit router: http.Router<Text>) {
  router.read("GET /contexts", list_contexts)
  router.read("GET /contexts/:number", show_context)
  router.change("POST /contexts", add_context)
}

data Context is Row {
  number: Id<Contexts>,
  trench: Int,
  description: Text,
  recorded_by: Int,
  recorded_at: Moment,
  merged_into: Int?,
}

Context is Json { writes_null = true }

data Filter is http.Query { trench: Int? = none }

fn list_contexts(member: Member, filter: Filter, paging: Paging) -> Page<Context> {
  var rows = access.contexts(member)
  if filter.trench is some(trench) { rows = rows.where("trench = {trench}") }
  db.page<Context>(rows, "number", paging.page())
}

fn show_context(member: Member, number: Int) -> Context {
  db.one<Context>("select * from {access.contexts(member)} where number = {number}")
    else fail no_such_context(number)
}

data NewContext is Json { trench: Int, description: Description }

fn add_context(member: Member, edit tx: Tx, new: NewContext) -> Created<Context> {
  trenches.must_exist(member, edit tx, new.trench)
  Created(row.required(tx.execute_one<Context>("""
    insert into {access.contexts(member)} (trench, description, recorded_by)
    values ({new.trench}, {new.description}, {access.account_id(member)})
    returning *
    """)))
}

// Returns the number that a context is now known by, which is its own unless it has been merged
// away. Every route that's given a number goes through this, so an old one keeps working.
pub fn current_number(member: Member, edit tx: Tx, number: Int) -> Int {
  tx.one<Int>("select current_number from {access.contexts(member)} where number = {number}")
    else fail no_such_context(number)
}

fn no_such_context(number: Int) -> error.Error { error.not_found("there's no context {number}") }
