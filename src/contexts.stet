// Contexts: the layers and features that the dig has found. Their numbers run across the whole
// site.
import error
import json { Json }
import sql { Row }
import server/db { Page, Tx }
import server/http { Created }
import server/row
import server/row_ids { Id }
import server/verbs { Verbs }
import ./access { Contexts, Member }
import ./fields { Description, ListQuery }
import ./loops
import ./matrix { Neighbors, leads_between }
import ./relations
import ./trenches
import ./turns

pub fn add_routes(edit router: http.Router<Text>) {
  router.query("GET /contexts", list_contexts)
  router.read("GET /contexts/:number", show_context)
  router.change("POST /contexts", add_context)
  router.change("PATCH /contexts/:number", correct_context)
}

data Context is Row {
  number: Id<Contexts>,
  trench: Int,
  description: Text,
  recorded_by: Int,
  recorded_at: Moment,
  merged_into: Int?,
}

Context is Json { writes_null = true }

data Filter is http.Query { trench: Int? = none }

fn list_contexts(member: Member, edit tx: Tx, query: ListQuery<Filter>) -> Page<Context> {
  var rows = access.contexts(member)
  if query.filter.trench is some(trench) {
    trenches.must_exist(member, edit tx, trench)
    rows = rows.where("trench = {trench}")
  }

  tx.page<Context>(rows, "number", query.page)
}

fn show_context(member: Member, number: Int) -> Context {
  db.one<Context>("select * from {access.contexts(member)} where number = {number}")
    else fail no_such_context(number)
}

type Numbers = List<Int>
  where it.size <= 100 and Set.of(it).size == it.size, "must have up to 100 numbers, and none twice"

// A context sheet. The new context lies below those in `lies_below`, so they're its upper
// neighbors.
data Sheet is Json {
  trench: Int,
  description: Description,
  lies_below: Numbers = [],
  lies_above: Numbers = [],
}

fn add_context(member: Member, edit tx: Tx, sheet: Sheet) -> Created<Context> {
  // It takes its turn before it looks up a neighbor.
  claim before current_number(_, _, _) { turns.hold_matrix called }

  // It's related to the layers that were asked for, each on the right side, and by the numbers that
  // were given.
  claim if succeeds { relations.save_sheet returned _ }
  claim before relations.save_sheet(_, _, _, saved, given) {
    given.uppers == sheet.lies_below
      and given.lowers == sheet.lies_above
      and current_numbers(numbers: sheet.lies_below) returned saved.uppers
      and current_numbers(numbers: sheet.lies_above) returned saved.lowers
  }

  // Whenever the check finds a loop, the refusal shows a chain from a lower neighbor to an upper
  // one.
  claim after matrix.loop_from_inserting(_, _) returned some(_) { loops.refusal called }
  claim before loops.refusal(_, chain) {
    any current_numbers(_, _, upper_numbers) returned uppers {
      any current_numbers(_, _, lower_numbers) returned lowers {
        upper_numbers == sheet.lies_below
          and lower_numbers == sheet.lies_above
          and any relations.down_from returned lower { leads_between(lower, chain, lowers, uppers) }
      }
    }
  }

  trenches.must_exist(member, edit tx, sheet.trench)
  recorded_as = Neighbors { uppers: sheet.lies_below, lowers: sheet.lies_above }
  neighbors = find_neighbors(member, edit tx, recorded_as)
  could_loop = neighbors.sides() == :both
  if could_loop { must_make_no_loop(member, edit tx, neighbors) }

  context = save(member, edit tx, sheet)
  relations.save_sheet(member, edit tx, context.number.value, neighbors, recorded_as)
  if could_loop { turns.retry_if_overtaken(edit tx) }
  Created(context)
}

// Returns the layers that a sheet's numbers stand for, and holds the matrix so that they stay so.
// A context with no neighbors needn't wait for that.
fn find_neighbors(member: Member, edit tx: Tx, numbers: Neighbors) -> Neighbors {
  if numbers.sides() != :neither { turns.hold_matrix(edit tx) }
  Neighbors {
    uppers: current_numbers(member, edit tx, numbers.uppers),
    lowers: current_numbers(member, edit tx, numbers.lowers),
  }
}

fn must_make_no_loop(member: Member, edit tx: Tx, neighbors: Neighbors) {
  lower = relations.down_from(member, edit tx, neighbors.lowers)
  if matrix.loop_from_inserting(lower, neighbors) is some(chain) {
    fail loops.refusal("that would put the new context above itself", chain)
  }
}

fn save(member: Member, edit tx: Tx, sheet: Sheet) -> Context {
  row.required(tx.execute_one<Context>("""
    insert into {access.contexts_to_write(member)} (trench, description, recorded_by)
    values ({sheet.trench}, {sheet.description}, {access.account_id(member)})
    returning *
    """))
}

data Correction is Json { description: Description }

// A context that's been merged away still has its own description, so this doesn't follow a merge.
fn correct_context(member: Member, edit tx: Tx, number: Int, correction: Correction) -> Context {
  recorded_by = tx.one<Int>(
    "select recorded_by from {access.contexts(member)} where number = {number}"
  ) else fail no_such_context(number)
  access.check_may_correct(member, recorded_by)
  row.required(tx.execute_one<Context>("""
    update {access.contexts_to_write(member)} set description = {correction.description}
    where number = {number} returning *
    """))
}

// Returns the number that a context is now known by, which is its own unless it has been merged
// away. Bags, relations and merges go through this, so an old number keeps working.
pub fn current_number(member: Member, edit tx: Tx, number: Int) -> Int {
  tx.one<Int>("select current_number from {access.contexts(member)} where number = {number}")
    else fail no_such_context(number)
}

fn current_numbers(member: Member, edit tx: Tx, numbers: [Int]) -> List<Int> {
  numbers.map(number => current_number(member, edit tx, number))
}

fn no_such_context(number: Int) -> error.Error { error.not_found("there's no context {number}") }
