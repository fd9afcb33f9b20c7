// Which contexts lie above which. A relation may join contexts in different trenches.
import error
import json { Json }
import sql { Row }
import server/db { Page, Tx }
import server/http { Created }
import server/row
import server/verbs { Verbs }
import ./access { Member }
import ./contexts
import ./fields { ListQuery, NoFilter }
import ./loops
import ./matrix { Neighbors, Relation, leads_down }
import ./turns

pub fn add_routes(edit router: http.Router<Text>) {
  router.change("POST /relations", add_relation)
  router.change("DELETE /relations/:id", withdraw_relation)
  router.query("GET /contexts/:number/relations", list_relations)
}

// `above` and `below` follow merges. The numbers that it was recorded with stay as they are.
pub data Record is Json, Row {
  id: Int,
  above: Int,
  below: Int,
  recorded_above: Int,
  recorded_below: Int,
  recorded_by: Int,
  recorded_at: Moment,
}

// A request may give any number of each layer, current or old.
data NewRelation is Json { above: Int, below: Int }

fn add_relation(member: Member, edit tx: Tx, new: NewRelation) -> Created<Record> {
  // It takes its turn before it looks anything up.
  claim before contexts.current_number(_, _, _) { turns.hold_matrix called }
  claim before is_recorded(_, _, _, _) { turns.hold_matrix called }

  // It relates the layers that were asked for, the right way up.
  claim before save(_, _, relation, _) {
    contexts.current_number(number: new.above) returned relation.above
      and contexts.current_number(number: new.below) returned relation.below
  }

  // Whenever the check finds a loop, the refusal shows one, which begins with that relation.
  claim after matrix.loop_from_relating(_, _) returned some(_) { loops.refusal called }
  claim before loops.refusal(_, chain) {
    any contexts.current_number(_, _, upper_number) returned above {
      any contexts.current_number(_, _, lower_number) returned below {
        upper_number == new.above and lower_number == new.below and any down_from returned lower {
          chain.size > 1 and chain[0] == above and leads_down(lower, chain[1..], below, above)
        }
      }
    }
  }

  turns.hold_matrix(edit tx)
  relation = Relation {
    above: contexts.current_number(member, edit tx, new.above),
    below: contexts.current_number(member, edit tx, new.below),
  }

  recorded_as = Relation { above: new.above, below: new.below }
  if is_recorded(member, edit tx, relation, recorded_as) {
    fail error.conflict("that relation is already recorded", code: "already_recorded")
  }

  lower = down_from(member, edit tx, [relation.below])
  if matrix.loop_from_relating(lower, relation) is some(chain) {
    fail loops.refusal("that would put context {relation.above} above itself", chain)
  }

  record = save(member, edit tx, relation, recorded_as)
  turns.retry_if_overtaken(edit tx)
  Created(record)
}

fn save(member: Member, edit tx: Tx, relation: Relation, recorded_as: Relation) -> Record {
  row.required(tx.execute_one<Record>(insertion(member, relation, recorded_as, sheet: none)))
}

// Relates a new context to each of its neighbors in turn, the upper ones first. Two numbers of one
// layer make two relations, so that each has its own if their merge is undone.
pub fn save_sheet(
  member: Member,
  edit tx: Tx,
  context: Int,
  neighbors: Neighbors,
  recorded_as: Neighbors,
) {
  recorded = recorded_as.relations_with(context)
  for at, relation in neighbors.relations_with(context) {
    // `execute` doesn't wait for an answer, so all of these go to the database together.
    tx.execute(insertion(member, relation, recorded[at], sheet: context))
  }
}

// `relation` is between two layers, and `recorded_as` has the numbers that were given for them.
// database.stet says what `sheet` is for.
fn insertion<R: Row>(
  member: Member,
  relation: Relation,
  recorded_as: Relation,
  sheet: Int?,
) -> sql.Statement<R> {
  """
    insert into {access.relations_to_write(member)}
      (above, below, recorded_above, recorded_below, recorded_by, sheet)
    values (
      {relation.above}, {relation.below}, {recorded_as.above}, {recorded_as.below},
      {access.account_id(member)}, {sheet})
    returning *
    """
}

data RecordedNumbers is Row { recorded_above: Int, recorded_below: Int }

// A record with other numbers of the same layers doesn't count, since an undo may part them.
fn is_recorded(member: Member, edit tx: Tx, relation: Relation, recorded_as: Relation) -> Bool {
  between_the_layers = tx.all<RecordedNumbers>("""
    select recorded_above, recorded_below from {access.relations(member)}
    where above = {relation.above} and below = {relation.below}
    """)

  between_the_layers.any(
    other => other.recorded_above == recorded_as.above and other.recorded_below == recorded_as.below
  )
}

// This is how a wrong relation is taken out of a loop's chain.
fn withdraw_relation(member: Member, edit tx: Tx, id: Int) {
  record = error.found(tx.find<Record>(access.relations(member), id))
  access.check_may_correct(member, record.recorded_by)
  tx.delete(access.relations_to_write(member), record)
}

fn list_relations(
  member: Member,
  edit tx: Tx,
  number: Int,
  query: ListQuery<NoFilter>,
) -> Page<Record> {
  context = contexts.current_number(member, edit tx, number)
  rows = access.relations(member).where_any(["above = {context}", "below = {context}"])
  tx.page<Record>(rows, "id", query.page)
}

// ## Walking down

pub data Beneath is Row { number: Int }

// Each context that's anywhere beneath one of `tops`, once.
//
// The next step is a subquery and not a join, so that it uses the index. Postgres may plan a join
// as a scan of the whole table, which it would repeat for every level.
pub fn beneath(member: Member, tops: [Int]) -> sql.Rows<Beneath> {
  relations = access.relations(member)
  """
    with recursive beneath (number) as (
      select below from {relations} where above = any({tops})
      union
      select unnest(array(select below from {relations} where above = beneath.number)) from beneath)
    select number from beneath
    """
}

// The relations on every chain that begins at one of `tops`. Their order decides between equally
// short chains, so it mustn't be that of the stored rows, which a merge and its undo change.
pub fn down_from(member: Member, edit tx: Tx, tops: [Int]) -> List<Relation> {
  // Until it has measured the table, Postgres may spend 100 ms compiling a walk that takes 2, while
  // other saves wait for the matrix.
  tx.execute("set local jit = off")
  tx.all<Relation>("""
    select above, below from {access.relations(member)}
    where above = any({tops}::int8[] || array(select number from {beneath(member, tops)} lower))
    order by id
    """)
}
