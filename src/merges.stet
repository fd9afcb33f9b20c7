// Merging two contexts that prove to be one layer, undoing that, and the history of both.
import error
import json { Json }
import sql { Row }
import server/db { Page, Tx }
import server/http { Created }
import server/row
import server/row_ids { Id }
import server/verbs { Verbs }
import ./access { Member, Merges, Supervisor }
import ./contexts
import ./fields { Description, ListQuery, NoFilter }
import ./loops
import ./matrix { leads_down }
import ./relations
import ./turns

pub fn add_routes(edit router: http.Router<Text>) {
  router.change("POST /merges", merge)
  router.change("POST /merges/:id/undo", undo)
  router.query("GET /contexts/:number/merges", list_merges)
}

// The last three fields are none while it stands.
pub data Merge is Row {
  id: Id<Merges>,
  kept: Int,
  absorbed: Int,
  reason: Text,
  merged_by: Int,
  merged_at: Moment,
  undone_by: Int?,
  undone_at: Moment?,
  undo_reason: Text?,
}

Merge is Json { writes_null = true }

data NewMerge is Json { keep: Int, absorb: Int, reason: Description = "" }

fn merge(supervisor: Supervisor, edit tx: Tx, new: NewMerge) -> Created<Merge> {
  // Only the foreign keys carry bags and relations over, and they can't lose one.
  claim never uses access.bags_to_write
  claim never uses access.relations_to_write

  // It takes its turn before it looks anything up.
  claim before contexts.current_number(_, _, _) { turns.hold_matrix called }

  // It merges the layers that were asked for, the right way round.
  claim before save(_, _, kept, absorbed, _) {
    contexts.current_number(number: new.keep) returned kept
      and contexts.current_number(number: new.absorb) returned absorbed
  }

  // A refusal comes before any write.
  claim before loops.refusal(_, _) { not save called }

  // Whenever the check finds a loop, that's the refusal that's made.
  claim after matrix.loop_from_merging(_, _, _) returned some(_) { loops.refusal called }

  // It shows a chain between those two layers, among the relations that were read.
  claim before loops.refusal(_, chain) {
    any contexts.current_number(_, _, keep) returned kept {
      any contexts.current_number(_, _, absorb) returned absorbed {
        keep == new.keep and absorb == new.absorb and any relations.down_from returned lower {
          leads_down(lower, chain, kept, absorbed) or leads_down(lower, chain, absorbed, kept)
        }
      }
    }
  }

  member = supervisor.caller
  turns.hold_matrix(edit tx)
  kept = contexts.current_number(member, edit tx, new.keep)
  absorbed = contexts.current_number(member, edit tx, new.absorb)
  if kept == absorbed {
    fail error.conflict("both are context {kept}", code: "same_context")
  }

  lower = relations.down_from(member, edit tx, [kept, absorbed])
  if matrix.loop_from_merging(lower, kept, absorbed) is some(chain) {
    fail loops.refusal(
      "merging contexts {kept} and {absorbed} would put them above themselves",
      chain,
    )
  }

  saved = save(supervisor, edit tx, kept, absorbed, new.reason)
  turns.retry_if_overtaken(edit tx)
  Created(saved)
}

fn save(supervisor: Supervisor, edit tx: Tx, kept: Int, absorbed: Int, reason: Str) -> Merge {
  member = supervisor.caller

  // This also renumbers any that were merged into `absorbed` before. The foreign keys then carry
  // over the bags and the relations.
  carry_by_label(edit tx)
  tx.must_change("""
    update {access.contexts_to_write(member)} set merged_into = {kept}
    where number = {absorbed} or merged_into = {absorbed}
    """)

  row.required(tx.execute_one<Merge>("""
    insert into {access.merges_to_add(supervisor)} (kept, absorbed, reason, merged_by)
    values ({kept}, {absorbed}, {reason}, {access.account_id(member)})
    returning *
    """))
}

// Has the foreign keys find each renumbered context's rows by the number that they were recorded
// with. Postgres would otherwise plan for the layer's own number. If that had no rows when the
// table was measured, as just after a merge, it would read the whole layer once for each of its
// contexts.
fn carry_by_label(edit tx: Tx) { tx.execute("set local plan_cache_mode = force_generic_plan") }

data Undo is Json { reason: Description = "" }

// This needs no check for loops. A loop among the parted layers would have been one before.
fn undo(
  supervisor: Supervisor,
  edit tx: Tx,
  id: Int,
  body: http.Later<http.Body>,
  fields: http.Later<Undo>,
) -> Merge {
  // Only the foreign keys carry bags and relations back, and they can't lose one.
  claim never uses access.bags_to_write
  claim never uses access.relations_to_write

  // It takes its turn before it looks anything up.
  claim before find(_, _, _) { turns.hold_matrix called }

  // It undoes the merge that was asked for, and only if that still stands.
  claim before save_undo(_, _, undone, _) {
    find(id: id) returned undone and undone.undone_at is none
  }

  // Its one field is optional, so the whole body is.
  reason = if body.read().bytes.is_empty() { "" } else { fields.read().reason }
  turns.hold_matrix(edit tx)
  standing = find(supervisor.caller, edit tx, id)
  if standing.undone_at is not none {
    fail error.conflict("merge {id} has already been undone", code: "already_undone")
  }

  save_undo(supervisor, edit tx, standing, reason)
}

pub fn find(member: Member, edit tx: Tx, id: Int) -> Merge {
  tx.find<Merge>(access.merges(member), id) else fail error.not_found("there's no merge {id}")
}

fn save_undo(supervisor: Supervisor, edit tx: Tx, undone: Merge, reason: Str) -> Merge {
  member = supervisor.caller

  // The absorbed context is its own layer again, with all that's still merged into it. The foreign
  // keys then carry back the bags and the relations.
  carry_by_label(edit tx)
  tx.must_change("""
    update {access.contexts_to_write(member)} set merged_into = nullif({undone.absorbed}, number)
    where number = any(array(select part.number from {parts_of(member, undone.absorbed)} part))
    """)

  row.required(tx.execute_one<Merge>("""
    update {access.merges_to_undo(supervisor)}
    set undone_by = {access.account_id(member)}, undone_at = now(), undo_reason = {reason}
    where id = {undone.id} returning *
    """))
}

data Part is Row { number: Int }

// A context, and each that the merges that stand lead to it from. As in `relations.beneath`, the
// next step is a subquery so that it uses the index.
fn parts_of(member: Member, context: Int) -> sql.Rows<Part> {
  """
    with recursive part (number) as (
      select {context}::int8
      union
      select unnest(array(
        select absorbed from {access.merges(member)} where kept = part.number and undone_at is null))
      from part)
    select number from part
    """
}

// Every merge that names a number of this context's layer, oldest first. So one that's been undone
// is listed on both sides.
fn list_merges(
  member: Member,
  edit tx: Tx,
  number: Int,
  query: ListQuery<NoFilter>,
) -> Page<Merge> {
  context = contexts.current_number(member, edit tx, number)
  layer = access.contexts(member).where("number = {context} or merged_into = {context}")
  history = access.merges(member)

  // The array has Postgres find the ids once, however small the page is.
  rows = history.where("""
    id = any(array(
      select one.id from {history} one where one.kept in (select context.number from {layer})
      union
      select one.id from {history} one where one.absorbed in (select context.number from {layer})))
    """)

  tx.page<Merge>(rows, "id", query.page)
}
