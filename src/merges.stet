// Merging two contexts that prove to be one layer, and the history of those merges.
import error
import json { Json }
import sql { Row }
import server/db { Page, Tx }
import server/http { Created }
import server/row
import server/row_ids { Id }
import server/verbs { Verbs }
import ./access { Member, Merges, Supervisor }
import ./contexts
import ./fields { Description, ListQuery, NoFilter }
import ./loops
import ./matrix { leads_down }
import ./relations

pub fn add_routes(edit router: http.Router<Text>) {
  router.change("POST /merges", merge)
  router.query("GET /contexts/:number/merges", list_merges)
}

data Merge is Json, Row {
  id: Id<Merges>,
  kept: Int,
  absorbed: Int,
  reason: Text,
  merged_by: Int,
  merged_at: Moment,
}

data NewMerge is Json { keep: Int, absorb: Int, reason: Description = "" }

fn merge(supervisor: Supervisor, edit tx: Tx, new: NewMerge) -> Created<Merge> {
  // Only the foreign keys carry bags and relations over, and they can't lose one.
  claim never uses access.bags_to_write
  claim never uses access.relations_to_write

  // It merges the layers that were asked for, the right way round.
  claim before save(_, _, kept, absorbed, _) {
    contexts.current_number(number: new.keep) returned kept
      and contexts.current_number(number: new.absorb) returned absorbed
  }

  // A refusal comes before any write.
  claim before loops.refusal(_, _) { not save called }

  // Whenever the check finds a loop, that's the refusal that's made.
  claim after matrix.loop_from_merging(_, _, _) returned some(_) { loops.refusal called }

  // It shows a chain between those two layers, among the relations that were read.
  claim before loops.refusal(_, chain) {
    any contexts.current_number(_, _, keep) returned kept {
      any contexts.current_number(_, _, absorb) returned absorbed {
        keep == new.keep and absorb == new.absorb and any relations.down_from returned lower {
          leads_down(lower, chain, kept, absorbed) or leads_down(lower, chain, absorbed, kept)
        }
      }
    }
  }

  member = supervisor.caller
  kept = contexts.current_number(member, edit tx, new.keep)
  absorbed = contexts.current_number(member, edit tx, new.absorb)
  if kept == absorbed {
    fail error.conflict("both are context {kept}", code: "same_context")
  }

  lower = relations.down_from(member, edit tx, [kept, absorbed])
  if matrix.loop_from_merging(lower, kept, absorbed) is some(chain) {
    fail loops.refusal(
      "merging contexts {kept} and {absorbed} would put them above themselves",
      chain,
    )
  }

  Created(save(supervisor, edit tx, kept, absorbed, new.reason))
}

fn save(supervisor: Supervisor, edit tx: Tx, kept: Int, absorbed: Int, reason: Str) -> Merge {
  member = supervisor.caller

  // This also renumbers any that were merged into `absorbed` before. The foreign keys then carry
  // over the bags and the relations.
  tx.must_change("""
    update {access.contexts_to_write(member)} set merged_into = {kept}
    where number = {absorbed} or merged_into = {absorbed}
    """)

  row.required(tx.execute_one<Merge>("""
    insert into {access.merges_to_add(supervisor)} (kept, absorbed, reason, merged_by)
    values ({kept}, {absorbed}, {reason}, {access.account_id(member)})
    returning *
    """))
}

// Every merge that went to make this context's layer, oldest first.
fn list_merges(
  member: Member,
  edit tx: Tx,
  number: Int,
  query: ListQuery<NoFilter>,
) -> Page<Merge> {
  context = contexts.current_number(member, edit tx, number)
  rows = access.merges(member).where("""
    absorbed in (
      select context.number from {access.contexts(member)} where context.merged_into = {context})
    """)

  tx.page<Merge>(rows, "id", query.page)
}
