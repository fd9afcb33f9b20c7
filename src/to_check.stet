// What to check after a merge. While two contexts were taken for one, a digger could write either
// number, so a record from that time may be on the wrong side once they're parted.
import sql
import server/db { Page, Tx }
import server/http
import server/verbs { Verbs }
import ./access { Member }
import ./bags { Bag }
import ./contexts
import ./fields { ListQuery, NoFilter }
import ./merges { Merge }
import ./relations

pub fn add_routes(edit router: http.Router<Text>) {
  router.query("GET /merges/:id/bags-to-check", list_bags)
  router.query("GET /merges/:id/relations-to-check", list_relations)
}

fn list_bags(member: Member, edit tx: Tx, id: Int, query: ListQuery<bags.Filter>) -> Page<Bag> {
  merge = merges.find(member, edit tx, id)
  (kept, absorbed) = layers_of(member, edit tx, merge)
  rows = access.bags(member).where_any(["context = {kept}", "context = {absorbed}"])
  tx.page<Bag>(query.filter.narrow(recorded_while(merge, rows)), "id", query.page)
}

fn list_relations(
  member: Member,
  edit tx: Tx,
  id: Int,
  query: ListQuery<NoFilter>,
) -> Page<relations.Record> {
  merge = merges.find(member, edit tx, id)
  (kept, absorbed) = layers_of(member, edit tx, merge)
  rows = access.relations(member)
    .where_any(["above in ({kept}, {absorbed})", "below in ({kept}, {absorbed})"])

  tx.page<relations.Record>(recorded_while(merge, rows), "id", query.page)
}

// The layers that a merge's two contexts are in now, which may be the same.
fn layers_of(member: Member, edit tx: Tx, merge: Merge) -> (Int, Int) {
  (
    contexts.current_number(member, edit tx, merge.kept),
    contexts.current_number(member, edit tx, merge.absorbed),
  )
}

// Those that were recorded while the merge stood.
fn recorded_while<T: sql.Named>(merge: Merge, take rows: sql.Rows<T>) -> sql.Rows<T> {
  since = rows.where("recorded_at > {merge.merged_at}")
  undone_at = merge.undone_at else return since
  since.where("recorded_at <= {undone_at}")
}
