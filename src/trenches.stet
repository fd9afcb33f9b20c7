// The site's trenches.
import error
import json { Json }
import sql { Row }
import server/db { Page, Tx }
import server/http { Created }
import server/row_ids { Id }
import server/verbs { Verbs }
import ./access { Member, Trenches }
import ./fields { ListQuery, Name, NoFilter }

pub fn add_routes(edit router: http.Router<Text>) {
  router.read("GET /trenches", list_trenches)
  router.change("POST /trenches", add_trench)
}

data NewTrench is Json { name: Name }
data Trench is Json, Row { id: Id<Trenches>, name: Text }

fn list_trenches(member: Member, query: ListQuery<NoFilter>) -> Page<Trench> {
  db.page<Trench>(access.trenches(member), "id", query.page)
}

fn add_trench(member: Member, edit tx: Tx, new: NewTrench) -> Created<Trench> {
  Created(
    tx.execute_one<Trench>("""
      insert into {access.trenches(member)} (name) values ({new.name})
      on conflict (name) do nothing returning *
      """)
      else fail error.conflict("another trench has that name", code: "name_taken")
  )
}

pub fn must_exist(member: Member, edit tx: Tx, id: Int) {
  if tx.find<Trench>(access.trenches(member), id) is none {
    fail error.not_found("there's no trench {id}")
  }
}
