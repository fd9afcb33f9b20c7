// The team. The site director adds accounts, and hands out their tokens.
import error
import json { Json }
import sql { Row }
import server/auth
import server/db { Page, Tx }
import server/http { Created }
import server/row
import server/verbs { Verbs }
import ./access { Director, Member, Person, Role }
import ./fields { ListQuery, Name, NoFilter }

pub fn add_routes(edit router: http.Router<Text>) {
  router.read("GET /accounts", list_accounts)
  router.change("POST /accounts", add_account)

  // A token is never stored, so a retry can't be sent the same one. It gets a new one.
  router.change("POST /accounts/:id/token", replace_token, key: :ignored)
  router.change("DELETE /accounts/:id/token", revoke_token, key: :ignored)
}

fn list_accounts(member: Member, query: ListQuery<NoFilter>) -> Page<Person> {
  db.page<Person>(access.people(member), "id", query.page)
}

data NewAccount is Json { name: Name, role: Role }
data Added is Json, Row { id: Int }

fn add_account(director: Director, edit tx: Tx, new: NewAccount) -> Created<Added> {
  error.check(new.role != :director, "a new account is a digger's or a supervisor's")
  Created(row.required(tx.execute_one<Added>("""
    insert into {access.accounts_to_manage(director)} (name, role) values ({new.name}, {new.role})
    returning *
    """)))
}

// The account's last token stops working. `must_change` fails with 404 if no row matches.
fn replace_token(director: Director, edit tx: Tx, id: Int) -> http.Response {
  token = auth.new_token()
  tx.must_change(
    "update {access.accounts_to_manage(director)} set token_hash = {token.hash} where id = {id}"
  )
  http.json_with_token(201, "token", token)
}

// The account stays, since records name whoever made them.
fn revoke_token(director: Director, edit tx: Tx, id: Int) {
  tx.must_change(
    "update {access.accounts_to_manage(director)} set token_hash = null where id = {id}"
  )
}
