// Who is calling, and which rows they may reach. A statement takes each table from one of these
// functions, and each asks for the kind of caller who may use it.

import error
import json { Json }
import keys
import sql { Row }
import server/auth
import server/http
import server/row_ids
import server/tables
import server/verbs

// ## Callers

// In order of rank, since the library knows a role by its number. Each may do all that those before
// it may.
pub type Role = digger | supervisor | director
pub Role is Json
pub Role is Row

// Anyone on the team.
pub type Member = http.SignedIn<Text>

const supervisor_rank = 1
expect supervisor_rank == Int(Role.supervisor)

// A supervisor, or the director.
pub type Supervisor = verbs.HasRole<Text, supervisor_rank>

pub type Director = http.Staff<Text>

// The first migration adds this account.
const director_id = 1

data TokenOwner is Row { id: Int, role: Role }

// The director's token is a setting. Every other is stored, as its hash.
pub fn sign_in(request: http.SignInRequest, admin_token: keys.Key) -> auth.SignIn<Text> {
  proof = auth.verify_key("ADMIN_TOKEN", request.bearer(), admin_token) catch e {
    return auth.key_unavailable(e)
  }

  if proof is not none {
    return auth.by_proof_lookup(proof, _ => :found("{director_id}", Int(Role.director)))
  }

  auth.by_hash(request.bearer(), hash => {
    owner = Accounts.whole().find_by_token<TokenOwner>("token_hash", hash) else return :unknown
    :found("{owner.id}", Int(owner.role))
  })
}

pub fn account_id(member: Member) -> Int {
  member.id.to_int() else panic("sign_in only returns an account's number")
}

// A record is corrected by whoever made it, or by a supervisor.
pub fn check_may_correct(member: Member, recorded_by: Int) {
  if member.role < supervisor_rank and account_id(member) != recorded_by {
    fail error.forbidden("only a supervisor can correct someone else's record")
  }
}

// ## Accounts

pub type Accounts {}
Accounts is tables.Shared { name = "account" }

// What the team may know of an account.
pub data Person is Json, Row { id: Int, name: Text, role: Role }

pub fn people(_: Member) -> sql.Rows<Person> { "select id, name, role from {Accounts.rows()}" }

// The director's own is left out, so that changing ADMIN_TOKEN ends all access as the director.
pub fn accounts_to_manage(_: Director) -> sql.Writable<Accounts, sql.Everyone> {
  Accounts.rows().where("id <> {director_id}")
}

// ## The register
// The whole team shares it, so anyone may read it and add to it. Reading and writing have
// separate functions, so that main.stet can say what writes to each table.

pub type Trenches {}
Trenches is tables.Shared { name = "trench" }

pub Trenches is row_ids.Table {
  Key = Int
  fn column() -> row_ids.Column { Trenches.whole().ids_in("id") }
}

pub fn trenches(_: Member) -> sql.Writable<Trenches, sql.Everyone> { Trenches.rows() }

pub type Contexts {}

Contexts is tables.Shared {
  name = "context"
  fixed = ["number", "trench", "recorded_by"]
}

pub Contexts is row_ids.Table {
  Key = Int
  fn column() -> row_ids.Column { Contexts.whole().ids_in("number") }
}

pub fn contexts(_: Member) -> sql.Rows<Contexts> { Contexts.rows().read_only() }

pub fn contexts_to_write(_: Member) -> sql.Writable<Contexts, sql.Everyone> { Contexts.rows() }

pub type Bags {}

Bags is tables.Shared {
  name = "bag"
  fixed = ["recorded_by"]
}

pub Bags is row_ids.Table {
  Key = Int
  fn column() -> row_ids.Column { Bags.whole().ids_in("id") }
}

pub fn bags(_: Member) -> sql.Rows<Bags> { Bags.rows().read_only() }

pub fn bags_to_write(_: Member) -> sql.Writable<Bags, sql.Everyone> { Bags.rows() }

pub type Relations {}

Relations is tables.Shared {
  name = "relation"
  fixed = ["above", "below", "recorded_above", "recorded_below", "recorded_by"]
}

pub fn relations(_: Member) -> sql.Rows<Relations> { Relations.rows().read_only() }

pub fn relations_to_write(_: Member) -> sql.Writable<Relations, sql.Everyone> { Relations.rows() }

// ## Merges
// Anyone may read them, and only a supervisor may add or undo one.

pub type Merges {}
Merges is tables.Shared { name = "context_merge" }

pub Merges is row_ids.Table {
  Key = Int
  fn column() -> row_ids.Column { Merges.whole().ids_in("id") }
}

pub fn merges(_: Member) -> sql.Rows<Merges> { Merges.rows().read_only() }

pub fn merges_to_add(_: Supervisor) -> sql.Writable<Merges, sql.Everyone> { Merges.rows() }

pub fn merges_to_undo(_: Supervisor) -> sql.Writable<Merges, sql.Everyone> { Merges.rows() }
