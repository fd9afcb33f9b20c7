// How the tests call the routes, and read their replies.
import json
import server/scenarios { Reply, TestClient, as_user }
import server/test_db
import ../access { Role }
import ../main { admin_token }

// ## Callers

pub fn with_token(name: Str, token: Str) -> TestClient {
  as_user(name).with_header("authorization", "Bearer {token}")
}

pub fn director() -> TestClient { with_token("director", admin_token) }

pub fn join(name: Str, role: Role = :digger) -> TestClient {
  body = json.object().text("name", name).text("role", role.name).finish()
  id = director().post("/accounts", body).int_at("id")
  with_token(name, director().post("/accounts/{id}/token", "").text_at("token"))
}

pub fn keyed(client: TestClient, key: Str) -> TestClient {
  client.with_header("idempotency-key", key)
}

// ## Replies

// Returns one field of each item on a page.
pub fn column(page: Reply, field: Str) -> List<Int> {
  List.filled_by(page.int_at("items.size"), at => page.int_at("items.{at}.{field}"))
}

// Reads a list to its end, two items at a time. `path` has to have its `?` already.
pub fn paged_ids(client: TestClient, path: Str) -> List<Int> {
  var page = client.get("{path}&limit=2")
  var ids = column(page, "id")
  while json.parse(page.body).at("next").opt_text() is some(next) {
    page = client.get("{path}&limit=2&after={next}")
    ids += column(page, "id")
  }

  ids
}

pub fn refused_field(reply: Reply) -> Text {
  expect reply.status() == 400
  reply.text_at("field")
}

pub fn loop_in(reply: Reply) -> List<Int> {
  expect reply.status() == 409 and reply.text_at("code") == "loop"
  json.decode<List<Int>>(reply.json_at("chain"))
}

// Returns a bag's `context` and its `recorded_in`.
pub fn place_of(bag: Reply) -> (Int, Int) {
  expect bag.status() == 200
  (bag.int_at("context"), bag.int_at("recorded_in"))
}

// ## Saves

pub fn add_trench(client: TestClient, name: Str) -> Reply {
  client.post("/trenches", json.object().text("name", name).finish())
}

pub fn add_context(client: TestClient, trench: Int, description: Str = "Brown silt") -> Reply {
  body = json.object().int("trench", trench).text("description", description).finish()
  client.post("/contexts", body)
}

// `lists` has the body's other members, as they're to be sent.
pub fn post_sheet(client: TestClient, lists: Str) -> Reply {
  client.post("/contexts", "\{\"trench\":1,\"description\":\"Brown silt\",{lists}}")
}

pub fn add_sheet(client: TestClient, lies_below: [Int], lies_above: [Int]) -> Reply {
  post_sheet(
    client,
    "\"lies_below\":{json.encode(lies_below)},\"lies_above\":{json.encode(lies_above)}",
  )
}

pub fn add_bag(client: TestClient, context: Int, material: Str = "pottery") -> Reply {
  client.post("/bags", json.object().int("context", context).text("material", material).finish())
}

pub fn relate(client: TestClient, above: Int, below: Int) -> Reply {
  client.post("/relations", json.object().int("above", above).int("below", below).finish())
}

pub fn relate_all(client: TestClient, pairs: [(Int, Int)]) {
  for (above, below) in pairs { expect relate(client, above, below).status() == 201 }
}

pub fn merge(client: TestClient, keep: Int, absorb: Int, reason: Str = "One floor") -> Reply {
  body = json.object().int("keep", keep).int("absorb", absorb).text("reason", reason).finish()
  client.post("/merges", body)
}

pub fn undo(client: TestClient, id: Int, reason: Str = "Two floors") -> Reply {
  client.post("/merges/{id}/undo", json.object().text("reason", reason).finish())
}

// ## Reads

pub fn bags_in(client: TestClient, context: Int) -> List<Int> {
  column(client.get("/contexts/{context}/bags"), "id")
}

pub fn pottery_beneath(client: TestClient, context: Int) -> List<Int> {
  column(client.get("/contexts/{context}/bags-beneath?material=pottery"), "id")
}

pub fn relations_of(client: TestClient, context: Int) -> List<(Int, Int)> {
  page = client.get("/contexts/{context}/relations")
  (aboves, belows) = (column(page, "above"), column(page, "below"))
  List.filled_by(aboves.size, at => (aboves[at], belows[at]))
}

pub fn merged_into(client: TestClient, context: Int) -> Int? {
  json.decode<Int?>(client.get("/contexts/{context}").json_at("merged_into"))
}

pub fn history_of(client: TestClient, context: Int) -> List<Int> {
  column(client.get("/contexts/{context}/merges"), "id")
}

// Returns the ids of a merge's bags to check, and those of its relations.
pub fn ids_to_check(client: TestClient, id: Int) -> (List<Int>, List<Int>) {
  path = "/merges/{id}"
  (paged_ids(client, "{path}/bags-to-check?"), paged_ids(client, "{path}/relations-to-check?"))
}

// Every context, bag, relation and merge, read past the routes.
pub fn stored_rows() -> List<List<List<Text?>>> {
  [
    test_db.rows("select * from context order by number"),
    test_db.rows("select * from bag order by id"),
    test_db.rows("select * from relation order by id"),
    test_db.rows("select * from context_merge order by id"),
  ]
}

// ## Sites to start from

pub fn numbers_from(first: Int, count: Size) -> List<Int> {
  List.filled_by(count, at => first + at)
}

// Makes two trenches, and the contexts 1 to `count`. The odd ones are in the first trench.
pub fn dig(client: TestClient, count: Int) {
  for name in ["North", "South"] { _ = add_trench(client, name) }
  for at in 0..count {
    expect add_context(client, at % 2 + 1).int_at("number") == at + 1
  }
}

// Ann records contexts 1 to 5, and bag 1 in context 3. Then 3 is merged into 2, and 2 into 1.
// Returns Ann.
pub fn record_a_bag_and_merge_twice() -> TestClient {
  (ann, sue) = (join("ann"), join("sue", :supervisor))
  _ = add_trench(ann, "North")
  for _ in 1..=5 { _ = add_context(ann, 1) }
  _ = add_bag(ann, 3)
  expect merge(sue, 2, 3).status() == 201 and merge(sue, 1, 2).status() == 201
  ann
}
