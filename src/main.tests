// These tests run the real server beside an empty database, on a simulated network and clock.
import json
import keys { FakeKeys }
import server/db { Schema }
import server/scenarios { Reply, TestClient, anonymous, as_user }
import server/test_db

with scenarios

const admin_token: Str = "the director's token for tests"

// The test database accepts any client, so its password is empty.
with Keys, KeyChecks =
  FakeKeys.with_keys([("DATABASE_URL", "".bytes), ("ADMIN_TOKEN", admin_token.bytes)])

fn with_server(scene: fn()) { test_db.run(main, database.Migrations.steps, scene) }

// ## The team

fn with_token(name: Str, token: Str) -> TestClient {
  as_user(name).with_header("authorization", "Bearer {token}")
}

fn director() -> TestClient { with_token("director", admin_token) }

fn join(name: Str, role: Role = :digger) -> TestClient {
  body = json.object().text("name", name).text("role", role.name).finish()
  id = director().post("/accounts", body).int_at("id")
  with_token(name, director().post("/accounts/{id}/token", "").text_at("token"))
}

test "only the director hands out tokens, and a new token ends the last one" {
  with_server(() => {
    (ann, sue) = (join("ann"), join("sue", :supervisor))
    for member in [ann, sue] {
      expect member.post("/accounts", `{"name":"eve","role":"supervisor"}`).status() == 403
      expect member.post("/accounts/2/token", "").status() == 403
    }

    expect add_trench(ann, "A").status() == 201
    expect director().post("/accounts/2/token", "").status() == 201
    expect add_trench(ann, "B").status() == 401
  })
}

test "someone whose token is revoked is shut out, and stays on the list of the team" {
  with_server(() => {
    (ann, sue) = (join("ann"), join("sue", :supervisor))
    expect sue.delete("/accounts/2/token").status() == 403
    expect director().delete("/accounts/2/token").status() == 204
    expect ann.get("/accounts").status() == 401
    expect sue.get("/accounts").json_at("items.1") == `{"id":2,"name":"ann","role":"digger"}`
  })
}

test "ADMIN_TOKEN is the only way to be the director" {
  with_server(() => {
    expect director().post("/accounts", `{"name":"eve","role":"director"}`).status() == 400
    expect director().post("/accounts/1/token", "").status() == 404
  })
}

// ## Trenches

fn add_trench(client: TestClient, name: Str) -> Reply {
  client.post("/trenches", json.object().text("name", name).finish())
}

test "a trench needs a name of its own" {
  with_server(() => {
    ann = join("ann")
    expect add_trench(anonymous(), "North").status() == 401
    expect add_trench(ann, "North").text_at("name") == "North"
    expect add_trench(ann, "North").text_at("code") == "name_taken"
    expect add_trench(ann, " ").status() == 400
  })
}

test "trenches are listed a page at a time" {
  with_server(() => {
    ann = join("ann")
    for name in ["North", "South"] { _ = add_trench(ann, name) }
    first = ann.get("/trenches?limit=1")
    expect first.json_at("items") == `[{"id":1,"name":"North"}]`
    expect ann.get("/trenches?after={first.text_at("next")}").json_at("items")
      == `[{"id":2,"name":"South"}]`
  })
}

// ## Contexts

fn add_context(client: TestClient, trench: Int, description: Str = "Brown silt") -> Reply {
  body = json.object().int("trench", trench).text("description", description).finish()
  client.post("/contexts", body)
}

// Returns one field of each item on a page.
fn column(page: Reply, field: Str) -> List<Int> {
  List.filled_by(page.int_at("items.size"), at => page.int_at("items.{at}.{field}"))
}

test "contexts are numbered across the site, and say who recorded them" {
  with_server(() => {
    (ann, bo) = (join("ann"), join("bo"))
    for name in ["North", "South"] { _ = add_trench(ann, name) }
    for trench in [1, 2, 1] {
      expect add_context(ann, trench, "Clay floor").status() == 201
    }

    floor = bo.get("/contexts/2")
    expect floor.int_at("trench") == 2 and floor.text_at("description") == "Clay floor"
    expect floor.int_at("recorded_by") == 2
    expect column(bo.get("/contexts"), "number") == [1, 2, 3]
    expect column(bo.get("/contexts?trench=1"), "number") == [1, 3]
    expect bo.get("/contexts/4").status() == 404
  })
}

test "a context needs a real trench, and a description that can be stored" {
  with_server(() => {
    ann = join("ann")
    expect add_context(ann, 1).text_at("error") == "there's no trench 1"
    _ = add_trench(ann, "North")
    expect add_context(ann, 1, "é".repeat(4000)).status() == 201
    expect add_context(ann, 1, "é".repeat(4001)).status() == 400
    expect ann.post("/contexts", `{"trench":1,"description":"a\u0000b"}`).status() == 400
  })
}

// ## Bags

// Makes two trenches, and the contexts 1 to `count`. The odd ones are in the first trench.
fn dig(client: TestClient, count: Int) {
  for name in ["North", "South"] { _ = add_trench(client, name) }
  for at in 0..count {
    expect add_context(client, at % 2 + 1).int_at("number") == at + 1
  }
}

fn label(context: Int, material: Str) -> Text {
  json.object().int("context", context).text("material", material).finish()
}

fn add_bag(client: TestClient, context: Int, material: Str = "pottery") -> Reply {
  client.post("/bags", label(context, material))
}

fn bags_in(client: TestClient, context: Int) -> List<Int> {
  column(client.get("/contexts/{context}/bags"), "id")
}

test "a bag is listed under its own context alone" {
  with_server(() => {
    ann = join("ann")
    dig(ann, 2)
    for (context, material) in [(1, "pottery"), (2, "pottery"), (1, "bone")] {
      expect add_bag(ann, context, material).status() == 201
    }

    expect bags_in(ann, 1) == [1, 3] and bags_in(ann, 2) == [2]
    expect column(ann.get("/contexts/1/bags?material=bone"), "id") == [3]
    expect ann.get("/bags/2").int_at("context") == 2
    expect ann.get("/bags/4").status() == 404 and ann.get("/contexts/3/bags").status() == 404
  })
}

test "a bag needs a real context and a known material" {
  with_server(() => {
    ann = join("ann")
    dig(ann, 1)
    expect add_bag(ann, 2).text_at("error") == "there's no context 2"
    expect ann.post("/bags", `{"material":"pottery"}`).status() == 400
    expect add_bag(ann, 1, "Pot").status() == 400
    expect ann.get("/contexts/1/bags?material=Pot").status() == 400
  })
}

test "a retry doesn't record a bag twice, even if a reply is lost" {
  with_server(() => {
    ann = join("ann")
    dig(ann, 1)
    careful = ann.with_header("idempotency-key", "k")
    _ = simulate(only: [:lost_reply], () => add_bag(careful, 1))
    expect add_bag(careful, 1).status() == 201
    expect bags_in(ann, 1).size == 1
  })
}
