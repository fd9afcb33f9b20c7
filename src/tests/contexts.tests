// Trenches, and contexts that are recorded with no neighbors.
import server/scenarios { anonymous }
import ../main { with_server }
import ./calls { add_context, add_trench, column, dig, join }

with main

// ## Trenches

test "a trench needs a name of its own" {
  with_server(() => {
    ann = join("ann")
    expect add_trench(anonymous(), "North").status() == 401
    expect add_trench(ann, "North").text_at("name") == "North"
    expect add_trench(ann, "North").text_at("code") == "name_taken"
    expect add_trench(ann, " ").status() == 400
  })
}

test "trenches are listed a page at a time" {
  with_server(() => {
    ann = join("ann")
    for name in ["North", "South"] { _ = add_trench(ann, name) }
    first = ann.get("/trenches?limit=1")
    expect first.json_at("items") == `[{"id":1,"name":"North"}]`
    expect ann.get("/trenches?after={first.text_at("next")}").json_at("items")
      == `[{"id":2,"name":"South"}]`
  })
}

// ## Contexts

test "contexts are numbered across the site, and say who recorded them" {
  with_server(() => {
    (ann, bo) = (join("ann"), join("bo"))
    for name in ["North", "South"] { _ = add_trench(ann, name) }
    for trench in [1, 2, 1] {
      expect add_context(ann, trench, "Clay floor").status() == 201
    }

    floor = bo.get("/contexts/2")
    expect floor.int_at("trench") == 2 and floor.text_at("description") == "Clay floor"
    expect floor.int_at("recorded_by") == 2
    expect column(bo.get("/contexts"), "number") == [1, 2, 3]
    expect column(bo.get("/contexts?trench=1"), "number") == [1, 3]
    expect bo.get("/contexts/4").status() == 404
  })
}

test "a trench that doesn't exist isn't listed as an empty one" {
  with_server(() => {
    ann = join("ann")
    _ = add_trench(ann, "North")
    expect ann.get("/contexts?trench=1").json_at("items") == "[]"
    expect ann.get("/contexts?trench=2").status() == 404
  })
}

test "a context needs a real trench, and a description that can be stored" {
  with_server(() => {
    ann = join("ann")
    expect add_context(ann, 1).text_at("error") == "there's no trench 1"
    _ = add_trench(ann, "North")
    expect add_context(ann, 1, "é".repeat(4000)).status() == 201
    expect add_context(ann, 1, "é".repeat(4001)).status() == 400
    expect ann.post("/contexts", `{"trench":1,"description":"a\u0000b"}`).status() == 400
  })
}

test "a context's description can be corrected, and nothing else about it" {
  with_server(() => {
    (ann, bo) = (join("ann"), join("bo"))
    dig(ann, 2)
    expect bo.patch("/contexts/1", `{"description":"Pit fill"}`).status() == 403
    expect ann.patch("/contexts/1", `{"description":"Pit fill"}`).status() == 200
    expect ann.patch("/contexts/3", `{"description":"Pit fill"}`).status() == 404
    expect ann.patch("/contexts/1", `{"description":"","merged_into":2}`).status() == 400
    expect bo.get("/contexts/1").text_at("description") == "Pit fill"
    expect bo.get("/contexts/2").text_at("description") == "Brown silt"
  })
}
