// Bags of finds, their corrections and their labels.
import json
import server/test_db
import ../fields
import ../main { with_server }
import ../model
import ./calls {
  add_bag, bags_in, column, dig, director, join, merge, place_of, record_a_bag_and_merge_twice,
  refused_field, stored_rows, undo,
}
import ./steps { FewSteps, Merges, open_busy_site, send }

with main

// ## Recording

test "a bag is listed under its own context alone" {
  with_server(() => {
    ann = join("ann")
    dig(ann, 2)
    for (context, material) in [(1, "pottery"), (2, "pottery"), (1, "bone")] {
      expect add_bag(ann, context, material).status() == 201
    }

    expect bags_in(ann, 1) == [1, 3] and bags_in(ann, 2) == [2]
    expect column(ann.get("/contexts/1/bags?material=bone"), "id") == [3]
    expect ann.get("/bags/2").int_at("context") == 2
    expect ann.get("/bags/4").status() == 404 and ann.get("/contexts/3/bags").status() == 404
  })
}

test "a bag needs a real context and a known material" {
  with_server(() => {
    ann = join("ann")
    dig(ann, 1)
    expect add_bag(ann, 2).text_at("error") == "there's no context 2"
    expect ann.post("/bags", `{"material":"pottery"}`).status() == 400
    expect add_bag(ann, 1, "Pot").status() == 400
    expect ann.get("/contexts/1/bags?material=Pot").status() == 400
  })
}

test "a retry doesn't record a bag twice, even if a reply is lost" {
  with_server(() => {
    ann = join("ann")
    dig(ann, 1)
    careful = ann.with_header("idempotency-key", "k")
    _ = simulate(only: [:lost_reply], () => add_bag(careful, 1))
    expect add_bag(careful, 1).status() == 201
    expect bags_in(ann, 1).size == 1
  })
}

test "a new bag can't be given a label apart from its context" {
  with_server(() => {
    ann = record_a_bag_and_merge_twice()
    refused = ann.post("/bags", `{"context":1,"recorded_in":3,"material":"bone"}`)
    expect refused.status() == 400 and refused.text_at("field") == "recorded_in"
  })
}

// ## Corrections and labels

test "a bag that's corrected moves whole to one real context" {
  with_server(() => {
    (ann, bo, sue) = (join("ann"), join("bo"), join("sue", :supervisor))
    dig(ann, 3)
    _ = ann.post("/bags", `{"context":1,"material":"bone","description":"Two ribs"}`)
    expect bo.patch("/bags/1", `{"context":2}`).status() == 403
    expect ann.patch("/bags/1", `{"context":4}`).status() == 404
    expect ann.patch("/bags/1", `{"context":null}`).status() == 400
    expect bags_in(ann, 1) == [1]

    moved = ann.patch("/bags/1", `{"context":2}`)
    expect moved.text_at("material") == "bone" and moved.text_at("description") == "Two ribs"
    expect bags_in(ann, 1).is_empty() and bags_in(ann, 2) == [1]

    // Correcting something else keeps the number on its label.
    expect merge(sue, 3, 2).status() == 201
    changed = sue.patch("/bags/1", `{"material":"shell"}`)
    expect changed.int_at("context") == 3 and changed.int_at("recorded_in") == 2
    expect changed.text_at("material") == "shell" and changed.int_at("recorded_by") == 2
  })
}

test "a bag that's sent back with the context that it shows keeps the number on its label" {
  with_server(() => {
    ann = join("ann")
    dig(ann, 3)
    _ = add_bag(ann, 3)
    expect merge(director(), 2, 3).status() == 201
    corrected = ann.patch("/bags/1", `{"context":2,"material":"pottery","description":"Rims"}`)
    expect corrected.text_at("description") == "Rims"
    expect corrected.int_at("context") == 2 and corrected.int_at("recorded_in") == 3
  })
}

test "a bag keeps its label when a correction names an old number of its layer" {
  with_server(() => {
    ann = record_a_bag_and_merge_twice()
    corrected = ann.patch("/bags/1", `{"context":2,"description":"Rim"}`)
    expect place_of(corrected) == (1, 3) and corrected.text_at("description") == "Rim"
    for body in [`{"context":1}`, `{"context":3}`] {
      expect ann.patch("/bags/1", body).body == corrected.body
    }
  })
}

test "a bag that moves to another layer is labeled with the number that was sent" {
  with_server(() => {
    ann = record_a_bag_and_merge_twice()
    expect place_of(ann.patch("/bags/1", `{"context":4}`)) == (4, 4)
    expect place_of(ann.patch("/bags/1", `{"context":3}`)) == (1, 3)
  })
}

test "a correction can give a bag any number of its layer as its label" {
  with_server(() => {
    ann = record_a_bag_and_merge_twice()
    expect place_of(ann.patch("/bags/1", `{"recorded_in":1}`)) == (1, 1)
    expect place_of(ann.patch("/bags/1", `{"context":3,"recorded_in":2}`)) == (1, 2)
    expect place_of(ann.patch("/bags/1", `{"context":4}`)) == (4, 4)
    expect place_of(ann.patch("/bags/1", `{"context":1,"recorded_in":2}`)) == (1, 2)
    expect place_of(director().patch("/bags/1", `{"recorded_in":3}`)) == (1, 3)
  })
}

test "a label that's refused changes no field" {
  with_server(() => {
    (ann, bob) = (record_a_bag_and_merge_twice(), join("bob"))
    before = ann.patch("/bags/1", `{"recorded_in":2,"description":"Rim"}`)
    expect place_of(before) == (1, 2)
    for body in [`{"recorded_in":4,"description":"Base"}`, `{"context":4,"recorded_in":2}`] {
      refused = ann.patch("/bags/1", body)
      expect refused.status() == 409 and refused.text_at("code") == "other_layer"
    }

    expect ann.patch("/bags/1", `{"recorded_in":99}`).status() == 404
    expect ann.patch("/bags/1", `{"context":99,"recorded_in":3}`).status() == 404
    expect ann.patch("/bags/1", `{"context":4,"recorded_in":null}`).status() == 400
    expect bob.patch("/bags/1", `{"recorded_in":3}`).status() == 403
    expect ann.get("/bags/1").body == before.body
  })
}

test "of a correction's bad fields, the refusal names `context` first, and then `material`" {
  with_server(() => {
    ann = record_a_bag_and_merge_twice()
    for (body, field) in [
      (`{"description":null,"material":"Pot","context":null}`, "context"),
      (`{"recorded_in":null,"description":null,"material":null}`, "material"),
      (`{"recorded_in":null,"description":null}`, "recorded_in"),
    ] {
      expect refused_field(ann.patch("/bags/1", body)) == field
    }
  })
}

test "once a merge is undone, a correction that names the other context moves the bag" {
  with_server(() => {
    ann = record_a_bag_and_merge_twice()
    expect undo(director(), 1).status() == 200
    expect place_of(ann.get("/bags/1")) == (3, 3)
    expect ann.patch("/bags/1", `{"recorded_in":2}`).text_at("code") == "other_layer"
    expect place_of(ann.patch("/bags/1", `{"context":2}`)) == (1, 2)
  })
}

// ## Corrections that should change nothing
// These don't ask the model what a correction does, since it could share a route's mistake.

// Corrects a record with the values that it already shows, a field at a time and then all at once.
fn send_back(path: Str, fields: [Str]) {
  shown = director().get(path)
  members = fields.map(field => "{json.quote(field)}:{shown.json_at(field)}")
  for body in members + [members.join(",")] {
    expect director().patch(path, "\{{body}}").body == shown.body
  }
}

test "a record that's sent back as it's shown doesn't change" (steps: FewSteps) {
  set_time_limit(5m)
  with_server(() => {
    (team, _) = open_busy_site()
    for step in steps { _ = send(team[Int(step.by)], step) }
    before = stored_rows()
    for number in 1..=model.context_count { send_back("/contexts/{number}", ["description"]) }

    for row in test_db.rows("select id from bag order by id") {
      send_back("/bags/{row[0] else panic("a bag has an id")}", [
        "context", "recorded_in", "material", "description",
      ])
    }

    expect stored_rows() == before
  })
}

// A form may have been opened before any of the merges, so it may have any number.
test "no number of a bag's own layer changes the bag" (pairs: Merges) {
  set_time_limit(5m)
  with_server(() => {
    client = director()
    dig(client, model.context_count)
    for number in 1..=model.context_count { _ = add_bag(client, number) }
    for (keep, absorb) in pairs { _ = merge(client, keep, absorb) }
    before = stored_rows()
    for number in 1..=model.context_count {
      for id in bags_in(client, number) {
        _ = client.patch("/bags/{id}", json.object().int("context", number).finish())
        expect stored_rows() == before
      }
    }
  })
}
