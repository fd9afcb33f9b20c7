// What a request may name and how much text it may send, and longer text from another program.
import json
import ../fields
import ../main { with_server }
import ./calls { add_bag, add_trench, dig, director, join, merge, refused_field, relate_all }
import ./lists { every_list }
import ./other_program { merging, undoing, write }

with main

// ## Requests

// Each place in a path, a query or a body where a request names a record, with N for its number.
const places_that_name_a_record: List<(Text, Text, Text)> = [
  ("POST", "/accounts/N/token", ""),
  ("DELETE", "/accounts/N/token", ""),
  ("GET", "/contexts?trench=N", ""),
  ("POST", "/contexts", `{"trench":N,"description":""}`),
  ("POST", "/contexts", `{"trench":1,"description":"","lies_below":[N]}`),
  ("POST", "/contexts", `{"trench":1,"description":"","lies_above":[N]}`),
  ("GET", "/contexts/N", ""),
  ("PATCH", "/contexts/N", `{"description":""}`),
  ("GET", "/contexts/N/bags", ""),
  ("GET", "/contexts/N/bags-beneath", ""),
  ("GET", "/contexts/N/relations", ""),
  ("GET", "/contexts/N/merges", ""),
  ("POST", "/bags", `{"context":N,"material":"bone"}`),
  ("GET", "/bags/N", ""),
  ("PATCH", "/bags/N", `{"material":"bone"}`),
  ("PATCH", "/bags/1", `{"context":N}`),
  ("PATCH", "/bags/1", `{"context":2,"recorded_in":N}`),
  ("POST", "/relations", `{"above":N,"below":3}`),
  ("POST", "/relations", `{"above":1,"below":N}`),
  ("DELETE", "/relations/N", ""),
  ("POST", "/merges", `{"keep":N,"absorb":4}`),
  ("POST", "/merges", `{"keep":5,"absorb":N}`),
  ("POST", "/merges/N/undo", `{}`),
  ("GET", "/merges/N/bags-to-check", ""),
  ("GET", "/merges/N/relations-to-check", ""),
]

test "a request that names a record gets 404 just when there's no such record" {
  with_server(() => {
    dig(join("ann"), 5)
    for _ in 0..2 { _ = add_bag(director(), 1) }
    for (method, path, body) in places_that_name_a_record {
      for number in ["2", "99", "0", "-1"] {
        reply = director().call(method, path.replace("N", number), body.replace("N", number))
        expect if number == "2" { reply.status() < 300 } else { reply.status() == 404 }
      }
    }
  })
}

test "a name has up to 100 characters, and a description or a reason up to 4,000" {
  with_server(() => {
    client = director()
    dig(client, 2)
    (longest, too_long) = ("é".repeat(4000), "é".repeat(4001))
    bag = json.object().int("context", 1).text("material", "bone")
    expect client.post("/bags", bag.text("description", too_long).finish()).status() == 400
    expect client.post("/bags", bag.text("description", longest).finish()).status() == 201
    expect merge(client, 1, 2, too_long).status() == 400
    expect merge(client, 1, 2, longest).status() == 201
    expect add_trench(client, "é".repeat(101)).status() == 400
    expect add_trench(client, "é".repeat(100)).status() == 201
  })
}

// ## Text that another program stored

test "a bag that another program gave a long description is shown whole, and can be corrected" {
  with_server(() => {
    ann = join("ann")
    dig(ann, 4)
    _ = add_bag(ann, 3)
    relate_all(ann, [(4, 3)])
    too_long = "é".repeat(4001)
    write("update bag set description = {too_long}")

    shown = ann.get("/bags/1")
    expect shown.status() == 200 and shown.text_at("description") == too_long
    expect ann.get("/contexts/4/bags-beneath?material=pottery").json_at("items.0") == shown.body

    corrected = ann.patch("/bags/1", `{"material":"bone"}`)
    expect corrected.status() == 200 and corrected.text_at("material") == "bone"
    expect corrected.text_at("description") == too_long

    for body in [json.object().text("description", too_long).finish(), `{"description":null}`] {
      expect refused_field(ann.patch("/bags/1", body)) == "description"
    }

    shortened = ann.patch("/bags/1", `{"description":"Rib"}`)
    expect shortened.status() == 200 and shortened.text_at("description") == "Rib"
  })
}

// Records one of everything, as another program might, with `text` wherever a table takes text.
// Context 1 lies on 2, each has a bag, and 3 was merged into 1 while they were recorded.
fn import_with_text(text: Str) {
  write("""
    with accounts as (insert into account (name, role) values ({text}, 'digger')),
      trenches as (insert into trench (name) values ({text}))
    insert into context (trench, description, recorded_by)
    select 1, {text}, 1 from generate_series(1, 3)
    """)
  write(merging(1, 3, reason: text))
  write("""
    insert into bag (context, recorded_in, material, description, recorded_by)
    select n, n, 'pottery', {text}, 1 from generate_series(1, 2) n
    """)
  relate_all(director(), [(1, 2)])
  write(undoing(1, [3], reason: text))
}

// Postgres can't index a trench's name that's very much longer.
type TextLength = Int where 0 <= it <= 10_000

// The limits on text are for what a request sends, and the database has none.
test "any text that another program stores is shown whole, and kept by a correction" (
  piece: fields.Name,
  least_length: TextLength,
) {
  set_time_limit(5m)

  // Postgres can't store a NUL.
  text = piece.replace("\0", " ").repeat(least_length.ceil_div(piece.char_count()))
  with_server(() => {
    import_with_text(text)
    for path in every_list.map(list => copy list.0) + ["/contexts/1", "/bags/1"] {
      reply = director().get(path)
      expect reply.status() == 200
      expect path.contains("relations") or reply.body.contains(json.quote(text))
    }

    for body in [`{}`, `{"context":3}`, `{"recorded_in":3}`, `{"material":"bone"}`] {
      expect director().patch("/bags/1", body).text_at("description") == text
    }

    for path in ["/contexts/1", "/bags/1"] {
      expect director().patch(path, `{"description":"Rib"}`).text_at("description") == "Rib"
    }
  })
}
