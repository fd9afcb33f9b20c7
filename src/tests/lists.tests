// What all lists have in common: their pages, and refusing a query that they don't understand.
import server/scenarios { anonymous }
import ../fields
import ../main { with_server }
import ./calls {
  add_bag, column, dig, director, merge, paged_ids, record_a_bag_and_merge_twice, refused_field,
  relate_all,
}

with main

// Each list, with a filter that it takes, if it has any.
pub const every_list: List<(Text, Text)> = [
  ("/accounts", ""),
  ("/trenches", ""),
  ("/contexts", "trench=1"),
  ("/contexts/1/bags", "material=pottery"),
  ("/contexts/1/bags-beneath", "material=pottery"),
  ("/contexts/1/relations", ""),
  ("/contexts/1/merges", ""),
  ("/merges/1/bags-to-check", "material=pottery"),
  ("/merges/1/relations-to-check", ""),
]

test "after merges, each list gives every item once across its pages" {
  with_server(() => {
    client = director()
    dig(client, 7)
    relate_all(client, [(1, 2), (3, 6), (1, 4), (5, 7), (2, 6)])
    for context in [5, 4, 3, 2, 1] { _ = add_bag(client, context) }
    for (keep, absorb) in [(4, 5), (2, 3), (2, 4)] {
      expect merge(client, keep, absorb).status() == 201
    }

    expect column(client.get("/contexts"), "number") == [1, 2, 3, 4, 5, 6, 7]
    expect paged_ids(client, "/contexts/5/relations?") == [1, 2, 3, 4, 5]
    expect paged_ids(client, "/contexts/5/bags?") == [1, 2, 3, 4]
    expect paged_ids(client, "/contexts/5/merges?") == [1, 2, 3]
  })
}

test "a mistyped search for pottery is refused, and doesn't give the bone too" {
  with_server(() => {
    ann = record_a_bag_and_merge_twice()
    relate_all(ann, [(5, 1)])
    _ = add_bag(ann, 1, "bone")
    path = "/contexts/5/bags-beneath"
    expect refused_field(ann.get("{path}?materal=pottery")) == "materal"
    expect refused_field(ann.get("{path}?Material=pottery")) == "Material"
    expect refused_field(ann.get("{path}?material=")) == "material"
    expect column(ann.get("{path}?material=pottery&limit=10&after="), "id") == [1]
    expect column(ann.get("{path}?mat%65rial=pottery"), "id") == [1]
    expect column(ann.get(path), "id") == [1, 2]
  })
}

test "other lists refuse a query that they don't understand, once the caller is signed in" {
  with_server(() => {
    ann = record_a_bag_and_merge_twice()
    for (path, field) in [
      ("/contexts?trench=", "trench"),
      ("/contexts/1/relations?material=pottery", "material"),
      ("/trenches?limt=1", "limt"),
    ] {
      expect refused_field(ann.get(path)) == field
      expect anonymous().get(path).status() == 401
    }
  })
}

// A name that some list takes, and the slips that someone might make in it.
fn names_like(name: Str) -> List<Text> {
  [name, name.upper_ascii(), name[1..], "{name}s", "{name} ", "{name}[]"]
}

test "every list refuses each name that it doesn't take, whatever else is sent" (
  drawn: fields.Name,
  value: fields.Name,
) {
  set_time_limit(5m)
  with_server(() => {
    dig(director(), 2)
    _ = merge(director(), 1, 2)
    names = ["material", "trench", "limit", "after", "number"].flat_map(names_like) + [drawn]
    for (path, filter) in every_list {
      good = "limit=5&after=&{filter}"
      expect director().get("{path}?{good}").status() == 200
      for name in names.filter(name => not ["limit", "after", filter.cut('=').0].has(name)) {
        unknown = name.percent_encode()
        for query in [unknown, "{good}&{unknown}={value.percent_encode()}", "{unknown}=&{good}"] {
          expect refused_field(director().get("{path}?{query}")) == name
        }
      }
    }
  })
}

test "every list refuses an empty filter, and one that has no name" {
  with_server(() => {
    dig(director(), 2)
    _ = merge(director(), 1, 2)
    for (path, filter) in every_list {
      expect director().get("{path}?=pottery").status() == 400
      (name, _) = filter.cut('=')
      if name.is_empty() { continue }
      for query in [name[..], "{name}=", "limit=5&{name}=", "{filter}&{name}="] {
        expect refused_field(director().get("{path}?{query}")) == name
      }
    }
  })
}
