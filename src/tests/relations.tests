// Recording and withdrawing relations, and refusing those that would make a loop.
import json
import tasks
import server/scenarios { TestClient }
import ../main { with_server }
import ../model
import ./calls {
  add_bag, column, dig, director, ids_to_check, join, loop_in, merge, merged_into, pottery_beneath,
  relate, relate_all, relations_of, undo,
}
import ./steps { FewIds, Merges, open_busy_site }

with main

test "a relation is listed under both of its contexts, and recorded once" {
  with_server(() => {
    ann = join("ann")
    dig(ann, 3)
    relate_all(ann, [(1, 2), (2, 3)])
    expect relate(ann, 1, 2).text_at("code") == "already_recorded"
    expect relate(ann, 1, 4).status() == 404 and relate(ann, 4, 1).status() == 404
    expect relations_of(ann, 1) == [(1, 2)] and relations_of(ann, 2) == [(1, 2), (2, 3)]
  })
}

test "a relation that would close a loop is refused, with the loop" {
  with_server(() => {
    ann = join("ann")
    dig(ann, 4)
    relate_all(ann, [(3, 4), (1, 2), (2, 3)])
    expect loop_in(relate(ann, 1, 1)) == [1, 1]
    expect loop_in(relate(ann, 2, 1)) == [2, 1, 2]
    expect relate(ann, 4, 1).body
      == `{"error":"that would put context 4 above itself","code":"loop","chain":[4,1,2,3,4]}`
    expect relations_of(ann, 1) == [(1, 2)]
    expect relate(ann, 1, 4).status() == 201
  })
}

test "withdrawing a wrong relation lets a merge go ahead" {
  with_server(() => {
    (ann, bo, sue) = (join("ann"), join("bo"), join("sue", :supervisor))
    dig(ann, 3)
    relate_all(ann, [(1, 2), (2, 3)])
    expect loop_in(merge(sue, 1, 3)) == [1, 2, 3]
    expect bo.delete("/relations/2").status() == 403 and relations_of(bo, 3) == [(2, 3)]
    expect ann.delete("/relations/2").status() == 204 and ann.delete("/relations/2").status() == 404
    expect merge(sue, 1, 3).status() == 201
    expect sue.delete("/relations/1").status() == 204 and relations_of(bo, 1).is_empty()
  })
}

// ## The numbers that a relation was recorded with

test "a relation that's recorded by a merged number is still there after the undo" {
  with_server(() => {
    (ann, sue) = (join("ann"), join("sue", :supervisor))
    dig(ann, 7)
    _ = add_bag(ann, 3)
    relate_all(ann, [(1, 2)])
    expect merge(sue, 2, 3).status() == 201

    saved = relate(ann, 1, 3)
    expect saved.status() == 201
    expect ["above", "below", "recorded_below"].map(field => saved.int_at(field)) == [1, 2, 3]
    for below in [3, 2] {
      repeated = relate(ann, 1, below)
      expect repeated.status() == 409 and repeated.text_at("code") == "already_recorded"
    }

    expect loop_in(relate(ann, 3, 1)) == [2, 1, 2] and relations_of(ann, 2).size == 2

    expect undo(sue, 1).status() == 200 and ids_to_check(ann, 1) == ([], [saved.int_at("id")])
    expect relations_of(ann, 2) == [(1, 2)] and relations_of(ann, 3) == [(1, 3)]
    expect pottery_beneath(ann, 1) == [1]

    // Of twelve people who send the same numbers at once, one records them.
    expect merge(sue, 4, 1).status() == 201
    replies = tasks.map_index(12, _ => relate(ann, 4, 3))
    expect replies.count(reply => reply.status() == 201) == 1
    expect 11 == replies.count(reply => {
      reply.status() == 409 and reply.text_at("code") == "already_recorded"
    })

    page = ann.get("/contexts/3/relations")
    expect column(page, "above") == [4, 4] and column(page, "recorded_above") == [1, 4]
  })
}

// Whether the register has a relation that was recorded with these numbers, between their layers.
fn lies_between(client: TestClient, above: Int, below: Int) -> Bool {
  (upper, lower) = (merged_into(client, above) else above, merged_into(client, below) else below)
  page = client.get("/contexts/{above}/relations")
  json.decode<List<model.Relation>>(page.json_at("items")).any(each => {
    (each.recorded_above, each.recorded_below, each.above, each.below)
      == (above, below, upper, lower)
  })
}

// This tries every pair of numbers. It goes by what the digger was told, and not by the model,
// which could share a route's mistake.
test "a relation that's saved or already recorded stays between the numbers that were given" (
  pairs: Merges,
  undos: FewIds,
) {
  set_time_limit(5m)
  with_server(() => {
    _ = open_busy_site()
    client = director()
    for (keep, absorb) in pairs { _ = merge(client, keep, absorb) }

    var told = List<(Int, Int)>()
    for above in 1..=model.context_count {
      for below in 1..=model.context_count {
        reply = relate(client, above, below)
        if reply.status() == 201 or reply.text_at("code") == "already_recorded" {
          told.push((above, below))
        } else {
          expect reply.text_at("code") == "loop"
        }
      }
    }

    for id in undos { _ = undo(client, id) }
    for (above, below) in told { expect lies_between(client, above, below) }

    for id in 1..=pairs.size + 1 { _ = undo(client, id) }
    for (above, below) in told { expect relations_of(client, above).has((above, below)) }
  })
}
