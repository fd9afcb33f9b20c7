// Undoing a merge, and the lists of what to check afterwards.
import json
import server/scenarios { TestClient, anonymous }
import ../main { with_server }
import ../model { Model, Step }
import ./calls {
  add_bag, bags_in, column, dig, director, history_of, ids_to_check, join, keyed, loop_in, merge,
  merged_into, paged_ids, place_of, refused_field, relate, relate_all, relations_of, stored_rows,
  undo,
}
import ./other_program { write }
import ./steps {
  FewIds, FewSteps, Merges, Rounds, a_bag_in_each_context, follow, open_busy_site, open_site, send,
}

with main

test "a supervisor merges the wrong floors, and mends it" {
  with_server(() => {
    (ann, sue) = (join("ann"), join("sue", :supervisor))
    dig(ann, 6)
    relate_all(ann, [(1, 2), (3, 4)])
    for context in [2, 3, 4] { _ = add_bag(ann, context) }
    beneath_1 = "/contexts/1/bags-beneath?"

    made = merge(sue, 2, 3)
    expect made.int_at("id") == 1
    for field in ["undone_by", "undone_at", "undo_reason"] { expect made.json_at(field) == "null" }
    expect paged_ids(ann, beneath_1) == [1, 2, 3] and loop_in(merge(sue, 1, 4)) == [1, 2, 4]
    expect undo(ann, 1).status() == 403 and undo(anonymous(), 1).status() == 401
    expect undo(sue, 99).status() == 404

    // Work goes on while it stands.
    for (context, material) in [(2, "bone"), (3, "pottery"), (4, "pottery")] {
      _ = add_bag(ann, context, material)
    }

    relate_all(ann, [(3, 5)])
    expect ids_to_check(ann, 1) == ([4, 5], [3])
    expect paged_ids(ann, "/merges/1/bags-to-check?material=pottery") == [5]
    expect refused_field(ann.get("/merges/1/bags-to-check?materal=pottery")) == "materal"

    // It's undone.
    undone = undo(sue, 1, "Two floors")
    expect undone.status() == 200 and undone.text_at("undo_reason") == "Two floors"
    expect ["kept", "absorbed", "undone_by"].map(field => undone.int_at(field)) == [2, 3, 3]
    expect merged_into(ann, 3) is none and bags_in(ann, 2) == [1, 4] and bags_in(ann, 3) == [2, 5]
    expect paged_ids(ann, "/contexts/3/relations?") == [2, 3]
    expect relations_of(ann, 3) == [(3, 4), (3, 5)]
    expect paged_ids(ann, beneath_1) == [1, 4]
    expect paged_ids(ann, "/contexts/3/bags-beneath?") == [3, 6]
    expect history_of(ann, 2) == [1] and history_of(ann, 3) == [1]

    // It stays undone, and later work needs no check.
    again = undo(sue, 1, "A whim")
    expect again.status() == 409 and again.text_at("code") == "already_undone"
    expect ann.get("/contexts/2/merges").text_at("items.0.undo_reason") == "Two floors"
    expect add_bag(ann, 3).int_at("id") == 7 and relate(ann, 2, 3).int_at("id") == 4
    expect ids_to_check(ann, 1) == ([4, 5], [3])

    // They're merged again.
    expect loop_in(merge(sue, 2, 3)) == [2, 3]
    expect ann.delete("/relations/4").status() == 204 and merge(sue, 2, 3).int_at("id") == 2
    history = ann.get("/contexts/2/merges")
    expect column(history, "id") == [1, 2]
    expect history.int_at("items.0.undone_by") == 3
      and history.json_at("items.1.undone_by") == "null"
    expect undo(sue, 1).status() == 409 and merged_into(ann, 3) == 2

    // The later of two merges is undone.
    expect merge(sue, 6, 2).int_at("id") == 3 and merged_into(ann, 3) == 6
    expect sue.post("/merges/3/undo", `{}`).text_at("undo_reason") == ""
    expect merged_into(ann, 2) is none and merged_into(ann, 3) == 2 and bags_in(ann, 6).is_empty()
    expect history_of(ann, 6) == [3] and history_of(ann, 3) == [1, 2, 3]

    // The earlier of two is.
    expect merge(sue, 6, 2).int_at("id") == 4
    expect place_of(ann.patch("/bags/5", `{"recorded_in":2}`)) == (6, 2)
    expect undo(sue, 2).status() == 200 and merged_into(ann, 3) is none and merged_into(ann, 2) == 6
    expect bags_in(ann, 3) == [2, 7] and bags_in(ann, 6) == [1, 4, 5]
    expect history_of(ann, 3) == [1, 2] and history_of(ann, 6) == [1, 2, 3, 4]

    // A merge that was asked for by an old number stays with the context that it kept.
    by_old_number = merge(sue, 2, 5)
    expect by_old_number.int_at("id") == 5 and by_old_number.int_at("kept") == 6
    expect undo(sue, 4).status() == 200 and merged_into(ann, 2) is none and merged_into(ann, 5) == 6
    expect relations_of(ann, 2) == [(1, 2)] and relations_of(ann, 6) == [(3, 6)]
  })
}

test "any supervisor can undo a merge, once, and a refusal changes nothing" {
  with_server(() => {
    (ann, sue) = (join("ann"), join("sue", :supervisor))
    dig(ann, 2)
    made = merge(director(), 1, 2)
    for field in ["undone_by", "undone_at", "undo_reason"] { expect made.json_at(field) == "null" }

    standing = stored_rows()
    expect undo(anonymous(), 1).status() == 401 and undo(ann, 1).status() == 403
    expect undo(ann, 2).status() == 403 and undo(sue, 2).status() == 404
    expect undo(sue, 1, "é".repeat(4001)).status() == 400
    expect sue.post("/merges/1/undo", `{"reason":null}`).status() == 400
    expect stored_rows() == standing

    scenarios.wait(1h)
    undone = undo(sue, 1, "é".repeat(4000))
    expect undone.status() == 200 and undone.int_at("undone_by") == 3
    expect undone.text_at("undo_reason") == "é".repeat(4000)
    stood_for = json.decode<Moment>(undone.json_at("undone_at"))
      - json.decode<Moment>(made.json_at("merged_at"))
    expect 1h <= stood_for < 61m
    for field in ["id", "kept", "absorbed", "reason", "merged_by", "merged_at"] {
      expect undone.json_at(field) == made.json_at(field)
    }

    parted = stored_rows()
    again = undo(director(), 1)
    expect again.status() == 409 and again.text_at("code") == "already_undone"
    expect stored_rows() == parted
    for number in [1, 2] {
      expect ann.get("/contexts/{number}/merges").json_at("items") == "[{undone.body}]"
    }
  })
}

test "an undo needs no reason" {
  with_server(() => {
    dig(director(), 2)
    for body in [`{}`, ""] {
      id = merge(director(), 1, 2).int_at("id")
      expect director().post("/merges/{id}/undo", body).text_at("undo_reason") == ""
    }
  })
}

test "an undo brings back all that's still merged into the context, and nothing else" {
  with_server(() => {
    client = director()
    dig(client, 6)
    for (keep, absorb) in [(4, 5), (3, 4), (3, 6), (2, 3), (1, 2)] {
      expect merge(client, keep, absorb).status() == 201
    }

    expect undo(client, 3).status() == 200 and undo(client, 4).status() == 200
    expect [1, 2, 3, 4, 5, 6].map(number => merged_into(client, number) else number)
      == [1, 1, 3, 3, 3, 6]
    expect history_of(client, 2) == [4, 5] and history_of(client, 5) == [1, 2, 3, 4]
  })
}

test "a retry of a merge or an undo doesn't do it again" {
  with_server(() => {
    dig(director(), 2)
    (merger, undoer) = (keyed(director(), "merge"), keyed(director(), "undo"))
    (made, undone) = (merge(merger, 1, 2), undo(undoer, 1))
    expect merge(merger, 1, 2).body == made.body and merged_into(director(), 2) is none
    expect merge(director(), 1, 2).int_at("id") == 2
    expect undo(undoer, 1).body == undone.body and merged_into(director(), 2) == 1
  })
}

test "a merge and its undo don't change which of two equally short chains is shown" {
  with_server(() => {
    client = director()
    dig(client, 5)
    relate_all(client, [(1, 2), (1, 3), (2, 4), (3, 4)])
    before = (relate(client, 4, 1).body, merge(client, 1, 4).body)
    for absorb in 1..=4 {
      expect undo(client, merge(client, 5, absorb).int_at("id")).status() == 200
      expect (relate(client, 4, 1).body, merge(client, 1, 4).body) == before
    }
  })
}

// ## What to check after a merge

test "the lists to check have each record once, and go by the layer that it's in now" {
  with_server(() => {
    client = director()
    dig(client, 6)
    _ = add_bag(client, 2)
    expect merge(client, 1, 2).status() == 201
    for context in [2, 1, 3, 2, 4] { _ = add_bag(client, context) }
    relate_all(client, [(1, 3), (3, 4), (5, 2), (2, 6)])
    expect ids_to_check(client, 1) == ([2, 3, 5], [1, 3, 4])
    expect undo(client, 1).status() == 200
    expect ids_to_check(client, 1) == ([2, 3, 5], [1, 3, 4])

    // One bag moves out and another in. Relation 1 then has an end in each of the two layers.
    _ = client.patch("/bags/3", `{"context":6}`)
    _ = client.patch("/bags/6", `{"context":2}`)
    expect client.delete("/relations/4").status() == 204 and merge(client, 3, 2).status() == 201
    expect ids_to_check(client, 1) == ([2, 4, 5, 6], [1, 2, 3])
    expect ids_to_check(client, 2) == ([], [])

    expect client.get("/merges/1/bags-to-check").json_at("items.0") == client.get("/bags/2").body
    expect client.get("/merges/1/relations-to-check").json_at("items")
      == client.get("/contexts/3/relations").json_at("items")
  })
}

test "a record from the very moment of an undo is to be checked, and one from that of the merge isn't" {
  with_server(() => {
    dig(director(), 3)
    expect undo(director(), merge(director(), 1, 2).int_at("id")).status() == 200
    write("""
      with moments as (
        select unnest(array[merged_at, merged_at + '1 us', undone_at, undone_at + '1 us']) moment
        from context_merge
      ), bags as (
        insert into bag (context, recorded_in, material, description, recorded_by, recorded_at)
        select 2, 2, 'bone', '', 1, moment from moments)
      insert into relation (above, below, recorded_above, recorded_below, recorded_by, recorded_at)
      select 2, 3, 2, 3, 1, moment from moments
      """)
    expect ids_to_check(director(), 1) == ([2, 3], [2, 3])
  })
}

// ## Generated merges and undos

// Among steps that are drawn one by one, few are undos that work. So here every round has a merge.
test "the server agrees with the model through many merges and undos, in any order" (
  rounds: Rounds,
  last_undos: FewIds,
) {
  set_time_limit(5m)
  with_server(() => {
    team = open_site()
    var register = Model()
    follow(team, edit register, a_bag_in_each_context() + rounds.flat_map(round => round.steps()))
    for id in last_undos {
      follow(team, edit register, [Step { by: :director, action: :undo(id) }] + model.every_read())
    }

    follow(team, edit register, model.every_checklist(8) + model.every_read())
  })
}

fn answers_but_the_history(client: TestClient) -> List<Text> {
  reads = model.every_read().filter(step => step.action is not :read(:merges, _))
  (reads + model.every_checklist(1)).map(step => send(client, step).body)
}

// This compares the times too. It doesn't ask the model, which could share a route's mistake.
test "a merge that's followed at once by its undo leaves every answer as it was" (
  steps: FewSteps,
  pairs: Merges,
) {
  set_time_limit(5m)
  with_server(() => {
    (team, _) = open_busy_site()
    for step in steps { _ = send(team[Int(step.by)], step) }
    before = answers_but_the_history(director())
    for (keep, absorb) in pairs {
      made = merge(director(), keep, absorb)
      if made.status() == 409 { continue }
      expect undo(director(), made.int_at("id")).status() == 200
      expect answers_but_the_history(director()) == before
    }
  })
}
