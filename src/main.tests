// Tests of the server as a whole. Those of each subject have a file in tests/, whose first line
// says what it covers. Four files there only have helpers: calls, other_program, small_sites and
// steps.
import json
import ./model { Model, Step }
import ./tests/calls {
  add_bag, add_context, add_trench, bags_in, column, director, join, keyed, loop_in, merge,
  paged_ids, place_of, pottery_beneath, refused_field, relate, relate_all, relations_of, undo,
  with_token,
}
import ./tests/steps { a_bag_in_each_context, follow, open_site }

with main

test "keys, corrections, tokens and pages behave through one day's work" {
  with_server(() => {
    (ann, bob, sue) = (join("ann"), join("bob"), join("sue", :supervisor))
    expect add_trench(ann, "North").int_at("id") == 1 and add_trench(ann, "north").int_at("id") == 2
    for trench in [1, 1, 2, 2, 2] { _ = add_context(ann, trench, "Silt") }
    relate_all(ann, [(1, 2), (3, 4)])

    // A request that's refused doesn't use up its key.
    expect loop_in(relate(keyed(ann, "a"), 2, 1)) == [2, 1, 2]
    expect ann.delete("/relations/1").status() == 204
    accepted = relate(keyed(ann, "a"), 2, 1)
    expect accepted.status() == 201 and accepted.int_at("id") == 3

    // A key is one person's, for one request.
    expect [ann, bob, ann].map(digger => add_bag(keyed(digger, "b"), 4).int_at("id")) == [1, 2, 1]
    reused = add_bag(keyed(ann, "b"), 4, "bone")
    expect reused.status() == 409 and reused.text_at("code") == "key_reused"
    expect bags_in(ann, 4) == [1, 2]

    // A context that's merged away keeps its own description and trench.
    expect merge(sue, 1, 3).status() == 201
    clay = ann.patch("/contexts/3", `{"description":"Clay"}`)
    expect ["number", "trench", "merged_into"].map(field => clay.int_at(field)) == [3, 2, 1]
    expect clay.text_at("description") == "Clay"
    expect ann.get("/contexts/1").text_at("description") == "Silt"
    expect column(ann.get("/contexts?trench=2"), "number") == [3, 4, 5]
    expect pottery_beneath(ann, 2) == [1, 2]

    // An undo doesn't bring back a relation that was withdrawn.
    expect bob.delete("/relations/2").status() == 403 and ann.delete("/relations/2").status() == 204
    expect undo(sue, 1).status() == 200
    expect relations_of(ann, 3).is_empty()
      and paged_ids(ann, "/contexts/3/bags-beneath?").is_empty()
    expect paged_ids(ann, "/contexts/1/relations?") == [3]

    // Bob's records are still his with a new token.
    expect director().delete("/accounts/3/token").status() == 204
    expect bob.get("/bags/2").status() == 401
    bob_again = with_token("bob", director().post("/accounts/3/token", "").text_at("token"))
    moved = bob_again.patch("/bags/2", `{"context":5}`)
    expect place_of(moved) == (5, 5) and moved.int_at("recorded_by") == 3
    expect bob_again.patch("/bags/1", `{"context":5}`).status() == 403
    expect bob.get("/bags/2").status() == 401

    // A later page has what was recorded since the first.
    first = ann.get("/contexts?trench=2&limit=2")
    expect column(first, "number") == [3, 4] and add_context(ann, 2).int_at("number") == 6
    last = ann.get("/contexts?trench=2&limit=2&after={first.text_at("next")}")
    expect column(last, "number") == [5, 6] and json.parse(last.body).at("next").opt_text() is none
    for query in ["limit=0", "limit=1001", "limit=1&limit=2"] {
      expect refused_field(ann.get("/contexts?{query}")) == "limit"
    }
  })
}

type Steps = List<Step> where it.size <= 40

test "the server agrees with a plain model" (steps: Steps) {
  set_time_limit(5m)
  with_server(() => {
    var register = Model()
    follow(open_site(), edit register, a_bag_in_each_context() + steps + model.every_read())
  })
}
