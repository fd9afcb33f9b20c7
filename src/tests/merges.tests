// Merging two contexts, and what becomes of the old number.
import server/scenarios { anonymous }
import ../main { with_server }
import ./calls {
  add_bag, bags_in, column, dig, director, join, loop_in, merge, pottery_beneath, relate,
  relate_all, relations_of, stored_rows,
}

with main

test "only a supervisor can merge" {
  with_server(() => {
    (ann, sue) = (join("ann"), join("sue", :supervisor))
    dig(ann, 3)
    expect merge(anonymous(), 1, 2).status() == 401 and merge(ann, 1, 2).status() == 403
    expect ann.get("/contexts/2").json_at("merged_into") == "null"
    expect merge(sue, 1, 2).int_at("merged_by") == 3
    expect merge(director(), 1, 3).status() == 201
  })
}

test "a merge carries over the bags and relations of both contexts" {
  with_server(() => {
    sue = join("sue", :supervisor)
    dig(sue, 6)
    relate_all(sue, [(1, 3), (2, 4), (3, 5), (4, 5), (4, 6)])
    for context in 1..=6 { _ = add_bag(sue, context) }
    expect pottery_beneath(sue, 1) == [3, 5]

    expect merge(sue, 3, 4).status() == 201
    expect bags_in(sue, 3) == [3, 4]
    expect relations_of(sue, 3) == [(1, 3), (2, 3), (3, 5), (3, 5), (3, 6)]
    expect pottery_beneath(sue, 1) == [3, 4, 5, 6] and pottery_beneath(sue, 2) == [3, 4, 5, 6]

    // Each still shows the number that it was recorded under.
    expect column(sue.get("/contexts/3/bags"), "recorded_in") == [3, 4]
    expect column(sue.get("/contexts/5/relations"), "recorded_above") == [3, 4]
  })
}

test "an old number leads to its layer, through any number of merges" {
  with_server(() => {
    sue = join("sue", :supervisor)
    dig(sue, 5)
    expect merge(sue, 2, 1).status() == 201
    expect merge(sue, 3, 1).int_at("absorbed") == 2
    for number in [1, 2] {
      expect sue.get("/contexts/{number}").int_at("merged_into") == 3
    }

    expect sue.get("/contexts/2").int_at("trench") == 2
    for number in [1, 2, 3] {
      history = sue.get("/contexts/{number}/merges")
      expect column(history, "absorbed") == [1, 2] and column(history, "kept") == [2, 3]
    }

    expect column(sue.get("/contexts/4/merges"), "id").is_empty()

    // A digger may still have the old number on a label.
    bag = add_bag(sue, 1)
    expect bag.int_at("context") == 3 and bag.int_at("recorded_in") == 1
    relate_all(sue, [(1, 4), (5, 2)])
    expect bags_in(sue, 2) == [1] and relations_of(sue, 1) == [(3, 4), (5, 3)]
    expect loop_in(relate(sue, 1, 2)) == [3, 3] and loop_in(relate(sue, 4, 2)) == [4, 3, 4]
    expect merge(sue, 1, 2).text_at("code") == "same_context"
    expect merge(sue, 4, 4).text_at("code") == "same_context"
    expect merge(sue, 4, 6).status() == 404 and merge(sue, 6, 4).status() == 404
  })
}

test "a merge that would make a loop is refused whole, with the chain" {
  with_server(() => {
    sue = join("sue", :supervisor)
    dig(sue, 4)
    relate_all(sue, [(1, 2), (2, 3), (3, 4)])
    for context in 1..=4 { _ = add_bag(sue, context) }
    before = stored_rows()
    expect loop_in(merge(sue, 1, 4)) == [1, 2, 3, 4] and loop_in(merge(sue, 4, 1)) == [1, 2, 3, 4]
    expect loop_in(merge(sue, 3, 2)) == [2, 3]
    expect stored_rows() == before
  })
}
