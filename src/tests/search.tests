// The search for finds beneath a context.
import ../main { with_server }
import ./calls {
  add_bag, column, dig, director, join, loop_in, merge, paged_ids, pottery_beneath, relate,
  relate_all,
}
import ./small_sites { add_small_site, shapes_with_no_loop, small_site, steps_down }

with main

test "the pottery beneath a context is listed once, however far down and in whichever trench" {
  with_server(() => {
    ann = join("ann")
    dig(ann, 7)

    // There are two ways from 2 down to 5. Context 1 is higher, and 7 is off to the side.
    relate_all(ann, [(1, 2), (2, 3), (2, 4), (3, 5), (4, 5), (5, 6), (7, 6)])
    for context in 1..=7 { expect add_bag(ann, context).int_at("id") == context }
    bone = add_bag(ann, 6, "bone").int_at("id")

    expect pottery_beneath(ann, 2) == [3, 4, 5, 6]
    expect pottery_beneath(ann, 6).is_empty()
    expect column(ann.get("/contexts/5/bags-beneath"), "id") == [6, bone]
    expect ann.get("/contexts/8/bags-beneath").status() == 404

    path = "/contexts/2/bags-beneath?material=pottery&limit=3"
    first = ann.get(path)
    expect column(first, "id") == [3, 4, 5]
    expect column(ann.get("{path}&after={first.text_at("next")}"), "id") == [6]
  })
}

// No proof covers the SQL that walks down from a context, so this tries it on every shape of site.
test "on every site of four contexts, the search finds just what's beneath, and no loop is missed" {
  set_time_limit(5m)
  shapes = shapes_with_no_loop()
  share = each(0..8)
  with_server(() => {
    client = director()
    dig(client, 0)
    for at, shape in shapes.filter(shape => shape % 8 == share) {
      (base, relations) = (4 * at, small_site(shape))
      add_small_site(base, relations)
      for top in 1..=4 {
        var pottery = List<Int>()
        for bottom in 1..=4 {
          steps = steps_down(relations, top, bottom) else continue
          pottery.push(2 * (base + bottom) - 1)
          expect loop_in(relate(client, base + bottom, base + top)).size == steps + 2
          expect loop_in(merge(client, base + bottom, base + top)).size == steps + 1
        }

        expect paged_ids(client, "/contexts/{base + top}/bags-beneath?material=pottery") == pottery
      }
    }
  })
}
