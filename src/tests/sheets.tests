// Context sheets, which record a context with its relations.
import json
import server/scenarios { Reply }
import ../main { with_server }
import ../model { Step }
import ./calls {
  add_bag, add_context, add_sheet, column, dig, director, ids_to_check, join, keyed, loop_in, merge,
  numbers_from, post_sheet, pottery_beneath, refused_field, relate, relate_all, relations_of,
  stored_rows, undo,
}
import ./other_program { write }
import ./steps { follow, open_busy_site }

with main

fn field_names(reply: Reply) -> List<Text> {
  json.decode<Map<Text, json.RawJson>>(reply.body).keys()
}

test "a digger enters context sheets, each in one call" {
  with_server(() => {
    (ann, bob, sue) = (join("ann"), join("bob"), join("sue", :supervisor))
    dig(ann, 0)
    for trench in [1, 1, 2] { _ = add_context(ann, trench) }
    _ = add_bag(ann, 3)

    first = post_sheet(ann, `"lies_below":[1]`)
    expect first.status() == 201 and first.int_at("number") == 4
    expect field_names(first) == field_names(ann.get("/contexts/1"))
    expect relations_of(ann, 4) == [(1, 4)]
    expect column(ann.get("/contexts/4/relations"), "recorded_by") == [2]

    // The upper neighbors come first, whichever list does.
    expect post_sheet(ann, `"lies_above":[3,2],"lies_below":[4]`).int_at("number") == 5
    expect relations_of(ann, 5) == [(4, 5), (5, 3), (5, 2)] and pottery_beneath(ann, 1) == [1]

    // A sheet's relations are like any others.
    repeated = relate(ann, 5, 3)
    expect repeated.status() == 409 and repeated.text_at("code") == "already_recorded"
    expect bob.delete("/relations/4").status() == 403 and ann.delete("/relations/4").status() == 204
    expect relations_of(ann, 5) == [(4, 5), (5, 3)]

    // Two numbers of one layer make two relations.
    expect merge(sue, 2, 3).status() == 201
    expect post_sheet(ann, `"lies_below":[3,2]`).int_at("number") == 6
    page = ann.get("/contexts/6/relations")
    expect column(page, "above") == [2, 2] and column(page, "recorded_above") == [3, 2]
    expect ids_to_check(ann, 1) == ([], column(page, "id"))
    expect undo(sue, 1).status() == 200 and relations_of(ann, 6) == [(3, 6), (2, 6)]

    // Empty lists make no relations.
    expect add_sheet(ann, [], []).int_at("number") == 7 and relations_of(ann, 7).is_empty()

    // A retry saves nothing more.
    for _ in 0..2 {
      expect post_sheet(keyed(ann, "k"), `"lies_below":[7]`).int_at("number") == 8
    }

    expect relations_of(ann, 7) == [(7, 8)]

    // A mistyped number leaves nothing behind.
    before = stored_rows()
    expect add_sheet(ann, [1], [2, 99]).status() == 404
    expect column(ann.get("/contexts"), "number") == numbers_from(1, 8)
    expect relations_of(ann, 1).size == 1 and relations_of(ann, 2).size == 1

    // A bad list is refused, and a correction takes no list.
    for list in ["[2,2]", "null", "2", json.encode(numbers_from(1, 101))] {
      expect refused_field(post_sheet(ann, "\"lies_above\":{list}")) == "lies_above"
    }

    expect ann.patch("/contexts/4", `{"description":"Ash","lies_above":[2]}`).status() == 400
    expect stored_rows() == before
  })
}

test "a sheet's list has up to 100 numbers, and a bad one is refused before any is looked up" {
  with_server(() => {
    ann = join("ann")
    dig(ann, 200)
    for (field, other) in [("lies_below", "lies_above"), ("lies_above", "lies_below")] {
      for list in ["[999,1,999]", "null", `"1"`, `{}`, json.encode(numbers_from(1, 101))] {
        expect refused_field(post_sheet(ann, "\"{other}\":[999],\"{field}\":{list}")) == field
      }

      expect refused_field(post_sheet(ann, "\"{field}\":[1,null]")) == "{field}[1]"
    }

    (uppers, lowers) = (numbers_from(1, 100).reversed(), numbers_from(101, 100))
    expect add_sheet(ann, uppers, lowers).int_at("number") == 201
    expect relations_of(ann, 201)
      == uppers.map(above => (above, 201)) + lowers.map(below => (201, below))
  })
}

test "a sheet whose last relation can't be saved leaves nothing" {
  with_server(() => {
    dig(director(), 3)
    write("alter table relation add check (below <> 3)")
    before = stored_rows()
    expect add_sheet(director(), [1], [2, 3]).text_at("error") == "a value is invalid"
    expect stored_rows() == before
  })
}

test "a sheet can't name the number that it's about to get" {
  with_server(() => {
    dig(director(), 1)
    expect add_sheet(director(), [2], []).status() == 404
    expect add_sheet(director(), [1], [2]).status() == 404
  })
}

test "a sheet that would make a loop is refused whole, with a chain that's in the register" {
  with_server(() => {
    ann = join("ann")
    dig(ann, 6)
    relate_all(ann, [(1, 2), (2, 3), (3, 4)])
    expect merge(director(), 3, 5).status() == 201
    before = stored_rows()
    expect add_sheet(ann, [6, 4], [1]).body
      == `{"error":"that would put the new context above itself","code":"loop","chain":[1,2,3,4]}`
    expect loop_in(add_sheet(ann, [4, 5], [1, 2])) == [2, 3]
    expect loop_in(add_sheet(ann, [6], [6])) == [6] and loop_in(add_sheet(ann, [3], [5])) == [3]
    expect add_sheet(ann, [4], [1, 99]).status() == 404
    expect stored_rows() == before

    // The other way up is fine, and a later loop through it is found.
    expect add_sheet(ann, [1], [4, 6]).int_at("number") == 7
    expect loop_in(relate(ann, 6, 1)) == [6, 1, 7, 6]
      and loop_in(merge(director(), 1, 6)) == [1, 7, 6]
  })
}

// ## Generated sheets

// A supervisor merges two contexts, a digger enters a sheet, and then some merge may be undone.
data SheetRound {
  merge: (model.Number, model.Number),
  sheet: (model.FewNumbers, model.FewNumbers),
  undo: model.RecordId?,
}

type SheetRounds = List<SheetRound> where it.size <= 6

test "the server agrees with the model on sheets among merges and undos" (rounds: SheetRounds) {
  set_time_limit(5m)
  with_server(() => {
    (team, start) = open_busy_site()
    var register = start
    for round in rounds {
      follow(team, edit register, [
        Step { by: :sue, action: :merge(round.merge.0, round.merge.1) },
        Step { by: :bo, action: :enter_sheet(round.sheet.0, round.sheet.1) },
      ])
      if round.undo is some(id) {
        follow(team, edit register, [Step { by: :sue, action: :undo(id) }])
      }
    }

    follow(team, edit register, model.every_checklist(7) + model.every_read())
  })
}
