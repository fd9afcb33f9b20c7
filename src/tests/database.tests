// The rules that the database keeps, whichever route or program writes to it.
import server/scenarios
import server/test_db
import ../bags
import ../main { with_server }
import ../model { Step }
import ./calls {
  add_bag, add_sheet, add_trench, bags_in, column, dig, director, history_of, join, merge,
  merged_into, numbers_from, relate_all, relations_of, stored_rows, undo,
}
import ./other_program { Checks, attempt, attempt_import, merging, relating, undoing }
import ./small_sites { add_small_site, shapes_with_no_loop, shifted, small_site, steps_down }
import ./steps { Rounds, follow, open_busy_site }

with main

// ## Relations that would make a loop

test "the database itself refuses a loop" {
  with_server(() => {
    dig(director(), 3)
    relate_all(director(), [(1, 2), (2, 3)])
    expect attempt(relating([(3, 1)])).breaks("relation_makes_no_loop")
    moved = attempt("update relation set below = 1, recorded_below = 1 where above = 2")
    expect moved.breaks("relation_keeps_its_ends")
    expect attempt(relating([(1, 3)])) == :saved
  })
}

test "the database itself refuses an import's loop that has falling ids, and is checked as it goes" {
  with_server(() => {
    dig(director(), 7)
    first = relating([(6, 5)], ids: [106])
    expect attempt_import([first, relating([(5, 6)], ids: [105])], :after_each).breaks("no_loop")
    expect relations_of(director(), 5).is_empty()

    expect attempt_import([first, relating([(7, 6)], ids: [105])], :after_each) == :saved
    expect relations_of(director(), 6) == [(7, 6), (6, 5)]
  })
}

// It's tempting to check a sheet by one of its relations, and to guess which are its others. The
// dropped rule `new_relations_make_no_loop` took those that had the same time and an id within 20.
// So this has ids that are next to each other, just within that and just beyond, rising and
// falling.
test "the database itself refuses a sheet's loop, whatever ids and times its relations have" {
  with_server(() => {
    dig(director(), 3)
    relate_all(director(), [(1, 2)])
    scenarios.wait(1h)

    // The loop is 4, 1, 2, 4, and the relation of 4 to 3 is no part of it.
    (gap, age) = (each(-21, -20, -1, 1, 20, 21), each(0h, 1h))
    verdict = attempt("""
      with new_context as (
        insert into context (trench, description, recorded_by) values (1, '', 1))
      insert into relation (id, above, below, recorded_above, recorded_below, recorded_by, recorded_at)
      values (1000, 2, 4, 2, 4, 1, now()), (1000 + {gap}, 4, 1, 4, 1, 1, now()),
        (1000 + 2 * {gap}, 4, 3, 4, 3, 1, now() - {age})
      """)
    expect verdict.breaks("relation_makes_no_loop")
  })
}

test "the database itself refuses to put back a sheet's relation that would now make a loop" {
  with_server(() => {
    dig(director(), 2)
    expect add_sheet(director(), [1], [2]).status() == 201
    expect director().delete("/relations/1").status() == 204
    relate_all(director(), [(2, 1)])
    scenarios.wait(1h)
    verdict = attempt("""
      insert into relation (id, above, below, recorded_above, recorded_below, recorded_by, recorded_at)
      select 1, 1, 3, 1, 3, 1, recorded_at from relation where id = 2
      """)
    expect verdict.breaks("relation_makes_no_loop")
  })
}

test "the database itself refuses every loop of four contexts, however its relations are saved" {
  set_time_limit(5m)
  (saved_before, is_reversed) = (each(0..3), each(false, true))
  fine = shapes_with_no_loop()
  with_server(() => {
    dig(director(), 0)
    for at, shape in numbers_from(0, 3.pow(6)).filter(shape => not fine.has(shape)) {
      relations = if is_reversed { small_site(shape).reversed() } else { small_site(shape) }
      add_small_site(4 * at, relations[..saved_before])
      verdict = attempt(relating(shifted(4 * at, relations[saved_before..])))
      expect verdict.breaks("relation_makes_no_loop")
    }
  })
}

type OneOfFour = Int where 1 <= it <= 4

// `rank` says where its id comes among the others.
data DrawnRelation { rank: OneOfFour, above: OneOfFour, below: OneOfFour, sheet: OneOfFour? }

type Import = List<DrawnRelation> where it.size <= 8

// Each prefix of the list is an import of its own, on four new contexts, so any relation may be the
// last to be checked.
test "an import is refused just when it has a loop, whatever its ids and whenever it's checked" (
  drawn: Import,
) {
  set_time_limit(5m)
  with_server(() => {
    dig(director(), 0)
    var base = 0
    for checks in Checks.all {
      for count in 1..=drawn.size {
        pairs = drawn[..count].map(one => (Int(one.above), Int(one.below)))
        statements = List.filled_by(
          count,
          at => relating(
            shifted(base, [pairs[at]]),
            ids: [100 * base + 8 * drawn[at].rank + at],
            sheet: drawn[at].sheet.map(number => base + number),
          ),
        )

        add_small_site(base, [])
        base += 4
        verdict = attempt_import(statements, checks)
        if [1, 2, 3, 4].all(number => steps_down(pairs, number, number) is none) {
          expect verdict == :saved
        } else {
          expect verdict.breaks("no_loop")
        }
      }
    }
  })
}

// ## Merges and undos

test "the database itself refuses a bad merge, or a bag with no context" {
  with_server(() => {
    dig(join("ann"), 6)
    relate_all(director(), [(1, 2), (2, 3)])
    expect attempt(merging(1, 3)).breaks("end_makes_no_loop")
    expect attempt(merging(1, 2)).breaks("end_makes_no_loop")
    expect attempt(merging(4, 5, by: 2)).breaks("merge_is_by_a_supervisor")
    unrecorded = attempt("update context set merged_into = 4 where number = 5")
    expect unrecorded.breaks("context_follows_standing_merges")
    expect attempt(merging(4, 5)) == :saved

    // Nothing can be left behind in a context that has been merged away.
    expect attempt(merging(5, 6)).breaks("context_merged_into")
    _ = add_bag(director(), 5)
    expect attempt("update bag set context = 5").breaks("bag_follows_context")
    expect attempt("update bag set context = 7, recorded_in = 7").breaks("bag_follows_context")
  })
}

test "the database itself refuses an import's merge that makes a loop through an old number" {
  with_server(() => {
    dig(director(), 3)
    relate_all(director(), [(1, 3)])
    expect merge(director(), 2, 3).status() == 201
    expect attempt_import([merging(1, 2)], :after_each).breaks("no_loop")
    expect relations_of(director(), 1) == [(1, 2)]
  })
}

test "an import's merge is refused just when it makes a loop, whichever numbers that goes through" (
  rounds: Rounds,
) {
  set_time_limit(5m)
  with_server(() => {
    (team, start) = open_busy_site()
    var register = start
    by_old_number =
      [(5, 6), (6, 2)].map(((above, below)) => { Step { by: :ann, action: :relate(above, below) } })

    follow(team, edit register, by_old_number + rounds.flat_map(round => round.steps()))
    layers = numbers_from(1, model.context_count).filter(each => register.known_as(each) == each)
    for kept in layers {
      for absorbed in layers.filter(other => other != kept) {
        verdict = attempt_import([merging(kept, absorbed)], :after_each)
        if register.is_above(kept, absorbed) or register.is_above(absorbed, kept) {
          expect verdict.breaks("no_loop")
        } else {
          expect verdict == :saved
          made = history_of(director(), kept).last() else panic("it has just been merged")
          expect undo(director(), made).status() == 200
        }
      }
    }
  })
}

test "the database itself keeps the history of merges true" {
  with_server(() => {
    dig(director(), 4)
    expect merge(director(), 1, 2).status() == 201
    before = stored_rows()

    rewritten = attempt("update context_merge set reason = 'A whim'")
    expect rewritten.breaks("merge_only_changes_by_one_undo")

    invented =
      attempt("insert into context_merge (kept, absorbed, reason, merged_by) values (3, 4, '', 1)")
    expect invented.breaks("merge_in_the_history_was_made")

    unrecorded = attempt(
      "insert into context (trench, description, recorded_by, merged_into) values (1, '', 1, 3)"
    )
    expect unrecorded.breaks("new_context_is_not_merged")

    // This has a row in the history, but would make the first merge's row false.
    reversed = attempt("""
      with renumbered as (
        update context set merged_into = case when number = 1 then 2 end where number in (1, 2))
      insert into context_merge (kept, absorbed, reason, merged_by) values (2, 1, '', 1)
      """)
    expect reversed.breaks("context_follows_standing_merges")

    // These two merges would each lead to the other, and neither to context 3.
    ring = attempt("""
      with renumbered as (update context set merged_into = 3 where number in (1, 2))
      insert into context_merge (kept, absorbed, reason, merged_by) values (2, 1, '', 1)
      """)
    expect ring.breaks("new_merge_stands_and_keeps_a_layer")

    repeated =
      attempt("insert into context_merge (kept, absorbed, reason, merged_by) values (1, 2, '', 1)")
    expect repeated.breaks("one_standing_merge")

    never_stood = attempt("""
      insert into context_merge (kept, absorbed, reason, merged_by, undone_by, undone_at, undo_reason)
      values (1, 2, '', 1, 1, now(), '')
      """)
    expect never_stood.breaks("new_merge_stands_and_keeps_a_layer")
    expect stored_rows() == before
  })
}

test "the database itself keeps the layers what the merges that stand make them" {
  with_server(() => {
    dig(director(), 4)
    for (keep, absorb) in [(2, 3), (1, 2), (1, 4)] {
      expect merge(director(), keep, absorb).status() == 201
    }

    expect attempt(undoing(2, [])).breaks("undo_in_the_history_was_made")
    unrecorded = attempt("update context set merged_into = null where number = 4")
    expect unrecorded.breaks("context_follows_standing_merges")

    // Context 3 has to come back with 2, and 4 has to stay.
    expect attempt(undoing(2, [2])).breaks("context_follows_standing_merges")
    expect attempt(undoing(2, [2, 3, 4])).breaks("context_follows_standing_merges")
    expect attempt(undoing(2, [2, 3])) == :saved

    // A merge that's been undone doesn't count for another.
    again = attempt("update context set merged_into = 1 where number in (2, 3)")
    expect again.breaks("context_follows_standing_merges")
  })
}

test "the database itself lets a supervisor undo a merge once, and nothing more" {
  with_server(() => {
    dig(join("ann"), 2)
    expect merge(director(), 1, 2).status() == 201
    expect attempt(undoing(1, [2], by: 2)).breaks("undo_is_by_a_supervisor")
    expect attempt(undoing(1, [2], reason: "A whim")).breaks("merge_only_changes_by_one_undo")
    expect attempt("update context_merge set undone_by = 1").breaks("undo_is_recorded_whole")
    expect attempt(undoing(1, [2])) == :saved

    rewritten = attempt("update context_merge set undo_reason = 'A whim'")
    taken_back =
      attempt("update context_merge set undone_by = null, undone_at = null, undo_reason = null")

    for verdict in [attempt(undoing(1, [2])), rewritten, taken_back] {
      expect verdict.breaks("merge_only_changes_by_one_undo")
    }
  })
}

// A merge follows each of these keys once for every context in the layer that's absorbed. Without
// an index on the whole key, each of those lookups reads all of the layer's rows.
test "every foreign key that follows a merge has an index" {
  with_server(() => {
    keys = test_db.rows("""
      select conname::text, case when exists (
        select from pg_index
        where indrelid = conrelid and indisvalid and indpred is null
          and (indkey::int2[])[:cardinality(conkey) - 1] @> conkey
      ) then 'indexed' end
      from pg_constraint
      where confrelid = 'context'::regclass and confupdtype = 'c' order by 1
      """)
    expect not keys.is_empty()
    expect keys.filter(key => key[1] is none).filter_map(key => key[0]) == []
  })
}

// ## Records and accounts

test "the database itself refuses to delete anything but a relation" {
  with_server(() => {
    dig(director(), 4)
    _ = join("ann")
    _ = add_trench(director(), "Unopened")
    _ = add_bag(director(), 1)
    relate_all(director(), [(1, 3)])
    expect merge(director(), 1, 2).status() == 201

    // Nothing refers to these rows, so no foreign key holds them.
    expect attempt("delete from account where id = 2").breaks("account_is_never_deleted")
    expect attempt("delete from trench where id = 3").breaks("trench_is_never_deleted")
    expect attempt("delete from context where number = 4").breaks("context_is_never_deleted")
    expect attempt("delete from bag").breaks("bag_is_never_deleted")
    expect attempt("delete from context_merge").breaks("merge_is_never_deleted")

    // The rules refuse a `truncate` too, though not by name.
    expect attempt("truncate bag") == :refused("it failed")
    expect attempt("truncate context_merge") == :refused("it failed")
    expect bags_in(director(), 1) == [1]
    expect attempt("delete from relation") == :saved
  })
}

test "the database itself keeps where a record was made, when and by whom" {
  with_server(() => {
    ann = join("ann")
    dig(ann, 2)
    _ = add_bag(ann, 1)
    relate_all(ann, [(1, 2)])
    for (rule, verdict) in [
      ("context", attempt("update context set trench = 2")),
      ("context", attempt("update context set recorded_by = 1")),
      ("context", attempt("update context set recorded_at = '2020-01-01Z'")),
      ("bag", attempt("update bag set id = 2")),
      ("bag", attempt("update bag set recorded_by = 1")),
      ("bag", attempt("update bag set recorded_at = '2020-01-01Z'")),
      ("relation", attempt("update relation set id = 2")),
      ("relation", attempt("update relation set recorded_by = 1")),
      ("relation", attempt("update relation set recorded_at = '2020-01-01Z'")),
    ] {
      expect verdict.breaks("{rule}_keeps_its_origin")
    }
  })
}

test "the database itself refuses a new role, or another way to be the director" {
  with_server(() => {
    _ = join("ann")
    promoted = attempt("update account set role = 'supervisor' where id = 2")
    expect promoted.breaks("account_keeps_its_role")
    second = attempt("insert into account (name, role) values ('eve', 'director')")
    expect second.breaks("one_director_with_no_token")
    with_stored_token = attempt("update account set token_hash = 'guess' where id = 1")
    expect with_stored_token.breaks("one_director_with_no_token")
  })
}

test "the database takes each material that the routes do, and refuses another" {
  with_server(() => {
    dig(director(), 1)
    for material in bags.Material.all {
      id = add_bag(director(), 1, material.name).int_at("id")
      expect column(director().get("/contexts/1/bags?material={material.name}"), "id") == [id]
    }

    expect attempt("update bag set material = 'Pot'").breaks("bag_has_a_known_material")
  })
}

// ## The summary in database.stet

const database_source: Str = embed "../database.stet"

// Each table that it lists, with each of that table's rules and triggers.
fn summary() -> List<(Text, Text)> {
  var pairs = List<(Text, Text)>(), table_name = ""
  for line in database_source.lines() {
    comment = line.strip_prefix("//") else break
    word = comment.words().first() else continue
    if word.strip_suffix(":") is some(name) { table_name = name }
    if comment.starts_with("   ") { pairs.push((table_name, word)) }
  }

  pairs
}

test "database.stet's summary lists just the tables, rules and triggers that are in force" {
  with_server(() => {
    // A rule has numbered triggers, on its own table and on each that it reads.
    triggers = test_db.rows("""
      select distinct tgrelid::regclass::text, regexp_replace(tgname, '^st_rule_|_[0-9]+$', '', 'g')
      from pg_trigger where not tgisinternal
      """)
      .map(row => (row[0] else panic("it's on a table"), row[1] else panic("it has a name")))

    listed = summary()
    expect Set.of(listed.map(pair => copy pair.0)) == Set.of(triggers.map(pair => copy pair.0))
    expect Set.of(listed.map(pair => copy pair.1)) == Set.of(triggers.map(pair => copy pair.1))
    expect Set.of(triggers).has_all(Set.of(listed))
  })
}
