// Saves and reads that come at the same time.
import sql { Statement }
import tasks
import server/db
import server/scenarios { Reply, TestClient }
import server/test_db
import ../main { with_server }
import ../model { Exchange, Person, Step }
import ./calls {
  column, dig, director, join, keyed, loop_in, merge, relate, relate_all, relations_of,
}
import ./other_program { merging, relating }
import ./steps { exchange, follow, open_busy_site, outcome_of, send }

with main

// Sends the steps side by side, each time in another order and with another fault. A call may be
// cut off, so it then sends each again with its key, as its client would. Returns those replies.
// `team` has a client for each Person that takes a step, in their order.
fn race_under_faults(team: [TestClient], steps: [Step]) -> List<Reply> {
  clients = List.filled_by(steps.size, i => keyed(team[Int(steps[i].by)], "key {i}"))
  _ = simulate(() => tasks.map_index(steps.size, i => send(clients[i], steps[i])))
  List.filled_by(steps.size, i => send(clients[i], steps[i]))
}

type Race = in_any_order | under_faults

// Races the steps on the busy site. The replies and the register have to be as if one went first.
fn expect_one_at_a_time(race: Race, steps: [Step]) {
  with_server(() => {
    (team, register) = open_busy_site()
    racing = match race {
      :in_any_order => simulate(only: [], () => tasks.map(steps, step => exchange(team, step)))
      :under_faults => {
        replies = race_under_faults(team, steps)
        List.filled_by(steps.size, i => Exchange {
          step: steps[i],
          outcome: outcome_of(steps[i].action, replies[i]),
        })
      }
    }

    after = model.every_read().map(step => exchange(team, step))
    expect register.explains(racing, after)
  })
}

// ## Ordinary saves

// The two new relations share no context, so locking their ends wouldn't be enough.
test "when two diggers would close a loop between them, only one is saved" {
  with_server(() => {
    diggers = [join("ann"), join("bo")]
    dig(diggers[0], 4)
    relate_all(diggers[0], [(1, 2), (3, 4)])
    pairs = [(2, 3), (4, 1)]
    replies = tasks.map_index(2, i => relate(diggers[i], pairs[i].0, pairs[i].1))
    expect replies.map(reply => reply.status()).sorted() == [201, 409]
    expect replies.any(reply => reply.status() == 409 and loop_in(reply).size == 5)
  })
}

// Each of these reads something that another of them changes, with no merge to come between them.
const ordinary_saves: List<model.Action> = [
  :relate(2, 3),
  :relate(4, 1),
  :enter_sheet([2], [3]),
  :withdraw(1),
  :move_bag(3, 5),
  :relabel_bag(3, none, 6),
  :set_material(3, :bone),
]

test "any two ordinary saves happen one at a time" {
  set_time_limit(5m)
  first = each(0..ordinary_saves.size)
  actions = [ordinary_saves[first], ordinary_saves[each(first..ordinary_saves.size)]]
  expect_one_at_a_time(:in_any_order, actions.map(action => Step { by: :director, action }))
}

// ## Sheets

// Each of these meets a sheet that lies below context 2, and above both numbers of layer 3.
const rivals_of_a_sheet: List<model.Action> = [
  :relate(4, 1),           // which makes a loop with the sheet, and shares no context with it
  :enter_sheet([4], [1]),  // the same
  :merge(1, 4),            // the same
  :enter_sheet([2], [3, 6]),
  :withdraw(1),
  :list_contexts,
  :read(:relations, 3),  // which has two of its relations, or none
  :read(:pottery_beneath, 1),
]

test "a sheet and anything that touches its neighbors happen one at a time" {
  set_time_limit(5m)
  expect_one_at_a_time(:in_any_order, [
    Step { by: :bo, action: :enter_sheet([2], [3, 6]) },
    Step { by: :director, action: each(rivals_of_a_sheet) },
  ])
}

test "of two sheets that would make a loop between them, one is saved whole and the other not at all" {
  set_time_limit(5m)
  expect_one_at_a_time(:under_faults, [
    Step { by: :ann, action: :enter_sheet([2], [3, 5]) },
    Step { by: :bo, action: :enter_sheet([4], [5, 1]) },
  ])
}

// ## Merges

// Each of these meets the merge of context 3 into 1.
const rivals_of_a_merge: List<model.Action> = [
  :move_bag(3, 5),              // out of the context that's absorbed
  :move_bag(5, 3),              // into it
  :move_bag(3, 1),              // into the one that's kept
  :move_bag(6, 3),              // to the number that it shows, which the merge makes an old one
  :move_bag(3, 6),              // to a number of its layer that's already old
  :move_bag(1, 3),              // to a layer that the merge makes its own
  :relabel_bag(6, none, 3),     // with a number of its layer, either way
  :relabel_bag(6, none, 1),     // with one that only the merge makes so
  :relabel_bag(5, some(1), 6),  // the same, as it's moved
  :set_material(6, :bone),
  :add_bag(6, :bone),
  :describe(3),
  :withdraw(1),                  // from the context that's kept
  :withdraw(2),                  // from the one that's absorbed
  :relate(3, 2),                 // which the merge makes a second record of 1 above 2
  :relate(4, 1),                 // which makes a loop with the merge
  :relate(1, 6),                 // which joins the two
  :enter_sheet([2], [3]),        // which makes a loop with the merge
  :enter_sheet([1, 3, 6], [5]),  // which names both
  :merge(1, 3),
  :merge(3, 1),
  :merge(1, 6),
  :merge(2, 3),  // which makes a loop with the merge
  :merge(5, 3),
  :merge(3, 5),
  :merge(1, 5),
  :merge(5, 1),
  :undo(1),  // which takes a number out of the layer that's absorbed
  :read(:pottery_beneath, 3),
  :read(:merges, 6),
  :read(:relations, 3),
  :read(:bags, 3),
]

test "a merge and anything that touches its contexts happen one at a time" {
  set_time_limit(5m)
  expect_one_at_a_time(:in_any_order, [
    Step { by: :sue, action: :merge(1, 3) },
    Step { by: :director, action: each(rivals_of_a_merge) },
  ])
}

test "a merge and a relation that would make a loop between them aren't both saved" {
  set_time_limit(5m)
  with_server(() => {
    ann = join("ann")
    dig(ann, 4)
    relate_all(ann, [(1, 2), (3, 4)])
    replies = race_under_faults(
      [director(), ann],
      [Step { by: :director, action: :merge(1, 4) }, Step { by: :ann, action: :relate(2, 3) }],
    )

    statuses = replies.map(reply => reply.status())
    expect statuses.sorted() == [201, 409]
    expect (ann.get("/contexts/4").json_at("merged_into") == "1") == (statuses[0] == 201)
    expect relations_of(ann, 2).has((2, 3)) == (statuses[1] == 201)
  })
}

test "two merges that would make a loop between them aren't both saved" {
  with_server(() => {
    supervisors = [join("sue", :supervisor), director()]
    dig(director(), 4)
    relate_all(director(), [(1, 2), (3, 4)])
    pairs = [(2, 3), (4, 1)]
    statuses = tasks.map_index(2, i => merge(supervisors[i], pairs[i].0, pairs[i].1).status())
    expect statuses.sorted() == [201, 409]
  })
}

test "two merges that absorb the same context leave one layer" {
  set_time_limit(5m)
  expect_one_at_a_time(:under_faults, [
    Step { by: :sue, action: :merge(1, 3) },
    Step { by: :director, action: :merge(5, 3) },
  ])
}

test "what's recorded during a merge ends up in the context that's kept" {
  set_time_limit(5m)
  with_server(() => {
    ann = join("ann")
    dig(ann, 3)
    replies = race_under_faults(
      [director(), ann],
      [
        Step { by: :director, action: :merge(1, 2) },
        Step { by: :ann, action: :add_bag(2, :pottery) },
        Step { by: :ann, action: :relate(2, 3) },
      ],
    )

    expect replies.map(reply => reply.status()) == [201, 201, 201]
    expect column(ann.get("/contexts/1/bags"), "context") == [1]
    expect relations_of(ann, 1) == [(1, 3)]
  })
}

test "a bag that's moved into a context as it's merged away ends up in the one that's kept" {
  set_time_limit(5m)
  expect_one_at_a_time(:under_faults, [
    Step { by: :sue, action: :merge(1, 3) },
    Step { by: :ann, action: :move_bag(5, 6) },
  ])
}

test "a relation that's withdrawn during a merge stays withdrawn" {
  set_time_limit(5m)
  expect_one_at_a_time(:under_faults, [
    Step { by: :sue, action: :merge(1, 3) },
    Step { by: :ann, action: :withdraw(2) },
  ])
}

// ## Undos

// Each of these meets the undo that takes context 6 back out of 3.
const rivals_of_an_undo: List<model.Action> = [
  :undo(1),
  :merge(1, 3),  // which takes 6 along, unless it has left
  :merge(1, 6),  // which absorbs one layer or the other
  :merge(6, 5),  // which keeps one or the other
  :merge(3, 6),  // which only the undo allows
  :merge(6, 4),  // which makes a loop until the undo
  :add_bag(6, :bone),
  :move_bag(5, 6),
  :move_bag(6, 3),           // which only the undo makes a move
  :relabel_bag(3, none, 6),  // which then goes with context 6, or is refused
  :relabel_bag(6, none, 3),
  :relate(6, 5),
  :relate(6, 4),           // which is a second record of 3 above 4 until the undo
  :relate(4, 6),           // which makes a loop until the undo
  :enter_sheet([4], [6]),  // and so does this
  :enter_sheet([5], [6, 3]),
  :withdraw(2),
  :describe(6),
  :read(:pottery_beneath, 6),
  :read(:merges, 6),
  :read(:bags, 6),
]

test "an undo and anything that touches its contexts happen one at a time" {
  set_time_limit(5m)
  expect_one_at_a_time(:in_any_order, [
    Step { by: :sue, action: :undo(1) },
    Step { by: :director, action: each(rivals_of_an_undo) },
  ])
}

test "a bag that's recorded during an undo goes with its label" {
  set_time_limit(5m)
  expect_one_at_a_time(:under_faults, [
    Step { by: :sue, action: :undo(1) },
    Step { by: :ann, action: :add_bag(6, :bone) },
  ])
}

// ## Another program's writes

// Takes a step while another program has written `statement` and had it checked, but not committed.
fn exchange_during(statement: Statement, team: [TestClient], step: Step) -> Exchange {
  (_, taken) = tasks.all(
    () => {
      with db.Pool = db.new_pool(), db.Db = test_db.of_scene() {
        db.transaction_no_retry(tx => {
          tx.execute(statement)
          tx.execute("set constraints all immediate")
          _ = tasks.sleep(2s)
        })
      }
    },
    () => {
      _ = tasks.sleep(1s)
      exchange(team, step)
    },
  )

  taken
}

test "a save that would make a loop with another program's relation is refused with the chain" {
  with_server(() => {
    (team, _) = open_busy_site()
    rivals: List<(model.Action, List<Int>)> = [
      (:relate(4, 1), [4, 1, 2, 3, 4]),
      (:enter_sheet([4], [1]), [1, 2, 3, 4]),
      (:merge(1, 4), [1, 2, 3, 4]),
    ]

    (action, chain) = rivals[each(0..rivals.size)]
    taken = exchange_during(relating([(2, 3)]), team, Step { by: :sue, action })
    expect taken.outcome == :looped(chain)
  })
}

test "a save that meets another program's merge is made in the layer that's kept" {
  with_server(() => {
    (team, start) = open_busy_site()
    var register = start
    made = model.Merge { id: 2, kept: 1, absorbed: 3, reason: "sue", merged_by: Person.sue.id }
    step = Step { by: :sue, action: :merge(1, 3) }
    expect register.accepts(Exchange { step, outcome: :merges([made]) })

    statement = merging(1, 3, by: Person.sue.id, reason: "sue")
    action: model.Action =
      each(:add_bag(6, :bone), :move_bag(5, 3), :relate(5, 3), :enter_sheet([3], []), :merge(5, 3))
    taken = exchange_during(statement, team, Step { by: :sue, action })
    expect register.accepts(taken)
    follow(team, edit register, model.every_read())
  })
}
