// A register that an earlier release left is brought up to date, with its records.
import server/scenarios
import ../main { with_stopped_server }
import ./calls { bags_in, director, merge, place_of, undo }
import ./other_program { attempt, merging, write }

with main

// How many migrations two earlier releases had. The first ended with `merge_is_by_a_supervisor`,
// and the other just before `add_undo_to_merge`.
const steps_of_first_release = 13
const steps_before_undos = 32

fn write_three_contexts() {
  write("insert into trench (name) values ('North')")
  write("""
    insert into context (trench, description, recorded_by) select 1, '', 1 from generate_series(1, 3)
    """)
}

fn write_pottery(context: Int, recorded_in: Int) {
  write("""
    insert into bag (context, recorded_in, material, description, recorded_by)
    values ({context}, {recorded_in}, 'pottery', '', 1)
    """)
}

// Starts today's server, which only answers once it has run the later migrations.
fn upgrade() {
  scenarios.start([])
  scenarios.wait(1m)
}

test "a register from the first release is kept, and gets the later rules" {
  with_stopped_server(steps_of_first_release, () => {
    write_three_contexts()
    write_pottery(2, recorded_in: 2)
    write(merging(1, 2))

    upgrade()
    expect merge(director(), 3, 2).status() == 201
    expect bags_in(director(), 3) == [1]
    expect attempt("delete from bag").breaks("bag_is_never_deleted")
  })
}

test "a merge that was made before there were undos can be undone" {
  with_stopped_server(steps_before_undos, () => {
    write_three_contexts()
    write(merging(2, 3))
    write(merging(1, 2))
    write_pottery(1, recorded_in: 3)
    write("analyze context_merge")

    upgrade()
    expect director().get("/contexts/1/merges").json_at("items.1.undone_at") == "null"
    expect undo(director(), 2).status() == 200
    expect place_of(director().get("/bags/1")) == (2, 3)
    expect merge(director(), 1, 3).int_at("absorbed") == 2
  })
}
