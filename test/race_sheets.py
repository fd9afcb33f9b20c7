#!/usr/bin/env python3
"""Sixteen people enter sheets, merge and undo in the same contexts at once, through two copies."""
import os
import random
import sys

sys.dont_write_bytecode = True
sys.path.insert(0, os.path.join(os.path.dirname(__file__), "support"))
from races import Call, expect_no_loop, expect_outcomes, race, saved, two_copies
from register import sql

CONTEXTS = 120
CALLS_EACH = 25


def draw_sheet(rng):
    """Most run from odd numbers down to even ones, so that long ones are saved too."""
    odd, even = range(1, CONTEXTS + 1, 2), range(2, CONTEXTS + 1, 2)
    uppers, lowers = (even, odd) if rng.random() < 0.1 else (odd, even)
    lies_below = rng.sample(uppers, rng.choice([0, 1, 3, 30]))
    lies_above = rng.sample(lowers, rng.choice([0, 1, 3, 30]))

    # The description says how many relations to expect.
    count = str(len(lies_below) + len(lies_above))
    return {"trench": 1, "description": count, "lies_below": lies_below, "lies_above": lies_above}


def work(server, seed):
    rng = random.Random(seed)
    calls, merges = [], []
    for _ in range(CALLS_EACH):
        [kind] = rng.choices(["sheet", "merge", "undo"], [4, 3, 1 if merges else 0])
        if kind == "sheet":
            path, body = "/contexts", draw_sheet(rng)
        elif kind == "merge":
            keep, absorb = rng.sample(range(rng.choice([1, 2]), CONTEXTS + 1, 2), 2)
            path, body = "/merges", {"keep": keep, "absorb": absorb}
        else:
            path, body = f"/merges/{merges.pop()}/undo", {}

        status, reply = server.call("POST", path, body)
        if (kind, status) == ("merge", 201):
            merges.append(reply["id"])
        calls.append(Call(kind, body, status, reply))
    return calls


def expect_none_half_entered():
    assert [] == sql(f"""
        select number from context
        where number > {CONTEXTS} and description::int
          <> (select count(*) from relation where above = number or below = number)
        """)


with two_copies(CONTEXTS, description="0") as copies:
    calls = race(copies, work, watch=expect_none_half_entered)

expect_outcomes(
    calls,
    required={
        ("sheet", 201, None),
        ("sheet", 409, "loop"),
        ("undo", 200, None),
    },
    allowed={
        ("merge", 201, None),
        ("merge", 409, "loop"),
        ("merge", 409, "same_context"),
    },
)

# A save that deadlocks is run again, so the replies may not show that it held up all the others.
assert sql("select deadlocks from pg_stat_database where datname = current_database()") == [(0,)]

# The register holds just the sheets that were acknowledged, each with its relations in order.
sheets = sorted((reply["number"], body) for body, reply in saved(calls, "sheet"))
assert sql(f"select number from context where number > {CONTEXTS} order by 1") == [
    (number,) for number, _ in sheets
]
assert sql("""
    select recorded_above, recorded_below from relation
    order by greatest(recorded_above, recorded_below), id
    """) == [
    relation
    for number, body in sheets
    for relation in [(upper, number) for upper in body["lies_below"]]
    + [(number, lower) for lower in body["lies_above"]]
]
expect_no_loop()
