#!/usr/bin/env python3
"""Sixteen people enter sheets, merge and undo in the same contexts at once, through two copies."""
import collections
import graphlib
import os
import random
import sys
import time
from concurrent.futures import ThreadPoolExecutor

sys.dont_write_bytecode = True
sys.path.insert(0, os.path.join(os.path.dirname(__file__), "support"))
from register import serving, sql

CONTEXTS = 120
PEOPLE = 16
CALLS_EACH = 25


def draw_sheet(rng):
    """Most run from odd numbers down to even ones, so that long ones are saved too."""
    odd, even = range(1, CONTEXTS + 1, 2), range(2, CONTEXTS + 1, 2)
    uppers, lowers = (even, odd) if rng.random() < 0.1 else (odd, even)
    lies_below = rng.sample(uppers, rng.choice([0, 1, 3, 30]))
    lies_above = rng.sample(lowers, rng.choice([0, 1, 3, 30]))

    # The description says how many relations to expect.
    count = str(len(lies_below) + len(lies_above))
    return {"trench": 1, "description": count, "lies_below": lies_below, "lies_above": lies_above}


def work(server, seed):
    """Returns each call's kind, body, status and reply."""
    rng = random.Random(seed)
    calls, merges = [], []
    for _ in range(CALLS_EACH):
        [kind] = rng.choices(["sheet", "merge", "undo"], [4, 3, 1 if merges else 0])
        if kind == "sheet":
            path, body = "/contexts", draw_sheet(rng)
        elif kind == "merge":
            keep, absorb = rng.sample(range(rng.choice([1, 2]), CONTEXTS + 1, 2), 2)
            path, body = "/merges", {"keep": keep, "absorb": absorb}
        else:
            path, body = f"/merges/{merges.pop()}/undo", {}

        status, reply = server.call("POST", path, body)
        if (kind, status) == ("merge", 201):
            merges.append(reply["id"])
        calls.append((kind, body, status, reply))
    return calls


def half_entered():
    return sql(f"""
        select number from context
        where number > {CONTEXTS} and description::int
          <> (select count(*) from relation where above = number or below = number)
        """)


with serving(0) as first, serving(1) as second:
    first.expect(201, "POST", "/trenches", {"name": "North"})
    for _ in range(CONTEXTS):
        first.expect(201, "POST", "/contexts", {"trench": 1, "description": "0"})
    with ThreadPoolExecutor(PEOPLE) as pool:
        people = [pool.submit(work, [first, second][seed % 2], seed) for seed in range(PEOPLE)]
        while not all(person.done() for person in people):
            assert half_entered() == []
            time.sleep(0.1)
    calls = sum((person.result() for person in people), [])

outcomes = collections.Counter((kind, status, reply.get("code")) for kind, _, status, reply in calls)
print(outcomes)
assert set(outcomes) <= {
    ("sheet", 201, None),
    ("sheet", 409, "loop"),
    ("merge", 201, None),
    ("merge", 409, "loop"),
    ("merge", 409, "same_context"),
    ("undo", 200, None),
}
assert outcomes["sheet", 201, None] and outcomes["sheet", 409, "loop"] and outcomes["undo", 200, None]

# A save that deadlocks is run again, so the replies may not show that it held up all the others.
assert sql("select deadlocks from pg_stat_database where datname = current_database()") == [(0,)]

# The register holds just the sheets that were acknowledged, each with its relations in order.
sheets = sorted(
    (reply["number"], body) for kind, body, status, reply in calls if (kind, status) == ("sheet", 201)
)
assert sql(f"select number from context where number > {CONTEXTS} order by 1") == [
    (number,) for number, _ in sheets
]
assert sql("""
    select recorded_above, recorded_below from relation
    order by greatest(recorded_above, recorded_below), id
    """) == [
    relation
    for number, body in sheets
    for relation in [(upper, number) for upper in body["lies_below"]]
    + [(number, lower) for lower in body["lies_above"]]
]

order = graphlib.TopologicalSorter()
for above, below in sql("select above, below from relation"):
    order.add(above, below)
order.prepare()  # This fails if there's a loop.
