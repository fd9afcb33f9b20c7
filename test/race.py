#!/usr/bin/env python3
"""Sixteen people relate, merge and bag the same few contexts at once, through two copies."""
import collections
import graphlib
import os
import random
import sys
import time
from concurrent.futures import ThreadPoolExecutor

sys.dont_write_bytecode = True
sys.path.insert(0, os.path.join(os.path.dirname(__file__), "support"))
from register import serving, sql

CONTEXTS = 80
PEOPLE = 16
CALLS_EACH = 60


def work(server, seed):
    """Returns each call's path, body, status and reply."""
    rng = random.Random(seed)
    calls = []
    for _ in range(CALLS_EACH):
        one, other = rng.sample(range(1, CONTEXTS + 1), 2)
        path, body = rng.choices(
            [
                ("/relations", {"above": one, "below": other}),
                ("/merges", {"keep": one, "absorb": other}),
                ("/bags", {"context": one, "material": "pottery"}),
            ],
            weights=[4, 2, 4],
        )[0]
        calls.append((path, body, *server.call("POST", path, body)))
    return calls


with serving(0) as first, serving(1) as second:
    first.expect(201, "POST", "/trenches", {"name": "North"})
    for _ in range(CONTEXTS):
        first.expect(201, "POST", "/contexts", {"trench": 1, "description": "Silt"})
    began = time.time()
    with ThreadPoolExecutor(PEOPLE) as pool:
        calls = sum(pool.map(work, [first, second] * (PEOPLE // 2), range(PEOPLE)), [])

outcomes = collections.Counter((path, status, reply.get("code")) for path, _, status, reply in calls)
print(f"{time.time() - began:.1f}s", outcomes)
assert set(outcomes) <= {
    ("/bags", 201, None),
    ("/relations", 201, None),
    ("/relations", 409, "loop"),
    ("/relations", 409, "already_recorded"),
    ("/merges", 201, None),
    ("/merges", 409, "loop"),
    ("/merges", 409, "same_context"),
}
assert outcomes["/relations", 409, "loop"] and outcomes["/merges", 201, None]


def saved(wanted):
    return [(body, reply) for path, body, status, reply in calls if (path, status) == (wanted, 201)]


merged_into = {reply["absorbed"]: reply["kept"] for _, reply in saved("/merges")}


def current(number):
    return current(merged_into[number]) if number in merged_into else number


# The tables hold just what was acknowledged, under the numbers that the merges lead to.
assert sql("select number, current_number from context order by 1") == [
    (number, current(number)) for number in range(1, CONTEXTS + 1)
]
assert sql("select id, context from bag order by 1") == sorted(
    (reply["id"], current(body["context"])) for body, reply in saved("/bags")
)
relations = sql("select id, above, below from relation order by 1")
assert relations == sorted(
    (reply["id"], current(body["above"]), current(body["below"]))
    for body, reply in saved("/relations")
)

order = graphlib.TopologicalSorter()
for _, above, below in relations:
    order.add(above, below)
order.prepare()  # This fails if there's a loop.
