#!/usr/bin/env python3
"""Sixteen people merge, undo and record in the same few contexts at once, through two copies."""
import collections
import graphlib
import os
import random
import sys
from concurrent.futures import ThreadPoolExecutor

sys.dont_write_bytecode = True
sys.path.insert(0, os.path.join(os.path.dirname(__file__), "support"))
from register import serving, sql

CONTEXTS = 40
PEOPLE = 16
CALLS_EACH = 80

# The ids of the merges so far. Everyone picks from the latest, so undos often meet.
made = []


def work(server, seed):
    """Returns each call's kind, body, status and reply."""
    rng = random.Random(seed)
    calls = []
    for turn in range(CALLS_EACH):
        one, other = rng.sample(range(1, CONTEXTS + 1), 2)
        [kind] = rng.choices(["merge", "undo", "bag", "relate"], [5, 6 if made else 0, 4, 0.5])
        if kind == "merge":
            path, body = "/merges", {"keep": one, "absorb": other}
        elif kind == "undo":
            path, body = f"/merges/{rng.choice(made[-20:])}/undo", {"reason": f"{seed}.{turn}"}
        elif kind == "bag":
            path, body = "/bags", {"context": one, "material": "pottery"}
        else:
            path, body = "/relations", {"above": one, "below": other}

        status, reply = server.call("POST", path, body)
        if (kind, status) == ("merge", 201):
            made.append(reply["id"])
        calls.append((kind, body, status, reply))
    return calls


with serving(0) as first, serving(1) as second:
    first.expect(201, "POST", "/trenches", {"name": "North"})
    for _ in range(CONTEXTS):
        first.expect(201, "POST", "/contexts", {"trench": 1, "description": "Silt"})
    with ThreadPoolExecutor(PEOPLE) as pool:
        calls = sum(pool.map(work, [first, second] * (PEOPLE // 2), range(PEOPLE)), [])
    histories = {n: first.all_items(f"/contexts/{n}/merges?") for n in range(1, CONTEXTS + 1)}

outcomes = collections.Counter((kind, status, reply.get("code")) for kind, _, status, reply in calls)
print(outcomes)
assert set(outcomes) <= {
    ("merge", 201, None),
    ("merge", 409, "loop"),
    ("merge", 409, "same_context"),
    ("undo", 200, None),
    ("undo", 409, "already_undone"),
    ("bag", 201, None),
    ("relate", 201, None),
    ("relate", 409, "loop"),
    ("relate", 409, "already_recorded"),
}
assert outcomes["undo", 200, None] and outcomes["undo", 409, "already_undone"]


def saved(wanted):
    return [(body, reply) for kind, body, status, reply in calls if kind == wanted and status < 300]


# Each undo is of a merge that no other has undone, and changes just its own three fields.
merges = {reply["id"]: reply for _, reply in saved("merge")}
for body, reply in saved("undo"):
    assert reply["undo_reason"] == body["reason"]
    assert merges[reply["id"]] == dict(reply, undone_by=None, undone_at=None, undo_reason=None)
    merges[reply["id"]] = reply

standing = [merge for merge in merges.values() if merge["undone_at"] is None]
merged_into = {merge["absorbed"]: merge["kept"] for merge in standing}
assert len(merged_into) == len(standing)


def current(number):
    return current(merged_into[number]) if number in merged_into else number


# The register holds just what was acknowledged, in the layers that the merges that stand make.
for number, history in histories.items():
    assert history == [
        merge
        for _, merge in sorted(merges.items())
        if current(number) in (current(merge["kept"]), current(merge["absorbed"]))
    ]
assert sql("select number, current_number from context order by 1") == [
    (number, current(number)) for number in range(1, CONTEXTS + 1)
]
assert sql("select id, context, recorded_in from bag order by 1") == sorted(
    (reply["id"], current(body["context"]), body["context"]) for body, reply in saved("bag")
)
relations = sql("select id, above, below from relation order by 1")
assert relations == sorted(
    (reply["id"], current(body["above"]), current(body["below"])) for body, reply in saved("relate")
)

order = graphlib.TopologicalSorter()
for _, above, below in relations:
    order.add(above, below)
order.prepare()  # This fails if there's a loop.
