#!/usr/bin/env python3
"""Sixteen people merge, undo and record in the same few contexts at once, through two copies."""
import os
import random
import sys

sys.dont_write_bytecode = True
sys.path.insert(0, os.path.join(os.path.dirname(__file__), "support"))
from races import Call, expect_no_loop, expect_outcomes, race, saved, two_copies
from register import sql

CONTEXTS = 40
CALLS_EACH = 80

# The ids of the merges so far. Everyone picks from the latest, so undos often meet.
made = []


def work(server, seed):
    rng = random.Random(seed)
    calls = []
    for turn in range(CALLS_EACH):
        one, other = rng.sample(range(1, CONTEXTS + 1), 2)
        [kind] = rng.choices(["merge", "undo", "bag", "relate"], [5, 6 if made else 0, 4, 0.5])
        if kind == "merge":
            path, body = "/merges", {"keep": one, "absorb": other}
        elif kind == "undo":
            path, body = f"/merges/{rng.choice(made[-20:])}/undo", {"reason": f"{seed}.{turn}"}
        elif kind == "bag":
            path, body = "/bags", {"context": one, "material": "pottery"}
        else:
            path, body = "/relations", {"above": one, "below": other}

        status, reply = server.call("POST", path, body)
        if (kind, status) == ("merge", 201):
            made.append(reply["id"])
        calls.append(Call(kind, body, status, reply))
    return calls


with two_copies(CONTEXTS) as copies:
    calls = race(copies, work)
    histories = {n: copies[0].all_items(f"/contexts/{n}/merges?") for n in range(1, CONTEXTS + 1)}

expect_outcomes(
    calls,
    required={
        ("undo", 200, None),
        ("undo", 409, "already_undone"),
    },
    allowed={
        ("merge", 201, None),
        ("merge", 409, "loop"),
        ("merge", 409, "same_context"),
        ("bag", 201, None),
        ("relate", 201, None),
        ("relate", 409, "loop"),
        ("relate", 409, "already_recorded"),
    },
)

# Each undo is of a merge that no other has undone, and changes just its own three fields.
merges = {reply["id"]: reply for _, reply in saved(calls, "merge")}
for body, reply in saved(calls, "undo"):
    assert reply["undo_reason"] == body["reason"]
    assert merges[reply["id"]] == dict(reply, undone_by=None, undone_at=None, undo_reason=None)
    merges[reply["id"]] = reply

standing = [merge for merge in merges.values() if merge["undone_at"] is None]
merged_into = {merge["absorbed"]: merge["kept"] for merge in standing}
assert len(merged_into) == len(standing)


def current(number):
    return current(merged_into[number]) if number in merged_into else number


# The register holds just what was acknowledged, in the layers that the merges that stand make.
for number, history in histories.items():
    assert history == [
        merge
        for _, merge in sorted(merges.items())
        if current(number) in (current(merge["kept"]), current(merge["absorbed"]))
    ]
assert sql("select number, current_number from context order by 1") == [
    (number, current(number)) for number in range(1, CONTEXTS + 1)
]
assert sql("select id, context, recorded_in from bag order by 1") == sorted(
    (reply["id"], current(body["context"]), body["context"])
    for body, reply in saved(calls, "bag")
)
assert sql("select id, above, below from relation order by 1") == sorted(
    (reply["id"], current(body["above"]), current(body["below"]))
    for body, reply in saved(calls, "relate")
)
expect_no_loop()
