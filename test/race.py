#!/usr/bin/env python3
"""Sixteen people record, correct and merge the same few contexts at once, through two copies."""
import os
import random
import sys

sys.dont_write_bytecode = True
sys.path.insert(0, os.path.join(os.path.dirname(__file__), "support"))
from races import Call, expect_no_loop, expect_outcomes, race, saved, two_copies
from register import sql

CONTEXTS = 80
CALLS_EACH = 100


def work(server, seed):
    """Each person only corrects their own records, so the last word on each is known."""
    rng = random.Random(seed)
    calls, bags, relations = [], {}, []
    for _ in range(CALLS_EACH):
        one, other = rng.sample(range(1, CONTEXTS + 1), 2)
        [kind] = rng.choices(
            ["relate", "merge", "bag", "move", "send back", "relabel", "withdraw"],
            weights=[5, 2, 4, *([3, 2, 1] if bags else [0, 0, 0]), 1 if relations else 0],
        )
        if kind == "relate":
            method, path, body = "POST", "/relations", {"above": one, "below": other}
        elif kind == "merge":
            method, path, body = "POST", "/merges", {"keep": one, "absorb": other}
        elif kind == "bag":
            method, path, body = "POST", "/bags", {"context": one, "material": "pottery"}
        elif kind == "move":
            method, path, body = "PATCH", f"/bags/{rng.choice(list(bags))}", {"context": one}
        elif kind in ("send back", "relabel"):
            shown = rng.choice(list(bags.values()))
            field = "recorded_in" if kind == "relabel" else "context"
            method, path, body = "PATCH", f"/bags/{shown['id']}", {field: shown["context"]}
        else:
            withdrawn = relations.pop(rng.randrange(len(relations)))
            method, path, body = "DELETE", f"/relations/{withdrawn}", None

        status, reply = server.call(method, path, body)
        if path.startswith("/bags") and status < 300:
            bags[reply["id"]] = reply
        elif (kind, status) == ("relate", 201):
            relations.append(reply["id"])
        elif (kind, status) == ("withdraw", 204):
            reply = {"id": withdrawn}
        calls.append(Call(kind, body, status, reply))
    return calls


with two_copies(CONTEXTS) as copies:
    calls = race(copies, work)

expect_outcomes(
    calls,
    required={
        ("move", 200, None),
        ("relate", 409, "loop"),
        ("withdraw", 204, None),
        ("merge", 201, None),
    },
    allowed={
        ("bag", 201, None),
        ("send back", 200, None),
        ("relabel", 200, None),
        ("relate", 201, None),
        ("relate", 409, "already_recorded"),
        ("merge", 409, "loop"),
        ("merge", 409, "same_context"),
    },
)

merged_into = {reply["absorbed"]: reply["kept"] for _, reply in saved(calls, "merge")}


def known_as(number):
    """Each number that a context has gone by, oldest first."""
    return [number] + (known_as(merged_into[number]) if number in merged_into else [])


def current(number):
    return known_as(number)[-1]


def labels_allowed(before, body, reply):
    """A bag has the number that it was last given, unless that was a move to its own layer."""
    if "recorded_in" in body:
        return [body["recorded_in"]]
    number, layer = body["context"], reply["context"]
    if not before or layer not in known_as(before["context"]):
        return [number]
    earlier_numbers = set(known_as(number)) - set(known_as(layer))
    if layer == before["context"] or earlier_numbers & set(known_as(before["context"])):
        return [before["recorded_in"]]
    # A merge took it there, either before this move or after it.
    return [before["recorded_in"], number]


def last_labels():
    last = {}
    for body, reply in saved(calls, "bag", "move", "send back", "relabel"):
        before = last.get(reply["id"])
        assert reply["recorded_in"] in labels_allowed(before, body, reply), (before, body, reply)
        last[reply["id"]] = reply
    return {bag: reply["recorded_in"] for bag, reply in last.items()}


# The tables hold just what was acknowledged, under the numbers that the merges lead to.
assert sql("select number, current_number from context order by 1") == [
    (number, current(number)) for number in range(1, CONTEXTS + 1)
]
assert sql("select id, kept, absorbed from context_merge order by 1") == sorted(
    (reply["id"], reply["kept"], reply["absorbed"]) for _, reply in saved(calls, "merge")
)
labels = last_labels()
assert len(labels) == len(saved(calls, "bag"))
assert sql("select id, context, recorded_in from bag order by 1") == sorted(
    (bag, current(number), number) for bag, number in labels.items()
)
withdrawn = {reply["id"] for _, reply in saved(calls, "withdraw")}
assert sql("select id, above, below from relation order by 1") == sorted(
    (reply["id"], current(body["above"]), current(body["below"]))
    for body, reply in saved(calls, "relate")
    if reply["id"] not in withdrawn
)
expect_no_loop()
