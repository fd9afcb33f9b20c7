#!/usr/bin/env python3
"""Merges a layer of a great many contexts, as a test-pit survey's topsoil is, and undoes that."""
import os
import sys

sys.dont_write_bytecode = True
sys.path.insert(0, os.path.join(os.path.dirname(__file__), "support"))
from register import serving, sql
from sites import add_contexts, dig_pits

PITS = 4000
BAGS_EACH = 20
SPARE = 3 * PITS + 1


def expect_topsoil_in(layer):
    assert sql("select context, count(*) from bag group by 1") == [(layer, PITS * BAGS_EACH)]
    assert sql(f"select count(*) from relation where {layer} in (above, below)") == [(2 * PITS,)]


def post_afresh(status, path, body):
    """Times a post to a new server, since a connection's plans depend on what it has run before."""
    with serving() as server:
        return server.timed(status, "POST", path, body)


def merge_topsoil(kept):
    merge, took = post_afresh(201, "/merges", {"keep": kept, "absorb": 1})
    expect_topsoil_in(kept)
    return merge, took


def expect_about_as_long(took, merge_took):
    # This leaves room for a busy machine. With the wrong index, it takes over ten times as long.
    assert took < 3 * merge_took + 2, (took, merge_took)


with serving() as server:
    server.expect(201, "POST", "/trenches", {"name": "Survey"})
    dig_pits(PITS, BAGS_EACH, with_turf=True)
    add_contexts(2)  # SPARE, and the one after it

# First as Postgres plans for tables that it hasn't measured yet, and then for those it has.
for _ in range(2):
    merge, merge_took = merge_topsoil(SPARE)
    _, took = post_afresh(200, f"/merges/{merge['id']}/undo", {})
    expect_topsoil_in(1)
    expect_about_as_long(took, merge_took)

    # Measure the bags in the order that they were dug. A merge leaves them sorted by label, which
    # makes the right index look cheaper.
    sql("cluster bag using bag_pkey; analyze context, bag, relation, context_merge")

# Like that undo, the second of these takes the bags from a number that had none when measured.
merge_topsoil(SPARE)
_, took = merge_topsoil(SPARE + 1)
expect_about_as_long(took, merge_took)

# One pit comes out of the layer with its own finds and relations, and nothing else does.
post_afresh(200, "/merges/1/undo", {})
assert sql("select recorded_in, count(*) from bag where context = 2 group by 1") == [(2, BAGS_EACH)]
assert sql("select above, below from relation where 2 in (above, below) order by id") == [
    (2 * PITS + 2, 2),
    (2, PITS + 2),
]
