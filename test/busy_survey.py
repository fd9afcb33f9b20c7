#!/usr/bin/env python3
"""Merges a layer of 2,000 test pits, and undoes that, while diggers go on saving."""
import itertools
import os
import random
import sys

sys.dont_write_bytecode = True
sys.path.insert(0, os.path.join(os.path.dirname(__file__), "support"))
from register import meanwhile, serving, sql
from sites import dig_pits

PITS = 2000
BAGS_EACH = 40


def new_context(server, **lists):
    """Records it in another trench than the pits."""
    return server.new_context(trench=2, **lists)


def dig_elsewhere(server):
    last = new_context(server)
    while True:
        last = new_context(server, lies_below=[last])
        yield
        new_context(server)
        yield
        server.expect(200, "PATCH", f"/contexts/{last}", {"description": "Clay"})
        yield


def relate_beneath_the_layer(server):
    unrelated = new_context(server)
    for pit in itertools.count(1):
        body = {"above": PITS + pit, "below": unrelated}
        relation = server.expect(201, "POST", "/relations", body)
        if pit % 2 == 0:
            server.expect(204, "DELETE", f"/relations/{relation['id']}")
        yield


def save_anything(server, seed):
    """Makes every kind of ordinary save, in the layer itself and beneath it."""
    rng = random.Random(seed)
    while True:
        topsoil, lower = rng.randint(1, PITS), PITS + rng.randint(1, PITS)
        plain = new_context(server)
        yield
        rubble = new_context(server, lies_below=[topsoil], lies_above=[lower, plain])
        yield
        relation = server.expect(201, "POST", "/relations", {"above": topsoil, "below": plain})
        yield
        server.expect(204, "DELETE", f"/relations/{relation['id']}")
        yield
        server.expect(200, "PATCH", f"/contexts/{topsoil}", {"description": "Loam"})
        yield
        bag = server.expect(201, "POST", "/bags", {"context": topsoil, "material": "bone"})
        yield
        for context in [rubble, topsoil]:
            server.expect(200, "PATCH", f"/bags/{bag['id']}", {"context": context})
            yield


def expect_topsoil_in(layer):
    pottery = sql("select context, count(*) from bag where material = 'pottery' group by 1")
    assert pottery == [(layer, PITS * BAGS_EACH)]
    assert sql(f"select count(*) from relation where above = {layer} and id <= {PITS}") == [(PITS,)]


def merge_and_undo():
    """Returns how long the slower of the two took."""
    kept = new_context(server)
    merge, merge_took = server.timed(201, "POST", "/merges", {"keep": kept, "absorb": 1})
    expect_topsoil_in(kept)
    _, undo_took = server.timed(200, "POST", f"/merges/{merge['id']}/undo", {})
    expect_topsoil_in(1)
    return max(merge_took, undo_took)


def expect_no_hindrance(diggers, pause):
    # Each takes under 3 s alone, and may take 10 s here. A slower machine gets that in proportion.
    most_seconds = 10 * max(1, merge_and_undo() / 3)
    with meanwhile(diggers, pause):
        took = merge_and_undo()
    assert took < most_seconds, (took, most_seconds)


with serving(0) as server, serving(1) as second:
    for name in ["Survey", "North"]:
        server.expect(201, "POST", "/trenches", {"name": name})
    dig_pits(PITS, BAGS_EACH)

    expect_no_hindrance([dig_elsewhere(server)], pause=1)
    expect_no_hindrance([relate_beneath_the_layer(server)], pause=1)

    # These leave no gap for a merge to slip through, and half of them use another copy.
    expect_no_hindrance([save_anything([server, second][n % 2], n) for n in range(12)], pause=0)

# A save that's run again may succeed here, but would run out of time in a larger crowd.
assert sql("select xact_rollback from pg_stat_database where datname = current_database()") == [(0,)]
