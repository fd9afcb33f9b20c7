#!/usr/bin/env python3
"""Many people save at once near the top of a site 120,000 deep, while one digs at the bottom.

This takes minutes, so the gate doesn't run it. After `stet build`, run it on an empty database:

    PROGRAM=$PWD/tmp/main PORT=8080 DATA=$(mktemp -d) kit/bin/with-database slow/crowd.py
"""
import os
import sys
import time
from concurrent.futures import ThreadPoolExecutor

sys.dont_write_bytecode = True
sys.path.insert(0, os.path.join(os.path.dirname(__file__), "..", "test", "support"))
from register import meanwhile, serving, sql
from sites import dig_deep

DEPTH = 120_000


def dig_down():
    last = DEPTH
    while True:
        last = server.new_context(lies_below=[last])
        yield


def at_once(people, save, count_saved):
    """Has each person call `save` with a number near the top, and returns what those return."""
    [(before,)] = sql(count_saved)
    began = time.time()
    with ThreadPoolExecutor(people) as pool:
        saved = list(pool.map(save, range(10, 10 + 5 * people, 5)))
    print(f"{time.time() - began:5.2f}s for {people} of {save.__name__}")
    assert sql(count_saved) == [(before + people,)]
    return saved


def sheet(top):
    return top, server.new_context(lies_below=[top], lies_above=[top + 2])


def relation(top):
    server.expect(201, "POST", "/relations", {"above": rubble[top], "below": top + 3})


def merge(top):
    server.expect(201, "POST", "/merges", {"keep": top + 1, "absorb": rubble[top]})


with serving() as server:
    server.expect(201, "POST", "/trenches", {"name": "North"})
    dig_deep(DEPTH)

    from_sheets = f"select count(*) from relation where recorded_above > {DEPTH} and below < 1000"
    for diggers in [[], [dig_down()]]:
        with meanwhile(diggers, pause=1):
            rubble = dict(at_once(12, sheet, from_sheets))
            at_once(12, relation, from_sheets)
            at_once(12, merge, "select count(*) from context_merge")

    # The last of these waits for longer than a request's usual 30 s, and so does the digger.
    with meanwhile([dig_down()], pause=1):
        at_once(48, sheet, from_sheets)
