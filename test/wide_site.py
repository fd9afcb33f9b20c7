#!/usr/bin/env python3
"""Runs the routes that walk the matrix where one topsoil lies on a great many features."""
import os
import sys
import time

sys.dont_write_bytecode = True
sys.path.insert(0, os.path.join(os.path.dirname(__file__), "support"))
from register import serving, sql
from sites import add_contexts

WIDTH = 20_000
TOPSOIL, TURF, SAME_TOPSOIL = 1, 2, 3
FIRST = 4

with serving() as server:
    server.expect(201, "POST", "/trenches", {"name": "North"})
    add_contexts(WIDTH)
    sql(f"""
        insert into bag (context, recorded_in, material, description, recorded_by)
        select n, n, 'pottery', '', 1 from generate_series({FIRST}, {WIDTH}) n;
        insert into relation (above, below, recorded_above, recorded_below, recorded_by)
        select {TOPSOIL}, n, {TOPSOIL}, n, 1 from generate_series({FIRST}, {WIDTH}) n
        """)
    sql("analyze context, bag, relation")

    began = time.time()
    page = server.timed(200, "GET", f"/contexts/{TOPSOIL}/bags-beneath?material=pottery").reply
    assert [bag["context"] for bag in page["items"]] == list(range(FIRST, FIRST + 1000))
    refusal = server.timed(409, "POST", "/relations", {"above": WIDTH, "below": TOPSOIL}).reply
    assert refusal["chain"] == [WIDTH, TOPSOIL, WIDTH]
    server.timed(201, "POST", "/relations", {"above": TURF, "below": TOPSOIL})
    server.timed(201, "POST", "/merges", {"keep": SAME_TOPSOIL, "absorb": TOPSOIL})

    # These take about a second in all, and over a minute if each step of a walk scans the table.
    assert time.time() - began < 20
    assert sql(f"select count(*) from relation where above = {SAME_TOPSOIL}") == [(WIDTH - FIRST + 1,)]

    # All of the pottery is still beneath the old number.
    pottery = server.all_items(f"/contexts/{TOPSOIL}/bags-beneath?material=pottery")
    assert [bag["context"] for bag in pottery] == list(range(FIRST, WIDTH + 1))
