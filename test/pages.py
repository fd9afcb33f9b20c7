#!/usr/bin/env python3
"""Reads lists in small pages on a large site, since Postgres plans those in other ways."""
import os
import sys
import time

sys.dont_write_bytecode = True
sys.path.insert(0, os.path.join(os.path.dirname(__file__), "support"))
from register import serving, sql

CONTEXTS = 20_000
TOP = 1001

# A page takes about a tenth of a second, and over 20 s if each bag is compared with each context.
MOST_SECONDS = 5

with serving() as server:
    server.expect(201, "POST", "/trenches", {"name": "North"})

    # Most of the bags come from an area that was dug first. TOP lies over all of the other area.
    sql(f"""
        insert into context (trench, description, recorded_by)
        select 1, 'Silt', 1 from generate_series(1, {CONTEXTS});
        insert into bag (context, recorded_in, material, description, recorded_by)
        select n, n, 'pottery', '', 1 from generate_series(1, {TOP - 1}) n, generate_series(1, 30);
        insert into bag (context, recorded_in, material, description, recorded_by)
        select n, n, 'pottery', '', 1 from generate_series({TOP + 1}, {CONTEXTS}, 10) n;
        insert into relation (above, below, recorded_above, recorded_below, recorded_by)
        select top, n, top, n, 1
        from generate_series({TOP + 1}, {CONTEXTS}) n, lateral (select ({TOP} + n - 1) / 2) up (top)
        """)
    sql("analyze context, bag, relation")

    began = time.time()
    page = server.timed(200, "GET", f"/contexts/{TOP}/bags-beneath?material=pottery&limit=20")
    assert [bag["context"] for bag in page["items"]] == list(range(TOP + 1, TOP + 201, 10))
    assert time.time() - began < MOST_SECONDS
