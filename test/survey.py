#!/usr/bin/env python3
"""Merges a layer that's made of a great many contexts, as the ploughsoil of a test-pit survey is."""
import os
import sys

sys.dont_write_bytecode = True
sys.path.insert(0, os.path.join(os.path.dirname(__file__), "support"))
from register import serving, sql

PITS = 4000
BAGS_EACH = 20

with serving() as server:
    server.expect(201, "POST", "/trenches", {"name": "Survey"})

    # Each pit has turf, ploughsoil and subsoil. The ploughsoils have all been merged into the first.
    sql(f"""
        insert into context (trench, description, recorded_by)
        select 1, 'Silt', 1 from generate_series(1, {3 * PITS})
        """)
    sql(f"""
        update context set merged_into = 1 where number between 2 and {PITS};
        insert into context_merge (kept, absorbed, reason, merged_by)
        select 1, n, '', 1 from generate_series(2, {PITS}) n
        """)
    sql(f"""
        insert into bag (context, recorded_in, material, description, recorded_by)
        select 1, n, 'pottery', '', 1 from generate_series(1, {PITS}) n, generate_series(1, {BAGS_EACH});
        insert into relation (above, below, recorded_above, recorded_below, recorded_by)
        select {PITS} + n, 1, {PITS} + n, n, 1 from generate_series(1, {PITS}) n
        """)
    sql(f"""
        insert into relation (above, below, recorded_above, recorded_below, recorded_by)
        select 1, {2 * PITS} + n, n, {2 * PITS} + n, 1 from generate_series(1, {PITS}) n
        """)

    # First as Postgres plans for tables that it hasn't measured yet, and then for those it has.
    for _ in range(2):
        kept = server.expect(201, "POST", "/contexts", {"trench": 1, "description": "Silt"})["number"]
        server.timed(201, "POST", "/merges", {"keep": kept, "absorb": 1})
        assert sql("select context, count(*) from bag group by 1") == [(kept, PITS * BAGS_EACH)]
        assert sql(f"select count(*) from relation where {kept} in (above, below)") == [(2 * PITS,)]
        sql("analyze context, bag, relation")
