#!/usr/bin/env python3
"""Reads each list in pages of many sizes on a large site, since Postgres plans each in its own way."""
import os
import sys
import time

sys.dont_write_bytecode = True
sys.path.insert(0, os.path.join(os.path.dirname(__file__), "support"))
from register import serving, sql

# The site has four areas, and each is named by its first context. DUG_FIRST has most of the bags,
# which a search of any other has to get past. TREE branches in two at each level, WIDE lies directly
# on all of its area, and all of MERGED is one layer.
DUG_FIRST, TREE, WIDE, MERGED, END = 1, 1001, 20_001, 40_001, 45_001

# The last context of the first area is merged into WIDE, before anything is recorded in either.
SAME_AS_WIDE = TREE - 1

# A page takes a few tenths of a second, and over 20 s if each bag is compared with each context.
MOST_SECONDS = 5


def read(server, path, field, expected):
    """Reads the first two pages at each size. `expected` has `field` of each item in the list."""
    slowest = 0
    for limit in [1, 20, 100, 1000]:
        found, after = [], ""
        for _ in range(2):
            began = time.time()
            page = server.expect(200, "GET", f"{path}&limit={limit}&after={after}")
            slowest = max(slowest, time.time() - began)
            assert slowest < MOST_SECONDS, (path, limit, slowest)
            found += [item[field] for item in page["items"]]
            after = page.get("next")
            if not after:
                break
        assert found == list(expected[: 2 * limit]), (path, limit)
    print(f"{slowest:5.2f}s {path}")


with serving() as server:
    for name in ["North", "South"]:
        server.expect(201, "POST", "/trenches", {"name": name})
    sql(f"""
        insert into context (trench, description, recorded_by)
        select case when n < {MERGED} then 1 else 2 end, 'Silt', 1 from generate_series(1, {END - 1}) n
        """)
    sql(f"""
        update context set merged_into = {MERGED} where number > {MERGED};
        insert into context_merge (kept, absorbed, reason, merged_by)
        select {MERGED}, n, '', 1 from generate_series({MERGED + 1}, {END - 1}) n
        """)
    wide_merge = server.expect(201, "POST", "/merges", {"keep": WIDE, "absorb": SAME_AS_WIDE})["id"]
    sql(f"""
        insert into bag (context, recorded_in, material, description, recorded_by)
        select case n when {SAME_AS_WIDE} then {WIDE} else n end, n, 'pottery', '', 1
        from generate_series({DUG_FIRST}, {TREE - 1}) n, generate_series(1, 30);
        insert into bag (context, recorded_in, material, description, recorded_by)
        select least(n, {MERGED}), n, 'pottery', '', 1 from generate_series({TREE + 1}, {END - 1}, 10) n;
        insert into relation (above, below, recorded_above, recorded_below, recorded_by)
        select top, n, top, n, 1
        from generate_series({TREE + 1}, {WIDE - 1}) n, lateral (select ({TREE} + n - 1) / 2) up (top);
        insert into relation (above, below, recorded_above, recorded_below, recorded_by)
        select {WIDE}, n, {WIDE}, n, 1 from generate_series({WIDE + 1}, {MERGED - 1}) n
        """)

    # First as Postgres plans for tables that it hasn't measured yet, and then for those it has.
    for _ in range(2):
        for top, end in [(TREE, WIDE), (WIDE, MERGED)]:
            path = f"/contexts/{top}/bags-beneath?"
            read(server, f"{path}material=pottery", "context", range(top + 1, end, 10))
            read(server, path, "context", range(top + 1, end, 10))
            read(server, f"{path}material=glass", "context", [])
        read(server, f"/contexts/{WIDE}/relations?", "below", range(WIDE + 1, MERGED))
        read(server, f"/contexts/{MERGED}/bags?", "recorded_in", range(MERGED + 1, END, 10))
        read(server, f"/contexts/{MERGED}/merges?", "absorbed", range(MERGED + 1, END))
        read(server, f"/contexts/{WIDE}/merges?", "absorbed", [SAME_AS_WIDE])
        read(server, "/merges/1/bags-to-check?", "recorded_in", range(MERGED + 1, END, 10))
        read(server, "/merges/1/bags-to-check?material=glass", "id", [])
        read(server, "/merges/1/relations-to-check?", "id", [])
        read(server, f"/merges/{wide_merge}/relations-to-check?", "below", range(WIDE + 1, MERGED))
        read(server, "/contexts?trench=2", "number", range(MERGED, END))
        sql("analyze context, bag, relation, context_merge")
