#!/usr/bin/env python3
"""Runs the routes that walk the matrix on a site far larger and deeper than a real one."""
import os
import sys

sys.dont_write_bytecode = True
sys.path.insert(0, os.path.join(os.path.dirname(__file__), "support"))
from register import meanwhile, serving, sql
from sites import add_contexts, dig_deep

DEPTH = 20_000
SPARE = DEPTH + 1


def enter_sheet(status, lies_below, lies_above):
    """Returns the reply to a sheet with the longest description, and how long it took."""
    lists = {"lies_below": list(lies_below), "lies_above": list(lies_above)}
    sheet = {**lists, "trench": 1, "description": "\U0001f3fa" * 4000}
    return server.timed(status, "POST", "/contexts", sheet)


def dig_down():
    """Records new layers under the deepest."""
    above = DEPTH
    while True:
        below = server.new_context()
        server.expect(201, "POST", "/relations", {"above": above, "below": below})
        server.expect(201, "POST", "/bags", {"context": 1, "material": "other"})
        above = below
        yield


with serving() as server:
    server.expect(201, "POST", "/trenches", {"name": "North"})
    dig_deep(DEPTH)
    add_contexts(2)  # SPARE, and the one after it
    sql(f"""
        insert into bag (context, recorded_in, material, description, recorded_by)
        select n, n, material, '', 1
        from generate_series(1, {DEPTH}) n, unnest(array['pottery', 'bone']) material order by n
        """)

    # First as Postgres plans for tables that it hasn't measured yet, and then for those it has.
    for spare in [SPARE, SPARE + 1]:
        path = "/contexts/1/bags-beneath?material=pottery"
        page = server.timed(200, "GET", path).reply
        assert [bag["context"] for bag in page["items"]] == list(range(2, 1002))
        page = server.timed(200, "GET", f"{path}&after={page['next']}").reply
        assert [bag["context"] for bag in page["items"]] == list(range(1002, 2002))
        page = server.timed(200, "GET", f"/contexts/{DEPTH - 1}/bags-beneath?material=pottery").reply
        assert [bag["context"] for bag in page["items"]] == [DEPTH]

        chain = server.timed(409, "POST", "/relations", {"above": DEPTH, "below": 1}).reply["chain"]
        assert chain[:2] == [DEPTH, 1] and chain[-1] == DEPTH and len(chain) == DEPTH // 2 + 2
        chain = server.timed(409, "POST", "/merges", {"keep": DEPTH, "absorb": 1}).reply["chain"]
        assert chain[0] == 1 and chain[-1] == DEPTH and len(chain) == DEPTH // 2 + 1

        server.timed(201, "POST", "/relations", {"above": spare, "below": 2})
        server.timed(201, "POST", "/merges", {"keep": 1, "absorb": spare})
        assert len(server.timed(200, "GET", f"/contexts/{spare}/bags").reply["items"]) == 2
        server.timed(200, "GET", f"/contexts/{spare}/relations")
        server.timed(200, "GET", f"/contexts/{spare}/merges")
        sql("analyze context, bag, relation")

    # The search goes all the way down, and gives each bag once, though there are countless ways.
    assert [bag["context"] for bag in server.all_items(path)] == list(range(2, DEPTH + 1))

    # Each side of the largest sheet has nearly the whole site beneath it. It's walked as often
    # as for the smallest, and a walk for each relation takes over twenty times as long.
    _, smallest_took = enter_sheet(201, [1000], [1100])
    context, took = enter_sheet(201, range(1000, 1100), range(1100, 1200))
    assert took < 3 * smallest_took + 2, (took, smallest_took)
    assert sql(f"""
        select above + below - {context["number"]} from relation
        where {context["number"]} in (above, below) order by id
        """) == [(number,) for number in range(1000, 1200)]
    refusal, _ = enter_sheet(409, range(DEPTH - 99, DEPTH + 1), range(2000, 2100))
    assert refusal["chain"] == list(range(2099, DEPTH - 98, 2))

    # A merge at the top reads all that these diggers write, and still has to get its turn.
    with meanwhile([dig_down() for _ in range(4)], pause=0):
        for _ in range(3):
            server.timed(201, "POST", "/relations", {"above": server.new_context(), "below": 1})
            server.timed(201, "POST", "/merges", {"keep": server.new_context(), "absorb": 1})

        # So does the largest sheet.
        enter_sheet(201, range(1000, 1100), range(1100, 1200))

        # And an undo, which takes back the bags that they're adding.
        merge = server.timed(201, "POST", "/merges", {"keep": server.new_context(), "absorb": 1}).reply
        server.timed(200, "POST", f"/merges/{merge['id']}/undo", {"reason": "\U0001f3fa" * 4000})

    # The longest text, in characters that take the most room in JSON.
    longest = "\U0001f3fa" * 4000
    server.timed(201, "POST", "/bags", {"context": 1, "material": "pottery", "description": longest})
    sql("update bag set description = repeat(chr(127994), 4000) where id <= 1000")
    assert len(server.timed(200, "GET", "/contexts/1/bags-beneath").reply["items"]) == 1000
