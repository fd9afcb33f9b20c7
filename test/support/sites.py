"""Builds large sites by SQL, which is far quicker than by the routes.

They need trench 1. A `dig` function also needs a register that has no contexts yet.
"""
from register import sql


def add_contexts(count):
    sql(f"""
        insert into context (trench, description, recorded_by)
        select 1, 'Silt', 1 from generate_series(1, {count})
        """)


def dig_pits(pits, bags_each, with_turf=False):
    """A survey of test pits, whose topsoils have all been merged into context 1.

    Pit n has topsoil n, with bags of pottery, on subsoil pits + n. Any turf is 2 * pits + n.
    """
    add_contexts((3 if with_turf else 2) * pits)
    sql(f"""
        update context set merged_into = 1 where number between 2 and {pits};
        insert into context_merge (kept, absorbed, reason, merged_by)
        select 1, n, '', 1 from generate_series(2, {pits}) n
        """)
    sql(f"""
        insert into bag (context, recorded_in, material, description, recorded_by)
        select 1, n, 'pottery', '', 1 from generate_series(1, {pits}) n, generate_series(1, {bags_each})
        """)

    # These go in from the top down, so the rule against loops has little to walk.
    if with_turf:
        sql(f"""
            insert into relation (above, below, recorded_above, recorded_below, recorded_by)
            select {2 * pits} + n, 1, {2 * pits} + n, n, 1 from generate_series(1, {pits}) n
            """)
    sql(f"""
        insert into relation (above, below, recorded_above, recorded_below, recorded_by)
        select 1, {pits} + n, n, {pits} + n, 1 from generate_series(1, {pits}) n
        """)


def dig_deep(depth):
    """The contexts 1 to `depth`, each of which lies on the next two."""
    add_contexts(depth)

    # These go in from the top down, as they'd be dug, so the rule against loops has little to walk.
    sql(f"""
        do $$ begin
          set synchronous_commit = off;
          for n in 2..{depth} loop
            insert into relation (above, below, recorded_above, recorded_below, recorded_by)
            select top, n, top, n, 1 from generate_series(greatest(n - 2, 1), n - 1) top;
            commit;
          end loop;
        end $$
        """)
