"""What the races through two copies of the server have in common."""
import collections
import contextlib
import graphlib
import time
from concurrent.futures import ThreadPoolExecutor

from register import serving, sql

PEOPLE = 16

Call = collections.namedtuple("Call", "kind body status reply")


@contextlib.contextmanager
def two_copies(contexts, description="Silt"):
    """Serves one trench, with that many contexts."""
    with serving(0) as first, serving(1) as second:
        first.expect(201, "POST", "/trenches", {"name": "North"})
        for _ in range(contexts):
            first.new_context(description=description)
        yield first, second


def race(copies, work, watch=lambda: None):
    """Has everyone call `work(server, seed)` at once, and returns all the Calls that those return.

    Until they've finished, it calls `watch` ten times a second.
    """
    began = time.time()
    with ThreadPoolExecutor(PEOPLE) as pool:
        people = [pool.submit(work, copies[seed % 2], seed) for seed in range(PEOPLE)]
        while not all(person.done() for person in people):
            watch()
            time.sleep(0.1)
    print(f"{time.time() - began:.1f}s")
    return [call for person in people for call in person.result()]


def expect_outcomes(calls, required, allowed):
    """An outcome is a call's kind, its status and any code. Only those that are listed may occur."""
    outcomes = collections.Counter((call.kind, call.status, call.reply.get("code")) for call in calls)
    print(outcomes)
    assert required <= set(outcomes) <= required | allowed


def saved(calls, *kinds):
    """Returns the body and the reply of each call of those kinds that was acknowledged."""
    return [(call.body, call.reply) for call in calls if call.kind in kinds and call.status < 300]


def expect_no_loop():
    order = graphlib.TopologicalSorter()
    for above, below in sql("select above, below from relation"):
        order.add(above, below)
    order.prepare()  # This fails if there's a loop.
