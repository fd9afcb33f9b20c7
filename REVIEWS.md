# Reviews

## 2027-01-06, an independent review

### What was tried
All of it was against the built program and a real Postgres 15.
- Strangers, odd text, numbers and cursors, repeats, a revoked token, the largest pages, and a kill during a merge.
- 100 callers at once, and a second program that closes a loop while the server saves.
- Random work on six sites of 40 contexts against a separate model, and `stet test --for 4m`.
- A survey of 2,000 test pits, and sites of up to 160,000 contexts, with several page sizes.
- Six slips in a copy, to see what the claims permit. All six were still proved: a search from the wrong context, a relation's chain shown backward, a merge refused with no chain, a good relation refused, a correction that undoes a merge, and a merge that deletes bags through a new function in src/access.stet.

Nothing made a loop, lost a bag or a relation, or let a digger merge.

### Bugs, worst first
All four have since been fixed, and claims now rule out the first three slips above.

1. **Correcting a bag can erase the number that it was found under.** Record a bag in context 3, and merge 3 into 2. The bag shows `context` 2 and `recorded_in` 3. Send `PATCH /bags/1` with a new description and the `context` that it shows, as an edit form would. The bag hasn't moved, so `recorded_in` should stay 3: README.md says that each bag keeps it. It became 2, and the old number is kept nowhere else.
2. **A layer that many contexts were merged into can't be merged again.** Merge the topsoils of 2,000 test pits, with 40 bags each, into context 1. Then merge 1 into a new context. That makes no loop, so it should get 201 within seconds. It got 503 after 30 s, each time. With 1,000 pits it took 13 s or got 503.
3. **The search for finds is hundreds of times slower with a small page.** On a site of 20,000 contexts, record 30,000 bags in one area, and then 1,900 in another that has 19,000 contexts. Ask for the pottery beneath the second. With `limit=50` it took 0.07 s, and a smaller page should take no longer. With `limit=20`, 10 or 1 it took over 20 s, and on a larger site it got 504.
4. **A trench that doesn't exist looks like an empty one.** `GET /contexts?trench=999` should get 404, as NOTES.md says of any request that names such a trench. It got 200 and an empty list.

### For the owner to decide
The owner has since had the last of these fixed, and decided that the rest stay as they are.
- **An `Idempotency-Key` lasts a day.** A device that loses a reply and retries after a weekend records the bag twice, and no bag can be deleted. A unique bag number from the label would prevent that.
- **A mistaken merge is permanent.** One mistyped number joins two layers for good. If it's an old number, the whole layer that it's now part of is merged.
- **A context's trench and a trench's name can't be corrected,** and a bag or a context that was entered twice can't be struck out.
- **A withdrawal or a correction leaves no trace** of what was there, or of who changed it. A digger can withdraw their own relation after a supervisor has relied on it.
- **Two contexts can't be merged while one is recorded directly above the other,** as two spits of one fill would be. Withdrawing that relation first works, and erases it.
- **After a merge, one relation may have two records.** Withdrawing one gets 204, and the layers are still related.
- **A search that's read in pages can miss bags without warning,** if a merge or a relation brings older bags beneath it between two pages.
- **Revoking a token doesn't stop a request that's under way.** A merge whose body came a second after the revocation was saved, and so was one that was waiting for a lock. One whose body came three seconds after was refused.
- **A misspelled or empty filter is ignored.** `?materal=pottery` and `?material=` list every material.
