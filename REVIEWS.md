# Reviews

## 2027-01-06, an independent review

### What was tried
All of it was against the built program and a real Postgres 15.
- Strangers, odd text, numbers and cursors, repeats, a revoked token, the largest pages, and a kill during a merge.
- 100 callers at once, and a second program that closes a loop while the server saves.
- Random work on six sites of 40 contexts against a separate model, and `stet test --for 4m`.
- A survey of 2,000 test pits, and sites of up to 160,000 contexts, with several page sizes.
- Six slips in a copy, to see what the claims permit. All six were still proved: a search from the wrong context, a relation's chain shown backward, a merge refused with no chain, a good relation refused, a correction that undoes a merge, and a merge that deletes bags through a new function in src/access.stet.

Nothing made a loop, lost a bag or a relation, or let a digger merge.

### Bugs, worst first
All four have since been fixed, and claims now rule out the first three slips above.

1. **Correcting a bag can erase the number that it was found under.** Record a bag in context 3, and merge 3 into 2. The bag shows `context` 2 and `recorded_in` 3. Send `PATCH /bags/1` with a new description and the `context` that it shows, as an edit form would. The bag hasn't moved, so `recorded_in` should stay 3: README.md says that each bag keeps it. It became 2, and the old number is kept nowhere else.
2. **A layer that many contexts were merged into can't be merged again.** Merge the topsoils of 2,000 test pits, with 40 bags each, into context 1. Then merge 1 into a new context. That makes no loop, so it should get 201 within seconds. It got 503 after 30 s, each time. With 1,000 pits it took 13 s or got 503.
3. **The search for finds is hundreds of times slower with a small page.** On a site of 20,000 contexts, record 30,000 bags in one area, and then 1,900 in another that has 19,000 contexts. Ask for the pottery beneath the second. With `limit=50` it took 0.07 s, and a smaller page should take no longer. With `limit=20`, 10 or 1 it took over 20 s, and on a larger site it got 504.
4. **A trench that doesn't exist looks like an empty one.** `GET /contexts?trench=999` should get 404, as NOTES.md says of any request that names such a trench. It got 200 and an empty list.

### For the owner to decide
The owner has since had the last of these fixed, and decided that the rest stay as they are.
- **An `Idempotency-Key` lasts a day.** A device that loses a reply and retries after a weekend records the bag twice, and no bag can be deleted. A unique bag number from the label would prevent that.
- **A mistaken merge is permanent.** One mistyped number joins two layers for good. If it's an old number, the whole layer that it's now part of is merged.
- **A context's trench and a trench's name can't be corrected,** and a bag or a context that was entered twice can't be struck out.
- **A withdrawal or a correction leaves no trace** of what was there, or of who changed it. A digger can withdraw their own relation after a supervisor has relied on it.
- **Two contexts can't be merged while one is recorded directly above the other,** as two spits of one fill would be. Withdrawing that relation first works, and erases it.
- **After a merge, one relation may have two records.** Withdrawing one gets 204, and the layers are still related.
- **A search that's read in pages can miss bags without warning,** if a merge or a relation brings older bags beneath it between two pages.
- **Revoking a token doesn't stop a request that's under way.** A merge whose body came a second after the revocation was saved, and so was one that was waiting for a lock. One whose body came three seconds after was refused.
- **A misspelled or empty filter is ignored.** `?materal=pottery` and `?material=` list every material.

## 2027-01-07, a second independent review

### What was tried
All of it was against the built program and a real Postgres 15, on four cores.
- Strangers, odd lists, text, numbers, queries and cursors, and keys that were repeated or reused.
- 16,000 random steps on 40 sites against a separate model, with sheets, merges, undos, corrections and the lists to check, in pages of 1 to 1,000.
- Four copies starting at once on an empty database, a kill during a large undo, and 15 kills while the largest sheet was sent, each followed by four retries at once.
- A site of 245,000 relations, 30 people entering the largest sheet at once, and large merges and undos while one digger kept working.
- Loops written by another program, in six ways.
- Five slips in a copy, to see what the claims permit. All were still proved: a sheet's relations given to the wrong context, its two sides swapped as they're written, a number dropped as it's looked up, a correction that starts from the wrong label, and an undo that looks up the wrong merge.

No request made a loop, left part of a sheet, lost a bag or a relation, or let a digger merge.

### Bugs, worst first
Both have since been fixed.

1. **A large layer can't be merged, or its merge undone, while sheets are being entered in another trench.** Record 2,000 test pits, each a topsoil with 40 bags and one context below it, and merge the topsoils into context 1. In a second trench, with no relation to the first, have one digger enter a sheet every 2 s, each with the last as its `lies_below`. Now merge 1 into a new context. It makes no loop and shares no context with those sheets, so it should get 201 within seconds: alone it takes 2.6 s. It got 503 after 30 s, and so did the undo of such a merge, which takes 2.4 s alone. Nothing was changed, and both worked once the digger stopped.
   - That happened in all eight tries, with a sheet every 1 or 2 s, in the other trench or beneath the layer. One `POST /relations` a second beneath the layer did it to the merge too, and one withdrawal a second did it to the undo.
   - With README.md's 4,000 contexts and 80,000 bags, a sheet every 3 s was enough. With one every 4 s, they took 11 s and 17 s instead of 4 s. A layer of 1,000 pits got through in under 8 s.
2. **Another program can commit a loop.** This takes an unusual writer, such as an import that keeps its own ids, and no route does it. With contexts 1 and 2, and a bag in 1, run the SQL below. It should be refused: README.md says that the database checks for a loop whichever program writes, and asks only that it be serializable. It was committed, and `GET /contexts/1/bags-beneath` then listed context 1's own bag. With rising ids, or without `set constraints`, such a loop is refused.

       begin isolation level serializable;
       set constraints all immediate;
       insert into relation (id, above, below, recorded_above, recorded_below, recorded_by) values (6, 2, 1, 2, 1, 1);
       insert into relation (id, above, below, recorded_above, recorded_below, recorded_by) values (5, 1, 2, 1, 2, 1);
       commit;

### For the owner to decide
Each of these follows the rules as they're written, and each was seen. The owner has since had the first fixed, and decided that the rest stay as they are.
- **A relation that's refused as `already_recorded` is missing after an undo.** Record 1 above 2, and merge 3 into 2. A digger's "1 above 3" gets 409, so they take it as recorded. After the undo, 3's pottery isn't beneath 1, and the list to check is empty. A sheet keeps both numbers for just this reason.
- **A merge that's asked for by an old number can outlast an undo with the wrong context.** Merge 3 into 2, send `{"keep": 1, "absorb": 3}`, and undo the first merge. Now 2 is part of 1 and 3 isn't, though the supervisor said that 3 was. The history doesn't show that 3 was asked for, and no list has merges to check.
- **A bag that's recorded while an undo is under way drops off the list to check.** It was listed until the undo finished, and not afterwards. NOTES.md says this of a long undo, but it also happened with the smallest, which had to wait 2 s for someone else's large merge.
- **A bag that's moved into a merged layer is never on the list to check,** if it was recorded before the merge. README.md says so, but corrections leave no trace, so there's no other way to find it.

## 2027-01-07, a third independent review

### What was tried
All of it was against the built program and a real Postgres 15, on four cores. The code is as the second review found it, so its two bugs are still open.
- A site recorded wholly through the routes, by 12 diggers and 2 supervisors at once: 20,000 contexts, 57,000 bags, 756 merges and 177 undos. The tables and ten searches matched the replies.
- The link to the database cut 4,940 times, often at a commit, while eight people saved and retried by key. Each write was saved once.
- An upgrade through three earlier builds with data, all four builds serving at once, a backup and restore, and then undoing every merge in a random order.
- A large merge and its undo beside bags, corrections, plain contexts and searches. Up to 30 loop checks at once on sites of 20,000 and 45,000 contexts, and up to 12 on one of 120,000.
- Odd corrections, paths, methods and keys, 30 pages of 24 MB at once, 17 bad writes by another program, and README.md's example on a release.

No request made a loop, left part of a sheet, lost a bag or a relation, or gave a wrong search.

### Bugs, worst first
Both have since been fixed.

1. **Recording or correcting any context also blocks a large merge or undo.** This widens the second review's first bug, whose cases all wrote relations. Take its layer of 2,000 pits and 80,000 bags. In another trench, send `POST /contexts` every 2 s, with only `trench` and `description`. Merge the layer into a new context, or undo that. Those contexts have no relations and no bags, so it should succeed within seconds: alone it takes 2.6 s. It got 503 after 30 s in all six tries, with a context every 1 or 2 s, and worked once they stopped.
   - Correcting one unrelated context's description did the same, in three tries of four. Recording and correcting bags didn't, even in the layer itself.
2. **On a very large site, a dozen good saves at once can all fail.** Record 120,000 contexts, each directly above the next two. Have 12 people each send one sheet at once, with `lies_below` [10] and `lies_above` [12], then [15] and [17], and so on. None makes a loop, and one alone takes 1.5 s, so all should get 201. One got 500, "this needs more CPU time than a request's limit of 250 ms: it may have been done". When a digger also entered a sheet at the bottom each second, none was saved: four got that 500, and eight got 503 after 30 s.
   - Both happened on a second site too, and with 12 relations or 12 merges in place of the sheets. It takes that size and that crowd: eight at once were all saved, and so were 30 on a site of 45,000.

### For the owner to decide
Each of these follows the rules as they're written, and each was seen. In the first three, the merge's lists to check were empty. The owner has since had the last fixed, and decided that the rest stay as they are.
- **An edit form that's open across an undo moves the bag, and erases its label.** Record a bag in 3, and merge 3 into 2, so that the form shows `context` 2. Undo that, and send the form with a new description and that `context`. It gets 200, the bag is now in 2, and its `recorded_in` is 2. A form that also sends `recorded_in` is safe, and gets 409.
- **Withdrawing what looks like a duplicate loses a relation after an undo.** Record 1 above 2 and 1 above 3, and merge 3 into 2. Both now read 1 above 2. Withdraw the second, and undo the merge. Now 3 has no relations, and its pottery isn't beneath 1. It was decided before there were undos that a withdrawal leaves no trace.
- **A correction between two merged numbers is accepted and forgotten.** Record a bag in 2, merge 3 into 2, and correct the bag's `context` to 3. It gets 200, and after an undo the bag is in 2. README.md says to give `recorded_in`, but the reply doesn't.
- **One imported bag can stop every search above it.** The database lets another program give a bag a description of 4,001 characters. That bag, and each page of a list or a search that has it, then gets 500. So does a correction to shorten it, so only SQL can mend it.
