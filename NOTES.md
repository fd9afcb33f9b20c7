# Notes

## Rules that must always hold
1. No context is ever above itself, through any chain of relations, even when two people save at once, and whichever program writes. A merge that would make a loop changes nothing, and shows a chain that's really in the register.
2. Every bag belongs to exactly one context, and its label (`recorded_in`) is always a number of that layer. The label changes only when a correction gives the bag a new one or moves it to another layer, however many merges and undos come before that correction or at the same time.
3. Merges and undos lose no bag and no relation. Each bag goes with its label, and each end of a relation with the number that it was recorded with. So while a merge stands, the context that's kept has all that both had. And a relation that someone is told is saved or already recorded stays between the two numbers that they gave, until it's withdrawn.
4. The layers are always exactly what the merges that stand make them, followed from `absorbed` to `kept`, even when undos, merges and other saves come at once. An old number always leads to its layer. A merge that's followed at once by its undo leaves every answer as it was, apart from the history.
5. Trenches, contexts, bags, accounts and merges are never deleted. The history has every merge and every undo that was made, and no other. A merge is undone once at most, its other fields never change, and an undo is never rewritten or taken back.
6. A context sheet is saved whole or not at all, and nobody ever sees part of one. Its relations are then like any others.
7. Asking for the pottery beneath a context gives every such bag once, however far down and in whichever trench, and no other bag.
8. No list is given for a request with a filter that was ignored.
9. Only a supervisor can merge or undo a merge, and nobody without a token can read or write the register.
10. Only the reply that issues a token shows it. It's never stored or logged.
11. A good save isn't refused because others are doing ordinary work, though it may wait for them, for up to a request's limit of two minutes.

## Other rules

### Requests
- A name has 1 to 100 characters and isn't blank, and a description or a reason has up to 4,000. Longer text that another program stored is shown whole, and a correction that leaves it out keeps it.
- A null gets 400, as a `reason` or as any of a bag's fields. An undo with no body has no reason.
- A request that names a trench, a context, a bag or a merge that doesn't exist gets 404, even if that's in its body or its query.
- A `limit` that isn't from 1 to 1,000, or is given twice, gets 400. A list's query parameter with no name, as in `?=pottery`, gets a 400 with no `field`.
- Each page of a list shows the register as it is then, so a change between two pages may be missed.
- A write that's repeated with its `Idempotency-Key` gets its first reply, even if a merge that it shows has since been undone. Each person has their own keys. A request that's refused doesn't use up its key, and a different request with a key that's been used gets 409 `key_reused`.
- A request that's already under way when its token is revoked or replaced may still be saved.
- New relations, sheets with neighbors, merges and undos are saved one at a time, in the order that they come, so a small one may wait for a large one. A bag or a correction may wait for a merge or an undo. If so many are waiting that they hold a copy's connections (14, unless SQL_POOL is set), its other saves and its lists wait too.

### Records
- There's one director, who signs in by ADMIN_TOKEN alone. An account's role doesn't change.
- A trench's name is unique, by its exact spelling.
- The register gives out context numbers, across the whole site. A number is never used again, and one may be skipped.
- A context that's merged away keeps its own trench and description, and stays in the lists of contexts. Correcting its description changes no other context's.
- A correction doesn't change who made the record or when. One that's refused changes no field. If a bag's correction has several bad fields, the 400 names `context` first, and then `material`.
- A relation that only follows from others is accepted. So are two numbers of one layer in one list of a sheet, which make two relations.
- A sheet is checked for a bad list (400), then for a trench or a number that doesn't exist (404), and then for a loop (409). So a number that's in both of its lists gets 409, and not 400.
- If an item of a sheet's list isn't a whole number, the 400's `field` names that item, as in `lies_below[1]`.
- A loop's chain is one of the shortest, and has the contexts' current numbers.

### Merges and undos
- Two contexts can't be merged while one is recorded directly above the other, since that would put the layer above itself. The relation has to be withdrawn first.
- Merging a context with itself, or with another number of its own layer, gets 409 `same_context`.
- If both contexts of a merge had a relation with a third, both records stay. The two layers are related until both are withdrawn.
- Any merge that stands can be undone, in any order, by any supervisor.
- A merge's lists to check have what was recorded later than `merged_at`, and no later than any `undone_at`. Each of those times is when its save began. So a record that's saved during a long undo, or while one waits its turn, isn't on them.
