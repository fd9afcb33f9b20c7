# Notes

## Open questions
- Should the database refuse a time that isn't a real one? Another program can give a bag a `recorded_at` of `infinity`, and each page that has that bag then gets 500. No route can do that, and no ticket gives a limit on times, so it's left as it is.

## Rules that must always hold
1. No context is ever above itself, through any chain of relations, even when two people save at once, and whichever program writes.
2. Every bag belongs to exactly one context.
3. A merge loses nothing: while it stands, the context that's kept has all the bags and relations of both, and the old number still leads to it.
4. A merge that would make a loop changes nothing, and shows a chain that's really in the register.
5. Only a supervisor can merge or undo a merge, and nobody without a token can read or write the register.
6. Asking for the pottery beneath a context gives every such bag once, however far down and in whichever trench, and no other bag.
7. Trenches, contexts, bags, accounts and merges are never deleted. The history has every merge and every undo that was made, and no other. A merge is undone once at most, its other fields never change, and an undo is never rewritten or taken back.
8. Only the reply that issues a token shows it. It's never stored or logged.
9. A bag's label (`recorded_in`) changes only when a correction gives it a new one or moves it to another layer, however many merges and undos come before that correction or at the same time.
10. A bag's label is always a number of the one layer that it's in.
11. No list is given for a request with a filter that was ignored.
12. The layers are always exactly what the merges that stand make them, followed from `absorbed` to `kept`, even when undos, merges and other saves come at once.
13. An undo loses no bag and no relation. Each bag goes with its label, and each end of a relation with the number that it was recorded with.
14. A merge that's followed at once by its undo leaves every answer as it was, apart from the history.
15. A context sheet is saved whole or not at all. One that's refused leaves no context and no relation, and nobody ever sees part of one.
16. Once it's saved, a relation from a sheet is like any other: in lists, in searches, in merges and undos, and in who may withdraw it.
17. A relation that someone is told is saved or already recorded stays between the two numbers that they gave, through any merges and undos, until it's withdrawn.
18. A good save isn't refused because others are doing ordinary work, though it may wait for them, for up to a request's limit of two minutes.

## Other rules
- Two contexts can't be merged while one is recorded directly above the other, since that would put the layer above itself. The relation has to be withdrawn first.
- Any merge that stands can be undone, in any order, by any supervisor. One that's already undone gets 409 `already_undone`.
- An undo with no body is taken as one with no reason. A null `reason` gets 400.
- A write that's repeated with its `Idempotency-Key` gets its first reply, even if a merge that it shows has since been undone.
- A layer's history has each merge whose `kept` or `absorbed` is one of its numbers, so an undone merge shows on both sides.
- A merge's lists to check have what was recorded later than `merged_at` and no later than any `undone_at`, and is now in the layer of its `kept` or its `absorbed`.
- A record's, a merge's or an undo's time is when its save began. So a record that's saved during a long undo, or while one waits its turn, isn't on that merge's lists to check.
- New relations, sheets with neighbors, merges and undos are saved one at a time, in the order that they come, so a small one may wait for a large one. A bag or a correction may wait for a merge or an undo. If so many are waiting that they hold a copy's connections (14, unless SQL_POOL is set), its other saves and its lists wait too.
- A context's own pottery isn't beneath it. Only the bags of lower contexts are listed.
- A record is corrected by whoever made it, or by a supervisor.
- Only the director hands out tokens.
- The register gives out context numbers, across the whole site. A number is never used again, and one may be skipped.
- A withdrawn relation is deleted. A correction keeps no copy of what it replaced, and doesn't change who made the record or when.
- A refused correction changes no field. A null for any of a bag's fields gets 400.
- A trench's name is unique, by its exact spelling. A context stays in the trench that it was recorded in, even once it's merged with one in another.
- Lists of contexts include those that were merged away.
- In a request, a name has 1 to 100 characters and isn't blank, and a description or a reason has up to 4,000. Any that another program stored is shown whole, and a correction that leaves it out keeps it.
- A relation that only follows from others is accepted. So are two numbers of one layer in one list of a sheet, which make two relations.
- A sheet is checked for a bad list (400), then for a trench or a number that doesn't exist (404), and then for a loop (409). So a number that's in both of its lists gets 409, and not 400.
- If an item of a sheet's list isn't a whole number, the 400's `field` names that item, as in `lies_below[1]`.
- If both contexts of a merge had a relation with a third, both records stay. The two layers are related until both are withdrawn.
- Merging a context with itself, or with another number of its own layer, gets 409 `same_context`.
- A loop's chain is one of the shortest, and has the contexts' current numbers.
- A request that names a trench, a context, a bag or a merge that doesn't exist gets 404, even if that's in its body.
- Only lists refuse a query parameter that they don't take. One with no name, as in `?=pottery`, gets a 400 with no `field`.
- Each page of a list shows the register as it is then, so a change between two pages may be missed.
- A request that's already under way when its token is revoked or replaced may still be saved.
- There's one director, who signs in by ADMIN_TOKEN alone. An account's role doesn't change.
