# Notes

## Open questions
The spec is silent on these. Each has the answer that the program gives today.

- **Can two contexts be merged if one is recorded directly above the other?** No. A merge carries over every relation, so that one would put the layer above itself. The relation has to be withdrawn first.
- **Can a merge be undone?** No route does that. A merge erases nothing, so one could be added.
- **Is a context's own pottery "beneath" it?** No. Only the bags of lower contexts are listed.
- **Who may correct a mistake?** Whoever made the record, or a supervisor.
- **Who hands out tokens?** Only the site director, who is a supervisor too.

## Rules that must always hold
1. No context is ever above itself, through any chain of relations, even when two people save at once.
2. Every bag belongs to exactly one context.
3. A merge loses nothing: the context that's kept has all the bags and relations of both, and the old number still leads to it.
4. A merge that would make a loop changes nothing, and shows a chain that's really in the register.
5. Only a supervisor can merge, and nobody without a token can read or write the register.
6. Asking for the pottery beneath a context gives every such bag once, however far down and in whichever trench, and no other bag.
