# Notes

## Rules that must always hold
1. Every work gets a key, and no two works share one.
2. In stable mode, every work in the previous map keeps exactly its old key. New works take the first unused letters, and never get a key that a kept key would be in today's spelling.
3. In a fresh assignment, the letters within an author and year follow the caller's sort key.
4. A work alone in its group carries no suffix, unless that would break rule 1 or 2. So in stable mode an old work keeps its suffix even if it's now alone, and a new work that's alone gets a letter if its bare key isn't free.
5. Different suffix numbers never give the same letters.
6. The list of changes has every key that changed, and no others.
7. The author's part of a key that an assignment makes has exactly the name's ASCII letters, its digits and its characters outside ASCII, in their order.
8. An updated manuscript cites the same works as before, in the same order and places. Nothing else becomes a citation, and no byte outside a citation changes.
9. An update never changes a citation whose old key is only a number.

## Other rules
These are the ones that neither SPEC.md nor README.md gives.

- Ids are compared byte for byte.
- A year can be any whole number. Nothing sets it apart from the name, so "R2" in 19 and "R" in 219 are one group.
- If an assignment is given several repeated ids or shared keys, its refusal names just one.
- Sort keys with a NaN in them tie with each other, so they stay in the order of the list. The NaN can be in any part, so (1, NaN) comes after (2, 1.5).
- A work whose author or year is corrected is in its new group, though stable mode keeps its old key. So if Lee2019a turns out to be from 2020, a new Lee 2019 that's alone gets Lee2019 beside it, and a new Lee 2020 gets Lee2020a.
- An empty key is never cited, but is still a key. Two works that have it share a key, and an update that gives it to a cited work is refused as `Misread`.
- A line feed inside a key ends a line too. A citation or stray is on the line where it begins.
