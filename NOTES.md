# Notes

## Open questions about the spec
- **Does the limit of 10 MB cover an update's result too?** It's taken to. The result is read again before it's returned, so replacing a million short keys with keys of 300 bytes, which makes 285 MB, took 11 s and 5 GB.
- **Do "a few seconds" have to hold for text that's made to be slow?** They don't yet. With 200,000 keys of 300 bytes that all overlap in 10 MB of random words, an update took 6 s. Where the text and the keys were both random punctuation, reading took up to 8 s and updating 13 s.

## Rules that must always hold
1. Every work gets a key, and no two works share one.
2. In stable mode, every work in the previous map keeps exactly its old key, and new works take the next unused letters.
3. In a fresh assignment, the letters within an author and year follow my sort key.
4. A work alone in its group carries no suffix.
5. Different suffix numbers never give the same letters.
6. The list of changes has every key that changed, and no others.
7. An updated manuscript cites the same works as before, in the same order and places. Nothing else becomes a citation, and no byte outside a citation changes.
8. The author's part of a key that an assignment makes has exactly the name's ASCII letters, its digits and its characters outside ASCII, in their order.
9. An update never changes a citation whose old key is only a number.
10. In stable mode, a new work never gets a key that a kept key would be in today's spelling.

## Other rules
### Assignments
- Ids are compared byte for byte.
- If nothing is left of a name, or it's empty, the key begins with the year.
- The sort key sees each author as the caller wrote it.
- A year can be any whole number, and is written plainly, as in Plato-380.
- A repeated id or a shared key is refused before the sort key is asked about any work. If there are several such mistakes, the refusal names just one.
- "The next unused letter" is the first free one, so beside Lee2019a and Lee2019c a new work gets Lee2019b.
- A work that's in the previous map, but no longer in the list, keeps its key in stable mode, and still counts as one of the group that its key names, in today's spelling. A fresh assignment drops it, and reports that as a change.
- Unique and stable keys come before "a work alone in its group carries no suffix". In stable mode an old work keeps its suffix even if it's now alone, and a new work that's alone gets a letter if an old work holds its bare key, in any spelling that's the same today.
- Authors and years that read the same in a key are one group, as "R2" in 19 and "R" in 219 are, and "O'Neil" and "ONeil" in the same year.
- Sort keys with a NaN in them go last, in the order of the list, and aren't refused. So (1, NaN) comes after (2, 1.5).
- What's left of two names is compared byte for byte. "Lee" and "lee" are two authors, and so are two encodings of "Müller".
- A work whose author or year is corrected is in its new group, though stable mode keeps its old key. So if Lee2019a turns out to be from 2020, a new Lee 2019 that's alone gets Lee2019 beside it, and a new Lee 2020 gets Lee2020a.

### Manuscripts
- A citation is one of the map's keys, byte for byte, with no ASCII letter or digit right before or after it. An empty key is never cited.
- A key that ends in a digit, and then any letters a to z or none, has a stem, which is the key without those letters. A stray is a stem and any such letters, standing whole as a citation does, that isn't a key of the map.
- Reading goes from the start, takes the longest citation or stray that begins at each place, and goes on after it.
- Lines count from 1, and only a line feed ends one, even inside a key. A citation or stray is on the line where it begins.
- An update is refused for the first of these that applies: a shared key in the old map, a shared key in the new one, a cited work with no new key, a citation that would change though its old key is only a number, and a result that wouldn't read as exactly the replaced citations.
- An empty key is still a key. Two works that have it share a key, and a cited work whose new key is empty would lose its citation, which is the last of those refusals.
- Reading or updating 10 MB with 200,000 keys of up to 300 bytes each takes a few seconds at most.
