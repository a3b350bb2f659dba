# Notes

## Open questions about the spec
- **Is "the next unused letter" the first free one, or the one after the highest?** It's the first free one, so beside Lee2019a and Lee2019c a new work gets Lee2019b. Counting on from the highest would follow a handwritten key such as Lee2019deep with Lee2019deeq.
- **What becomes of a work that's in the previous map, but no longer in the list?** Stable mode keeps it in the map, so its key never goes to another work, and it still counts as one of the group that its key names. A fresh assignment drops it, and reports that as a change.
- **What if "a work alone in its group carries no suffix" conflicts with another rule?** Unique and stable keys come first. In stable mode an old work keeps its suffix even if it's now alone, and a new work that's alone gets a letter if an old work holds its bare key.
- **What if two authors and years read the same,** as "R2" in 19 and "R" in 219 do? They're one group, since they'd otherwise share the key R219.
- **Where does a sort key with a NaN in it go?** Last, and in the order of the list, as in Stet's own sorts. So (1, NaN) comes after (2, 1.5), although `<` says that it's less. `<` can't order every two such keys, so a sort can't go by it. The other choice would be to refuse the call.
- **Are two spellings of a name one author?** No, names are compared byte for byte. So a "Müller" whose ü is one character and a "Müller" whose ü is a u and an accent both get Müller2019, in keys that differ but look the same. "Lee" and "lee" get Lee2019 and lee2019, which a tool that ignores case takes for one key. The other choice would be to letter such works as one group.
- **Which group is a work in once its author or year is corrected?** The new one, though stable mode keeps its old key. So if Lee2019a turns out to be from 2020, a new Lee 2019 that's alone gets Lee2019 beside it, and a new Lee 2020 gets Lee2020a. The other choice would be to count it in the group that its key names, as a withdrawn work is.

## Rules that must always hold
1. Every work gets a key, and no two works share one.
2. In stable mode, every work in the previous map keeps exactly its old key, and new works take the next unused letters.
3. In a fresh assignment, the letters within an author and year follow my sort key.
4. A work alone in its group carries no suffix.
5. Different suffix numbers never give the same letters.
6. The list of changes has every key that changed, and no others.

## Other rules
- Ids are compared byte for byte.
- An author's name goes into the key as it is, even if it's empty or has spaces.
- A year can be any whole number, and is written plainly, as in Plato-380.
- A repeated id or a shared key is refused before the sort key is asked about any work. If there are several such mistakes, the refusal names just one.
