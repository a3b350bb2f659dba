# citekeys
This Stet package gives the works in a bibliography author-year citation keys, such as Lee2019a and Lee2019b, and keeps a manuscript in step with them. You choose the order of the letters, which carry on past z as aa, ab and so on. While a manuscript is in circulation, you can add works without changing any key. Before publication, you can letter them all again, and have the citations updated to match.

## Try it
Make a project, and add the package to it:

```sh
stet new paper tool empty
cd paper
stet add PATH/TO/THIS/FOLDER local/citekeys
```

Save this as src/main.stet, and run it with `stet run`. The comments show what it prints.

```stet
import local/citekeys { Work }

// A manuscript, and the map that it's written with. Save the two together.
data Paper { text: Text, keys: Map<Text, Text> }

// Call this after every assignment. If the update is refused, the paper keeps its text and its map.
fn Paper.adopt(edit self, new_keys: Map<Text, Text>) {
  @text = citekeys.update_manuscript(@text, @keys, new_keys)
  @keys = new_keys
}

fn main() {
  ants = Work { id: "ants", author: "Lee", year: 2019 }
  bees = Work { id: "bees", author: "Lee", year: 2019 }
  wasps = Work { id: "wasps", author: "Lee", year: 2019 }
  months = Map.of_pairs([(ants.id, 2), (bees.id, 6), (wasps.id, 4)])
  var paper = Paper { text: "", keys: Map() }

  draft = citekeys.fresh([ants, bees], paper.keys, work => months[work.id])
  paper.adopt(draft.keys)
  Console.print("{paper.keys["ants"]} {paper.keys["bees"]}")  // Lee2019a Lee2019b
  paper.text = "Bees swarm [Lee2019b]."

  revision = citekeys.stable([ants, bees, wasps], paper.keys, work => months[work.id])
  paper.adopt(revision.keys)  // This would refuse the typo Lee2019c, which is now the key of wasps.
  Console.print(paper.keys["wasps"])  // Lee2019c

  reading = citekeys.read_manuscript(paper.text, paper.keys)
  Console.print("{reading.citations.size} cited, {reading.strays.size} stray")  // 1 cited, 0 stray

  published = citekeys.fresh([ants, bees, wasps], paper.keys, work => months[work.id])
  paper.adopt(published.keys)
  Console.print(paper.text)  // Bees swarm [Lee2019c].
}
```

## From a draft to a published manuscript
1. **Draft.** Assign keys with `fresh`, and then cite the works.
2. **Revise.** Add works with `stable`, and then cite the new ones.
3. **Check.** Call `read_manuscript`. Mend the citations that have the wrong letters, and decide whether to keep the works that are never cited.
4. **Publish.** Call `fresh` for the final keys.

After every assignment, call `update_manuscript` with the old map of keys and the new one, and then save the new text and the new map together. Do that even after `stable`, where no key changes, since the update refuses a typo that would become a citation of a new work.

If an update is refused, keep the old map, mend what the refusal names, and assign and update again.

## Assigning keys
A `Work` has an `author`, a `year` and an `id`, which is your own name for it. `work.bare_key()` returns its key without a suffix, and works that have the same bare key make up a *group*. A work that's alone in its group gets no suffix.

- `fresh(works, previous, sort_key)` letters every group again from a. It only uses `previous` to list the changes.
- `stable(works, previous, sort_key)` keeps every key in `previous`, even for works that are no longer listed. New works take the first free letters, in the order of their sort keys.
- `suffix_letters(number)` returns "" for 0, "a" for 1 and "aa" for 27.

Both modes return `keys`, which is a map from id to key, and `changes`. Pass `keys` as `previous` next time, and `Map()` the first time. A change whose `new_key` is none is for a work that you dropped.

`sort_key` returns anything that `<` compares, such as a number, a text or a tuple. Works that tie stay in the order that you listed them in, and a sort key with a NaN in it goes last. If it fails, so does the call, with the same failure. An assignment also fails with `RepeatedId` if two works have the same id, and with `SharedKey` if two works in `previous` have the same key.

## Reading and updating a manuscript
A manuscript is any text, whatever its markup. Lines count from 1, and each line feed ends one.

- A *citation* is one of the map's keys, byte for byte, with no ASCII letter or digit right before or after it.
- If a key ends in a digit and any letters a to z, its *stem* is the key without those letters.
- A *stray* is a stem and any such letters, which stands whole as a citation does, but isn't a key of the map. Beside Lee2019a and Lee2019b, both Lee2019 and Lee2019d are strays.
- Reading goes from the start, takes the longest citation or stray that begins at each place, and goes on after it. So if "van Lee2019" is a key, it doesn't also cite Lee2019.

`read_manuscript(manuscript, keys)` returns the `citations` (id, key and line) and the `strays` (spelling and line) in order, and the `uncited` ids in the map's order. It fails with `SharedKey` if two works have the same key.

`update_manuscript(manuscript, old_keys, new_keys)` returns the text with each citation replaced by its work's new key. The two maps can be any number of assignments apart, or written by hand. If any of these refusals applies, it fails with the first, which has a readable message.

| Refusal | Why | What it holds |
|-|-|-|
| `SharedKey` | Two works share a key in the old map, or else in the new one. | It has the key, two of its works, and `in_map`, which is `:old_map` or `:new_map`. Outside an update, that's none. |
| `MissingKeys` | A cited work has no key in the new map. | It lists every such citation, in order. |
| `NumericKeys` | A citation would change, and its old key is only digits 0 to 9, with or without one minus sign before them. | It lists every such citation, in order. |
| `Misread` | By the new map, the result wouldn't have exactly the replaced citations, as when a stray would become some work's key. | It has the first `line` of that result on which a citation would be gained, lost or changed. |

To get past `NumericKeys`, choose a key that's in neither the text nor the old map, such as `Anon1999`. Write it over each listed number that really is a citation, give it to that work in the old map, and update again.

To get past `Misread` after a revision, look at its line. Correct a typo to a key of the old map. If you cited a new work early, take that citation out until the new map is saved. If the line has a plain year, give the nameless work of that year a name.

## Limits
### When you assign keys
- A work's `id` has to stay the same from one assignment to the next.
- Spell each author one way. Names that differ in case, or in how an accent is encoded, are different authors, so their keys can look the same.
- Texts sort by their bytes, so `Part 10` comes before `Part 2`, and `Zebrafish` before `eLife`. If you want a bibliography's order, put it in the sort key.
- A key keeps every character outside ASCII, even a curly apostrophe or a no-break space. So O’Hara gets `O’Hara2018`, where O'Hara gets `OHara2018`. If your markup can't cite such a key, replace those characters in the name first.
- Give every work a name before you first assign its key. A nameless work's key may be just a number, such as `1999`. Reading counts `In 1999` and `$1999.50` as citations of it, and an update refuses to change them.
- A hyphen right before a kept key's last digits is always taken for a minus sign. So a handwritten `Lee-2019a` counts as Lee in -2019, and a new work by Lee in 2019 can get `Lee2019a` beside it.
- `suffix_letters` panics on a number below 0 or above 2^56.

### When you read or update
The package knows nothing of markup, or of what a writer meant, and gives no warning in these cases.

- Updating a text twice with the same two maps can move its citations to other works.
- A mistyped name or year isn't a stray, so an empty list of strays doesn't show that every citation is good.
- A key inside a file name or an address counts as a citation, so `figures/Lee2019a.png` is updated too.
- In shorthand such as `Lee2019a,b`, the `b` is neither read nor updated, so write both keys out first.
- A key right after an escape that ends in a letter or digit, as in `\nLee2019a` or `%20Lee2019a`, is neither read nor updated, so decode the text first.
- The end of a name can be another work's key. `Smith-Jones2021`, typed for `SmithJones2021`, cites `Jones2021` if that's a key.
- A character outside ASCII never joins a word, so a key can be read inside Chinese prose or a longer Chinese name. If `林2020` is the only key, `小林2020` cites it.
- A suffix that's typed in another script, or set apart as in `Lee2019*a*`, leaves a citation of the bare key, if a work has that key.

### Size and speed
- Reading or updating takes a few seconds at most, with up to 10 MB of manuscript, before and after the update, and 200,000 keys of up to 300 bytes each. More or longer keys still work, in time that grows with their total size.
- Text that's made to be slow, with pieces of different keys at almost every byte, may take longer. One update took 13 s.
- Each reading or update takes time for the whole map, however short the text, so many small files are best joined.

## How a name is spelled in a key
A key has the name's ASCII letters, its digits and its characters outside ASCII, in their order. ASCII spaces, control characters and punctuation are left out, hyphens and underscores too. The year follows, with its minus sign if it has one. Your sort key still sees the author as you wrote it.

| Author | Year | Key |
|-|-|-|
| van der Berg | 2020 | `vanderBerg2020` |
| de Brún, J. | 2019 | `deBrúnJ2019` |
| Pseudo-Plato | -380 | `PseudoPlato-380` |
| ? | 1999 | `1999` |

Names that are spelled the same in a key share their letters, so O'Neil and ONeil in 2018 get `ONeil2018a` and `ONeil2018b`.

### Keys in the old spelling
Earlier versions of the package wrote a name as it was given, as in `de Wit2019a`. `stable` keeps such a key byte for byte, and a manuscript has to cite it that way. To respell it, call `fresh` and then `update_manuscript`.

To decide which keys are free, and which group an unlisted work counts in, `stable` takes each kept key in *today's spelling*. So beside `de Wit2019a` and `de Wit2019b`, a third work gets `deWit2019c`. A key that has a stem keeps its last digits, a minus sign right before them and its suffix, and the rest is spelled as a name is. Any other key is taken as it is. Two kept keys that now read alike aren't a shared key.

## What's proved
These rules are proved for both modes, with the types of sort key that are listed below.

- Every listed work gets a key, and no two works share one, byte for byte.
- A new key is the name as it's spelled above, the year and a suffix, and no free letters are skipped. A key is free if no work's key would be that one in today's spelling. `bare_key` gives the same without the suffix.
- Within a group, the letters that an assignment gives out follow the sort key, ties follow the list, and NaNs go last.
- Different suffix numbers have different letters, and no letters are left out.
- The changes list each old key that changed or was dropped, once, with its work's new key or none, and nothing else.
- An assignment is refused exactly when an id is repeated or a previous key is shared, and the refusal names works that are at fault. Otherwise it fails exactly when the sort key fails for a work that's to be given a key.
- In a fresh assignment, a work has no suffix exactly when it's alone in its group.
- In stable mode, every work in the previous map keeps exactly its old key, and a new work never gets a key that a kept key would be in today's spelling. A new work has no suffix exactly when its bare key is free and it's alone in its group, where unlisted works count too.

These are proved for manuscripts, where a citation is as defined above, whatever the writer meant.

- Reading gives exactly the citations, strays and uncited works, in order and with the right ids and lines. It's refused exactly when two works share a key.
- An updated manuscript cites the same works as before, in the same order and places. Nothing else becomes a citation, and no byte outside a citation changes. That the result has just those citations is checked on every call, by reading it again.
- An update never changes a citation whose old key is only a number.
- An update is refused only for the first of the four reasons that applies, and the refusal holds what the table says.

It's also proved that the package's own code has no index or sum that can panic, and that its loops end. Your sort key may still panic, or not return. The proofs assume that Stet's standard library, which does the sorting, keeps its own claims.

The proofs of `stable` and `fresh` cover any sort key that has no effects, gives the same answer each time for a work, and returns `Int`, `Text`, `Str`, `F64`, `(Int, Text)`, `(Int, Str)`, `(Int, Int)`, `(Int, F64)` or `(Int, Int, Text)`. It may fail, though they use a sample type of failure in place of yours. For another type, put a claim on your own function that calls the package, and `stet prove` tries to prove it. test/importer.sh shows how, and also proves that keys stay unique and are kept when the sort key is random.

## What's only tested
- A sort key's failure reaches the caller unchanged. For one sort key, which looks works up in a map, it's proved that the failure names a missing work.
- Bad input is refused before the sort key is asked.
- The letters are in the right order for a `Bool`, a `u64`, a `Duration`, a list of floats and a record.
- The changes are in the order of the previous map.
- The refusals' messages are worded rightly, and `in_map` is none outside an update.
- The package is quick with 200,000 works in one group, with a name of 10 MB, and with manuscripts and keys of the sizes above.
- The example prints what its comments say and refuses the typo, and `stet add` warns of no guard or loop.

The tests also compare assigning, reading and updating with slow models, on generated inputs and on every small case of several kinds.

## Working on the package
AGENTS.md says where the code is, and what belongs in test/, tests/ and bench/.
