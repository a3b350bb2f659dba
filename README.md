# citekeys
A Stet package that assigns author-year citation keys, such as Lee2019a and Lee2019b. Your sort key decides the order of the letters, which carry on past z as aa, ab and so on. Keys that are already in circulation can be kept as they are. It also reads a manuscript's citations, and carries new keys into it.

Add it to your project with `stet add PATH/TO/THIS/FOLDER local/citekeys`, and then:

```stet
import local/citekeys { Work }

// A manuscript, and the map that it's written with. Save the two together.
data Paper { text: Text, keys: Map<Text, Text> }

// Call this after every assignment. If the update is refused, the paper keeps its text and its map.
fn Paper.adopt(edit self, new_keys: Map<Text, Text>) {
  @text = citekeys.update_manuscript(@text, @keys, new_keys)
  @keys = new_keys
}

fn main() {
  ants = Work { id: "ants", author: "Lee", year: 2019 }
  bees = Work { id: "bees", author: "Lee", year: 2019 }
  wasps = Work { id: "wasps", author: "Lee", year: 2019 }
  months = Map.of_pairs([(ants.id, 2), (bees.id, 6), (wasps.id, 4)])
  var paper = Paper { text: "", keys: Map() }

  draft = citekeys.fresh([ants, bees], paper.keys, work => months[work.id])
  paper.adopt(draft.keys)
  Console.print("{paper.keys["ants"]} {paper.keys["bees"]}")  // Lee2019a Lee2019b
  paper.text = "Bees swarm [Lee2019b]."

  revision = citekeys.stable([ants, bees, wasps], paper.keys, work => months[work.id])
  paper.adopt(revision.keys)  // This would refuse the typo Lee2019c, which is now the key of wasps.
  Console.print(paper.keys["wasps"])  // Lee2019c

  reading = citekeys.read_manuscript(paper.text, paper.keys)
  Console.print("{reading.citations.size} cited, {reading.strays.size} stray")  // 1 cited, 0 stray

  published = citekeys.fresh([ants, bees, wasps], paper.keys, work => months[work.id])
  paper.adopt(published.keys)
  Console.print(paper.text)  // Bees swarm [Lee2019c].
}
```

| Call | What it does |
|-|-|
| `stable(works, previous, sort_key)` | Keeps every key in `previous`, even for works that are no longer listed. New works take the first free letters, in the order of their sort keys. |
| `fresh(works, previous, sort_key)` | Letters every group again from a. `previous` is only used to list the changes. |
| `read_manuscript(manuscript, keys)` | Returns the `citations` (id, key and line) and the `strays` (spelling and line) in order, and the `uncited` ids in the map's order. |
| `update_manuscript(manuscript, old_keys, new_keys)` | Returns the manuscript with each citation replaced by its work's new key. Every other byte stays. |
| `suffix_letters(number)` | Returns "" for 0, "a" for 1 and "aa" for 27. A number below 0 or above 2^56 panics. |
| `work.bare_key()` | Returns the key without a suffix, spelled as below. Works with the same one make up a *group*. |

- A work's `id` is your own name for it, and has to stay the same from one assignment to the next.
- Spell each author one way. Names that differ in case, or in how an accent is encoded, are different authors, so their keys can look the same.
- Both modes return `keys`, a map from id to key, and `changes`. Save `keys`, and pass it as `previous` next time. The first time, pass `Map()`. A change whose `new_key` is none is for a work that you dropped.
- `sort_key` returns anything that `<` compares, such as a number, a text or a tuple. Works that tie stay in the order that you listed them in, and a sort key with a NaN in it goes last. If it fails, so does the call, with the same failure.
- An assignment fails with `RepeatedId` if two works have the same id, and with `SharedKey` if two works in `previous` have the same key.

## How a name is spelled in a key
A key has the name's ASCII letters, its digits and its characters outside ASCII, in their order. Spaces, tabs, line breaks, other control characters and punctuation in ASCII are left out, hyphens and underscores too, and nothing takes their place. The year follows, with its minus sign if it has one. Your sort key still sees the author as you wrote it.

| Author | Year | Key |
|-|-|-|
| van der Berg | 2020 | `vanderBerg2020` |
| Lee, J. | 2019 | `LeeJ2019` |
| de Brún | 2019 | `deBrún2019` |
| Pseudo-Plato | -380 | `PseudoPlato-380` |
| ? | 1999 | `1999` |

- Every character outside ASCII stays byte for byte, even a curly apostrophe or a no-break space. So O’Hara gets `O’Hara2018`, where O'Hara gets `OHara2018`. If your markup can't cite such a key, replace those characters in the name first.
- Names that are spelled the same in a key share their letters. O'Neil and ONeil in 2018 get `ONeil2018a` and `ONeil2018b`.
- `stable` keeps a key from an earlier version of the package, such as `de Wit2019a`, byte for byte, and a manuscript has to cite it that way. To respell the old keys, call `fresh` and then `update_manuscript`, as in step 4 below.
- To decide which keys are free, and which group an unlisted work counts in, `stable` takes each kept key in *today's spelling*. So beside `de Wit2019a` and `de Wit2019b`, a third work gets `deWit2019c`. If a key ends in digits and any letters a to z, those stay, with a minus sign right before the digits, and the rest is spelled as a name is. Any other key is taken as it is. Two kept keys that now read alike aren't a shared key.
- A hyphen right before a kept key's last digits is always taken for a minus sign. So a handwritten `Lee-2019a` counts as Lee in -2019, and a new work by Lee in 2019 can get `Lee2019a` beside it.

## From a draft to a published manuscript
After every assignment, even a stable one, call `update_manuscript` with the map that the text was written with and the new one, before you save the new map. Then save the new text and the new map together, since updating a text twice would move its citations to other works.

1. **Draft.** Assign keys with `fresh`, update the manuscript from an empty map, and save both. Then cite the works.
2. **Revise.** Add works with `stable`, update the manuscript, and save both. Then cite the new works. No key changes, so the text comes back as it was, but the update refuses a typo that would become a citation of a new work.
3. **Check.** Call `read_manuscript`. Mend the strays, and decide whether to keep the works that are never cited.
4. **Publish.** Call `fresh` for the final keys, update the manuscript, and save both.

If an update is refused, don't save the new map. Keep the old one, mend what the refusal names, and assign and update again. After a revision the refusal is `Misread`, and its line has something that the new map would read differently. If that's a typo, correct it to a key of the old map. If you cited a new work early, take that citation out, and put it back once the new map is saved. If it's a plain year, give the nameless work of that year a name.

A manuscript is any text, whatever its markup. A *citation* is one of the map's keys, byte for byte, with no ASCII letter or digit right before or after it. A *stray* stands whole in the same way, but has the wrong suffix. It comes from a key that ends in a digit and any letters a to z, by changing, adding or dropping those letters, and it isn't itself a key of the map. Beside Lee2019a and Lee2019b, both Lee2019 and Lee2019d are strays. Reading goes from the start and takes the longest of either, so if "van Lee2019" is a key, it doesn't also cite Lee2019. Lines count from 1, and each line feed ends one.

An update's two maps can be any number of assignments apart, or written by hand. It returns no text if one of these applies, and fails with the first that does. Each has a readable message.

| Failure | Why | What it holds |
|-|-|-|
| `SharedKey` | Two works share a key in the old map, or else in the new one. Reading refuses such a map too. | The key, two of its works, and `in_map`, which is `:old_map` or `:new_map`. That's none when reading or an assignment refuses its one map. |
| `MissingKeys` | A cited work has no key in the new map. Dropping a work that's never cited is fine. | Every such citation, in order |
| `NumericKeys` | A citation would change, and its old key is only a number: digits 0 to 9, with or without one minus sign before them. Such a key is fine if it stays the same, or is never cited. | Every such citation, in order |
| `Misread` | By the new map, the result wouldn't have exactly the replaced citations, as when a stray would become some work's key. | The first `line` of that result on which a citation would be gained, lost or changed |

An update can't change a key that's only a number, such as the `1999` of a work with no name, since the text can't show whether `In 1999` or `$1999.50` cites it. To get past `NumericKeys`, choose a key that's in neither the text nor the old map, such as `Anon1999`. Write it by hand over each listed number that really is a citation, give it to that work in the old map, and update again. To avoid all this, give such a work a name before you first assign its key.

Reading or updating takes a few seconds at most, with up to 10 MB of manuscript, before and after the update, and 200,000 keys of up to 300 bytes each. More or longer keys still work, in time that grows with their total size. Text that was made to be slow, with pieces of different keys at almost every byte, has taken up to 13 s to update.

The package knows nothing of markup, and gives no warning in these cases:
- Reading counts a plain year or a price as a citation, if that number is a key.
- A key inside a file name or an address counts as a citation, so `figures/Lee2019a.png` is updated too.
- In shorthand such as `Lee2019a,b` only the whole key counts. The `b` is neither read nor updated, so write both keys out first.
- A key right after an escape that ends in a letter or digit, as in `\nLee2019a` or `%20Lee2019a`, is neither read nor updated, so decode the text first.
- The end of a name can be another work's key. `Smith-Jones2021`, typed for `SmithJones2021`, cites `Jones2021` if that's a key.

## What's proved
The rules for `stable` and `fresh` are proved for the usual types of sort key, which are listed below.

- Every listed work gets a key, and no two works share one. Keys are compared byte for byte.
- In stable mode, every work in the previous map keeps exactly its old key, and the list of changes is empty.
- In stable mode, a new work never gets a key that a kept key would be in today's spelling. So beside a key that has a name as it was given, a year and a suffix, no new work gets that author, year and suffix, unless a hyphen in the name is taken for a minus sign.
- A new key is the author's part, the year and a suffix, and no free letters are skipped. `bare_key` gives the same without the suffix. A key is free if no work's key would be that one in today's spelling.
- The author's part has exactly the name's ASCII letters, its digits and its characters outside ASCII, in their order. A new key has no ASCII space, control character or punctuation, apart from a minus sign if its year is negative.
- Within a group, the letters follow the sort key, ties follow the list, and NaNs go last. That's among all works in a fresh assignment, and among the new ones in stable mode.
- In a fresh assignment, a work has no suffix exactly when it's alone in its group.
- In stable mode, a new work has no suffix exactly when it's alone in its group and its bare key is free. A work that's in the previous map, but no longer listed, still counts in the group that its key names, in today's spelling.
- Different suffix numbers have different letters. They run from a to z, then aa, ab and so on, with none left out.
- The changes list each old key that changed or was dropped, once, and nothing else. Each gives the same work's new key, or none if it was dropped.
- An assignment is refused exactly when an id is repeated or a previous key is shared. The refusal names such an id, or such a key and two works that hold it.
- Otherwise an assignment fails exactly when the sort key fails for a listed work. In stable mode, only new works count.
- Reading gives exactly the citations and strays that the rules above define, in order and with the right ids and lines, and exactly the uncited works in the map's order. It's refused exactly when two works share a key.
- An updated manuscript cites the same works as before, in the same order and places. Nothing else becomes a citation, and no byte outside a citation changes. That the result has just those citations is checked on every call, by reading it again.
- An update never changes a citation whose old key is only a number.
- An update is refused only for the first of the four reasons that applies, and the refusal holds what the table above says.
- The package's own code has no index or sum that can panic, and its loops end. Your sort key may still panic, or not return.

### Where the proofs stop
In these rules, a citation is whatever matches a key as defined above, which may not be what the writer meant. So an update can still change a file name, or miss a citation in shorthand or after an escape.

Stet proves `stable` and `fresh` separately for each type of sort key. They're proved for any sort key that has no effects, gives the same answer each time for a work, and returns one of these:

- `Int`, `Text`, `Str` or `F64`
- `(Int, Text)`, `(Int, Str)`, `(Int, Int)`, `(Int, F64)` or `(Int, Int, Text)`

The sort key may fail, though the proofs use a sample type of failure in place of yours. For a sort key that returns random numbers, test/importer.sh proves that every work still gets a key of its own, and that old keys are kept.

For another type, put a claim on your own function that calls the package, and `stet prove` tries to prove that claim for your sort key. test/importer.sh has an example. The proofs assume that Stet's standard library, which does the sorting, keeps its own claims.

## What's only tested
- That a sort key's failure reaches the caller unchanged. For one sort key, which looks up a month and title in a map, it's proved that the failure names a work that's missing.
- That bad input is refused before the sort key is asked.
- The order of the letters for a `Bool`, a `u64`, a `Duration`, a list of floats and a record.
- The order of the changes, which is that of the previous map.
- Speed, with 200,000 works in one group, with a name of 10 MB, and with manuscripts of 10 MB and 200,000 keys. The keys are short, or of up to 300 bytes in several shapes, and a few are far longer.
- The wording of the refusals' messages, and that `in_map` is none outside an update.
- That the example above prints what its comments say and refuses the typo, and that `stet add` warns of no guard or loop.

The tests also compare both modes with a slow model, on generated histories of up to 40 works. Those have names with punctuation, additions, corrections, withdrawals, handwritten keys and lookups that fail. The model is also tried on every set of gaps among b, y, z, aa, ab and ac, on every pair from a list of handwritten keys, and beside every short key made from five pieces of text.

Reading and updating are compared with a slow model too, on generated maps and manuscripts, on every pair of short keys, and on every short manuscript, all made from eight pieces of text.
