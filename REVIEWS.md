# Reviews

## 2027-01-07, at 36768ce
I found no answer that breaks a rule, and one minor bug in speed. The first point for the owner matters more than that bug, since it spoils a manuscript with no warning.

### What I tried
All of it was from a separate program that imports the package.
- 48,000 assignments, readings and updates, against a new model in Python. They had ties, corrections, withdrawals, handwritten keys, keys in the old spelling, odd names, and the least and greatest years. Every answer and refusal agreed.
- 14 types of sort key, with many ties and up to 70,000 works, and a sort key that calls the package itself. The order was right each time.
- Both modes with 400,000 works in five shapes, each under 1 s, and manuscripts of 10 MB with 200,000 keys of 12 to 270 bytes.
- Prose that looks like a key, keys inside other keys, and the gaps that README.md and NOTES.md name.

### Bug: reading and updating are too slow when many keys are long (minor)
- **Input:** a map of 200,000 keys. Key n is 244 x's, then n in six digits, then 2019. The manuscript is `hi`. For the update, each work takes the next one's key.
- **Right answer:** the result within a few seconds. NOTES.md promises that for 200,000 keys and 10 MB, and sets no limit on a key's length.
- **What it did:** the results were right, but reading took 9 s and updating 19 s, and memory reached 2.7 GB.

A user would only meet this with a very large library and long names, as when `author` holds a paper's whole list of authors. With such keys and a manuscript of 10 MB:

| Authors in a key | Bytes in a key | Read | Update | Memory |
|-|-|-|-|-|
| 2 | 22 | 1.5 s | 3 s | 0.4 GB |
| 6 | 57 | 3 s | 5 s | 0.7 GB |
| 15 | 137 | 7 s | 13 s | 1.5 GB |
| 30 | 271 | 16 s | 31 s | 2.9 GB |

### For the owner to decide
Each of these follows the rules as they're written, but could hurt a user. The worst is first.

1. **A work with no name turns its year into a citation everywhere.** A work by `?` in 1999 gets the key `1999`. Add a second nameless work from 1999, assign afresh and update, and `In 1999 it cost $1999.50 [@1999].` becomes `In 1999a it cost $1999a.50 [@1999a].` with no refusal. Renaming the author to Anon gives `In Anon1999 it cost $Anon1999.50 [@Anon1999].` Dates and DOIs change in the same way. The other way round, a plain 1999 in the prose blocks an update that drops the work, or that shortens its key from `1999a`. Should an update refuse to change a key that's only a number, or should such a work get a stand-in name?
2. **A citation that's missed keeps its old letter, and so cites another work.** When Lee2019a and Lee2019b trade places, `[@Lee2019a,b]` becomes `[@Lee2019b,b]`, which loses one work. A key right after an escape is missed too: `See\nLee2019a and Lee2019b`, with a backslash and an n as in JSON, becomes `See\nLee2019a and Lee2019a`. Neither is refused. Should an update warn of these?
3. **The end of a name can be read as another author's key.** With the keys `SmithJones2021` and `Jones2021`, a writer who types `[@Smith-Jones2021]` is taken to cite Jones, and no stray is reported. An update then gives it Jones's new letter. The same goes for `van der Berg2020` beside `Berg2020`, and for an unlisted `O’Hara2018` beside `Hara2018`. It's likelier now that a key isn't spelled as its name is.
4. **Updating twice moves citations to other works.** After the trade above, a second update turns `Lee2019b` back into `Lee2019a`, with no refusal. README.md warns of it.
5. **A file name is updated with the text.** `figures/Lee2019a.png` becomes `figures/Lee2019b.png`, which may be another work's figure. README.md warns of it.
6. **Different keys can look the same, or be the same to another tool.** De Long and Delong in 2020 get `DeLong2020` and `Delong2020`, which are one key to a tool that ignores case. Two encodings of Müller both read `Müller2019`. In stable mode, `vanderBerg2020a` goes to a new work beside an old `van der Berg2020a`, which is the open question in NOTES.md. README.md warns of these.
7. **Some new keys still have a space or punctuation.** Le Guin with a no-break space keeps it, and O’Hara keeps its curly apostrophe. The ticket asked for that, and README.md warns of it.

## 2027-01-07, at 4fdc819
A second look at the same code, where the review above didn't look. I found no new bug. The bug above is still there: reading took 10 s, and updating 19 s and 2.6 GB.

### What I tried
All of it was from separate programs that import the package.
- 5,000 histories of eight revisions, run as tasks, with each manuscript built from a known list of citations. They had names that end in other names, several scripts, seven kinds of markup, corrections, withdrawals, and a map saved as JSON between revisions. Every reading and update was right and none was refused. Updating back gave the first text, and a second fresh assignment listed no changes.
- Sort keys that read a file or the clock, or that fail partway through the list. Sort keys with both zeros, infinities, NaNs inside records and lists, the least and greatest Int, and NUL bytes. The lists had 0 to 5,000 works, and each order and failure was right.
- Manuscripts of 10 MB with 5 million citations, 3 million strays, 900,000 missing keys, Chinese keys, 2,000 keys inside one another, only line feeds or only digits. Each call took under 2 s and about 1 GB at most. A manuscript of 94 MB took 5 s to update.
- `stet release`, of the package and of an importer whose sort keys no proof covers. Both passed.

I didn't try a build for JavaScript.

### For the owner to decide
These also follow the rules as they're written, but could hurt a user. The worst is first.

1. **A revision can turn a stray into a citation of another work.** With ants Lee2019a and bees Lee2019b, the typo in `Bees swarm [Lee2019c].` is a stray. Add wasps with `stable`, and it cites wasps, with no stray reported then or later. README.md says to revise and then check, and that a revision needs no update, so its steps never catch this. An update from the first map to the second does refuse it. Should the steps check before revising, or run an update after each revision?
2. **Chinese prose and names are read as citations.** Chinese has no spaces, so a name and then a year is ordinary prose. When `王明2020` gains a letter, `王明2020年加入本校` ("Wang Ming joined us in 2020") becomes `王明2020b年加入本校`, with no refusal. A correctly spelled key of an unlisted author is changed too: beside the key `林2020`, `[@小林2020]` cites 林 and becomes `[@小林2020b]`. The ticket on manuscripts asked that a key between Chinese characters count. Should that hold even when the key itself begins with one?
3. **A suffix that's set apart, or typed in another script, cites the bare key's work.** Stable mode often leaves Lee2019 beside Lee2019a. Then `Lee2019*a*`, `Lee2019</w:t><w:t>a` in a Word file's XML, and `Lee2019ａ` with a full-width letter all cite Lee2019, with no stray. An update makes the first `Lee2019a*a*`. The likeliest case is `Иванов2020а` typed with a Cyrillic а, which looks just like the right key, and becomes `Иванов2020aа`. Should a letter outside ASCII right after a key be reported?
4. **A check finds no stray when the name or year is mistyped.** Beside `vanderBerg2020a`, none of `VanderBerg2020a`, `vanderBerg2020A` and `vanderBerg2002a` is reported. And after Lee is corrected to Li and the text is updated, the stray `Lee2019` stays in the text but is no longer reported. A user could take an empty list of strays to mean that every citation is good.
5. **A manuscript in many files is slow with a large library.** Each call takes time for the whole map, however short the text. With 200,000 keys of about 11 bytes, updating 100 notes of 1 KB took 35 s, and the same notes joined into one text took 0.5 s. With 20,000 keys they took 2 s. Each call keeps the promise in NOTES.md. Should there be a call that takes several texts?
6. **Titles aren't sorted as a bibliography sorts them.** With the title as the sort key, the letters go to `Part 10`, `Part 2`, `Zebrafish`, `eLife at ten` and `Études`, in that order, since `<` compares bytes. The caller can mend that in the sort key, but isn't told to.
7. **A shared key's message points to the wrong map.** When it's an update's new map that has the shared key, the message is still `the works a and b both had the key z`, and the failure doesn't say which map it's in.
