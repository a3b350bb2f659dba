# Reviews

## 2027-01-07, at 36768ce
I found no answer that breaks a rule, and one minor bug in speed. The first point for the owner matters more than that bug, since it spoils a manuscript with no warning.

### What I tried
All of it was from a separate program that imports the package.
- 48,000 assignments, readings and updates, against a new model in Python. They had ties, corrections, withdrawals, handwritten keys, keys in the old spelling, odd names, and the least and greatest years. Every answer and refusal agreed.
- 14 types of sort key, with many ties and up to 70,000 works, and a sort key that calls the package itself. The order was right each time.
- Both modes with 400,000 works in five shapes, each under 1 s, and manuscripts of 10 MB with 200,000 keys of 12 to 270 bytes.
- Prose that looks like a key, keys inside other keys, and the gaps that README.md and NOTES.md name.

### Bug: reading and updating are too slow when many keys are long (minor)
- **Input:** a map of 200,000 keys. Key n is 244 x's, then n in six digits, then 2019. The manuscript is `hi`. For the update, each work takes the next one's key.
- **Right answer:** the result within a few seconds. NOTES.md promises that for 200,000 keys and 10 MB, and sets no limit on a key's length.
- **What it did:** the results were right, but reading took 9 s and updating 19 s, and memory reached 2.7 GB.

A user would only meet this with a very large library and long names, as when `author` holds a paper's whole list of authors. With such keys and a manuscript of 10 MB:

| Authors in a key | Bytes in a key | Read | Update | Memory |
|-|-|-|-|-|
| 2 | 22 | 1.5 s | 3 s | 0.4 GB |
| 6 | 57 | 3 s | 5 s | 0.7 GB |
| 15 | 137 | 7 s | 13 s | 1.5 GB |
| 30 | 271 | 16 s | 31 s | 2.9 GB |

### For the owner to decide
Each of these follows the rules as they're written, but could hurt a user. The worst is first.

1. **A work with no name turns its year into a citation everywhere.** A work by `?` in 1999 gets the key `1999`. Add a second nameless work from 1999, assign afresh and update, and `In 1999 it cost $1999.50 [@1999].` becomes `In 1999a it cost $1999a.50 [@1999a].` with no refusal. Renaming the author to Anon gives `In Anon1999 it cost $Anon1999.50 [@Anon1999].` Dates and DOIs change in the same way. The other way round, a plain 1999 in the prose blocks an update that drops the work, or that shortens its key from `1999a`. Should an update refuse to change a key that's only a number, or should such a work get a stand-in name?
2. **A citation that's missed keeps its old letter, and so cites another work.** When Lee2019a and Lee2019b trade places, `[@Lee2019a,b]` becomes `[@Lee2019b,b]`, which loses one work. A key right after an escape is missed too: `See\nLee2019a and Lee2019b`, with a backslash and an n as in JSON, becomes `See\nLee2019a and Lee2019a`. Neither is refused. Should an update warn of these?
3. **The end of a name can be read as another author's key.** With the keys `SmithJones2021` and `Jones2021`, a writer who types `[@Smith-Jones2021]` is taken to cite Jones, and no stray is reported. An update then gives it Jones's new letter. The same goes for `van der Berg2020` beside `Berg2020`, and for an unlisted `O’Hara2018` beside `Hara2018`. It's likelier now that a key isn't spelled as its name is.
4. **Updating twice moves citations to other works.** After the trade above, a second update turns `Lee2019b` back into `Lee2019a`, with no refusal. README.md warns of it.
5. **A file name is updated with the text.** `figures/Lee2019a.png` becomes `figures/Lee2019b.png`, which may be another work's figure. README.md warns of it.
6. **Different keys can look the same, or be the same to another tool.** De Long and Delong in 2020 get `DeLong2020` and `Delong2020`, which are one key to a tool that ignores case. Two encodings of Müller both read `Müller2019`. In stable mode, `vanderBerg2020a` goes to a new work beside an old `van der Berg2020a`, which is the open question in NOTES.md. README.md warns of these.
7. **Some new keys still have a space or punctuation.** Le Guin with a no-break space keeps it, and O’Hara keeps its curly apostrophe. The ticket asked for that, and README.md warns of it.
