// Reads a manuscript's citations, and carries new keys into it.

part of citekeys

// Lines count from 1, and each line feed ends one.
pub data Citation { id: Text, key: Text, line: Int }

// A stray looks like a key of the map, but has other letters or none, as Lee2019d beside Lee2019a.
pub data Stray { spelling: Text, line: Int }

// citations and strays are in the manuscript's order, with repeats. uncited has the ids of the
// works that are never cited, in the map's order.
pub data Reading { citations: List<Citation>, strays: List<Stray>, uncited: List<Text> }

// A citation is a key with no ASCII letter or digit right before or after it. Where citations or
// strays overlap, the one that begins first counts, and of those the longest.
pub fn read_manuscript(manuscript: Str, keys: Map<Text, Text>) -> Reading fails SharedKey {
  given = Register.of(keys)
  var citations = List<Citation>(), strays = List<Stray>(), cited = Set<Text>()
  for mention in mentions.find(manuscript, keys) {
    spelling = mentions.text_at(manuscript, mention.place)
    if given.holder(spelling) is some(id) {
      citations.push(Citation { id, key: spelling, line: mention.line })
      cited.add(id)
    } else {
      strays.push(Stray { spelling, line: mention.line })
    }
  }

  Reading { citations, strays, uncited: keys.keys().filter(id => not cited.has(id)) }
}
