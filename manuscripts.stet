// Reads a manuscript's citations, and carries new keys into it.

part of citekeys

// Lines count from 1, and each line feed ends one.
pub data Citation { id: Text, key: Text, line: Int }

// A stray looks like a key of the map, but has other letters or none, as Lee2019d beside Lee2019a.
pub data Stray { spelling: Text, line: Int }

// citations and strays are in the manuscript's order, with repeats. uncited has the ids of the
// works that are never cited, in the map's order.
pub data Reading { citations: List<Citation>, strays: List<Stray>, uncited: List<Text> }

// A citation is a key with no ASCII letter or digit right before or after it. Where citations or
// strays overlap, the one that begins first counts, and of those the longest.
pub fn read_manuscript(manuscript: Str, keys: Map<Text, Text>) -> Reading fails SharedKey {
  claim fails == not register.are_unique(keys)
  claim if fails SharedKey(problem) { register.is_shared(keys, problem) }
  claim if succeeds {
    lists_citations(result.citations, manuscript, keys, citations_in(manuscript, keys))
  }

  claim if succeeds {
    lists_strays(result.strays, manuscript, strays_in(manuscript, keys))
  }

  claim if succeeds {
    result.uncited == keys.keys().filter(id => result.citations.all(citation => citation.id != id))
  }

  given = Register.of(keys)
  var citations = List<Citation>(), strays = List<Stray>(), cited = Set<Text>()
  spec spans = mentions.mentions_in(manuscript, keys)
  for at, mention in mentions.find(manuscript, keys) {
    invariant lists_citations(
      citations,
      manuscript,
      keys,
      spans[..at].filter(span => is_key_at(manuscript, keys, span)),
    )
    invariant lists_strays(
      strays,
      manuscript,
      spans[..at].filter(span => not is_key_at(manuscript, keys, span)),
    )
    invariant every id: Text {
      cited.has(id) == citations.any(citation => citation.id == id)
    }

    prove mention.place.span() == spans[at]
    if given.holder(mention.spelling) is some(id) {
      citations.push(Citation { id, key: mention.spelling, line: mention.line })
      cited.add(id)
    } else {
      strays.push(Stray { spelling: mention.spelling, line: mention.line })
    }
  }

  Reading { citations, strays, uncited: keys.keys().filter(id => not cited.has(id)) }
}

// Every citation of a work that has no key in the new map, in the manuscript's order.
pub data MissingKeys { citations: List<Citation> }

MissingKeys is Shown {
  fn text(self) -> Text {
    listed = @citations.map(cited => "{cited.id} (cited as {cited.key} on line {cited.line})")
    "the new map has no key for {listed.join(", ")}"
  }
}

// The first line of the updated manuscript on which a citation would be gained, lost or changed.
pub data Misread { line: Int }

Misread is Shown {
  fn text(self) -> Text {
    "with the new keys, a citation would be gained, lost or changed on line {@line}"
  }
}

// Replaces each citation, as old_keys reads it, with its work's key in new_keys, and leaves every
// other byte alone. The first of the failures that applies is the one that's given.
pub fn update_manuscript(
  manuscript: Str,
  old_keys: Map<Text, Text>,
  new_keys: Map<Text, Text>,
) -> Text fails SharedKey | MissingKeys | Misread {
  old_register = Register.of(old_keys)
  new_register = Register.of(new_keys)
  (updated, replaced) =
    replace_citations(manuscript, find_cited(manuscript, old_register), new_keys)

  // No two works share a new key, so a citation in the same place is of the same work.
  found = find_cited(updated, new_register).map(cited => cited.place)
  if first_difference(replaced, found) is some(at) {
    fail Misread { line: 1 + updated.bytes.first_items(at).count(byte => byte == '\n') }
  }

  updated
}

data Cited { place: Place, citation: Citation }

fn find_cited(manuscript: Str, given: Register) -> List<Cited> {
  mentions.find(manuscript, given.keys).filter_map(mention => {
    id = try given.holder(mention.spelling)
    Cited {
      place: mention.place,
      citation: Citation { id, key: mention.spelling, line: mention.line },
    }
  })
}

// Returns the new text, and the place of each new key in it.
fn replace_citations(
  manuscript: Str,
  all_cited: [Cited],
  new_keys: Map<Text, Text>,
) -> (Text, List<Place>) fails MissingKeys {
  var updated = "", places = List<Place>(), missing = List<Citation>(), done = 0
  for cited in all_cited {
    updated.add(mentions.between(manuscript, done, cited.place.start))
    start = updated.size
    if new_keys.get(cited.citation.id) is some(key) {
      updated.add(key)
    } else {
      missing.push(cited.citation)
    }

    places.push(Place { start, end: updated.size })
    done = cited.place.end
  }

  if not missing.is_empty() { fail MissingKeys { citations: missing } }
  updated.add(mentions.between(manuscript, done, manuscript.size))
  (updated, places)
}

// Returns the start of the first place that's in only one of two lists, which are both in order.
fn first_difference(a: [Place], b: [Place]) -> Size? {
  same = a.common_prefix(b).size
  match (a.get(same), b.get(same)) {
    (some(first), some(second)) => min(first.start, second.start)
    (some(only), none) | (none, some(only)) => only.start
    (none, none) => none
  }
}

// The claims above are written in terms of these definitions, which are never compiled.

spec fn citations_in(text: Str, keys: Map<Text, Text>) -> [Span] {
  mentions.mentions_in(text, keys).filter(span => is_key_at(text, keys, span))
}

spec fn strays_in(text: Str, keys: Map<Text, Text>) -> [Span] {
  mentions.mentions_in(text, keys).filter(span => not is_key_at(text, keys, span))
}

spec fn is_key_at(text: Str, keys: Map<Text, Text>, span: Span) -> Bool {
  any _, key in keys { is_written_at(text, key, span) }
}

spec fn is_written_at(text: [u8], spelling: [u8], span: Span) -> Bool {
  0 <= span.start <= span.end <= text.size and text[span.start..span.end] == spelling
}

spec fn is_citation_at(citation: Citation, text: Str, keys: Map<Text, Text>, span: Span) -> Bool {
  keys.get(citation.id) == citation.key
    and is_written_at(text, citation.key, span)
    and citation.line == mentions.line_at(text, span.start)
}

spec fn lists_citations(
  citations: [Citation],
  text: Str,
  keys: Map<Text, Text>,
  spans: [Span],
) -> Bool {
  citations.size == spans.size
    and every at, citation in citations { is_citation_at(citation, text, keys, spans[at]) }
}

spec fn lists_strays(strays: [Stray], text: Str, spans: [Span]) -> Bool {
  strays.size == spans.size and every at, stray in strays {
    is_written_at(text, stray.spelling, spans[at])
      and stray.line == mentions.line_at(text, spans[at].start)
  }
}
