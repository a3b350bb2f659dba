// Reads a manuscript's citations, and carries new keys into it.

part of citekeys

// Lines count from 1, and each line feed ends one.
pub data Citation { id: Text, key: Text, line: Int }

// A stray looks like a key of the map, but has other letters or none, as Lee2019d beside Lee2019a.
pub data Stray { spelling: Text, line: Int }

// citations and strays are in the manuscript's order, with repeats. uncited has the ids of the
// works that are never cited, in the map's order.
pub data Reading { citations: List<Citation>, strays: List<Stray>, uncited: List<Text> }

// A citation is a key with no ASCII letter or digit right before or after it. Where citations or
// strays overlap, the one that begins first counts, and of those the longest.
pub fn read_manuscript(manuscript: Str, keys: Map<Text, Text>) -> Reading fails SharedKey {
  claim fails == not register.are_unique(keys)
  claim if fails SharedKey(problem) { register.is_shared(keys, problem) }
  claim if succeeds {
    lists_citations(result.citations, manuscript, keys, citations_in(manuscript, keys))
  }

  claim if succeeds {
    lists_strays(result.strays, manuscript, strays_in(manuscript, keys))
  }

  claim if succeeds {
    result.uncited == keys.keys().filter(id => result.citations.all(citation => citation.id != id))
  }

  holders = register.holders_of(keys)
  Scan { citations, strays, cited_ids, .. } = scan(manuscript, keys, holders, in_full: true)
  Reading { citations, strays, uncited: keys.keys().filter(id => not cited_ids.has(id)) }
}

// The lists are in the text's order, and spans says where each citation is.
data Scan {
  citations: List<Citation>,
  spans: List<Span>,
  strays: List<Stray>,
  cited_ids: Set<Text>,
} where spans.size == citations.size

// Tells a text's citations from its strays. An update has no use for strays or cited_ids, which
// take time to collect, so they're left empty unless the scan is in full.
fn scan(text: Str, keys: Map<Text, Text>, holders: Map<Str, Str>, in_full: Bool = false) -> Scan {
  proved require register.are_holders(holders, keys)
  claim result.spans == citations_in(text, keys)
    and text_spans.are_whole_characters(text, result.spans)
  claim lists_citations(result.citations, text, keys, citations_in(text, keys))
  claim if in_full {
    lists_strays(result.strays, text, strays_in(text, keys))
      and are_ids_of(result.cited_ids, result.citations)
  }

  spec all_spans = mentions.mentions_in(text, keys)
  var citations = List<Citation>(), spans = List<Span>()
  var strays = List<Stray>(), cited_ids = Set<Text>()
  for at, mention in mentions.find(text, keys) {
    invariant spans == all_spans[..at].filter(span => is_key_at(text, keys, span))
    invariant text_spans.are_whole_characters(text, spans)
      and lists_citations(citations, text, keys, spans)
    invariant if in_full {
      lists_strays(strays, text, all_spans[..at].filter(span => not is_key_at(text, keys, span)))
        and are_ids_of(cited_ids, citations)
    }

    prove mention.span == all_spans[at]
    spelling = text_spans.between(text, mention.span.start, mention.span.end)
    if holders.get(spelling) is some(id) {
      citations.push(Citation { id, key: spelling, line: mention.line })
      spans.push(mention.span)
      if in_full { cited_ids.add(id) }
    } else if in_full {
      strays.push(Stray { spelling, line: mention.line })
    }
  }

  Scan { citations, spans, strays, cited_ids }
}

// Every citation of a work that has no key in the new map, in the manuscript's order.
pub data MissingKeys { citations: List<Citation> }

MissingKeys is Shown {
  fn text(self) -> Text { "the new map has no key for {listing(@citations)}" }
}

// Every citation that an update would change, though its old key is only a number, in the
// manuscript's order. The text can't show which of them are years or prices.
pub data NumericKeys { citations: List<Citation> }

NumericKeys is Shown {
  fn text(self) -> Text {
    "a key that's only a number may be a year or a price, so it can't be changed for {listing(@citations)}"
  }
}

fn listing(citations: [Citation]) -> Text {
  citations.map(cited => "{cited.id} (cited as {cited.key} on line {cited.line})").join(", ")
}

// The first line of the updated manuscript on which a citation would be gained, lost or changed.
pub data Misread { line: Int }

Misread is Shown {
  fn text(self) -> Text {
    "with the new keys, a citation would be gained, lost or changed on line {@line}"
  }
}

// Replaces each citation, as old_keys reads it, with its work's key in new_keys, and leaves every
// other byte alone. The first of the failures that applies is the one that's given.
pub fn update_manuscript(
  manuscript: Str,
  old_keys: Map<Text, Text>,
  new_keys: Map<Text, Text>,
) -> Text fails SharedKey | MissingKeys | NumericKeys | Misread {
  spec are_valid = register.are_unique(old_keys) and register.are_unique(new_keys)
  spec before = citations_in(manuscript, old_keys)

  // The result cites the same works in the same places, and nothing else has changed.
  claim if succeeds {
    is_replaced(manuscript, old_keys, before, result, new_keys, citations_in(result, new_keys))
  }

  // A number may be a year or a price, so it's never changed.
  claim if are_valid and succeeds {
    every cited in read_manuscript(manuscript, old_keys).citations {
      if is_only_a_number(cited.key) { new_keys.get(cited.id) == cited.key }
    }
  }

  claim (fails SharedKey(_)) == not are_valid

  // Whoever looks in the map that the refusal names finds the shared key there.
  claim if fails SharedKey(problem) {
    match problem.in_map {
      some(:old_map) => register.is_shared(old_keys, problem)
      some(:new_map) => register.is_shared(new_keys, problem) and register.are_unique(old_keys)
      none => false
    }
  }

  claim if are_valid {
    missing = without_keys(read_manuscript(manuscript, old_keys).citations, new_keys)
    if fails MissingKeys(problem) {
      missing.size > 0 and problem.citations == missing
    } else {
      missing.size == 0
    }
  }

  claim if are_valid and not (fails MissingKeys(_)) {
    numbers = changed_numbers(read_manuscript(manuscript, old_keys).citations, new_keys)
    if fails NumericKeys(problem) {
      numbers.size > 0 and problem.citations == numbers
    } else {
      numbers.size == 0
    }
  }

  // The last refusal is only for a result that really would be misread, at that line first.
  claim if fails Misread(problem) {
    any updated: Text {
      any after: List<Span> {
        is_replaced(manuscript, old_keys, before, updated, new_keys, after)
          and is_first_misread_line(problem.line, updated, after, citations_in(updated, new_keys))
      }
    }
  }

  // The refusals come in their order, and only the last one needs the new text.
  old_holders = register.holders_of(old_keys, in_map: :old_map)
  new_holders = register.holders_of(new_keys, in_map: :new_map)
  cited = scan(manuscript, old_keys, old_holders)
  prove cited.citations == read_manuscript(manuscript, old_keys).citations
  replacements = look_up_new_keys(cited, new_keys)
  refuse_changed_numbers(cited.citations, new_keys)

  (updated, replaced) = text_spans.splice(manuscript, replacements)
  prove is_replaced(manuscript, old_keys, before, updated, new_keys, replaced)
  refuse_misreading(updated, replaced, new_keys, new_holders)
  updated
}

// Pairs each citation's span with its work's new key.
fn look_up_new_keys(cited: Scan, new_keys: Map<Text, Text>) -> List<Replacement> fails MissingKeys {
  spec keyless = without_keys(cited.citations, new_keys)

  claim if fails MissingKeys(problem) {
    keyless.size > 0 and problem.citations == keyless
  } else {
    keyless.size == 0
  }

  claim if succeeds {
    result.map(replacement => replacement.span) == cited.spans
      and every at, citation in cited.citations { new_keys.get(citation.id) == result[at].text }
  }

  var replacements = List<Replacement>(), missing = List<Citation>()
  replacements.reserve(cited.citations.size)
  for at, citation in cited.citations {
    invariant missing == without_keys(cited.citations[..at], new_keys)
    invariant if missing.is_empty() {
      replacements.size == at and every i, replacement in replacements {
        replacement.span == cited.spans[i]
          and new_keys.get(cited.citations[i].id) == replacement.text
      }
    }

    match new_keys.get(citation.id) {
      some(key) => replacements.push(Replacement { span: cited.spans[at], text: key })
      none => missing.push(citation)
    }
  }

  if not missing.is_empty() { fail MissingKeys { citations: missing } }
  replacements
}

fn refuse_changed_numbers(citations: [Citation], new_keys: Map<Text, Text>) fails NumericKeys {
  spec numbers = changed_numbers(citations, new_keys)

  claim if fails NumericKeys(problem) {
    numbers.size > 0 and problem.citations == numbers
  } else {
    numbers.size == 0
  }

  changed = citations.filter(cited => is_number(cited.key) and new_keys.get(cited.id) != cited.key)
  if not changed.is_empty() { fail NumericKeys { citations: changed } }
}

fn is_number(key: Str) -> Bool {
  claim result == is_only_a_number(key)

  digits = key.trim_prefix("-")
  not digits.is_empty() and digits.bytes.all(byte => byte.is_digit())
}

// Reads the updated text again, to see that its citations are just those that were written. No two
// works share a new key, so a citation in the same place is of the same work.
fn refuse_misreading(
  updated: Str,
  written: [Span],
  new_keys: Map<Text, Text>,
  new_holders: Map<Str, Str>,
) fails Misread {
  spec found = citations_in(updated, new_keys)

  proved require register.are_holders(new_holders, new_keys), are_in_order(updated, written)
  claim succeeds == (written == found)
  claim if fails Misread(problem) { is_first_misread_line(problem.line, updated, written, found) }

  if text_spans.first_difference(written, scan(updated, new_keys, new_holders).spans) is some(at) {
    prove is_first_misread_line(mentions.line_at(updated, at), updated, written, found)
    fail Misread { line: 1 + updated.bytes.first_items(at).count(byte => byte == '\n') }
  }
}

// The claims above are written in terms of these definitions, which are never compiled.

spec fn citations_in(text: Str, keys: Map<Text, Text>) -> [Span] {
  require text.size <= Int.max_value()
  claim are_in_order(text, result)
  claim every span in result { span.start < span.end }

  mentions.mentions_in(text, keys).filter(span => is_key_at(text, keys, span))
}

spec fn strays_in(text: Str, keys: Map<Text, Text>) -> [Span] {
  require text.size <= Int.max_value()

  mentions.mentions_in(text, keys).filter(span => not is_key_at(text, keys, span))
}

spec fn is_key_at(text: Str, keys: Map<Text, Text>, span: Span) -> Bool {
  any _, key in keys { is_written_at(text, key, span) }
}

spec fn is_citation_at(citation: Citation, text: Str, keys: Map<Text, Text>, span: Span) -> Bool {
  keys.get(citation.id) == citation.key
    and is_written_at(text, citation.key, span)
    and citation.line == mentions.line_at(text, span.start)
}

spec fn lists_citations(
  citations: [Citation],
  text: Str,
  keys: Map<Text, Text>,
  spans: [Span],
) -> Bool {
  citations.size == spans.size
    and every at, citation in citations { is_citation_at(citation, text, keys, spans[at]) }
}

spec fn lists_strays(strays: [Stray], text: Str, spans: [Span]) -> Bool {
  strays.size == spans.size and every at, stray in strays {
    is_written_at(text, stray.spelling, spans[at])
      and stray.line == mentions.line_at(text, spans[at].start)
  }
}

spec fn are_ids_of(ids: Set<Text>, citations: [Citation]) -> Bool {
  every id: Text { ids.has(id) == citations.any(citation => citation.id == id) }
}

spec fn without_keys(citations: [Citation], keys: Map<Text, Text>) -> [Citation] {
  citations.filter(citation => not keys.has(citation.id))
}

spec fn changed_numbers(citations: [Citation], keys: Map<Text, Text>) -> [Citation] {
  citations.filter(
    citation => is_only_a_number(citation.key) and keys.get(citation.id) != citation.key
  )
}

// One or more digits, with or without one minus sign before them.
pub spec fn is_only_a_number(key: [u8]) -> Bool {
  suffix.ends_in_digit(key)
    and every at, byte in key { '0' <= byte <= '9' or (at == 0 and byte == '-') }
}

// The two texts differ only in these spans, and each pair holds one work's old key and its new one.
spec fn is_replaced(
  text: Str,
  old_keys: Map<Text, Text>,
  before: [Span],
  updated: Str,
  new_keys: Map<Text, Text>,
  after: [Span],
) -> Bool {
  text_spans.has_same_gaps(text, before, updated, after) and every at, span in before {
    any id, old_key in old_keys {
      is_written_at(text, old_key, span)
        and new_keys.get(id) is some(new_key)
        and is_written_at(updated, new_key, after[at])
    }
  }
}

spec fn is_first_misread_line(line: Int, text: Str, meant: [Span], found: [Span]) -> Bool {
  any start in 0..=text.size {
    line == mentions.line_at(text, start) and text_spans.is_first_difference(start, meant, found)
  }
}
