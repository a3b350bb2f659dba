// Reads a manuscript's citations and strays.

part of citekeys

import ./key_maps

// Lines count from 1, and each line feed ends one.
pub data Citation { id: Text, key: Text, line: Int }

// A stray looks like a key of the map, but has other letters or none, as Lee2019d beside Lee2019a.
pub data Stray { spelling: Text, line: Int }

// citations and strays are in the manuscript's order, with repeats. uncited has the ids of the
// works that are never cited, in the map's order.
pub data Reading { citations: List<Citation>, strays: List<Stray>, uncited: List<Text> }

// A citation is a key with no ASCII letter or digit right before or after it. Where citations or
// strays overlap, the one that begins first counts, and of those the longest.
pub fn read_manuscript(manuscript: Str, keys: Map<Text, Text>) -> Reading fails SharedKey {
  claim fails == not key_maps.are_unique(keys)
  claim if fails SharedKey(problem) { key_maps.is_shared(keys, problem) }
  claim if succeeds {
    lists_citations(result.citations, manuscript, keys, citations_in(manuscript, keys))
  }

  claim if succeeds {
    lists_strays(result.strays, manuscript, strays_in(manuscript, keys))
  }

  claim if succeeds {
    result.uncited == keys.keys().filter(id => result.citations.all(citation => citation.id != id))
  }

  holders = key_maps.holders_of(keys)
  Scan { citations, strays, cited_ids, .. } = scan(manuscript, keys, holders, in_full: true)
  Reading { citations, strays, uncited: keys.keys().filter(id => not cited_ids.has(id)) }
}

// The lists are in the text's order, and spans says where each citation is.
data Scan { citations: List<Citation>, spans: List<Span>, strays: List<Stray>, cited_ids: Set<Str> }
  where spans.size == citations.size

// Tells a text's citations from its strays. An update has no use for strays or cited_ids, which
// take time to collect, so they're left empty unless the scan is in full.
fn scan(text: Str, keys: Map<Text, Text>, holders: Map<Str, Str>, in_full: Bool = false) -> Scan {
  proved require key_maps.are_holders(holders, keys)
  claim result.spans == citations_in(text, keys) and are_whole_characters(text, result.spans)
  claim lists_citations(result.citations, text, keys, citations_in(text, keys))
  claim if in_full {
    lists_strays(result.strays, text, strays_in(text, keys))
      and are_ids_of(result.cited_ids, result.citations)
  }

  spec all_spans = mentions.mentions_in(text, keys)
  var citations = List<Citation>(), spans = List<Span>()
  var strays = List<Stray>(), cited_ids = Set<Str>()
  found = mentions.find(text, keys)
  spans.reserve(found.size)
  for at, mention in found {
    invariant spans == all_spans[..at].filter(span => is_key_at(text, keys, span))
    invariant are_whole_characters(text, spans) and lists_citations(citations, text, keys, spans)
    invariant if in_full {
      lists_strays(strays, text, all_spans[..at].filter(span => not is_key_at(text, keys, span)))
        and are_ids_of(cited_ids, citations)
    }

    prove mention.span == all_spans[at]
    spelling = text_spans.between(text, mention.span.start, mention.span.end)
    if holders.get(spelling) is some(id) {
      citations.push(Citation { id, key: spelling, line: mention.line })
      spans.push(mention.span)
      if in_full { cited_ids.add(id) }
    } else if in_full {
      strays.push(Stray { spelling, line: mention.line })
    }
  }

  Scan { citations, spans, strays, cited_ids }
}

// The claims above are written in terms of these definitions, which are never compiled.

spec fn citations_in(text: Str, keys: Map<Text, Text>) -> [Span] {
  require text.size <= Int.max_value()
  claim are_in_order(text, result)
  claim every span in result { span.start < span.end }

  mentions.mentions_in(text, keys).filter(span => is_key_at(text, keys, span))
}

spec fn strays_in(text: Str, keys: Map<Text, Text>) -> [Span] {
  require text.size <= Int.max_value()

  mentions.mentions_in(text, keys).filter(span => not is_key_at(text, keys, span))
}

spec fn is_key_at(text: Str, keys: Map<Text, Text>, span: Span) -> Bool {
  any _, key in keys { is_written_at(text, key, span) }
}

spec fn is_citation_at(citation: Citation, text: Str, keys: Map<Text, Text>, span: Span) -> Bool {
  keys.get(citation.id) == citation.key
    and is_written_at(text, citation.key, span)
    and citation.line == mentions.line_at(text, span.start)
}

spec fn lists_citations(
  citations: [Citation],
  text: Str,
  keys: Map<Text, Text>,
  spans: [Span],
) -> Bool {
  citations.size == spans.size
    and every at, citation in citations { is_citation_at(citation, text, keys, spans[at]) }
}

spec fn lists_strays(strays: [Stray], text: Str, spans: [Span]) -> Bool {
  strays.size == spans.size and every at, stray in strays {
    is_written_at(text, stray.spelling, spans[at])
      and stray.line == mentions.line_at(text, spans[at].start)
  }
}

spec fn are_ids_of(ids: Set<Str>, citations: [Citation]) -> Bool {
  every id: Text { ids.has(id) == citations.any(citation => citation.id == id) }
}
