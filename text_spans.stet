// Spans of bytes in a text: reading one, replacing several, and comparing two lists of them.

// A place in a text, counted in bytes.
pub type Offset = Int where it >= 0

// The bytes from start up to end.
pub data Span { start: Offset, end: Offset }

// The slice is never none. A panic in its place would be reported to every importer, since
// `stet add` doesn't read the claims that rule it out.
pub fn between(text: Str, start: Int, end: Int) -> Str {
  proved require start <= end, text.is_boundary(start), text.is_boundary(end)
  claim result == text.bytes[start..end]

  text.slice(start, end) else ""
}

// What to write in place of a span.
pub data Replacement { span: Span, text: Str }

// Returns the new text, and the span of each replacement in it.
pub fn splice(text: Str, replacements: [Replacement]) -> (Text, List<Span>) {
  spec before = replacements.map(replacement => replacement.span)

  proved require are_in_order(text, before), are_whole_characters(text, before)
  claim has_same_gaps(text, before, result.0, result.1)
  claim every at, replacement in replacements {
    is_written_at(result.0, replacement.text, result.1[at])
  }

  var spliced = "", spans = List<Span>(), done = 0
  spans.reserve(replacements.size)
  for at, replacement in replacements {
    invariant spans.size == at and done == end_of(before[..at])
    invariant spliced.size == end_of(spans)

    // What has been written so far is the old gaps, with the replacements between them.
    invariant every i in 0..at { gap(spliced, spans, i) == gap(text, before, i) }
    invariant every i in 0..at { is_written_at(spliced, replacements[i].text, spans[i]) }

    spliced.add(between(text, done, replacement.span.start))
    start = spliced.size
    spliced.add(replacement.text)
    spans.push(Span { start, end: spliced.size })
    done = replacement.span.end
  }

  spliced.add(between(text, done, text.size))
  (spliced, spans)
}

// Returns the start of the first span that's in only one of two lists, which are both in order.
pub fn first_difference(a: [Span], b: [Span]) -> Offset? {
  proved require are_apart(a), are_apart(b)
  proved require every span in b { span.start < span.end }
  claim (result is none) == (a == b)
  claim if result is some(start) { is_first_difference(start, a, b) }

  same = a.common_prefix(b).size
  match (a.get(same), b.get(same)) {
    (some(first), some(second)) => min(first.start, second.start)
    (some(only), none) | (none, some(only)) => only.start
    (none, none) => none
  }
}

// The claims above are written in terms of these definitions, which are never compiled.

pub spec fn is_written_at(text: [u8], spelling: [u8], span: Span) -> Bool {
  0 <= span.start <= span.end <= text.size and text[span.start..span.end] == spelling
}

pub spec fn are_whole_characters(text: Str, spans: [Span]) -> Bool {
  every span in spans { text.is_boundary(span.start) and text.is_boundary(span.end) }
}

pub spec fn end_of(spans: [Span]) -> Int { spans.last()?.end else 0 }

pub spec fn are_in_order(text: [u8], spans: [Span]) -> Bool {
  are_apart(spans) and every span in spans { 0 <= span.start and span.end <= text.size }
}

// Each span ends before the next begins.
pub spec fn are_apart(spans: [Span]) -> Bool {
  every j, later in spans {
    later.start <= later.end and every i in 0..j { spans[i].end <= later.start }
  }
}

pub spec fn has_same_gaps(text: [u8], before: [Span], updated: [u8], after: [Span]) -> Bool {
  before.size == after.size
    and are_in_order(text, before)
    and are_in_order(updated, after)
    and every at in 0..=before.size { gap(text, before, at) == gap(updated, after, at) }
}

// The bytes between a span and the one before it. One more gap follows the last span.
spec fn gap(text: [u8], spans: [Span], at: Int) -> [u8] {
  require are_in_order(text, spans), 0 <= at <= spans.size

  start = if at == 0 { 0 } else { spans[at - 1].end }
  end = if at == spans.size { text.size } else { spans[at].start }
  text[start..end]
}

// A span that's in only one of the lists begins at start, and none begins earlier.
pub spec fn is_first_difference(start: Int, a: [Span], b: [Span]) -> Bool {
  (any span in a + b { span.start == start and a.has(span) != b.has(span) })
    and every span in a + b { span.start >= start or a.has(span) == b.has(span) }
}
