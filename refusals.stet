// The refusals of an update that depend on its manuscript, in the order that they're tried.

part of citekeys

import ./key_maps

// Every citation of a work that has no key in the new map, in the manuscript's order.
pub data MissingKeys { citations: List<Citation> }

MissingKeys is Shown {
  fn text(self) -> Text { "the new map has no key for {listing(@citations)}" }
}

fn listing(citations: [Citation]) -> Text {
  citations.map(cited => "{cited.id} (cited as {cited.key} on line {cited.line})").join(", ")
}

// Pairs each citation's span with its work's new key.
fn look_up_new_keys(cited: Scan, new_keys: Map<Text, Text>) -> List<Replacement> fails MissingKeys {
  spec keyless = without_keys(cited.citations, new_keys)

  claim if fails MissingKeys(problem) {
    keyless.size > 0 and problem.citations == keyless
  } else {
    keyless.size == 0
  }

  claim if succeeds {
    result.map(replacement => replacement.span) == cited.spans
      and every at, citation in cited.citations { new_keys.get(citation.id) == result[at].text }
  }

  var replacements = List<Replacement>(), missing = List<Citation>()
  replacements.reserve(cited.citations.size)
  for at, citation in cited.citations {
    invariant missing == without_keys(cited.citations[..at], new_keys)
    invariant if missing.is_empty() {
      replacements.size == at and every i, replacement in replacements {
        replacement.span == cited.spans[i]
          and new_keys.get(cited.citations[i].id) == replacement.text
      }
    }

    match new_keys.get(citation.id) {
      some(key) => replacements.push(Replacement { span: cited.spans[at], text: key })
      none => missing.push(citation)
    }
  }

  if not missing.is_empty() { fail MissingKeys { citations: missing } }
  replacements
}

// Every citation that an update would change, though its old key is only a number, in the
// manuscript's order. The text can't show which of them are years or prices.
pub data NumericKeys { citations: List<Citation> }

NumericKeys is Shown {
  fn text(self) -> Text {
    "a key that's only a number may be a year or a price, so it can't be changed for {listing(@citations)}"
  }
}

fn refuse_changed_numbers(citations: [Citation], new_keys: Map<Text, Text>) fails NumericKeys {
  spec numbers = changed_numbers(citations, new_keys)

  claim if fails NumericKeys(problem) {
    numbers.size > 0 and problem.citations == numbers
  } else {
    numbers.size == 0
  }

  changed = citations.filter(cited => is_number(cited.key) and new_keys.get(cited.id) != cited.key)
  if not changed.is_empty() { fail NumericKeys { citations: changed } }
}

fn is_number(key: Str) -> Bool {
  claim result == is_only_a_number(key)

  digits = key.trim_prefix("-")
  not digits.is_empty() and digits.bytes.all(byte => byte.is_digit())
}

// The first line of the updated manuscript on which a citation would be gained, lost or changed.
pub data Misread { line: Int }

Misread is Shown {
  fn text(self) -> Text {
    "with the new keys, a citation would be gained, lost or changed on line {@line}"
  }
}

// Reads the updated text again, to see that its citations are just those that were written. No two
// works share a new key, so a citation in the same place is of the same work.
fn refuse_misreading(
  updated: Str,
  written: [Span],
  new_keys: Map<Text, Text>,
  new_holders: Map<Str, Str>,
) fails Misread {
  spec found = citations_in(updated, new_keys)

  proved require key_maps.are_holders(new_holders, new_keys), are_in_order(updated, written)
  claim succeeds == (written == found)
  claim if fails Misread(problem) { is_first_misread_line(problem.line, updated, written, found) }

  if text_spans.first_difference(written, scan(updated, new_keys, new_holders).spans) is some(at) {
    fail Misread { line: 1 + updated.bytes.first_items(at).count(byte => byte == '\n') }
  }
}

// The claims above are written in terms of these definitions, which are never compiled.

spec fn without_keys(citations: [Citation], keys: Map<Text, Text>) -> [Citation] {
  citations.filter(citation => not keys.has(citation.id))
}

spec fn changed_numbers(citations: [Citation], keys: Map<Text, Text>) -> [Citation] {
  citations.filter(
    citation => is_only_a_number(citation.key) and keys.get(citation.id) != citation.key
  )
}

// One or more digits, with or without one minus sign before them.
pub spec fn is_only_a_number(key: [u8]) -> Bool {
  suffix.ends_in_digit(key)
    and every at, byte in key { '0' <= byte <= '9' or (at == 0 and byte == '-') }
}

spec fn is_first_misread_line(line: Int, text: Str, meant: [Span], found: [Span]) -> Bool {
  any start in 0..=text.size {
    line == mentions.line_at(text, start) and text_spans.is_first_difference(start, meant, found)
  }
}
