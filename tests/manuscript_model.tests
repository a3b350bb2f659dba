// Compares reading and updating with a slow model, which follows the rules in README.md word for
// word, and those in NOTES.md about empty keys and lines.
import citekeys { Citation, Reading, SharedKey, Stray, WhichMap }
import ./helpers { Outcome, key_map, update_outcome }

data Span { start: Int, spelling: Text, id: Text? }

fn is_word_byte(text: Str, at: Int) -> Bool {
  text.get(at) is some(byte) and byte is 'a'..='z' | 'A'..='Z' | '0'..='9'
}

fn stem_of(key: Str) -> Str? {
  for at in reverse 0..key.size {
    if key[at] is '0'..='9' { return key[..at + 1] }
    if key[at] is not 'a'..='z' { return none }
  }

  none
}

fn has_stem_of(spelling: Str, key: Str) -> Bool {
  stem_of(key) is some(stem)
    and spelling.strip_prefix(stem) is some(rest)
    and rest.bytes.all(byte => byte is 'a'..='z')
}

fn longest_span(text: Str, start: Int, keys: Map<Text, Text>) -> Span? {
  if is_word_byte(text, start - 1) { return none }
  for end in reverse start + 1..text.size + 1 {
    spelling = text.slice(start, end) else continue
    if is_word_byte(text, end) { continue }
    for id, key in keys {
      if key == spelling { return Span { start, spelling, id } }
    }

    if keys.any((_, key) => has_stem_of(spelling, key)) {
      return Span { start, spelling, id: none }
    }
  }

  none
}

fn spans(text: Str, keys: Map<Text, Text>) -> List<Span> {
  var found = List<Span>(), at = 0
  while at < text.size {
    if longest_span(text, at, keys) is some(span) {
      at += span.spelling.size
      found.push(span)
    } else {
      at += 1
    }
  }

  found
}

fn line_at(text: Str, at: Int) -> Int { 1 + text[..at].count("\n") }

fn model_reading(text: Str, keys: Map<Text, Text>) -> Reading {
  var citations = List<Citation>(), strays = List<Stray>()
  for span in spans(text, keys) {
    line = line_at(text, span.start)
    match span.id {
      some(id) => citations.push(Citation { id, key: span.spelling, line })
      none => strays.push(Stray { spelling: span.spelling, line })
    }
  }

  uncited = keys.keys().filter(id => citations.all(citation => citation.id != id))
  Reading { citations, strays, uncited }
}

fn is_number(key: Str) -> Bool {
  digit_count = key.bytes.count(byte => byte is '0'..='9')
  digit_count > 0 and key.size == digit_count + if key[0] == '-' { 1 } else { 0 }
}

fn model_update(text: Str, old_keys: Map<Text, Text>, new_keys: Map<Text, Text>) -> Outcome {
  for (held, in_map) in [
    (old_keys.entry_list(), WhichMap.old_map),
    (new_keys.entry_list(), WhichMap.new_map),
  ] {
    for at, second in held {
      first = held[..at].first_where(earlier => earlier.value == second.value) else continue
      return :shared_key(SharedKey {
        key: second.value,
        first_id: first.key,
        second_id: second.key,
        in_map,
      })
    }
  }

  citations = model_reading(text, old_keys).citations
  missing = citations.filter(cited => not new_keys.has(cited.id))
  if not missing.is_empty() { return :missing(missing) }

  numeric = citations.filter(cited => is_number(cited.key) and new_keys[cited.id] != cited.key)
  if not numeric.is_empty() { return :numeric(numeric) }

  var updated: Text = text, replaced = List<Span>()
  for span in spans(text, old_keys) {
    id = span.id else continue
    start = span.start + updated.size - text.size
    updated.replace_range(start, start + span.spelling.size, new_keys[id])
    replaced.push(Span { start, spelling: new_keys[id], id })
  }

  found = spans(updated, new_keys).filter(span => span.id is not none)
  wrong =
    found.filter(span => not replaced.has(span)) + replaced.filter(span => not found.has(span))
  first_line = wrong.map(span => line_at(updated, span.start)).min() else return :updated(updated)
  :misread(first_line)
}

// Keys and manuscripts are made of the same few pieces, so that they often overlap.
table Piece | text: Str {
  digit     | "1"
  stem      | "L1"
  letter    | "a"
  capital   | "L"
  space     | " "
  minus     | "-"
  line_feed | "\n"
  accented  | "é"
}

type Spelling = List<Piece> where it.size <= 5
type Id = Int where 0 <= it < 4

// A work's key in the old map, and in the new one.
type Fate = kept | dropped | lettered | renamed(Spelling) | added
data Entry { key: Spelling, fate: Fate }
type Entries = List<Entry> where it.size <= 4

type Part = piece(Piece) | key(Id) | spaced_key(Id)

fn text_of(pieces: [Piece]) -> Text { pieces.map(piece => piece.text).join("") }

fn check(text: Str, old_keys: Map<Text, Text>, new_keys: Map<Text, Text>) {
  outcome = update_outcome(text, old_keys, new_keys)
  expect outcome == model_update(text, old_keys, new_keys)
  if outcome is not :shared_key(_) {
    expect citekeys.read_manuscript(text, old_keys) == model_reading(text, old_keys)
  }
}

test "any manuscript and maps agree with the model" (entries: Entries, parts: List<Part>) {
  var old_keys = Map<Text, Text>(), new_keys = Map<Text, Text>()
  for id, entry in entries {
    key = text_of(entry.key)
    if entry.fate is not :added { old_keys["{id}"] = key }
    new_keys["{id}"] = match entry.fate {
      :kept | :added => key
      :lettered => key + "a"
      :renamed(spelling) => text_of(spelling)
      :dropped => continue
    }
  }

  var text = ""
  for part in parts {
    text.add(match part {
      :piece(piece) => "{piece.text}"
      :key(id) => text_of(entries.get(id)?.key else [])
      :spaced_key(id) => " {text_of(entries.get(id)?.key else [])}\n"
    })
  }

  check(text, old_keys, new_keys)
}

// Every text of up to this many pieces.
fn all_texts(most_pieces: Int) -> List<Text> {
  var texts: List<Text> = [""]
  for _ in 0..most_pieces {
    texts = List.filled(1, "") + texts.flat_map(start => Piece.all.map(piece => start + piece.text))
  }

  texts
}

// Generated keys seldom overlap in just the wrong way, so this tries every small case.
test "every pair of short keys agrees with the model" {
  keys = all_texts(2)
  first = each(keys)
  for second in keys {
    text = "{first}{second} {second}\n{first}a {second}{first}é{first} {second}"
    both = key_map([("x", first), ("y", second)])
    check(text, both, key_map([("x", second), ("y", first)]))
    check(text, key_map([("x", first)]), both)
  }
}

test "every short manuscript agrees with the model" {
  // Each citation of the first is refused as a number, so the second is there to be replaced.
  w_key: Text = each("1", "1a")
  old_keys = key_map([("w", w_key), ("x", "L1a"), ("y", "a\n1"), ("z", "é")])
  new_keys = key_map([("w", "L1"), ("x", "1a"), ("y", "a L1"), ("z", "é\n")])
  for text in all_texts(5) { check(text, old_keys, new_keys) }
}
