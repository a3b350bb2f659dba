// Carries new keys into a manuscript.

part of citekeys

import ./key_maps

// Replaces each citation, as old_keys reads it, with its work's key in new_keys, and leaves every
// other byte alone. The first of the failures that applies is the one that's given.
pub fn update_manuscript(
  manuscript: Str,
  old_keys: Map<Text, Text>,
  new_keys: Map<Text, Text>,
) -> Text fails SharedKey | MissingKeys | NumericKeys | Misread {
  spec are_valid = key_maps.are_unique(old_keys) and key_maps.are_unique(new_keys)
  spec before = citations_in(manuscript, old_keys)

  // The result cites the same works in the same places, and nothing else has changed.
  claim if succeeds {
    is_replaced(manuscript, old_keys, before, result, new_keys, citations_in(result, new_keys))
  }

  // A number may be a year or a price, so it's never changed.
  claim if are_valid and succeeds {
    every cited in read_manuscript(manuscript, old_keys).citations {
      if is_only_a_number(cited.key) { new_keys.get(cited.id) == cited.key }
    }
  }

  claim (fails SharedKey(_)) == not are_valid

  // Whoever looks in the map that the refusal names finds the shared key there.
  claim if fails SharedKey(problem) {
    match problem.in_map {
      some(:old_map) => key_maps.is_shared(old_keys, problem)
      some(:new_map) => key_maps.is_shared(new_keys, problem) and key_maps.are_unique(old_keys)
      none => false
    }
  }

  claim if are_valid {
    missing = without_keys(read_manuscript(manuscript, old_keys).citations, new_keys)
    if fails MissingKeys(problem) {
      missing.size > 0 and problem.citations == missing
    } else {
      missing.size == 0
    }
  }

  claim if are_valid and not (fails MissingKeys(_)) {
    numbers = changed_numbers(read_manuscript(manuscript, old_keys).citations, new_keys)
    if fails NumericKeys(problem) {
      numbers.size > 0 and problem.citations == numbers
    } else {
      numbers.size == 0
    }
  }

  // The last refusal is only for a result that really would be misread, at that line first.
  claim if fails Misread(problem) {
    any updated: Text {
      any after: List<Span> {
        is_replaced(manuscript, old_keys, before, updated, new_keys, after)
          and is_first_misread_line(problem.line, updated, after, citations_in(updated, new_keys))
      }
    }
  }

  // Each refusal is named beside the call that gives it. Only the last one needs the new text.
  old_holders = key_maps.holders_of(old_keys, in_map: :old_map)  // SharedKey
  new_holders = key_maps.holders_of(new_keys, in_map: :new_map)  // SharedKey
  cited = scan(manuscript, old_keys, old_holders)
  prove cited.citations == read_manuscript(manuscript, old_keys).citations
  replacements = look_up_new_keys(cited, new_keys)   // MissingKeys
  refuse_changed_numbers(cited.citations, new_keys)  // NumericKeys

  (updated, replaced) = text_spans.splice(manuscript, replacements)
  prove is_replaced(manuscript, old_keys, before, updated, new_keys, replaced)
  refuse_misreading(updated, replaced, new_keys, new_holders)  // Misread
  updated
}

// The two texts differ only in these spans, and each pair holds one work's old key and its new one.
spec fn is_replaced(
  text: Str,
  old_keys: Map<Text, Text>,
  before: [Span],
  updated: Str,
  new_keys: Map<Text, Text>,
  after: [Span],
) -> Bool {
  text_spans.has_same_gaps(text, before, updated, after) and every at, span in before {
    any id, old_key in old_keys {
      is_written_at(text, old_key, span)
        and new_keys.get(id) is some(new_key)
        and is_written_at(updated, new_key, after[at])
    }
  }
}
