// The helpers that more than one file of tests uses.
import citekeys { Citation, Misread, MissingKeys, NumericKeys, SharedKey, Work }

pub fn key_map(take pairs: List<(Text, Text)>) -> Map<Text, Text> { Map.of_pairs(pairs) }

pub fn by_id(work: Work) -> Text { work.id }

// Returns the keys that stable mode adds, having checked that it left the old ones alone.
pub fn added_keys(works: [Work], take old_pairs: List<(Text, Text)>) -> Map<Text, Text> {
  previous = key_map(old_pairs)
  assignment = citekeys.stable(works, previous, by_id)
  expect assignment.changes.is_empty()
  expect assignment.keys.filter((id, _) => previous.has(id)) == previous
  assignment.keys.filter((id, _) => not previous.has(id))
}

pub fn citation(id: Str, key: Str, line: Int) -> Citation { Citation { id, key, line } }

// The keys of five works, before a fresh assignment and after it.
pub fn old_keys() -> Map<Text, Text> {
  key_map([
    ("bees", "Lee2019a"),
    ("wasps", "Lee2019b"),
    ("ants", "Lee2019c"),
    ("moths", "Ok2021"),
    ("flies", "Ok2021a"),
  ])
}

pub fn new_keys() -> Map<Text, Text> {
  key_map([
    ("ants", "Lee2019a"),
    ("bees", "Lee2019b"),
    ("wasps", "Lee2019c"),
    ("moths", "Ok2021a"),
    ("flies", "Ok2021b"),
  ])
}

// This has citations of old_keys, strays and near misses.
pub const mixed = "Lee2019b and Lee2019\nMcLee2019a Lee2019aB Lee20190 lee2019a Kim2020\n见Ok2021的 _Lee2019b_ Lee2019ab"

// How an update ends, as a value that a test can compare.
pub type Outcome =
  | updated(Text)
  | shared_key(SharedKey)
  | missing(List<Citation>)
  | numeric(List<Citation>)
  | misread(Int)

pub fn update_outcome(text: Str, before: Map<Text, Text>, after: Map<Text, Text>) -> Outcome {
  updated = citekeys.update_manuscript(text, before, after) catch problem {
    return match problem {
      SharedKey(shared_key) => :shared_key(shared_key)
      MissingKeys(missing) => :missing(missing.citations)
      NumericKeys(numeric) => :numeric(numeric.citations)
      Misread(misread) => :misread(misread.line)
    }
  }

  :updated(updated)
}
