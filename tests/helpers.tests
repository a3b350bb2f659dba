// The helpers that more than one file of tests uses.
import citekeys { Work }

pub fn key_map(take pairs: List<(Text, Text)>) -> Map<Text, Text> { Map.of_pairs(pairs) }

pub fn by_id(work: Work) -> Text { work.id }

// Returns the keys that stable mode adds, having checked that it left the old ones alone.
pub fn added_keys(works: [Work], take old_pairs: List<(Text, Text)>) -> Map<Text, Text> {
  previous = key_map(old_pairs)
  assignment = citekeys.stable(works, previous, by_id)
  expect assignment.changes.is_empty()
  expect assignment.keys.filter((id, _) => previous.has(id)) == previous
  assignment.keys.filter((id, _) => not previous.has(id))
}
