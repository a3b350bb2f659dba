// A generic function is proved once for each type that it's given. So this calls the generic laws,
// and through them stable and fresh, with each of the types of sort key that README.md lists.

part of proved

// To have another type covered, add a parameter for it, and a line that passes that on.
pub fn usual_sort_keys(
  cited_key: Text,
  works: [Work],
  previous: Map<Text, Text>,
  month: readonly fn(Work) -> Int fails Undated,
  title: readonly fn(Work) -> Text fails Undated,
  borrowed_title: readonly fn(Work) -> Str fails Undated,
  score: readonly fn(Work) -> F64 fails Undated,
  sure_month_and_title: readonly fn(Work) -> (Int, Text),
  month_and_title: readonly fn(Work) -> (Int, Text) fails Undated,
  month_and_borrowed_title: readonly fn(Work) -> (Int, Str) fails Undated,
  month_and_day: readonly fn(Work) -> (Int, Int) fails Undated,
  month_and_score: readonly fn(Work) -> (Int, F64) fails Undated,
  month_day_and_title: readonly fn(Work) -> (Int, Int, Text) fails Undated,
) {
  prove_for(cited_key, works, previous, month)
  prove_for(cited_key, works, previous, title)
  prove_for(cited_key, works, previous, borrowed_title)
  prove_for(cited_key, works, previous, score)
  prove_for(cited_key, works, previous, sure_month_and_title)
  prove_for(cited_key, works, previous, month_and_title)
  prove_for(cited_key, works, previous, month_and_borrowed_title)
  prove_for(cited_key, works, previous, month_and_day)
  prove_for(cited_key, works, previous, month_and_score)
  prove_for(cited_key, works, previous, month_day_and_title)
}

// Calls every generic law of proved.stet.
fn prove_for<K: Ordered, E>(
  cited_key: Text,
  works: [Work],
  previous: Map<Text, Text>,
  sort_key: readonly fn(Work) -> K fails E,
) fails RepeatedId | SharedKey | E {
  _ = revise_and_publish(works, previous, sort_key)
  _ = replaced_citation(cited_key, works, previous, sort_key)
}
