// Takes a bibliography through a history of edits, and compares each assignment with a slow model.
import citekeys { Change, Work }

// There are few ids, authors and years, so that works often meet in a group. "Lee" in 219 and
// "Lee2" in 19 read the same.
type Id = Int where 0 <= it < 8
type Month = Int where 1 <= it <= 3

table Author | surname: Str {
  lee        | "Lee"
  lee2       | "Lee2"
}

table Year | number: Int {
  early    | 19
  late     | 219
}

data Entry { id: Id, author: Author, year: Year, month: Month }

type Step =
  | enter(Entry)  // adds a work, or corrects one
  | withdraw(Id)
  | forget_key(Id)  // leaves a gap in the letters
  | assign_stable
  | assign_fresh

fn Entry.name(self) -> Text { "work {@id}" }

fn Entry.label(self) -> Text { "{@author.surname}{@year.number}" }

fn model_keys(entries: [Entry], previous: Map<Text, Text>) -> Map<Text, Text> {
  var keys = copy previous
  for month in 1..=3 {
    for entry in entries {
      if entry.month != month or previous.has(entry.name()) { continue }
      bare = entry.label()
      lettered = "abcdefgh".char_list().map(letter => "{bare}{letter}")
      has_company = entries.any(other => other.id != entry.id and other.label() == bare)
        or previous.any((id, key) => lettered.has(key) and entries.all(other => other.name() != id))

      choices = if has_company { lettered } else { [bare] + lettered }
      used = keys.values()
      keys[entry.name()] = choices.first_where(key => not used.has(key)) else panic("8 are enough")
    }
  }

  keys
}

fn check_history(steps: [Step]) {
  var entries = List<Entry>(), keys = Map<Text, Text>()
  for step in steps {
    works = entries.map(entry => Work {
      id: entry.name(),
      author: entry.author.surname,
      year: entry.year.number,
    })

    months = Map.of(entries, entry => (entry.name(), entry.month))
    match step {
      :enter(entry) => {
        entries.retain(other => other.id != entry.id)
        entries.push(entry)
      }
      :withdraw(id) => entries.retain(entry => entry.id != id)
      :forget_key(id) => keys.swap_remove("work {id}")
      :assign_stable => {
        assignment = citekeys.stable(works, keys, work => months[work.id])
        expect assignment.keys == model_keys(entries, keys)
        expect assignment.changes.is_empty()
        keys = assignment.keys
      }
      :assign_fresh => {
        assignment = citekeys.fresh(works, keys, work => months[work.id])
        expected = model_keys(entries, Map())
        expect assignment.keys == expected
        expect assignment.changes
          == keys
            .map((id, old_key) => Change { id, old_key, new_key: expected.get(id) })
            .filter(change => change.new_key != change.old_key)

        keys = assignment.keys
      }
    }

    expect Set.of(keys.values()).size == keys.size
  }
}

test "any history agrees with the model" (steps: List<Step>) {
  check_history(steps + [:assign_stable, :assign_fresh])
}

test "a history that starts from a circulated manuscript agrees with the model" (
  first: List<Entry>,
  steps: List<Step>,
  later: List<Entry>,
) {
  check_history(
    first.map(Step.enter)
      + [:assign_fresh]
      + steps
      + later.map(Step.enter)
      + [:assign_stable, :assign_fresh]
  )
}
