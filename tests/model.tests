// Takes a bibliography through a history of edits, and compares each assignment with a slow model.
import citekeys { Assignment, Change, Work }

// There are few ids, authors and years, so that works often meet in a group. "Lee" in 219 and
// "Lee2" in 19 read the same.
type Id = Int where 0 <= it < 8
type Month = Int where 1 <= it <= 3

table Author | surname: Str {
  lee        | "Lee"
  lee2       | "Lee2"
}

table Year | number: Int {
  early    | 19
  late     | 219
}

type Title = ants | bees

data Entry { id: Id, author: Author, year: Year, month: Month, title: Title }

type Step =
  | enter(Entry)  // adds a work, or corrects one
  | withdraw(Id)
  | forget_key(Id)  // leaves a gap in the letters
  | lose_date(Id)   // makes the sort key fail, until the next assignment has been tried
  | assign_stable
  | assign_fresh

data Undated { id: Text }

type Outcome = assigned(Assignment) | undated(Text)

data Bibliography {
  entries: List<Entry> = [],
  keys: Map<Text, Text> = Map(),
  undated: Set<Text> = Set(),
}

fn name_of(id: Int) -> Text { "work {id}" }

fn Entry.name(self) -> Text { name_of(@id) }

fn Entry.label(self) -> Text { "{@author.surname}{@year.number}" }

fn model_keys(entries: [Entry], previous: Map<Text, Text>) -> Map<Text, Text> {
  var keys = copy previous
  for month in 1..=3 {
    for title in Title.all {
      for entry in entries {
        if entry.month != month or entry.title != title or previous.has(entry.name()) { continue }
        bare = entry.label()
        lettered = "abcdefgh".char_list().map(letter => "{bare}{letter}")
        has_company = entries.any(other => other.id != entry.id and other.label() == bare)
          or previous.any(
            (id, key) => lettered.has(key) and entries.all(other => other.name() != id)
          )

        choices = if has_company { lettered } else { [bare] + lettered }
        used = keys.values()
        keys[entry.name()] =
          choices.first_where(key => not used.has(key)) else panic("8 are enough")
      }
    }
  }

  keys
}

fn Bibliography.model_outcome(self, is_fresh: Bool) -> Outcome {
  kept = if is_fresh { Map<Text, Text>() } else { @keys }
  for entry in @entries {
    if @undated.has(entry.name()) and not kept.has(entry.name()) { return :undated(entry.name()) }
  }

  keys = model_keys(@entries, kept)
  changes = @keys
    .map((id, old_key) => Change { id, old_key, new_key: keys.get(id) })
    .filter(change => change.new_key != change.old_key)

  :assigned(Assignment { keys, changes })
}

fn date_of(work: Work, dates: Map<Text, (Int, Text)>) -> (Int, Text) {
  dates.get(work.id) else fail Undated { id: work.id }
}

fn Bibliography.real_outcome(self, is_fresh: Bool) -> Outcome {
  works = @entries.map(entry => Work {
    id: entry.name(),
    author: entry.author.surname,
    year: entry.year.number,
  })

  dated = @entries.filter(entry => not @undated.has(entry.name()))
  dates: Map<Text, (Int, Text)> =
    Map.of(dated, entry => (entry.name(), (entry.month, "{entry.title.name}")))
  assignment = {
    if is_fresh {
      citekeys.fresh(works, @keys, work => date_of(work, dates))
    } else {
      citekeys.stable(works, @keys, work => date_of(work, dates))
    }
  } catch Undated(problem) {
    return :undated(problem.id)
  }

  :assigned(assignment)
}

fn Bibliography.assign(edit self, is_fresh: Bool) {
  outcome = @real_outcome(is_fresh)
  expect outcome == @model_outcome(is_fresh)
  if outcome is :assigned(assignment) {
    expect Set.of(assignment.keys.values()).size == assignment.keys.size
    expect is_fresh or assignment.changes.is_empty()
    @keys = assignment.keys
  }

  @undated = Set()
}

fn check_history(steps: [Step]) {
  var book = Bibliography {}
  for step in steps {
    match step {
      :enter(entry) => {
        book.entries.retain(other => other.id != entry.id)
        book.entries.push(entry)
      }
      :withdraw(id) => book.entries.retain(entry => entry.id != id)
      :forget_key(id) => book.keys.swap_remove(name_of(id))
      :lose_date(id) => book.undated.add(name_of(id))
      :assign_stable => book.assign(is_fresh: false)
      :assign_fresh => book.assign(is_fresh: true)
    }
  }
}

// The first of these may be refused for a lost date.
const last_steps: List<Step> = [:assign_stable, :assign_stable, :assign_fresh]

test "any history agrees with the model" (steps: List<Step>) { check_history(steps + last_steps) }

test "a history that starts from a circulated manuscript agrees with the model" (
  first: List<Entry>,
  steps: List<Step>,
  later: List<Entry>,
) {
  check_history(
    first.map(Step.enter) + [:assign_fresh] + steps + later.map(Step.enter) + last_steps
  )
}
