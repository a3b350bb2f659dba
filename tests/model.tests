// Takes a bibliography through a history of edits, and compares each assignment with a slow model.
import citekeys { Assignment, Change, SharedKey, Work }

// There are few ids, authors and years, so that works often meet in a group. "Lee" in 219 and
// "Lee2" in 19 read the same, and so does "Lee, 2." in a key that an assignment makes.
type Id = Int where 0 <= it < 8
type Month = Int where 1 <= it <= 3

table Author | surname: Str {
  lee        | "Lee"
  lee2       | "Lee2"
  punctuated | "Lee, 2."
}

table Year | number: Int {
  early    | 19
  late     | 219
}

type Title = ants | bees

// What follows the author and year in a key that someone wrote or removed by hand.
table Ending | text: Str {
  bare       | ""
  a          | "a"
  b          | "b"
  y          | "y"
  z          | "z"
  aa         | "aa"
  ab         | "ab"
  ac         | "ac"
  word       | "deeplearningforinsects"
  capital    | "A"
  numbered   | "a2"
  dashed     | "-b"
  accented   | "é"
}

// A series is long enough for its letters to end around z. Its ids come after every Id.
type SeriesSize = Int where 23 <= it <= 32

data Details { author: Author, year: Year, month: Month, title: Title }
data Entry { id: Int, details: Details }
data Key { author: Author, year: Year, ending: Ending }

type Step =
  | enter(Id, Details)  // adds a work, or corrects one
  | enter_series(SeriesSize, Details)
  | withdraw(Id)
  | withdraw_series
  | forget_key(Id)      // leaves a gap in the letters
  | free_key(Key)       // does too, whichever work held it
  | write_key(Id, Key)  // which another work may hold already
  | lose_date(Id)       // makes the sort key fail
  | assign_stable
  | assign_fresh

data Undated { id: Text }

type Outcome = assigned(Assignment) | shared_key(SharedKey) | undated(Text)

data Bibliography {
  entries: List<Entry> = [],
  keys: Map<Text, Text> = Map(),
  undated: Set<Text> = Set(),
}

fn name_of(id: Int) -> Text { "work {id}" }

fn Entry.name(self) -> Text { name_of(@id) }

fn spelled(name: Str) -> Text {
  Text.from_chars(
    name.char_list().filter(char => char is 'A'..='Z' | 'a'..='z' | '0'..='9' or Int(char) > 127)
  )
}

fn Entry.label(self) -> Text { "{spelled(@details.author.surname)}{@details.year.number}" }

// A handwritten key has the name as it is, as the keys from earlier versions of the package do.
fn Key.text(self) -> Text { "{@author.surname}{@year.number}{@ending.text}" }

// Counts on like an odometer, with none of the package's arithmetic: a, b, … z, aa, ab, …
fn next_suffix(suffix: Str) -> Text {
  last = suffix.bytes.last() else return "a"
  start = suffix.first_bytes(suffix.size - 1)
  if last == 'z' { next_suffix(start) + "a" } else { "{start}{Char(last + 1)}" }
}

fn names_group(key: Str, bare: Str) -> Bool {
  key.strip_prefix(bare) is some(rest) and rest.bytes.all(byte => byte is 'a'..='z')
}

// A kept key, as it would be spelled today.
fn respelled(key: Str) -> Text {
  var name = key.char_list(), ending = List<Char>()
  while name.last() is some('a'..='z') { ending.insert(0, name.remove(name.size - 1)) }
  if name.last() is not some('0'..='9') { return key }
  while name.last() is some('0'..='9') { ending.insert(0, name.remove(name.size - 1)) }
  if name.last() is some('-') { ending.insert(0, name.remove(name.size - 1)) }
  spelled(Text.from_chars(name)) + Text.from_chars(ending)
}

fn first_free_key(bare: Str, has_company: Bool, keys: Map<Text, Text>) -> Text {
  used = keys.map((_, key) => respelled(key))
  var suffix: Text = if has_company { "a" } else { "" }
  while used.has(bare + suffix) { suffix = next_suffix(suffix) }
  bare + suffix
}

fn model_key(entry: Entry, entries: [Entry], keys: Map<Text, Text>) -> Text {
  bare = entry.label()
  has_company = entries.any(other => other.id != entry.id and other.label() == bare)
    or keys.any(
      (id, key) => names_group(respelled(key), bare) and entries.all(other => other.name() != id)
    )

  first_free_key(bare, has_company, keys)
}

fn model_keys(entries: [Entry], previous: Map<Text, Text>) -> Map<Text, Text> {
  var keys = copy previous
  for month in 1..=3 {
    for title in Title.all {
      for entry in entries {
        is_its_turn = entry.details.month == month and entry.details.title == title
        if is_its_turn and not previous.has(entry.name()) {
          keys[entry.name()] = model_key(entry, entries, keys)
        }
      }
    }
  }

  keys
}

fn Bibliography.model_outcome(self, is_fresh: Bool) -> Outcome {
  held = @keys.entry_list()
  for at, second in held {
    if held[..at].first_where(earlier => earlier.value == second.value) is some(first) {
      return :shared_key(SharedKey {
        key: second.value,
        first_id: first.key,
        second_id: second.key,
      })
    }
  }

  kept = if is_fresh { Map<Text, Text>() } else { @keys }
  for entry in @entries {
    if @undated.has(entry.name()) and not kept.has(entry.name()) { return :undated(entry.name()) }
  }

  keys = model_keys(@entries, kept)
  changes = @keys
    .map((id, old_key) => Change { id, old_key, new_key: keys.get(id) })
    .filter(change => change.new_key != change.old_key)

  :assigned(Assignment { keys, changes })
}

fn date_of(work: Work, dates: Map<Text, (Int, Text)>) -> (Int, Text) {
  dates.get(work.id) else fail Undated { id: work.id }
}

fn Bibliography.real_outcome(self, is_fresh: Bool) -> Outcome {
  works = @entries.map(entry => Work {
    id: entry.name(),
    author: entry.details.author.surname,
    year: entry.details.year.number,
  })

  dated = @entries.filter(entry => not @undated.has(entry.name()))
  dates: Map<Text, (Int, Text)> =
    Map.of(dated, entry => (entry.name(), (entry.details.month, "{entry.details.title.name}")))
  assignment = {
    if is_fresh {
      citekeys.fresh(works, @keys, work => date_of(work, dates))
    } else {
      citekeys.stable(works, @keys, work => date_of(work, dates))
    }
  } catch problem {
    return match problem {
      Undated(undated) => :undated(undated.id)
      SharedKey(shared_key) => :shared_key(shared_key)
      else => panic("no id is listed twice")
    }
  }

  :assigned(assignment)
}

// Whatever makes an assignment fail is mended, and then it's tried again.
fn Bibliography.assign(edit self, is_fresh: Bool) {
  loop {
    outcome = @real_outcome(is_fresh)
    expect outcome == @model_outcome(is_fresh)
    match outcome {
      :shared_key(problem) => @keys.swap_remove(problem.second_id)
      :undated(id) => @undated.swap_remove(id)
      :assigned(assignment) => {
        expect Set.of(assignment.keys.values()).size == assignment.keys.size
        expect is_fresh or assignment.changes.is_empty()
        @keys = assignment.keys
        return
      }
    }
  }
}

fn Bibliography.enter(edit self, id: Int, details: Details) {
  @entries.retain(other => other.id != id)
  @entries.push(Entry { id, details })
}

fn check_history(steps: [Step]) {
  var book = Bibliography {}
  for step in steps {
    match step {
      :enter(id, details) => book.enter(id, details)
      :enter_series(size, details) => for n in 0..size {
        book.enter(8 + n, Details { ..details, month: 3 - n % 3 })
      }
      :withdraw(id) => book.entries.retain(entry => entry.id != id)
      :withdraw_series => book.entries.retain(entry => entry.id < 8)
      :forget_key(id) => book.keys.swap_remove(name_of(id))
      :free_key(key) => book.keys.retain((_, held) => held != key.text())
      :write_key(id, key) => book.keys[name_of(id)] = key.text()
      :lose_date(id) => book.undated.add(name_of(id))
      :assign_stable => book.assign(is_fresh: false)
      :assign_fresh => book.assign(is_fresh: true)
    }
  }
}

fn entering(works: [(Id, Details)]) -> List<Step> {
  works.map(((id, details)) => Step.enter(id, details))
}

test "any history agrees with the model" (steps: List<Step>) {
  check_history(steps + [:assign_stable, :assign_fresh])
}

test "a history that starts from a circulated manuscript agrees with the model" (
  first: List<(Id, Details)>,
  steps: List<Step>,
  later: List<(Id, Details)>,
) {
  check_history(
    entering(first) + [:assign_fresh] + steps + entering(later) + [:assign_stable, :assign_fresh]
  )
}

// Generated histories seldom crowd one group, so these try every small case of it.

const lee_19 = Details { author: :lee, year: :early, month: 1, title: :ants }

fn lee_19_key(ending: Ending) -> Key { Key { author: :lee, year: :early, ending } }

test "new works fill any set of gaps around z and aa, as the model does" {
  var steps: List<Step> = [:enter_series(30, lee_19), :assign_fresh]
  for ending in [Ending.b, :y, :z, :aa, :ab, :ac] {
    if each(false, true) { steps.push(:free_key(lee_19_key(ending))) }
  }

  // If the series is still listed, the works that lost their keys are new ones too.
  if each(false, true) { steps.push(:withdraw_series) }
  for id in 0..each(1, 3, 7) { steps.push(:enter(id, lee_19)) }
  check_history(steps + [:assign_stable, :assign_fresh])
}

test "new works beside any two handwritten keys get what the model gives them" {
  var steps: List<Step> = [
    :write_key(0, lee_19_key(each(Ending.all))),
    :write_key(1, lee_19_key(each(Ending.all))),
  ]

  // The first of those is for a work that's unlisted, in the group, or now in another group.
  if each(false, true) {
    steps.push(:enter(0, Details { ..lee_19, year: each(Year.all) }))
  }

  steps.push(each(Step.enter(2, lee_19), Step.enter_series(28, lee_19)))
  check_history(steps + [:assign_stable, :assign_fresh])
}

test "a new work beside any short key of an unlisted work gets what the model gives it" {
  var keys: List<Text> = [""]
  for _ in 0..5 {
    keys = List.filled(1, "")
      + keys.flat_map(start => ["é", "a", "1", "-", " "].map(piece => start + piece))
  }

  work = Work { id: "new", author: each("", "a", "é", "é1"), year: each(1, 11, -1) }
  bare = "{work.author}{work.year}"
  for key in keys {
    previous: Map<Text, Text> = Map.of_pairs([("old", key)])
    expect citekeys.stable([work], previous, _ => 0).keys["new"]
      == first_free_key(bare, names_group(respelled(key), bare), previous)
  }
}

test "any name is spelled as the model spells it" (author: Text, year: Int) {
  expect Work { id: "x", author, year }.bare_key() == "{spelled(author)}{year}"
}
