#!/bin/sh
# Adds the package to a new project, as a user would, and runs the example in README.md there.
set -eu

package=$PWD
scratch=$(mktemp -d)
trap 'rm -rf "$scratch"' EXIT
cd "$scratch"
stet new paper tool empty > /dev/null
cd paper

# `stet add` warns of each guard and loop that it can't prove without the package's claims.
stet add "$package" local/citekeys > added.txt 2>&1 || { cat added.txt; exit 1; }
if grep -E 'unproved|panic|terminate' added.txt; then exit 1; fi

# Each line of the example that prints has a comment that says what it prints.
sed -n '/^```stet$/,/^```$/p' "$package/README.md" | grep -v '^```' > src/main.stet
sed -n 's|.*Console\.print(.*)  // ||p' src/main.stet > expected.txt
test -s expected.txt
stet run > printed.txt
diff expected.txt printed.txt

# With a typo that the revision would make a citation of wasps, the example stops at that revision.
cp src/main.stet example.txt
sed 's/"Bees swarm \[Lee2019b]/"Bees swarm [Lee2019c]/' example.txt > src/main.stet
if stet run > printed.txt 2> refusal.txt; then echo "the typo wasn't refused"; exit 1; fi
grep 'gained, lost or changed on line 1' refusal.txt
head -n 1 expected.txt | diff - printed.txt

# The example updates its manuscript to every map that it's assigned, as the demo does.
cat > claims.txt <<'END'
  claim after citekeys.fresh returned assigned {
    citekeys.update_manuscript(new_keys: assigned.keys) called
  }

  claim after citekeys.stable returned assigned {
    citekeys.update_manuscript(new_keys: assigned.keys) called
  }

END
sed '/^fn main() {$/r claims.txt' example.txt > src/main.stet
grep -q 'claim after' src/main.stet
stet prove --thorough

# A strict program can use the package, and can have a rule proved for its own type of sort key.
cat > src/main.stet <<'END'
must not panic
must terminate

import local/citekeys { Work }

data Issue { year: Int, title: Text }

Issue is Ordered

fn revise(works: [Work], previous: Map<Text, Text>) -> Map<Text, Text> {
  claim if succeeds {
    every id, key in previous { result.get(id) == key }
  }

  citekeys.stable(works, previous, work => Issue { year: work.year, title: work.id }).keys
}

fn main() {
  works = Env.args().map(id => Work { id: "{id}", author: "Lee", year: 2019 })
  draft = citekeys.fresh(works, Map(), work => (work.year, work.id))
  revision = revise(works, draft.keys)
  updated = citekeys.update_manuscript("Lee2019a", draft.keys, revision)
  Console.print("{citekeys.read_manuscript(updated, revision).uncited}")
}
END
stet prove --thorough

# Keys are unique and kept even if the sort key gives a new answer each time. That can't be proved
# in the package, whose `must be proved` refuses a sort key that its claims about order leave out.
cat > src/main.stet <<'END'
import local/citekeys { Work }

spec fn can_be_cited(works: [Work], keys: Map<Text, Text>) -> Bool {
  every work in works {
    keys.get(work.id) is some(cited) and every id, key in keys { (key == cited) == (id == work.id) }
  }
}

fn revise(works: [Work], previous: Map<Text, Text>) -> Map<Text, Text> {
  claim succeeds == citekeys.is_valid_input(works, previous)
  claim if succeeds { can_be_cited(works, result) }
  claim if succeeds {
    every id, key in previous { result.get(id) == key }
  }

  citekeys.stable(works, previous, _ => Random.below(9)).keys
}

fn publish(works: [Work], previous: Map<Text, Text>) -> Map<Text, Text> {
  claim succeeds == citekeys.is_valid_input(works, previous)
  claim if succeeds { can_be_cited(works, result) }

  citekeys.fresh(works, previous, _ => Random.below(9)).keys
}

fn main() {
  works = Env.args().map(id => Work { id: "{id}", author: "Lee", year: 2019 })
  Console.print("{publish(works, revise(works, Map()))}")
}
END
stet prove --thorough
