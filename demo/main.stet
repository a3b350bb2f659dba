// Follows a manuscript's keys from its first draft, through a revision, to publication.
import citekeys { Work }

data Paper { id: Text, author: Text, year: Int, month: Int }

fn works_of(papers: [Paper]) -> List<Work> {
  papers.map(paper => Work { id: paper.id, author: paper.author, year: paper.year })
}

fn print_keys(stage: Str, keys: Map<Text, Text>) {
  Console.print("{stage}: {keys.map((id, key) => "{key} ({id})").sorted().join(", ")}")
}

fn main() {
  // Any new map can turn a stray into a citation, so the manuscript is updated to each one.
  claim after citekeys.fresh returned assigned {
    citekeys.update_manuscript(new_keys: assigned.keys) called
  }

  claim after citekeys.stable returned assigned {
    citekeys.update_manuscript(new_keys: assigned.keys) called
  }

  papers = [
    Paper { id: "wasps", author: "Lee", year: 2019, month: 11 },
    Paper { id: "bees", author: "Lee", year: 2019, month: 6 },
    Paper { id: "moths", author: "Okafor", year: 2021, month: 3 },
    Paper { id: "ants", author: "Lee", year: 2019, month: 2 },
    Paper { id: "flies", author: "Okafor", year: 2021, month: 8 },
  ]

  months = Map.of(papers, paper => (paper.id, paper.month))
  draft = citekeys.fresh(works_of(papers[..3]), Map(), work => months[work.id])
  var manuscript = citekeys.update_manuscript("", Map(), draft.keys)
  print_keys("Draft", draft.keys)
  manuscript.add("[Lee2019a; Okafor2021]")

  // The draft is in circulation, so two more papers mustn't disturb its keys.
  revision = citekeys.stable(works_of(papers), draft.keys, work => months[work.id])
  manuscript = citekeys.update_manuscript(manuscript, draft.keys, revision.keys)
  print_keys("Revision", revision.keys)
  manuscript.add(" [Lee2019c]")

  published = citekeys.fresh(works_of(papers), revision.keys, work => months[work.id])
  updated = citekeys.update_manuscript(manuscript, revision.keys, published.keys)
  print_keys("Published", published.keys)
  Console.print("{manuscript} becomes {updated}")
}
