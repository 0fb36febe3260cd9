// The scripts test/upgrade_*.stet start the built server on files that earlier releases wrote.
import ./assertions { Assertion, Dossier }
import ./evidence { Evidence }

fn add_claim(edit state: State, key: (Text, Text), text: Str, retracted_by: [Int]) {
  dossier = Dossier { text, is_serious: false, evidence: Evidence { retracted_by } }
  state.claims.insert(key, Assertion("line", dossier))
}

test "saved retractions take their claims' words and reach as far, once, however often it's run" {
  var state = State {}
  add_claim(edit state, ("story", "a"), "It leaks.", [2, 1])
  add_claim(edit state, ("story", "b"), "IT LEAKS!", [3])
  add_claim(edit state, ("story", "c"), "it leaks", [])
  add_claim(edit state, ("story", "d"), "It drips.", [])
  add_claim(edit state, ("tale", "e"), "It leaks.", [])

  for _ in 0..2 {
    for id in ["story", "tale"] { recheck(edit state, id) }
    expect state.retractions.all().values() == [
      Retraction { words: "It leaks.", sources: [2, 1] },
      Retraction { words: "IT LEAKS!", sources: [3] },
    ]
    expect state.claims.all().values().map(made => made.dossier.evidence.retracted_by.sorted())
      == [[1, 2, 3], [1, 2, 3], [1, 2, 3], [], []]
  }
}
