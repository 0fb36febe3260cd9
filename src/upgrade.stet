// Brings data that an earlier release saved up to date. It's safe to run again after a crash.
import server/rules
import ./disagreements
import ./reopening
import ./retractions
import ./state { database, Retraction, rules_version, State }

// Call this before serving any request. Each investigation has a change of its own, since a change
// can only write so much.
pub fn run() {
  if database.state().is_upgraded() { return }
  for id in database.state().investigations.all().keys() {
    database.change(rules.no_caller(), (state, tx) => {
      tx.allow_when_full()
      if not state.is_upgraded() { recheck(edit state, id) }
    })
  }

  database.change(rules.no_caller(), (state, tx) => {
    tx.allow_when_full()
    if not state.is_upgraded() { state.upgraded_to = rules_version }
  })
}

// Retractions come first, since one may leave a claim short, or end a disagreement.
fn recheck(edit state: State, investigation: Str) {
  retractions.record(edit state, investigation, unrecorded_retractions(state, investigation))
  reopening.reopen_claims(edit state, investigation, signed_in_disagreement(state, investigation))
  _ = reopening.reopen_unsupported(edit state, investigation)
}

// Gives each retraction that has no record its claim's present words. Nothing says which of them
// is oldest, so they're in the order in which their claims were added.
fn unrecorded_retractions(state: State, investigation: Str) -> List<Retraction> {
  if state.retractions.count_under(investigation) > 0 { return [] }
  state.claims.all()
    .under(investigation)
    .map(row => {
      dossier = row.value().dossier
      Retraction { words: dossier.text, sources: dossier.evidence.retracted_by }
    })
    .filter(retraction => not retraction.sources.is_empty())
}

fn signed_in_disagreement(state: State, investigation: Str) -> List<Text> {
  var ids = List<Text>()
  for row in state.claims.all().under(investigation) {
    (id, made) = (row.key().1, row.value())
    if made.sign_offs.is_empty() { continue }
    if not disagreements.find(state, investigation, id, made.dossier).is_empty() { ids.push(id) }
  }

  ids
}
