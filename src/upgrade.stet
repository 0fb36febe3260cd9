// Brings data that an earlier release saved up to date. It's safe to run again after a crash.
import server/rules
import ./retractions
import ./state { database, Retraction, State }

// Call this before serving any request. Each investigation has a change of its own, since a change
// can only write so much.
pub fn run() {
  if database.state().is_upgraded { return }
  for id in database.state().investigations.all().keys() {
    database.change(rules.no_caller(), (state, tx) => {
      tx.allow_when_full()
      if not state.is_upgraded { record_saved_retractions(edit state, id) }
    })
  }

  database.change(rules.no_caller(), (state, tx) => {
    tx.allow_when_full()
    state.is_upgraded = true
  })
}

// Gives each retraction that has no record its claim's present words. Nothing says which of them
// is oldest, so they're in the order in which their claims were added.
fn record_saved_retractions(edit state: State, investigation: Str) {
  if state.retractions.count_under(investigation) > 0 { return }
  saved = state.claims.all()
    .under(investigation)
    .map(row => {
      dossier = row.value().dossier
      Retraction { words: dossier.text, sources: dossier.evidence.retracted_by }
    })
    .filter(retraction => not retraction.sources.is_empty())

  if saved.is_empty() { return }
  retractions.record(edit state, investigation, saved)
  _ = retractions.reopen_unsupported(edit state, investigation)
}
