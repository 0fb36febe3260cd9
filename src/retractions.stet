// The routes by which a source takes back one claim, or all that they said.
import error
import json { Json }
import server/http { Request, Response, SignedIn }
import server/verbs { Verbs }
import ./access
import ./assertions { Dossier }
import ./evidence { SourceId }
import ./reopening { only_retracts_or_reopens }
import ./state { database, has_reading, is_on_record, Retraction, Retractions, Source, State }
import ./wording { are_same_words, words_keys }

pub fn add_routes(edit router: http.Router<Text>) {
  router.write("POST /investigations/:id/sources/:source/retraction", retract_all)
  router.write("POST /investigations/:id/claims/:claim_id/accounts/:source/retraction", retract_one)
}

fn retract_all(caller: SignedIn<Text>, request: Request, id: Str, source: SourceId) -> Response {
  database.write(request, caller, (state, tx) => {
    viewer = access.writer_for(state, tx, id, :retract)
    row = access.known_source(state, viewer, source)
    state.sources.put((id, source), Source { ..row, is_retracted: true })
    tx.allow_when_full()
    http.json_of(200, reopening.reopen_unsupported(edit state, id))
  })
}

fn retract_one(
  caller: SignedIn<Text>,
  request: Request,
  id: Str,
  claim_id: Str,
  source: SourceId,
) -> Response {
  database.write(request, caller, (state, tx) => {
    viewer = access.writer_for(state, tx, id, :retract)
    _ = access.known_source(state, viewer, source)
    take_back(edit state, id, access.assertion(state, viewer, claim_id).dossier, source)
    tx.allow_when_full()
    http.json_of(200, reopening.reopen_unsupported(edit state, id))
  })
}

fn take_back(edit state: State, investigation: Str, dossier: Dossier, source: SourceId) {
  // Anyone who gave an account can retract, and has then retracted each claim in the same words.
  claim succeeds == dossier.evidence.accounts.any(account => account.source == source)
  claim if succeeds {
    every id: Text {
      if state.claims.row((investigation, id)) is some(made)
          and are_same_words(made.dossier.text, dossier.text) {
        made.dossier.evidence.retracted_by.has(source)
      }
    }
  }

  Dossier { text, evidence, .. } = dossier
  if not evidence.accounts.any(account => account.source == source) { fail error.not_found() }

  if not state.has_recorded(investigation, text, source) {
    record(edit state, investigation, Retraction { words: text, sources: [source] })
  }

  prove has_reading(state.retractions, investigation, words_keys(text).plain, source)
  prove has_reading(state.retractions, investigation, words_keys(text).in_capitals, source)
  reach_claims(edit state, investigation)
}

// Follow this with `reach_claims`.
pub fn record(edit state: State, investigation: Str, retraction: Retraction) {
  number = state.retractions.count_under(investigation) + 1
  state.retractions.insert((investigation, number), retraction)
}

// Has each recorded retraction count in all of the claims that are in its words.
pub fn reach_claims(edit state: State, investigation: Str) {
  claim only_retracts_or_reopens(old state, state)
  claim every key: (Text, Text) {
    if key.0 == investigation and state.claims.row(key) is some(made) {
      heeds(made.dossier, state.retractions, investigation)
    }
  }

  claim every key: (Text, Text) {
    key.0 == investigation or identical(state.claims.row(key), (old state).claims.row(key))
  }

  keys = state.claims.all().under(investigation).keys()
  for done, (_, id) in keys {
    invariant only_retracts_or_reopens(old state, state)
    invariant every key in keys[..done] {
      state.claims.row(key) is some(seen) and heeds(seen.dossier, state.retractions, investigation)
    }

    invariant every key: (Text, Text) {
      (state.claims.row(key) is none) == ((old state).claims.row(key) is none)
    }

    invariant every key: (Text, Text) {
      key.0 == investigation or identical(state.claims.row(key), (old state).claims.row(key))
    }

    var assertion = state.assertion(investigation, id)
    sources = state.retractors(investigation, assertion.dossier.text)
    if sources.all(source => assertion.dossier.evidence.retracted_by.has(source)) { continue }
    assertion.retract(sources)
    state.claims.put((investigation, id), assertion)
  }
}

spec fn heeds(dossier: Dossier, retractions: Retractions, investigation: Str) -> Bool {
  every source: SourceId {
    if is_on_record(retractions, investigation, dossier.text, source) {
      dossier.evidence.retracted_by.has(source)
    }
  }
}
