// A source can take back all that they said, or one claim. The first is a flag on the source. The
// second is recorded with the claim's words, and the source is then put in `retracted_by` of each
// claim that has those words, then or later.
import error
import json { Json }
import server/http { Request, Response, SignedIn }
import server/verbs { Verbs }
import ./access
import ./assertions { Dossier }
import ./evidence { PersonId, Roster, SourceId }
import ./reopening { only_retracts_or_reopens }
import ./state { database, Retraction, Retractions, Source, State }
import ./wording { are_same_words, has_key, words_keys, WordsKey }

pub fn add_routes(edit router: http.Router<Text>) {
  router.write("POST /investigations/:id/sources/:source/retraction", retract_all)
  router.write("POST /investigations/:id/claims/:claim_id/accounts/:source/retraction", retract_one)
}

fn retract_all(caller: SignedIn<Text>, request: Request, id: Str, source: SourceId) -> Response {
  database.write(request, caller, (state, tx) => {
    viewer = access.writer_for(state, tx, id, :retract)
    row = access.known_source(state, viewer, source)
    state.sources.put((id, source), Source { ..row, is_retracted: true })
    tx.allow_when_full()
    http.json_of(200, reopening.reopen_unsupported(edit state, id))
  })
}

fn retract_one(
  caller: SignedIn<Text>,
  request: Request,
  id: Str,
  claim_id: Str,
  source: SourceId,
) -> Response {
  database.write(request, caller, (state, tx) => {
    viewer = access.writer_for(state, tx, id, :retract)
    _ = access.known_source(state, viewer, source)
    take_back(edit state, id, access.assertion(state, viewer, claim_id).dossier, source)
    tx.allow_when_full()
    http.json_of(200, reopening.reopen_unsupported(edit state, id))
  })
}

fn take_back(edit state: State, investigation: Str, dossier: Dossier, source: SourceId) {
  // Anyone who gave an account can retract, and has then retracted each claim in the same words.
  claim succeeds == dossier.evidence.accounts.any(account => account.source == source)
  claim if succeeds {
    every id: Text {
      if state.claims.row((investigation, id)) is some(made)
          and are_same_words(made.dossier.text, dossier.text) {
        made.dossier.evidence.retracted_by.has(source)
      }
    }
  }

  Dossier { text, evidence, .. } = dossier
  if not evidence.accounts.any(account => account.source == source) { fail error.not_found() }

  var new = List<Retraction>()
  if not has_recorded(state, investigation, text, source) {
    new.push(Retraction { words: text, sources: [source] })
  }

  record(edit state, investigation, new)

  prove every reading in words_keys(text) {
    has_reading(state.retractions, investigation, reading, source)
  }
}

// Adds these to the investigation's record. Then each retraction in that record, old or new, counts
// in all of the claims that are in its words.
pub fn record(edit state: State, investigation: Str, new: [Retraction]) {
  claim only_appends((old state).retractions, state.retractions, investigation, new)

  append(edit state.retractions, investigation, new)
  reach_claims(edit state, investigation)
}

fn append(edit retractions: Retractions, investigation: Str, new: [Retraction]) {
  claim only_appends(old retractions, retractions, investigation, new)

  for done, retraction in new {
    invariant only_appends(old retractions, retractions, investigation, new[..done])

    retractions.insert((investigation, retractions.count_under(investigation) + 1), retraction)
  }
}

spec fn only_appends(
  before: Retractions,
  after: Retractions,
  investigation: Str,
  new: [Retraction],
) -> Bool {
  (every key: (Text, Int) {
    (key.0 == investigation and before.row(key) is none)
      or identical(after.row(key), before.row(key))
  })
    and every retraction in new {
      any number: Int { after.row((investigation, number)) == retraction }
    }
}

fn reach_claims(edit state: State, investigation: Str) {
  claim only_retracts_or_reopens(old state, state)
  claim every key: (Text, Text) {
    if key.0 == investigation and state.claims.row(key) is some(made) {
      heeds(made.dossier, state.retractions, investigation)
    }
  }

  claim every key: (Text, Text) {
    key.0 == investigation or identical(state.claims.row(key), (old state).claims.row(key))
  }

  keys = state.claims.all().under(investigation).keys()
  for done, (_, id) in keys {
    invariant only_retracts_or_reopens(old state, state)
    invariant every key in keys[..done] {
      state.claims.row(key) is some(seen) and heeds(seen.dossier, state.retractions, investigation)
    }

    invariant every key: (Text, Text) {
      (state.claims.row(key) is none) == ((old state).claims.row(key) is none)
    }

    invariant every key: (Text, Text) {
      key.0 == investigation or identical(state.claims.row(key), (old state).claims.row(key))
    }

    var assertion = state.assertion(investigation, id)
    sources = retractors(state, investigation, assertion.dossier.text)
    if sources.all(source => assertion.dossier.evidence.retracted_by.has(source)) { continue }
    assertion.retract(sources)
    state.claims.put((investigation, id), assertion)
  }
}

spec fn heeds(dossier: Dossier, retractions: Retractions, investigation: Str) -> Bool {
  every source: SourceId {
    if is_on_record(retractions, investigation, dossier.text, source) {
      dossier.evidence.retracted_by.has(source)
    }
  }
}

// Returns the sources who took back a claim in these words.
pub fn retractors(state: State, investigation: Str, words: Str) -> List<SourceId> {
  claim every source: SourceId {
    result.has(source) == is_on_record(state.retractions, investigation, words, source)
  }

  words_keys(words).flat_map(reading => retractors_of(state, investigation, reading))
}

// Whether this number's record has these words already, however they're read.
fn has_recorded(state: State, investigation: Str, words: Str, source: SourceId) -> Bool {
  words_keys(words).all(reading => retractors_of(state, investigation, reading).has(source))
}

fn retractors_of(state: State, investigation: Str, reading: WordsKey) -> List<SourceId> {
  claim every source: SourceId {
    result.has(source) == has_reading(state.retractions, investigation, reading, source)
  }

  var sources = List<SourceId>()
  keys = state.retractions.all_with_key(it => it.words, (investigation, reading)).keys()
  prove every key in keys {
    key.0 == investigation
      and state.retractions.row(key) is some(found)
      and has_key(found.words, reading)
  }

  for done, key in keys {
    invariant every earlier in keys[..done] {
      state.retractions.row(earlier) is some(found)
        and every source in found.sources { sources.has(source) }
    }

    sources += state.retractions.read(key, retraction => copy retraction.sources)
      else panic("the index has it")
  }

  sources
}

spec fn is_on_record(
  retractions: Retractions,
  investigation: Str,
  words: Str,
  source: SourceId,
) -> Bool {
  any reading in words_keys(words) { has_reading(retractions, investigation, reading, source) }
}

spec fn has_reading(
  retractions: Retractions,
  investigation: Str,
  reading: WordsKey,
  source: SourceId,
) -> Bool {
  any number: Int {
    retractions.row((investigation, number)) is some(retraction)
      and has_key(retraction.words, reading)
      and retraction.sources.has(source)
  }
}

// Returns the recorded words of each of these sources' retractions, oldest first, under any number
// that `known` has for them.
pub fn retracted_words(
  retractions: Retractions,
  investigation: Str,
  known: Roster,
  sources: [SourceId],
) -> Map<PersonId, Set<Text>> {
  claim every source in sources { result.has(known.person(source)) }

  var words = Map.of(sources, source => (known.person(source), Set<Text>()))
  for row in retractions.all().under(investigation) {
    retraction = row.value()
    for source in retraction.sources {
      if edit words.get(known.person(source)) is some(own) { own.add(retraction.words) }
    }
  }

  words
}
