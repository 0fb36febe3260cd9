// Reopening a claim voids its sign-offs and gives it a new revision, so that it has to be read and
// signed again. Reopening a sentence does that for each claim that covers it, and ends its pass.
import json { Json }
import ./assertions { Dossier }
import ./clearance
import ./rosters
import ./state {
  confirm, has_two_chains, is_revised, overlooks_nothing, revises_all_covering, Sentence, State,
}
import ./ties { claims_tied_to, has_all_tied }

// Has everyone who signed for any of these sentences, or passed it, read it and do so again.
pub fn reopen_sentences(edit state: State, investigation: Str, sentences: [Text]) {
  claim every id in sentences { revises_all_covering(old state, state, investigation, id) }

  end_passes(edit state, investigation, sentences)
  reopen_claims(edit state, investigation, claims_covering(state, investigation, sentences))
}

// Returns the claims whose signers sign for any of these sentences, once each. Those are the
// sentences' own claims, and the ones that are tied to them.
fn claims_covering(state: State, investigation: Str, sentences: [Text]) -> List<Text> {
  claim every sentence in sentences {
    has_all_tied(state, investigation, sentence, result)
      and state.sentences.row((investigation, sentence)) is some(own)
      and every id in own.claims { result.has(id) }
  }

  if sentences.is_empty() { return [] }
  wanted = Set.of(sentences)
  var ids = Set.of(claims_tied_to(state, investigation, wanted))
  spec tied = ids
  for sentence in wanted {
    invariant every id in tied { ids.has(id) }
    invariant every done in wanted {
      _rest.has(done)
        or (state.sentences.row((investigation, done)) is some(own)
          and every id in own.claims { ids.has(id) })
    }

    ids.extend(state.sentence(investigation, sentence).claims)
  }

  ids.into_list()
}

fn end_passes(edit state: State, investigation: Str, sentences: [Text]) {
  claim only_ends_passes(old state, state, investigation, sentences)

  for done, id in sentences {
    invariant only_ends_passes(old state, state, investigation, sentences[..done])

    sentence = state.sentence(investigation, id)
    if sentence.pass is none { continue }
    state.sentences.put((investigation, id), Sentence { ..sentence, pass: none })
  }
}

spec fn only_ends_passes(before: State, after: State, investigation: Str, ids: [Text]) -> Bool {
  every key: (Text, Text) {
    match (before.sentences.row(key), after.sentences.row(key)) {
      (some(was), some(now)) => if key.0 == investigation and ids.has(key.1) {
        identical(now, Sentence { ..was, pass: none })
      } else {
        identical(now, was)
      }
      (none, none) => true
      else => false
    }
  }
}

// A claim gets a new revision for each time that it's listed.
pub fn reopen_claims(edit state: State, investigation: Str, ids: [Text]) {
  claim every id in ids { is_revised(old state, state, investigation, id) }
  claim only_reopens(old state, state, investigation, ids)

  for done, id in ids {
    invariant every earlier in ids[..done] { state.is_unsigned(investigation, earlier) }
    invariant only_reopens(old state, state, investigation, ids)
    invariant every earlier in ids[..done] { is_revised(old state, state, investigation, earlier) }

    var assertion = state.assertion(investigation, id)
    assertion.reopen()
    state.claims.put((investigation, id), assertion)
  }
}

spec fn only_reopens(before: State, after: State, investigation: Str, ids: [Text]) -> Bool {
  every key: (Text, Text) {
    match (before.claims.row(key), after.claims.row(key)) {
      (some(was), some(now)) => identical(now, was)
        or (key.0 == investigation
          and ids.has(key.1)
          and now.revision > was.revision
          and now.sentence == was.sentence
          and identical(now.dossier, was.dossier))
      (none, none) => true
      else => false
    }
  }
}

pub data Fallout is Json { reopened_claims: List<Text> }

// Reopens each signed claim that's short of support. Call it in any change that weakens the
// evidence.
pub fn reopen_unsupported(edit state: State, investigation: Str) -> Fallout {
  claim only_retracts_or_reopens(old state, state)
  claim every key: (Text, Text) {
    if key.0 == investigation and state.claims.row(key) is some(left) {
      left.sign_offs.is_empty() or has_two_chains(state.sources, key.0, left.dossier.evidence)
    }
  }

  claim every key: (Text, Text) {
    key.0 == investigation or identical(state.claims.row(key), (old state).claims.row(key))
  }

  roster = rosters.full(state, investigation)
  var reopened_claims = List<Text>()
  keys = state.claims.all().under(investigation).keys()
  for done, (_, id) in keys {
    invariant only_retracts_or_reopens(old state, state)
    invariant every key in keys[..done] {
      state.claims.row(key) is some(seen)
        and (seen.sign_offs.is_empty() or confirm(seen.dossier.evidence, roster))
    }

    invariant every key: (Text, Text) {
      (state.claims.row(key) is none) == ((old state).claims.row(key) is none)
    }

    invariant every key: (Text, Text) {
      key.0 == investigation or identical(state.claims.row(key), (old state).claims.row(key))
    }

    var assertion = state.assertion(investigation, id)
    if clearance.may_keep_sign_offs(assertion, roster) { continue }
    assertion.reopen()
    state.claims.put((investigation, id), assertion)
    reopened_claims.push(id)
  }

  prove overlooks_nothing(roster, state.sources, investigation)
  prove every key: (Text, Text) {
    if key.0 == investigation and state.claims.row(key) is some(left) {
      keys.has(key) and (left.sign_offs.is_empty() or confirm(left.dossier.evidence, roster))
    }
  }

  Fallout { reopened_claims }
}

pub spec fn only_retracts_or_reopens(before: State, after: State) -> Bool {
  every key: (Text, Text) {
    match (before.claims.row(key), after.claims.row(key)) {
      (some(was), some(now)) => now.revision >= was.revision
        and now.sentence == was.sentence
        and identical(now.dossier, Dossier { ..was.dossier, evidence: now.dossier.evidence })
        and identical(now.dossier.evidence.accounts, was.dossier.evidence.accounts)
        and every source in was.dossier.evidence.retracted_by {
          now.dossier.evidence.retracted_by.has(source)
        }
      (none, none) => true
      else => false
    }
  }
}
