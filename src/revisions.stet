// Edits to a claim's dossier, and what follows from them for other claims and sentences.
import error
import json { Json }
import server/http { Response }
import ./access { Viewer }
import ./assertions { Assertion, Dossier }
import ./disagreements
import ./reopening
import ./retractions
import ./state { revises_all_covering, revises_untied_sentences, State }

pub data Saved is Json { id: Text, revision: Int }

pub fn Saved.respond(self) -> Response { http.json_of(200, self) }

// Saves an edit to a claim's dossier, and reopens whatever else the edit affects.
pub fn revise(
  edit state: State,
  viewer: Viewer,
  claim_id: Str,
  change: fn(edit Dossier) fails error.Error,
) -> Saved {
  claim if succeeds { revises_untied_sentences(old state, state) }
  claim every key: (Text, Text) {
    if state.claims.row(key) is some(now) and (key.0 != viewer.investigation or key.1 != claim_id) {
      (old state).claims.row(key) is some(was) and identical(now.dossier, was.dossier)
    }
  }

  investigation = viewer.investigation
  earlier = access.assertion(state, viewer, claim_id)
  var dossier = copy earlier.dossier
  change(edit dossier)
  later = with_dossier(state, investigation, earlier, dossier)
  revision = later.revision

  reopen_disagreeing(edit state, investigation, claim_id, earlier.dossier, later.dossier)

  // A sentence that loses a tie may still speak of what was dropped. Reopening it reopens this
  // claim too, so the claim is saved afterward, and gets just one new revision.
  untied = earlier.dossier.untied_by(later.dossier)
  reopening.reopen_sentences(edit state, investigation, untied)
  prove keeps_dossiers(old state, state)
  spec saved = later
  state.claims.put((investigation, claim_id), later)
  prove untied.is_empty() or saved.revision > earlier.revision
  prove every id in untied { revises_all_covering(old state, state, investigation, id) }
  prove every party in earlier.dossier.criticized {
    if party.reply_sentence is some(id) { saved.dossier.keeps_tie(party) or untied.has(id) }
  }

  Saved { id: claim_id, revision }
}

// New words bring with them the retractions that are on record for those words.
fn with_dossier(
  state: State,
  investigation: Str,
  earlier: Assertion,
  take dossier: Dossier,
) -> Assertion {
  claim result.sentence == earlier.sentence
  claim identical(result, earlier)
    or (result.revision > earlier.revision and result.sign_offs.is_empty())
  claim result.dossier == Dossier { ..old dossier, evidence: result.dossier.evidence }

  var later = earlier
  later.revise(dossier)
  if later.dossier.text != earlier.dossier.text {
    later.retract(retractions.retractors(state, investigation, later.dossier.text))
  }

  later
}

// Reopens the other signed claims that this one now disagrees with.
fn reopen_disagreeing(
  edit state: State,
  investigation: Str,
  claim_id: Str,
  was: Dossier,
  now: Dossier,
) {
  claim keeps_dossiers(old state, state)

  if not disagreements.may_start(was, now) { return }
  copies = disagreements.signed_against(state, investigation, claim_id, now)
  reopening.reopen_claims(edit state, investigation, copies)
}

spec fn keeps_dossiers(before: State, after: State) -> Bool {
  every key: (Text, Text) {
    if after.claims.row(key) is some(now) {
      before.claims.row(key) is some(was) and identical(now.dossier, was.dossier)
    }
  }
}
