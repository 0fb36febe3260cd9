// The routes that break a sentence into claims.
import error
import json { Json }
import server/http { Created, Reply, Request, Response, SignedIn }
import server/verbs { Verbs }
import ./access { Action, Viewer }
import ./assertions { Assertion, Dossier }
import ./directory { Naming }
import ./disagreements
import ./reopening
import ./retractions
import ./state { database, revises_all_covering, revises_untied_sentences, State }
import ./wording { Prose }

pub fn add_routes(edit router: http.Router<Text>) {
  router.write("POST /investigations/:id/sentences/:sentence_id/claims", add)
  router.write("PUT /investigations/:id/claims/:claim_id", reword)
  router.write("PUT /investigations/:id/claims/:claim_id/seriousness", set_seriousness)
  router.write("DELETE /investigations/:id/claims/:claim_id", remove)
}

// A retraction may rewrite every claim in one change, which the store limits to 64 MiB. So this
// many of the largest claim have to fit in that.
const max_claims = 500

data Saved is Json { id: Text, revision: Int }

// Edits a claim's dossier, and responds with the claim's id and revision.
pub fn revise(
  edit state: State,
  viewer: Viewer,
  claim_id: Str,
  change: fn(edit Dossier) fails error.Error,
) -> Response {
  claim if succeeds { revises_untied_sentences(old state, state) }
  claim every key: (Text, Text) {
    if state.claims.row(key) is some(now) and (key.0 != viewer.investigation or key.1 != claim_id) {
      (old state).claims.row(key) is some(was) and identical(now.dossier, was.dossier)
    }
  }

  var assertion = access.assertion(state, viewer, claim_id)
  spec earlier = assertion
  var dossier = copy assertion.dossier
  change(edit dossier)
  is_reworded = dossier.text != assertion.dossier.text
  may_disagree = disagreements.may_start(assertion.dossier, dossier)
  untied = assertion.dossier.untied_by(dossier)

  assertion.revise(dossier)
  if is_reworded {
    assertion.retract(retractions.retractors(state, viewer.investigation, dossier.text))
  }

  if may_disagree {
    copies = disagreements.signed_against(state, viewer.investigation, claim_id, assertion.dossier)
    reopening.reopen_claims(edit state, viewer.investigation, copies)
  }

  // A sentence that loses a tie may still speak of what was dropped. That reopens this claim too,
  // so it's saved afterward, and gets just one new revision.
  reopening.reopen_sentences(edit state, viewer.investigation, untied)
  state.claims.put((viewer.investigation, claim_id), assertion)
  prove untied.is_empty() or assertion.revision > earlier.revision
  prove every id in untied {
    revises_all_covering(old state, state, viewer.investigation, id)
  }

  prove every party in earlier.dossier.criticized {
    if party.reply_sentence is some(id) { assertion.dossier.keeps_tie(party) or untied.has(id) }
  }

  http.json_of(200, Saved { id: claim_id, revision: assertion.revision })
}

data NewClaim is Json { text: Prose, is_serious: Bool }

fn add(
  caller: SignedIn<Text>,
  request: Request,
  id: Str,
  sentence_id: Str,
  new: NewClaim,
  naming: Naming,
) -> Response {
  database.write(request, caller, (state, tx) => {
    viewer = access.writer_for(state, tx, id, :report)
    naming.permit(state, viewer, new.text)
    var sentence = access.sentence(state, viewer, sentence_id)
    if state.claims.count_under(id) >= max_claims {
      fail error.conflict("An investigation has at most {max_claims} claims.", code: "full")
    }

    claim_id = tx.new_id()
    var assertion = Assertion(sentence_id, Dossier { text: new.text, is_serious: new.is_serious })
    assertion.retract(retractions.retractors(state, id, new.text))
    state.claims.insert((id, claim_id), assertion)
    sentence.claims.push(claim_id)
    state.sentences.put((id, sentence_id), sentence)
    Created(Saved { id: claim_id, revision: assertion.revision }).respond()
  })
}

data Wording is Json { text: Prose }

fn reword(
  caller: SignedIn<Text>,
  request: Request,
  id: Str,
  claim_id: Str,
  new: Wording,
  naming: Naming,
) -> Response {
  database.write(request, caller, (state, tx) => {
    viewer = access.writer_for(state, tx, id, :report)
    naming.permit(state, viewer, new.text)
    revise(edit state, viewer, claim_id, dossier => dossier.reword(new.text))
  })
}

data Seriousness is Json { is_serious: Bool }

fn set_seriousness(
  caller: SignedIn<Text>,
  request: Request,
  id: Str,
  claim_id: Str,
  new: Seriousness,
) -> Response {
  database.write(request, caller, (state, tx) => {
    action: Action = if new.is_serious { :mark_serious } else { :unmark_serious }
    viewer = access.writer_for(state, tx, id, action)
    revise(edit state, viewer, claim_id, dossier => { dossier.is_serious = new.is_serious })
  })
}

fn remove(caller: SignedIn<Text>, request: Request, id: Str, claim_id: Str) -> Response {
  database.write(request, caller, (state, tx) => {
    viewer = access.writer_for(state, tx, id, :report)
    removed = access.assertion(state, viewer, claim_id)
    sentence_id = removed.sentence
    state.claims.remove((id, claim_id))

    var sentence = state.sentence(id, sentence_id)
    sentence.claims.retain(other => other != claim_id)
    state.sentences.put((id, sentence_id), sentence)

    // Otherwise dropping the one claim that can't be cleared would put its sentence on the air.
    reopening.reopen_sentences(edit state, id, [sentence_id] + removed.dossier.reply_sentences())
    http.empty(204)
  })
}
