// The routes that break a sentence into claims.
import error
import json { Json }
import server/http { Created, Reply, Request, Response, SignedIn }
import server/verbs { Verbs }
import ./access { Action }
import ./assertions { Assertion, Dossier }
import ./directory { Naming }
import ./reopening
import ./retractions
import ./revisions { Saved }
import ./state { database }
import ./wording { Prose }

pub fn add_routes(edit router: http.Router<Text>) {
  router.write("POST /investigations/:id/sentences/:sentence_id/claims", add)
  router.write("PUT /investigations/:id/claims/:claim_id", reword)
  router.write("PUT /investigations/:id/claims/:claim_id/seriousness", set_seriousness)
  router.write("DELETE /investigations/:id/claims/:claim_id", remove)
}

// A retraction may rewrite every claim in one change, which the store limits to 64 MiB. So this
// many of the largest claim have to fit in that.
const max_claims = 500

data NewClaim is Json { text: Prose, is_serious: Bool }

fn add(
  caller: SignedIn<Text>,
  request: Request,
  id: Str,
  sentence_id: Str,
  new: NewClaim,
  naming: Naming,
) -> Response {
  database.write(request, caller, (state, tx) => {
    viewer = access.writer_for(state, tx, id, :report)
    naming.permit(state, viewer, new.text)
    var sentence = access.sentence(state, viewer, sentence_id)
    if state.claims.count_under(id) >= max_claims {
      fail error.conflict("An investigation has at most {max_claims} claims.", code: "full")
    }

    claim_id = tx.new_id()
    var assertion = Assertion(sentence_id, Dossier { text: new.text, is_serious: new.is_serious })
    assertion.retract(retractions.retractors(state, id, new.text))
    state.claims.insert((id, claim_id), assertion)
    sentence.claims.push(claim_id)
    state.sentences.put((id, sentence_id), sentence)
    Created(Saved { id: claim_id, revision: assertion.revision }).respond()
  })
}

data Wording is Json { text: Prose }

fn reword(
  caller: SignedIn<Text>,
  request: Request,
  id: Str,
  claim_id: Str,
  new: Wording,
  naming: Naming,
) -> Response {
  database.write(request, caller, (state, tx) => {
    viewer = access.writer_for(state, tx, id, :report)
    naming.permit(state, viewer, new.text)
    revisions.revise(edit state, viewer, claim_id, dossier => dossier.reword(new.text)).respond()
  })
}

data Seriousness is Json { is_serious: Bool }

fn set_seriousness(
  caller: SignedIn<Text>,
  request: Request,
  id: Str,
  claim_id: Str,
  new: Seriousness,
) -> Response {
  database.write(request, caller, (state, tx) => {
    action: Action = if new.is_serious { :mark_serious } else { :unmark_serious }
    viewer = access.writer_for(state, tx, id, action)
    revisions
      .revise(edit state, viewer, claim_id, dossier => { dossier.is_serious = new.is_serious })
      .respond()
  })
}

fn remove(caller: SignedIn<Text>, request: Request, id: Str, claim_id: Str) -> Response {
  database.write(request, caller, (state, tx) => {
    viewer = access.writer_for(state, tx, id, :report)
    removed = access.assertion(state, viewer, claim_id)
    sentence_id = removed.sentence
    state.claims.remove((id, claim_id))

    var sentence = state.sentence(id, sentence_id)
    sentence.claims.retain(other => other != claim_id)
    state.sentences.put((id, sentence_id), sentence)

    // Otherwise dropping the one claim that can't be cleared would put its sentence on the air.
    reopening.reopen_sentences(edit state, id, [sentence_id] + removed.dossier.reply_sentences())
    http.empty(204)
  })
}
