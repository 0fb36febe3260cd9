// The routes by which a checker, the editor and a lawyer clear claims, and the list that results.
import error
import json { Json }
import server/http { Request, Response, SignedIn }
import server/verbs { Verbs }
import ./access { Viewer }
import ./assertions { Dossier, SignOff }
import ./clearance { Need }
import ./directory { Directory }
import ./state { database, State }

pub fn add_routes(edit router: http.Router<Text>) {
  router.write("PUT /investigations/:id/claims/:claim_id/sign-off", sign)
  router.write("DELETE /investigations/:id/claims/:claim_id/sign-off", withdraw)
  router.read("GET /investigations/:id/may-air", list_cleared)
}

// The revision of the claim that the signer read.
data Reviewed is Json { revision: Int }
data Progress is Json { is_cleared: Bool, needs: List<Need> }

fn sign(
  caller: SignedIn<Text>,
  request: Request,
  id: Str,
  claim_id: Str,
  reviewed: Reviewed,
) -> Response {
  database.write(request, caller, (state, tx) => {
    viewer = access.writer_for(state, tx, id, :sign_off)
    var assertion = access.assertion(state, viewer, claim_id)
    sign_off = SignOff {
      role: viewer.role,
      member: viewer.id,
      at: tx.now,
      revision: reviewed.revision,
    }

    if not assertion.sign(sign_off) {
      fail error.conflict("The claim has changed since you read it.", code: "stale_revision")
    }

    roster = state.roster(id)
    if clearance.reporting_needs(assertion.dossier, roster).first() is some(need) {
      fail error.conflict("The claim isn't ready to be signed.", code: "needs_{need}")
    }

    if viewer.sees_identities() { refuse_namesakes(state, viewer, assertion.dossier) }
    state.claims.put((id, claim_id), assertion)

    needs = clearance.needs(assertion, roster)
    http.json_of(200, Progress { is_cleared: needs.is_empty(), needs })
  })
}

// Two reporters may each have the same confidential source, and only the editor can notice.
fn refuse_namesakes(state: State, viewer: Viewer, dossier: Dossier) {
  directory = Directory(state, viewer)
  for account in dossier.accounts {
    if directory.namesakes(account.source).first() is some(other) {
      fail error.conflict(
        "Sources {account.source} and {other} share a name. Mark them as one, or rename one.",
        code: "namesakes",
      )
    }
  }
}

fn withdraw(caller: SignedIn<Text>, request: Request, id: Str, claim_id: Str) -> Response {
  database.write(request, caller, (state, tx) => {
    viewer = access.writer_for(state, tx, id, :sign_off)
    var assertion = access.assertion(state, viewer, claim_id)
    assertion.withdraw(viewer.role)
    state.claims.put((id, claim_id), assertion)
    http.empty(204)
  })
}

data ClearedSentence { id: Text, text: Text }

// `held` counts the sentences that are left out.
data ClearedScript is Json { sentences: List<ClearedSentence>, held: Int }

fn list_cleared(caller: SignedIn<Text>, request: Request, id: Str) -> ClearedScript {
  database.read(request, state => {
    _ = access.viewer_for(state, caller, id)
    script = state.investigation(id).script
    roster = state.roster(id)
    sentences = script.filter_map(sentence_id => {
      sentence = state.sentence(id, sentence_id)
      made = sentence.claims.map(claim_id => state.assertion(id, claim_id))
      if not clearance.may_air(made, roster) { return none }
      some(ClearedSentence { id: sentence_id, text: sentence.text })
    })

    ClearedScript { sentences, held: script.size - sentences.size }
  })
}
