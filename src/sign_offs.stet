// The routes by which a checker, the editor and a lawyer clear claims.
import error
import json { Json }
import server/http { Request, Response, SignedIn }
import server/verbs { Verbs }
import ./access { Viewer }
import ./assertions { Dossier, SignOff }
import ./clearance { Need }
import ./directory { Directory }
import ./disagreements
import ./rosters
import ./state { database, State }

pub fn add_routes(edit router: http.Router<Text>) {
  router.write("PUT /investigations/:id/claims/:claim_id/sign-off", sign)
  router.write("DELETE /investigations/:id/claims/:claim_id/sign-off", withdraw)
}

// The revision of the claim that the signer read.
data Reviewed is Json { revision: Int }
data Progress is Json { is_cleared: Bool, needs: List<Need> }

fn sign(
  caller: SignedIn<Text>,
  request: Request,
  id: Str,
  claim_id: Str,
  reviewed: Reviewed,
) -> Response {
  database.write(request, caller, (state, tx) => {
    viewer = access.writer_for(state, tx, id, :sign_off)
    var assertion = access.assertion(state, viewer, claim_id)
    sign_off = SignOff {
      role: viewer.role,
      member: viewer.id,
      at: tx.now,
      revision: reviewed.revision,
    }

    if not assertion.sign(sign_off) {
      fail error.conflict("The claim has changed since you read it.", code: "stale_revision")
    }

    roster = rosters.full(state, id)
    if clearance.reporting_needs(assertion.dossier, roster).first() is some(need) {
      fail error.conflict("The claim isn't ready to be signed.", code: "needs_{need}")
    }

    if viewer.sees_identities() { refuse_namesakes(state, viewer, assertion.dossier) }
    refuse_disagreement(state, id, claim_id, assertion.dossier)
    state.claims.put((id, claim_id), assertion)

    needs = clearance.needs(assertion, roster)
    http.json_of(200, Progress { is_cleared: needs.is_empty(), needs })
  })
}

// Two reporters may each have the same confidential source, and only the editor can notice.
fn refuse_namesakes(state: State, viewer: Viewer, dossier: Dossier) {
  directory = Directory(state, viewer)
  for source in directory.with_other_numbers(
    dossier.evidence.accounts.map(account => account.source)
  ) {
    if directory.namesakes(source).first() is some(other) {
      fail error.conflict(
        "Sources {source} and {other} share a name. Mark them as one, or rename one.",
        code: "namesakes",
      )
    }
  }
}

fn refuse_disagreement(state: State, investigation: Str, claim_id: Str, dossier: Dossier) {
  if disagreements.find(state, investigation, claim_id, dossier).first() is some(found) {
    // The server made this id, so it's safe in a message, which is also logged.
    (source, other) = (found.source, found.claim_id)
    reason = error.any_text(
      "Source {source} has a different account in claim {other}, which has the same words."
    )
    fail error.conflict(reason, code: "accounts_differ")
  }
}

fn withdraw(caller: SignedIn<Text>, request: Request, id: Str, claim_id: Str) -> Response {
  database.write(request, caller, (state, tx) => {
    viewer = access.writer_for(state, tx, id, :sign_off)
    var assertion = access.assertion(state, viewer, claim_id)
    assertion.withdraw(viewer.role)
    state.claims.put((id, claim_id), assertion)
    http.empty(204)
  })
}
