// The routes by which a checker, the editor and a lawyer clear claims, and the list that results.
import error
import json { Json }
import server/http { Request, Response, SignedIn }
import server/verbs { Verbs }
import ./access { Viewer }
import ./airing { is_sentence_fit }
import ./assertions { Dossier, SignOff }
import ./clearance { Need }
import ./directory { Directory }
import ./state { database, has_two_chains, Investigation, State }

pub fn add_routes(edit router: http.Router<Text>) {
  router.write("PUT /investigations/:id/claims/:claim_id/sign-off", sign)
  router.write("DELETE /investigations/:id/claims/:claim_id/sign-off", withdraw)
  router.read("GET /investigations/:id/may-air", list_cleared)
}

// The revision of the claim that the signer read.
data Reviewed is Json { revision: Int }
data Progress is Json { is_cleared: Bool, needs: List<Need> }

fn sign(
  caller: SignedIn<Text>,
  request: Request,
  id: Str,
  claim_id: Str,
  reviewed: Reviewed,
) -> Response {
  database.write(request, caller, (state, tx) => {
    viewer = access.writer_for(state, tx, id, :sign_off)
    var assertion = access.assertion(state, viewer, claim_id)
    sign_off = SignOff {
      role: viewer.role,
      member: viewer.id,
      at: tx.now,
      revision: reviewed.revision,
    }

    if not assertion.sign(sign_off) {
      fail error.conflict("The claim has changed since you read it.", code: "stale_revision")
    }

    roster = state.roster(id)
    if clearance.reporting_needs(assertion.dossier, roster).first() is some(need) {
      fail error.conflict("The claim isn't ready to be signed.", code: "needs_{need}")
    }

    if viewer.sees_identities() { refuse_namesakes(state, viewer, assertion.dossier) }
    state.claims.put((id, claim_id), assertion)

    needs = clearance.needs(assertion, roster)
    http.json_of(200, Progress { is_cleared: needs.is_empty(), needs })
  })
}

// Two reporters may each have the same confidential source, and only the editor can notice.
fn refuse_namesakes(state: State, viewer: Viewer, dossier: Dossier) {
  directory = Directory(state, viewer)
  for source in directory.with_other_numbers(
    dossier.evidence.accounts.map(account => account.source)
  ) {
    if directory.namesakes(source).first() is some(other) {
      fail error.conflict(
        "Sources {source} and {other} share a name. Mark them as one, or rename one.",
        code: "namesakes",
      )
    }
  }
}

fn withdraw(caller: SignedIn<Text>, request: Request, id: Str, claim_id: Str) -> Response {
  database.write(request, caller, (state, tx) => {
    viewer = access.writer_for(state, tx, id, :sign_off)
    var assertion = access.assertion(state, viewer, claim_id)
    assertion.withdraw(viewer.role)
    state.claims.put((id, claim_id), assertion)
    http.empty(204)
  })
}

pub data ClearedSentence { id: Text, text: Text }

// `held` counts the sentences that are left out.
pub data ClearedScript is Json { sentences: List<ClearedSentence>, held: Int }

fn list_cleared(caller: SignedIn<Text>, request: Request, id: Str) -> ClearedScript {
  claim if succeeds {
    any cleared_script(_, reader, asked) returned list {
      reader.id == caller.id and asked == id and list == result
    }
  }

  database.read(request, state => cleared_script(state, caller, id))
}

pub fn cleared_script(state: State, caller: SignedIn<Text>, id: Str) -> ClearedScript {
  // It's for the team, all of the team, and nobody else.
  claim succeeds == (state.role_on(id, caller.id) is not none)

  // It lists just the sentences that are fit to air, in the script's order and as they're worded.
  claim if succeeds and state.investigations.row(id) is some(Investigation { script, .. }) {
    result.sentences.map(listed => listed.id)
        == script.filter(sentence_id => is_sentence_fit(state, id, sentence_id, state.roster(id)))
      and result.held == script.size - result.sentences.size
  }

  claim if succeeds {
    every listed in result.sentences { state.sentences.row((id, listed.id))?.text == listed.text }
  }

  // Nothing is listed while any stored claim of it lacks a sign-off, or two separate chains.
  claim if succeeds and state.lists_each_claim() {
    every claim_id: Text {
      if state.claims.row((id, claim_id)) is some(made)
          and result.sentences.any(listed => listed.id == made.sentence) {
        made.is_signed_by(:checker)
          and made.is_signed_by(:editor)
          and has_two_chains(state.sources, id, made.dossier.evidence)
      }
    }
  }

  _ = access.viewer_for(state, caller, id)
  script = airing.check_script(state, id, state.roster(id))
  cleared = airing.may_air(script)
  sentences = script
    .filter(sentence => cleared.has(sentence.id))
    .map(sentence => ClearedSentence { id: sentence.id, text: sentence.text })

  ClearedScript { sentences, held: script.size - sentences.size }
}
