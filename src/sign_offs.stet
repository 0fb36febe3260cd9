// The routes by which a checker, the editor and a lawyer clear claims, and the list that results.
import error
import json { Json }
import server/http { Request, Response, SignedIn }
import server/verbs { Verbs }
import ./access { Viewer }
import ./airing { is_sentence_fit }
import ./assertions { Dossier, SignOff }
import ./clearance { has_had_their_say, is_fit_to_air, Need }
import ./directory { Directory }
import ./disagreements
import ./state { database, has_two_chains, Investigation, State }

pub fn add_routes(edit router: http.Router<Text>) {
  router.write("PUT /investigations/:id/claims/:claim_id/sign-off", sign)
  router.write("DELETE /investigations/:id/claims/:claim_id/sign-off", withdraw)
  router.read("GET /investigations/:id/may-air", list_cleared)
}

// The revision of the claim that the signer read.
data Reviewed is Json { revision: Int }
data Progress is Json { is_cleared: Bool, needs: List<Need> }

fn sign(
  caller: SignedIn<Text>,
  request: Request,
  id: Str,
  claim_id: Str,
  reviewed: Reviewed,
) -> Response {
  database.write(request, caller, (state, tx) => {
    viewer = access.writer_for(state, tx, id, :sign_off)
    var assertion = access.assertion(state, viewer, claim_id)
    sign_off = SignOff {
      role: viewer.role,
      member: viewer.id,
      at: tx.now,
      revision: reviewed.revision,
    }

    if not assertion.sign(sign_off) {
      fail error.conflict("The claim has changed since you read it.", code: "stale_revision")
    }

    roster = state.roster(id)
    if clearance.reporting_needs(assertion.dossier, roster).first() is some(need) {
      fail error.conflict("The claim isn't ready to be signed.", code: "needs_{need}")
    }

    if viewer.sees_identities() { refuse_namesakes(state, viewer, assertion.dossier) }
    refuse_disagreement(state, id, claim_id, assertion.dossier)
    state.claims.put((id, claim_id), assertion)

    needs = clearance.needs(assertion, roster)
    http.json_of(200, Progress { is_cleared: needs.is_empty(), needs })
  })
}

// Two reporters may each have the same confidential source, and only the editor can notice.
fn refuse_namesakes(state: State, viewer: Viewer, dossier: Dossier) {
  directory = Directory(state, viewer)
  for source in directory.with_other_numbers(
    dossier.evidence.accounts.map(account => account.source)
  ) {
    if directory.namesakes(source).first() is some(other) {
      fail error.conflict(
        "Sources {source} and {other} share a name. Mark them as one, or rename one.",
        code: "namesakes",
      )
    }
  }
}

fn refuse_disagreement(state: State, investigation: Str, claim_id: Str, dossier: Dossier) {
  if disagreements.find(state, investigation, claim_id, dossier).first() is some(found) {
    // The server made this id, so it's safe in a message, which is also logged.
    (source, other) = (found.source, found.claim_id)
    reason = error.any_text(
      "Source {source} has a different account in claim {other}, which has the same words."
    )
    fail error.conflict(reason, code: "accounts_differ")
  }
}

fn withdraw(caller: SignedIn<Text>, request: Request, id: Str, claim_id: Str) -> Response {
  database.write(request, caller, (state, tx) => {
    viewer = access.writer_for(state, tx, id, :sign_off)
    var assertion = access.assertion(state, viewer, claim_id)
    assertion.withdraw(viewer.role)
    state.claims.put((id, claim_id), assertion)
    http.empty(204)
  })
}

pub data ClearedSentence { id: Text, text: Text }

// `held` counts the sentences that are left out.
pub data ClearedScript is Json { sentences: List<ClearedSentence>, held: Int }

spec fn ClearedScript.lists(self, id: Str) -> Bool {
  any listed in @sentences { listed.id == id }
}

fn list_cleared(caller: SignedIn<Text>, request: Request, id: Str) -> ClearedScript {
  claim if succeeds {
    any cleared_script(_, reader, asked) returned list {
      reader.id == caller.id and asked == id and list == result
    }
  }

  database.read(request, state => cleared_script(state, caller, id))
}

pub fn cleared_script(state: State, caller: SignedIn<Text>, id: Str) -> ClearedScript {
  // It's for the team, all of the team, and nobody else.
  claim succeeds == (state.role_on(id, caller.id) is not none)

  // It lists just the sentences that are fit to air, in the script's order and as they're worded.
  claim if succeeds and state.investigations.row(id) is some(Investigation { script, .. }) {
    result.sentences.map(listed => listed.id)
        == script.filter(sentence_id => is_sentence_fit(state, id, sentence_id, state.roster(id)))
      and result.held == script.size - result.sentences.size
  }

  claim if succeeds {
    every listed in result.sentences { state.sentences.row((id, listed.id))?.text == listed.text }
  }

  // Nothing is listed while any stored claim of it lacks a sign-off, or two separate chains.
  claim if succeeds and state.lists_each_claim() {
    every claim_id: Text {
      if state.claims.row((id, claim_id)) is some(made)
          and result.sentences.any(listed => listed.id == made.sentence) {
        made.is_signed_by(:checker)
          and made.is_signed_by(:editor)
          and has_two_chains(state.sources, id, made.dossier.evidence)
      }
    }
  }

  // No allegation is listed unless each party has had their say, and their reply is listed too.
  claim if succeeds and state.lists_each_claim() {
    every claim_id: Text {
      if state.claims.row((id, claim_id)) is some(made) and result.lists(made.sentence) {
        every party in made.dossier.criticized {
          has_had_their_say(party) and party.reply_sentence is some(reply) and result.lists(reply)
        }
      }
    }
  }

  // No reply is listed while a claim of the script that's tied to it is held.
  claim if succeeds and state.lists_each_claim() and state.investigations.row(id) is some(story) {
    every claim_id: Text {
      if state.claims.row((id, claim_id)) is some(made) and story.script.has(made.sentence) {
        every party in made.dossier.criticized {
          if party.reply_sentence is some(reply) and result.lists(reply) {
            is_fit_to_air(made, state.roster(id)) and result.lists(made.sentence)
          }
        }
      }
    }
  }

  // A sentence that has no claim and gives nobody's side is listed just when it's passed.
  claim if succeeds and state.investigations.row(id) is some(story) {
    every sentence_id in story.script {
      if airing.is_link(state, id, sentence_id) {
        result.lists(sentence_id) == (state.sentences.row((id, sentence_id))?.pass is not none)
      }
    }
  }

  _ = access.viewer_for(state, caller, id)
  roster = state.roster(id)
  cleared = airing.may_air(airing.check_script(state, id, roster))
  proof airing.may_air_is_exact(state, id, roster)
  script = state.investigation(id).script
  proof filter_same(
    script,
    kept => cleared.has(kept),
    kept => is_sentence_fit(state, id, kept, roster),
  )
  proof airing.holds_each_claim(state, id, cleared, roster)
  prove every link in script {
    if airing.is_link(state, id, link) {
      is_sentence_fit(state, id, link, roster)
        == (state.sentences.row((id, link))?.pass is not none)
    }
  } by {
    airing.link_airs_if_passed(state, id, link, roster)
  }

  list = excerpt(script, cleared, state, id)
  prove every kept: Text { list.lists(kept) == cleared.has(kept) }
  list
}

fn excerpt(script: [Text], cleared: Set<Text>, state: State, id: Str) -> ClearedScript {
  claim result.sentences.map(listed => listed.id) == script.filter(kept => cleared.has(kept))
  claim result.held == script.size - result.sentences.size
  claim every kept: Text {
    result.lists(kept) == (script.has(kept) and cleared.has(kept))
  }

  claim every listed in result.sentences {
    state.sentences.row((id, listed.id))?.text == listed.text
  }

  sentences = script
    .filter(sentence_id => cleared.has(sentence_id))
    .map(sentence_id => ClearedSentence {
      id: sentence_id,
      text: state.sentence(id, sentence_id).text,
    })

  ClearedScript { sentences, held: script.size - sentences.size }
}
