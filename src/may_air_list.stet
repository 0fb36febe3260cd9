// The route that lists the sentences that may air. airing.stet has the rule.
import json { Json }
import server/http { Request, SignedIn }
import server/verbs { Verbs }
import ./access
import ./airing { is_sentence_fit }
import ./clearance { has_had_their_say, is_fit_to_air }
import ./rosters
import ./state { database, has_two_chains, Investigation, State }

pub fn add_routes(edit router: http.Router<Text>) {
  router.read("GET /investigations/:id/may-air", list_cleared)
}

pub data ClearedSentence { id: Text, text: Text }

// `held` counts the sentences that are left out.
pub data ClearedScript is Json { sentences: List<ClearedSentence>, held: Int }

spec fn ClearedScript.lists(self, id: Str) -> Bool {
  any listed in @sentences { listed.id == id }
}

fn list_cleared(caller: SignedIn<Text>, request: Request, id: Str) -> ClearedScript {
  claim if succeeds {
    any cleared_script(_, reader, asked) returned list {
      reader.id == caller.id and asked == id and list == result
    }
  }

  database.read(request, state => cleared_script(state, caller, id))
}

pub fn cleared_script(state: State, caller: SignedIn<Text>, id: Str) -> ClearedScript {
  // It's for the team, all of the team, and nobody else.
  claim succeeds == (state.role_on(id, caller.id) is not none)

  // It lists just the sentences that are fit to air, in the script's order and as they're worded.
  claim if succeeds and state.investigations.row(id) is some(Investigation { script, .. }) {
    result.sentences.map(listed => listed.id) == script.filter(
      sentence_id => is_sentence_fit(state, id, sentence_id, rosters.full(state, id))
    ) and result.held == script.size - result.sentences.size
  }

  claim if succeeds {
    every listed in result.sentences { state.sentences.row((id, listed.id))?.text == listed.text }
  }

  // Nothing is listed while any stored claim of it lacks a sign-off, or two separate chains.
  claim if succeeds and state.lists_each_claim() {
    every claim_id: Text {
      if state.claims.row((id, claim_id)) is some(made)
          and result.sentences.any(listed => listed.id == made.sentence) {
        made.is_signed_by(:checker)
          and made.is_signed_by(:editor)
          and has_two_chains(state.sources, id, made.dossier.evidence)
      }
    }
  }

  // No allegation is listed unless each party has had their say, and their reply is listed too.
  claim if succeeds and state.lists_each_claim() {
    every claim_id: Text {
      if state.claims.row((id, claim_id)) is some(made) and result.lists(made.sentence) {
        every party in made.dossier.criticized {
          has_had_their_say(party) and party.reply_sentence is some(reply) and result.lists(reply)
        }
      }
    }
  }

  // No reply is listed while a claim of the script that's tied to it is held.
  claim if succeeds and state.lists_each_claim() and state.investigations.row(id) is some(story) {
    every claim_id: Text {
      if state.claims.row((id, claim_id)) is some(made) and story.script.has(made.sentence) {
        every party in made.dossier.criticized {
          if party.reply_sentence is some(reply) and result.lists(reply) {
            is_fit_to_air(made, rosters.full(state, id)) and result.lists(made.sentence)
          }
        }
      }
    }
  }

  // A sentence that has no claim and gives nobody's side is listed just when it's passed.
  claim if succeeds and state.investigations.row(id) is some(story) {
    every sentence_id in story.script {
      if airing.is_link(state, id, sentence_id) {
        result.lists(sentence_id) == (state.sentences.row((id, sentence_id))?.pass is not none)
      }
    }
  }

  _ = access.viewer_for(state, caller, id)
  roster = rosters.full(state, id)
  cleared = airing.may_air(airing.check_script(state, id, roster))
  proof airing.may_air_is_exact(state, id, roster)
  script = state.investigation(id).script
  proof filter_same(
    script,
    kept => cleared.has(kept),
    kept => is_sentence_fit(state, id, kept, roster),
  )
  proof airing.holds_each_claim(state, id, cleared, roster)
  prove every link in script {
    if airing.is_link(state, id, link) {
      is_sentence_fit(state, id, link, roster)
        == (state.sentences.row((id, link))?.pass is not none)
    }
  } by {
    airing.link_airs_if_passed(state, id, link, roster)
  }

  list = excerpt(script, cleared, state, id)
  prove every kept: Text { list.lists(kept) == cleared.has(kept) }
  list
}

fn excerpt(script: [Text], cleared: Set<Text>, state: State, id: Str) -> ClearedScript {
  claim result.sentences.map(listed => listed.id) == script.filter(kept => cleared.has(kept))
  claim result.held == script.size - result.sentences.size
  claim every kept: Text {
    result.lists(kept) == (script.has(kept) and cleared.has(kept))
  }

  claim every listed in result.sentences {
    state.sentences.row((id, listed.id))?.text == listed.text
  }

  sentences = script
    .filter(sentence_id => cleared.has(sentence_id))
    .map(sentence_id => ClearedSentence {
      id: sentence_id,
      text: state.sentence(id, sentence_id).text,
    })

  ClearedScript { sentences, held: script.size - sentences.size }
}
