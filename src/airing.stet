// Which sentences may air. A tie joins a claim's sentence to a reply sentence, and joined sentences
// air together or not at all, since a denial repeats the allegation.
import ./clearance { is_fit_to_air, Need }
import ./evidence { Roster }
import ./state { State }

pub data CheckedClaim { id: Text, text: Text, needs: List<Need>, reply_sentences: List<Text> }
pub data CheckedSentence { id: Text, text: Text, claims: List<CheckedClaim> }

// Returns an investigation's sentences in order, with what each of their claims still needs.
pub fn check_script(state: State, investigation: Str, roster: Roster) -> List<CheckedSentence> {
  state.investigation(investigation).script
    .map(id => check_sentence(state, investigation, id, roster))
}

fn check_sentence(state: State, investigation: Str, id: Str, roster: Roster) -> CheckedSentence {
  sentence = state.sentence(investigation, id)
  claims = sentence.claims.map(claim_id => {
    assertion = state.assertion(investigation, claim_id)
    CheckedClaim {
      id: claim_id,
      text: assertion.dossier.text,
      needs: clearance.needs(assertion, roster),
      reply_sentences: assertion.dossier.reply_sentences(),
    }
  })

  CheckedSentence { id, text: sentence.text, claims }
}

// The claim is in `sentence`, and one of its parties is tied to `reply`.
data Tie { claim_id: Text, sentence: Text, reply: Text }

fn ties_in(script: [CheckedSentence]) -> List<Tie> {
  script.flat_map(sentence => sentence.claims.flat_map(made => {
    made.reply_sentences.map(reply => Tie { claim_id: made.id, sentence: sentence.id, reply })
  }))
}

// Returns the claims that are tied to each reply sentence, in the script's order.
pub fn replies_for(script: [CheckedSentence]) -> Map<Text, Set<Text>> {
  var claims = Map<Text, Set<Text>>()
  for tie in ties_in(script) { claims.get_or_insert(tie.reply, Set()).add(tie.claim_id) }
  claims
}

// Returns the ids of the sentences that may air.
pub fn may_air(script: [CheckedSentence]) -> Set<Text> {
  ties = ties_in(script)
  replies = Set.of(ties.map(tie => tie.reply))
  ready = script.filter(sentence => {
    is_signed_for = not sentence.claims.is_empty() or replies.has(sentence.id)
    is_signed_for and sentence.claims.all(made => made.needs.is_empty())
  })

  without_split_ties(Set.of(ready.map(sentence => sentence.id)), ties)
}

// Drops each sentence that's joined to one that isn't among these.
fn without_split_ties(take sentences: Set<Text>, ties: [Tie]) -> Set<Text> {
  var kept = sentences
  loop {
    split = ties.first_where(tie => kept.has(tie.sentence) != kept.has(tie.reply)) else return kept
    kept.swap_remove(split.sentence)
    kept.swap_remove(split.reply)
  }
}

// A sentence is fit to air if it's one of some that could air with no others.
pub spec fn is_sentence_fit(state: State, id: Str, sentence_id: Str, roster: Roster) -> Bool {
  any group: Set<Text> {
    group.has(sentence_id) and can_air_alone(state, id, group, roster)
  }
}

// Each is ready, and no tie of the script has just one of its ends among them.
spec fn can_air_alone(state: State, id: Str, group: Set<Text>, roster: Roster) -> Bool {
  script = state.investigations.row(id)?.script else return false
  (every sentence_id in group {
    script.has(sentence_id) and is_ready(state, id, sentence_id, roster)
  })
    and every sentence_id in script {
      every reply: Text {
        not is_tied(state, id, sentence_id, reply) or group.has(sentence_id) == group.has(reply)
      }
    }
}

// The sentence has a claim or is tied to, and each of its own claims is cleared.
spec fn is_ready(state: State, id: Str, sentence_id: Str, roster: Roster) -> Bool {
  script = state.investigations.row(id)?.script else return false
  sentence = state.sentences.row((id, sentence_id)) else return false
  (sentence.claims.size > 0 or any other in script { is_tied(state, id, other, sentence_id) })
    and every claim_id in sentence.claims {
      state.claims.row((id, claim_id)) is some(assertion) and is_fit_to_air(assertion, roster)
    }
}

spec fn is_tied(state: State, id: Str, sentence_id: Str, reply: Str) -> Bool {
  sentence = state.sentences.row((id, sentence_id)) else return false
  any claim_id in sentence.claims {
    state.claims.row((id, claim_id)) is some(assertion)
      and any party in assertion.dossier.criticized { party.reply_sentence == reply }
  }
}
