// Which sentences may air. A tie joins a claim's sentence to a reply sentence, and joined sentences
// air together or not at all, since a denial repeats the allegation.
import ./clearance { is_fit_to_air, Need }
import ./evidence { Roster }
import ./state { Pass, State }

pub data CheckedClaim { id: Text, text: Text, needs: List<Need>, reply_sentences: List<Text> }
pub data CheckedSentence { id: Text, text: Text, claims: List<CheckedClaim>, pass: Pass? }

// Returns an investigation's sentences in order, with what each of their claims still needs.
pub fn check_script(state: State, investigation: Str, roster: Roster) -> List<CheckedSentence> {
  claim state.investigations.row(investigation)?.script == result.map(sentence => sentence.id)
  claim every sentence in result { describes(sentence, state, investigation, roster) }

  state.investigation(investigation).script
    .map(id => check_sentence(state, investigation, id, roster))
}

fn check_sentence(state: State, investigation: Str, id: Str, roster: Roster) -> CheckedSentence {
  claim describes(result, state, investigation, roster) and result.id == id

  sentence = state.sentence(investigation, id)
  claims = sentence.claims.map(claim_id => {
    assertion = state.assertion(investigation, claim_id)
    CheckedClaim {
      id: claim_id,
      text: assertion.dossier.text,
      needs: clearance.needs(assertion, roster),
      reply_sentences: assertion.dossier.reply_sentences(),
    }
  })

  CheckedSentence { id, text: sentence.text, claims, pass: sentence.pass }
}

// The claim is in `sentence`, and one of its parties is tied to `reply`.
data Tie { claim_id: Text, sentence: Text, reply: Text }

fn ties_in(script: [CheckedSentence]) -> List<Tie> {
  claim every tie in result {
    any sentence in script { sentence.id == tie.sentence and sentence.has_tie(tie.reply) }
  }

  claim every sentence in script {
    every reply: Text {
      not sentence.has_tie(reply)
        or any tie in result { tie.sentence == sentence.id and tie.reply == reply }
    }
  }

  script.flat_map(sentence => sentence.claims.flat_map(made => {
    made.reply_sentences.map(reply => Tie { claim_id: made.id, sentence: sentence.id, reply })
  }))
}

// Returns the claims that are tied to each reply sentence, in the script's order.
pub fn replies_for(script: [CheckedSentence]) -> Map<Text, Set<Text>> {
  var claims = Map<Text, Set<Text>>()
  for tie in ties_in(script) { claims.get_or_insert(tie.reply, Set()).add(tie.claim_id) }
  claims
}

// Returns the ids of the sentences that may air.
pub fn may_air(script: [CheckedSentence]) -> Set<Text> {
  claim is_whole(result, script)
  claim every group: Set<Text> { not is_whole(group, script) or is_within(group, result) }

  ties = ties_in(script)
  replies = Set.of(ties.map(tie => tie.reply))
  ready = script.filter(sentence => {
    is_signed_for =
      not sentence.claims.is_empty() or replies.has(sentence.id) or sentence.pass is not none
    is_signed_for and sentence.claims.all(made => made.needs.is_empty())
  })

  without_split_ties(Set.of(ready.map(sentence => sentence.id)), ties)
}

// Drops each sentence that's joined to one that isn't among these.
fn without_split_ties(take sentences: Set<Text>, ties: [Tie]) -> Set<Text> {
  claim is_within(result, old sentences) and splits_none(result, ties)
  claim every group: Set<Text> {
    if is_within(group, old sentences) and splits_none(group, ties) { is_within(group, result) }
  }

  var kept = sentences
  loop {
    invariant is_within(kept, old sentences)
    invariant every group: Set<Text> {
      if is_within(group, old sentences) and splits_none(group, ties) { is_within(group, kept) }
    }

    split = ties.first_where(tie => kept.has(tie.sentence) != kept.has(tie.reply)) else return kept
    kept.swap_remove(split.sentence)
    kept.swap_remove(split.reply)
  }
}

// A sentence is fit to air if it's one of some that could air with no others.
pub spec fn is_sentence_fit(state: State, id: Str, sentence_id: Str, roster: Roster) -> Bool {
  any group: Set<Text> {
    group.has(sentence_id) and can_air_alone(state, id, group, roster)
  }
}

// Each is ready, and no tie of the script has just one of its ends among them.
pub spec fn can_air_alone(state: State, id: Str, group: Set<Text>, roster: Roster) -> Bool {
  script = state.investigations.row(id)?.script else return false
  (every sentence_id in group {
    script.has(sentence_id) and is_ready(state, id, sentence_id, roster)
  })
    and every sentence_id in script {
      every reply: Text {
        not is_tied(state, id, sentence_id, reply) or group.has(sentence_id) == group.has(reply)
      }
    }
}

// The sentence has a claim, is tied to or is passed, and each of its own claims is cleared.
spec fn is_ready(state: State, id: Str, sentence_id: Str, roster: Roster) -> Bool {
  script = state.investigations.row(id)?.script else return false
  sentence = state.sentences.row((id, sentence_id)) else return false
  (sentence.claims.size > 0
      or sentence.pass is not none
      or any other in script { is_tied(state, id, other, sentence_id) })
    and are_fit(state, id, sentence.claims, roster)
}

spec fn are_fit(state: State, id: Str, claims: [Text], roster: Roster) -> Bool {
  every claim_id in claims {
    state.claims.row((id, claim_id)) is some(assertion) and is_fit_to_air(assertion, roster)
  }
}

spec fn is_tied(state: State, id: Str, sentence_id: Str, reply: Str) -> Bool {
  sentence = state.sentences.row((id, sentence_id)) else return false
  any claim_id in sentence.claims {
    state.claims.row((id, claim_id)) is some(assertion) and assertion.dossier.has_tie(reply)
  }
}

// The rest proves that `may_air` meets that rule.
spec fn is_within(part: Set<Text>, all: Set<Text>) -> Bool {
  every id in part { all.has(id) }
}

spec fn splits_none(group: Set<Text>, ties: [Tie]) -> Bool {
  every tie in ties { group.has(tie.sentence) == group.has(tie.reply) }
}

spec fn CheckedSentence.has_tie(self, reply: Str) -> Bool {
  any made in @claims { made.reply_sentences.has(reply) }
}

spec fn CheckedSentence.is_cleared(self) -> Bool {
  every made in @claims { made.needs.is_empty() }
}

spec fn describes(checked: CheckedSentence, state: State, id: Str, roster: Roster) -> Bool {
  sentence = state.sentences.row((id, checked.id)) else return false
  checked.text == sentence.text
    and checked.pass == sentence.pass
    and checked.claims.size == sentence.claims.size
    and checked.is_cleared() == are_fit(state, id, sentence.claims, roster)
    and every reply: Text {
      checked.has_tie(reply) == is_tied(state, id, checked.id, reply)
    }
}

// This is `can_air_alone`, of a script that has been checked.
spec fn is_whole(group: Set<Text>, script: [CheckedSentence]) -> Bool {
  (every id in group {
    any sentence in script {
      sentence.id == id
        and sentence.is_cleared()
        and (sentence.claims.size > 0
          or sentence.pass is not none
          or any other in script { other.has_tie(id) })
    }
  })
    and every sentence in script {
      every reply: Text {
        not sentence.has_tie(reply) or group.has(sentence.id) == group.has(reply)
      }
    }
}

pub proof fn may_air_is_exact(state: State, id: Str, roster: Roster) {
  claim if check_script(state, id, roster) returns script and may_air(script) returns cleared {
    can_air_alone(state, id, cleared, roster) and every sentence_id: Text {
      cleared.has(sentence_id) == is_sentence_fit(state, id, sentence_id, roster)
    }
  }

  if check_script(state, id, roster) returns script {
    prove every group: Set<Text> {
      is_whole(group, script) == can_air_alone(state, id, group, roster)
    }
  }
}

// What such a group means for each stored claim.
pub proof fn holds_each_claim(state: State, id: Str, group: Set<Text>, roster: Roster) {
  require can_air_alone(state, id, group, roster)
  claim state.investigations.row(id) is some(story)
    and every sentence_id in group { story.script.has(sentence_id) }

  claim if state.lists_each_claim() and state.investigations.row(id) is some(story) {
    every claim_id: Text {
      if state.claims.row((id, claim_id)) is some(made) and story.script.has(made.sentence) {
        (not group.has(made.sentence) or is_fit_to_air(made, roster))
          and every party in made.dossier.criticized {
            if party.reply_sentence is some(reply) { group.has(reply) == group.has(made.sentence) }
          }
      }
    }
  }
}

// The sentence has no claim, and no stored claim is tied to it.
pub spec fn is_link(state: State, id: Str, sentence_id: Str) -> Bool {
  sentence = state.sentences.row((id, sentence_id)) else return false
  sentence.claims.is_empty() and every claim_id: Text {
    if state.claims.row((id, claim_id)) is some(made) { not made.dossier.has_tie(sentence_id) }
  }
}

pub proof fn link_airs_if_passed(state: State, id: Str, link: Str, roster: Roster) {
  require state.investigations.row(id) is some(story) and story.script.has(link)
  claim if is_link(state, id, link) {
    is_sentence_fit(state, id, link, roster) == (state.sentences.row((id, link))?.pass is not none)
  }

  if is_link(state, id, link) and state.sentences.row((id, link))?.pass is not none {
    prove only(link).has(link) and can_air_alone(state, id, only(link), roster)
  }
}

spec fn only(id: Str) -> Set<Text> {
  var group = Set<Text>()
  group.add(id)
  group
}
