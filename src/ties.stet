// Follows the ties from a reply sentence back to the claims whose parties it speaks for.
import ./state { State }

// Returns the claims that have a party who is tied to any of these sentences.
pub fn claims_tied_to(state: State, investigation: Str, sentences: Set<Text>) -> List<Text> {
  claim every sentence in sentences { has_all_tied(state, investigation, sentence, result) }

  keys = state.claims.all().under(investigation).keys()
  var ids = List<Text>()
  for done, key in keys {
    invariant every earlier in keys[..done] {
      if state.claims.row(earlier) is some(made)
          and any sentence in sentences { made.dossier.has_tie(sentence) } {
        ids.has(earlier.1)
      }
    }

    replies =
      state.claims.read(key, made => made.dossier.reply_sentences()) else panic("it was listed")
    if replies.any(id => sentences.has(id)) { ids.push(key.1) }
  }

  prove every id: Text {
    state.claims.row((investigation, id)) is none or keys.has((investigation, id))
  }

  ids
}

pub spec fn has_all_tied(state: State, investigation: Str, sentence: Str, ids: [Text]) -> Bool {
  every id: Text {
    if state.claims.row((investigation, id)) is some(made) and made.dossier.has_tie(sentence) {
      ids.has(id)
    }
  }
}

// Unties each party who is tied to this sentence, which revises their claim.
pub fn untie(edit state: State, investigation: Str, sentence_id: Str) {
  claim only_unties(old state, state, investigation, sentence_id)
  claim every claim_id: Text {
    if state.claims.row((investigation, claim_id)) is some(left) {
      not left.dossier.has_tie(sentence_id)
    }
  }

  tied = claims_tied_to(state, investigation, Set.of([Text(sentence_id)]))
  for done, claim_id in tied {
    invariant only_unties(old state, state, investigation, sentence_id)
    invariant every other: Text {
      if state.claims.row((investigation, other)) is some(left)
          and left.dossier.has_tie(sentence_id) {
        tied[done..].has(other)
      }
    }

    var assertion = state.assertion(investigation, claim_id)
    var dossier = copy assertion.dossier
    dossier.untie(sentence_id)
    assertion.revise(dossier)
    state.claims.put((investigation, claim_id), assertion)
  }
}

spec fn only_unties(before: State, after: State, investigation: Str, sentence_id: Str) -> Bool {
  every key: (Text, Text) {
    match (before.claims.row(key), after.claims.row(key)) {
      (some(was), some(now)) => identical(now, was)
        or (key.0 == investigation
          and now.sentence == was.sentence
          and now.revision >= was.revision
          and now.dossier.keeps_other_ties(was.dossier, sentence_id))
      (none, none) => true
      else => false
    }
  }
}
