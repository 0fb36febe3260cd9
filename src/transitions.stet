// Rules about a change that would be slow to check as the server runs. None of this runs, and
// rules.stet has it proved for every route.
part of state

// A signer names the revision that they read, so whatever they may have read has to make a new one.
spec fn revises_edited_claims(before: State, after: State) -> Bool {
  every key: (Text, Text) {
    if before.claims.row(key) is some(was) and after.claims.row(key) is some(now) {
      now.revision > was.revision
        or (now.revision == was.revision
          and now.sentence == was.sentence
          and differs_only_by_retractions(was.dossier, now.dossier))
    }
  }
}

spec fn differs_only_by_retractions(was: Dossier, now: Dossier) -> Bool {
  now == Dossier { ..was, evidence: now.evidence }
    and now.evidence.accounts == was.evidence.accounts
    and every source in was.evidence.retracted_by { now.evidence.retracted_by.has(source) }
}

spec fn revises_edited_sentences(before: State, after: State) -> Bool {
  every key: (Text, Text) {
    if before.sentences.row(key) is some(was)
        and after.sentences.row(key) is some(now)
        and (now.text != was.text or any lost in was.claims { not now.claims.has(lost) }) {
      revises_all_covering(before, after, key.0, key.1)
    }
  }
}

pub spec fn revises_untied_sentences(before: State, after: State) -> Bool {
  every key: (Text, Text) {
    if before.claims.row(key) is some(was) {
      every party in was.dossier.criticized {
        if party.reply_sentence is some(reply) {
          (after.claims.row(key) is some(now) and now.dossier.keeps_tie(party))
            or revises_all_covering(before, after, key.0, reply)
        }
      }
    }
  }
}

// Unless the sentence is gone, it has no pass, and its claims and those that are tied to it have
// new revisions.
pub spec fn revises_all_covering(before: State, after: State, investigation: Str, id: Str) -> Bool {
  sentence = after.sentences.row((investigation, id)) else return true
  sentence.pass is none
    and (every claim_id in sentence.claims { is_revised(before, after, investigation, claim_id) })
    and every claim_id: Text {
      if after.claims.row((investigation, claim_id)) is some(tied) and tied.dossier.has_tie(id) {
        is_revised(before, after, investigation, claim_id)
      }
    }
}

spec fn revises_renamed_sources(before: State, after: State) -> Bool {
  every key: (Text, SourceId) {
    if before.sources.row(key) is some(was)
        and after.sources.row(key) is some(now)
        and now.name != was.name {
      every claim_id: Text {
        if before.claims.row((key.0, claim_id)) is some(seen) and mentions(seen.dossier, key.1) {
          is_revised(before, after, key.0, claim_id)
        }
      }
    }
  }
}

pub spec fn mentions(dossier: Dossier, source: SourceId) -> Bool {
  any account in dossier.evidence.accounts {
    account.source == source or (account.knowledge is :heard_from(tellers) and tellers.has(source))
  }
}

pub spec fn is_revised(before: State, after: State, investigation: Str, id: Str) -> Bool {
  before.claims.row((investigation, id)) is some(was)
    and after.claims.row((investigation, id)) is some(now)
    and now.revision > was.revision
}

// Two sources who are one person stay so, and only the designated editor says who is who.
spec fn keeps_marks(before: State, after: State, member: Str) -> Bool {
  every key: (Text, SourceId) {
    if before.sources.row(key) is some(was) and after.sources.row(key) is some(now) {
      (now.person == was.person or before.investigations.row(key.0)?.editor == member)
        and every other: SourceId {
          if before.sources.row((key.0, other))?.person == was.person {
            after.sources.row((key.0, other))?.person == now.person
          }
        }
    }
  }
}
