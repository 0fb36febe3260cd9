// What's true of the stored data as a whole. None of this runs. It's proved of a new server, and
// rules.stet has it proved that every change keeps it true.
part of state

pub type Sources = store.Table<(Text, SourceId), Source>

// No claim has a sign-off while it's short of support, whatever was retracted or marked since.
spec fn State.signs_only_supported(self) -> Bool {
  every key: (Text, Text) {
    if @claims.row(key) is some(assertion) and not assertion.sign_offs.is_empty() {
      has_two_chains(@sources, key.0, assertion.dossier.evidence)
    }
  }
}

// No claim is lost from its sentence, which could then air without it.
pub spec fn State.lists_each_claim(self) -> Bool {
  every key: (Text, Text) {
    if @claims.row(key) is some(assertion) {
      @sentences.row((key.0, assertion.sentence)) is some(sentence) and sentence.claims.has(key.1)
    }
  }
}

// No party stays tied to a sentence that was deleted.
spec fn State.has_each_reply(self) -> Bool {
  every key: (Text, Text) {
    every reply: Text {
      if @claims.row(key) is some(assertion) and assertion.dossier.has_tie(reply) {
        @sentences.row((key.0, reply)) is not none
      }
    }
  }
}

pub proof fn new_state_is_valid() {
  claim State {}.signs_only_supported()
    and State {}.lists_each_claim()
    and State {}.has_each_reply()
}

pub spec fn has_two_chains(sources: Sources, investigation: Str, evidence: Evidence) -> Bool {
  any roster: Roster {
    overlooks_nothing(roster, sources, investigation) and confirm(evidence, roster)
  }
}

pub spec fn confirm(evidence: Evidence, roster: Roster) -> Bool {
  any chains: List<Chain> {
    chains.size >= 2 and are_independent(evidence, roster, chains)
  }
}

// Whether the roster has every stored mark, and everyone who took back all that they said.
pub spec fn overlooks_nothing(roster: Roster, sources: Sources, investigation: Str) -> Bool {
  every id: SourceId {
    if sources.row((investigation, id)) is some(source) {
      roster.person(id) == source.person
        and (not source.is_retracted or roster.retracted.has(source.person))
    } else {
      roster.person(id) == PersonId(id)
    }
  }
}
