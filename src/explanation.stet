// Says which chains support a claim, and why the other sources who were interviewed add none.
import ./chains { independent_chains }
import ./clearance { chains_needed }
import ./directory { Directory }
import ./evidence { are_independent, Chain, Evidence, has_retracted, PersonId, Roster, SourceId }

pub data Support {
  independent_chains: Int,
  chains_needed: Int,
  chains: List<List<SourceId>>,
  explanation: List<Text>,
}

// The count comes from `roster`, which has every mark. The chains and the words come from `known`,
// which has only the marks that the reader may know of, and are left out if they'd mislead.
pub fn explain(evidence: Evidence, roster: Roster, known: Roster, directory: Directory) -> Support {
  claim result.independent_chains == independent_chains(evidence, roster).size
  claim result.chains.is_empty() or result.chains == independent_chains(evidence, known)

  // Whatever the reader knows, they're shown no broken chain, and no two that share a person.
  claim are_independent(evidence, roster, result.chains)
  claim every i in 0..result.chains.size {
    every j in 0..i {
      every one in result.chains[i] {
        every other in result.chains[j] { roster.person(one) != roster.person(other) }
      }
    }
  }

  // The words come from `known` alone. `roster` only decides whether they're held back.
  claim if would_mislead(evidence, roster, known) {
    result.asks_editor()
  } else {
    result.chains == independent_chains(evidence, known)
      and result.explanation == describe_all(result.chains, evidence, known, directory)
  }

  count = independent_chains(evidence, roster).size
  found = independent_chains(evidence, known)
  if found.size != count or not are_independent(evidence, roster, found) {
    explanation: List<Text> = ["Ask the editor about this count."]
    return Support { independent_chains: count, chains_needed, chains: [], explanation }
  }

  explanation = describe_all(found, evidence, known, directory)
  Support { independent_chains: count, chains_needed, chains: found, explanation }
}

spec fn would_mislead(evidence: Evidence, roster: Roster, known: Roster) -> Bool {
  found = independent_chains(evidence, known)
  found.size != independent_chains(evidence, roster).size
    or not are_independent(evidence, roster, found)
}

pub spec fn Support.asks_editor(self) -> Bool {
  @chains.is_empty()
    and @explanation.size == 1
    and @explanation[0] == "Ask the editor about this count."
}

fn describe_all(
  found: [Chain],
  evidence: Evidence,
  roster: Roster,
  directory: Directory,
) -> List<Text> {
  counted = found.flat_map(chain => chain)
  counted_people = Set.of(counted.map(source => roster.person(source)))

  var explanation = found.map(chain => describe(chain, directory))
  for account in evidence.accounts {
    if not account.is_interviewed or counted.has(account.source) { continue }
    reason = if evidence.retracted_by.has(account.source) {
      "they retracted this claim"
    } else if overlap(account.source, evidence, roster, counted_people) is some(shared) {
      "their account meets a counted chain at {directory.label(shared)}"
    } else {
      "no standing accounts lead from them to firsthand evidence"
    }

    explanation.push("{directory.label(account.source)} adds no chain: {reason}.")
  }

  explanation
}

fn describe(chain: [SourceId], directory: Directory) -> Text {
  names = chain.map(source => directory.label(source))
  "We interviewed {names.join(", who heard it from ")}, who knows it firsthand."
}

// Returns the nearest source behind `start` who is already counted.
fn overlap(
  start: SourceId,
  evidence: Evidence,
  roster: Roster,
  counted: Set<PersonId>,
) -> SourceId? {
  var reached: List<SourceId> = [start], next = 0, followed = Set<PersonId>()
  while reached.get(next) is some(source) {
    next += 1
    person = roster.person(source)
    if counted.has(person) { return source }
    if followed.has(person) or has_retracted(evidence, roster, source) { continue }
    followed.add(person)
    for account in evidence.accounts {
      if roster.person(account.source) == person { reached.extend(account.knowledge.informants()) }
    }
  }

  none
}
