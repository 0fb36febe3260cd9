// When a claim is cleared. That's worked out from the evidence each time and never stored, so it
// can't be out of date.
import ./assertions { Assertion, Dossier, Party }
import ./chains { independent_chains }
import ./evidence { Account, admits_hearsay, are_independent, ends_in_no_hearsay, Evidence, Roster }
import ./roles { Role }

pub const chains_needed = 2

fn is_supported(dossier: Dossier, roster: Roster) -> Bool {
  independent_chains(dossier.evidence, roster).size >= chains_needed
}

pub fn may_keep_sign_offs(assertion: Assertion, roster: Roster) -> Bool {
  assertion.sign_offs.is_empty() or is_supported(assertion.dossier, roster)
}

// What a claim still needs before it's cleared.
pub type Need =
  | support
  | request_for_response
  | response
  | reply_sentence
  | checker
  | editor
  | lawyer

// Returns the needs that reporters have to meet before anyone signs.
pub fn reporting_needs(dossier: Dossier, roster: Roster) -> List<Need> {
  var unmet = List<Need>()
  if not is_supported(dossier, roster) { unmet.push(:support) }
  if dossier.criticized.any(party => not party.is_asked()) { unmet.push(:request_for_response) }
  if dossier.criticized.any(party => party.status() is :waiting) { unmet.push(:response) }
  if dossier.criticized.any(party => party.reply_sentence is none) { unmet.push(:reply_sentence) }
  unmet
}

pub fn needs(assertion: Assertion, roster: Roster) -> List<Need> {
  claim result.is_empty() == is_fit_to_air(assertion, roster)

  var unmet = reporting_needs(assertion.dossier, roster)
  if not assertion.is_signed_by(:checker) { unmet.push(:checker) }
  if not assertion.is_signed_by(:editor) { unmet.push(:editor) }
  if assertion.dossier.is_serious and not assertion.is_signed_by(:lawyer) { unmet.push(:lawyer) }
  unmet
}

// Nothing airs on one person's word, however many people repeat it.
pub proof fn rests_on_two_witnesses(assertion: Assertion, roster: Roster) {
  require needs(assertion, roster).is_empty()

  claim any one in assertion.dossier.evidence.accounts {
    any other in assertion.dossier.evidence.accounts {
      is_standing_witness(one, assertion.dossier.evidence, roster)
        and is_standing_witness(other, assertion.dossier.evidence, roster)
        and roster.person(one.source) != roster.person(other.source)
    }
  }

  // They're the last sources of the first two chains.
  evidence = assertion.dossier.evidence
  found = independent_chains(evidence, roster)
  prove found.size >= 2 and are_independent(evidence, roster, found)
  (first, second) = (found[0][found[0].size - 1], found[1][found[1].size - 1])
  prove roster.person(first) != roster.person(second)
  ends_in_no_hearsay(evidence, roster, found)
  prove not admits_hearsay(evidence, roster, roster.person(first))
  prove not admits_hearsay(evidence, roster, roster.person(second))
  prove any one in evidence.accounts {
    is_standing_witness(one, evidence, roster) and roster.person(one.source) == roster.person(first)
  }

  prove any other in evidence.accounts {
    is_standing_witness(other, evidence, roster)
      and roster.person(other.source) == roster.person(second)
  }
}

spec fn is_standing_witness(account: Account, evidence: Evidence, roster: Roster) -> Bool {
  account.knowledge is :firsthand
    and not admits_hearsay(evidence, roster, roster.person(account.source))
    and not evidence.retracted_by.has(account.source)
    and not roster.retracted.has(roster.person(account.source))
}

pub spec fn is_fit_to_air(assertion: Assertion, roster: Roster) -> Bool {
  dossier = assertion.dossier
  found = independent_chains(dossier.evidence, roster)
  found.size >= 2
    and are_independent(dossier.evidence, roster, found)
    and (every party in dossier.criticized {
      has_had_their_say(party) and party.reply_sentence is not none
    })
    and has_signed_this_revision(assertion, :checker)
    and has_signed_this_revision(assertion, :editor)
    and (not dossier.is_serious or has_signed_this_revision(assertion, :lawyer))
}

pub spec fn has_had_their_say(party: Party) -> Bool {
  party.request is not none and not party.is_stale and party.outcome is :answered | :silent
}

spec fn has_signed_this_revision(assertion: Assertion, role: Role) -> Bool {
  any sign_off in assertion.sign_offs {
    sign_off.role == role and sign_off.revision == assertion.revision
  }
}
