// Who learned what from whom, and what makes chains of sources independent.
import json { Json }

// Sources are numbered from 1 in each investigation. A number says nothing about who they are.
pub type SourceId = Int

pub const max_informants = 20

pub type Informants = List<SourceId> where 1 <= it.size <= max_informants

pub type Knowledge = firsthand | heard_from(Informants)
pub Knowledge is Json

pub fn Knowledge.informants(self) -> [SourceId] {
  match self {
    :firsthand => []
    :heard_from(informants) => informants
  }
}

// How one source knows of one claim. A source who wasn't interviewed is only known through others.
pub data Account { source: SourceId, is_interviewed: Bool, knowledge: Knowledge }

// What sources have said about one claim. `retracted_by` has those who took it back, who needn't
// have an account of it.
pub data Evidence { accounts: List<Account> = [], retracted_by: List<SourceId> = [] }

// One person may have been entered as several sources, and goes by the number of one of them.
pub type PersonId = distinct Int

// What's known about an investigation's sources apart from any one claim. `retracted` has the
// people who took back all that they said.
pub data Roster { people: Map<SourceId, PersonId> = Map(), retracted: Set<PersonId> = Set() }

pub fn Roster.person(self, source: SourceId) -> PersonId {
  @people.get(source) else PersonId(source)
}

pub fn Roster.has_retracted_all(self, source: SourceId) -> Bool { @retracted.has(@person(source)) }

// Whether this person has taken back the claim, under this number or any other.
pub fn has_retracted(evidence: Evidence, roster: Roster, source: SourceId) -> Bool {
  person = roster.person(source)
  roster.has_retracted_all(source)
    or evidence.retracted_by.any(other => roster.person(other) == person)
}

// Sources in order, from one whom the station interviewed back to one who knows firsthand.
pub type Chain = List<SourceId>

fn is_chain(evidence: Evidence, roster: Roster, chain: [SourceId]) -> Bool {
  if chain.is_empty() or chain.any(source => has_retracted(evidence, roster, source)) {
    return false
  }

  last = chain.size - 1
  has_account(evidence, roster, chain[0], account => account.is_interviewed)
    and is_firsthand(evidence, roster, chain[last])
    and every at in 0..last { heard_from(evidence, roster, chain[at], chain[at + 1]) }
}

// Whether this person saw it, and says under none of their numbers that someone else told them.
pub fn is_firsthand(evidence: Evidence, roster: Roster, source: SourceId) -> Bool {
  person = roster.person(source)
  has_account(evidence, roster, source, account => account.knowledge is :firsthand)
    and not has_account(evidence, roster, source, account => {
      account.knowledge.informants().any(teller => roster.person(teller) != person)
    })
}

fn heard_from(evidence: Evidence, roster: Roster, hearer: SourceId, teller: SourceId) -> Bool {
  has_account(evidence, roster, hearer, account => account.knowledge.informants().has(teller))
}

fn has_account(
  evidence: Evidence,
  roster: Roster,
  source: SourceId,
  is_wanted: fn(Account) -> Bool,
) -> Bool {
  person = roster.person(source)
  evidence.accounts.any(account => is_wanted(account) and roster.person(account.source) == person)
}

fn share_nobody(roster: Roster, one: [SourceId], other: [SourceId]) -> Bool {
  one.all(a => other.all(b => roster.person(a) != roster.person(b)))
}

// Whether each of these is a real chain, and no person is in two of them.
pub fn are_independent(evidence: Evidence, roster: Roster, chains: [Chain]) -> Bool {
  chains.all(chain => is_chain(evidence, roster, chain)) and every i in 0..chains.size {
    every j in 0..i { share_nobody(roster, chains[i], chains[j]) }
  }
}

// Nobody is a chain's witness while any of their accounts says that someone else told them.
pub proof fn ends_in_no_hearsay(evidence: Evidence, roster: Roster, chains: [Chain]) {
  require are_independent(evidence, roster, chains)
  claim every chain in chains {
    chain.last() is some(witness) and not admits_hearsay(evidence, roster, roster.person(witness))
  }
}

pub spec fn admits_hearsay(evidence: Evidence, roster: Roster, person: PersonId) -> Bool {
  any account in evidence.accounts {
    roster.person(account.source) == person
      and account.knowledge is :heard_from(tellers)
      and any teller in tellers { roster.person(teller) != person }
  }
}
