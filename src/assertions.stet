// One claim of a script. The code calls it an assertion, since `claim` is a word of the language.
import server/store
import ./evidence { Account, SourceId }
import ./roles { Role }
import ./wording { Name, Prose }

// Something that was said to or by a criticized party, and who recorded it when.
pub data Contact { text: Prose, recorded_by: Text, at: Moment }

// A person or an organization that a claim criticizes, and that has to be asked to respond.
pub data Party { id: Text, name: Name, request: Contact? = none, response: Contact? = none }

// What a claim says, and all that has been gathered about it.
pub data Dossier {
  text: Prose,
  is_serious: Bool,
  accounts: List<Account> = [],
  criticized: List<Party> = [],
}

// Whether this source gave an account, or is the informant in one.
pub fn Dossier.cites(self, source: SourceId) -> Bool {
  @accounts.any(account => account.source == source or account.knowledge.informants().has(source))
}

pub data SignOff { role: Role, member: Text, at: Moment, revision: Int }

pub type Assertion {
  pub readonly sentence: Text,
  pub readonly dossier: Dossier,
  pub readonly revision: Int = 1,
  pub readonly sign_offs: List<SignOff> = [],
}
  // A sign-off never outlives the dossier that its signer read, unless that only lost an account.
  claim every sign_off in @sign_offs { sign_off.revision == @revision }
  claim every method except [retract] {
    @revision > old @revision or (@revision == old @revision and @dossier == old @dossier)
  }

pub Assertion is store.Row
pub Assertion is Equal

pub fn Assertion.new(sentence: Str, take dossier: Dossier) -> Assertion {
  Assertion { sentence, dossier }
}

pub fn Assertion.revise(edit self, dossier: Dossier) {
  if dossier == @dossier { return }
  @dossier = dossier
  @reopen()
}

// Returns false if the source gave no account of this claim.
pub fn Assertion.retract(edit self, source: SourceId) -> Bool {
  claim every account in @dossier.accounts { account.source != source or account.is_retracted }
  claim @revision == old @revision
    and @dossier == Dossier { ..old @dossier, accounts: @dossier.accounts }
  claim @dossier.accounts.size == old @dossier.accounts.size
  claim every at, earlier in old @dossier.accounts {
    @dossier.accounts[at]
      == if earlier.source == source { Account { ..earlier, is_retracted: true } } else { earlier }
  }

  for edit account in @dossier.accounts {
    if account.source == source { account.is_retracted = true }
  }

  @dossier.accounts.any(account => account.source == source)
}

// Has everyone read the claim and sign it again.
pub fn Assertion.reopen(edit self) {
  @sign_offs.clear()
  @revision += 1
}

pub fn Assertion.is_signed_by(self, role: Role) -> Bool {
  @sign_offs.any(sign_off => sign_off.role == role)
}

// Returns false if the signer read another revision. A claim keeps one sign-off for each role.
pub fn Assertion.sign(edit self, sign_off: SignOff) -> Bool {
  if sign_off.revision != @revision { return false }
  @withdraw(sign_off.role)
  @sign_offs.push(sign_off)
  true
}

pub fn Assertion.withdraw(edit self, role: Role) {
  @sign_offs.retain(sign_off => sign_off.role != role)
}
