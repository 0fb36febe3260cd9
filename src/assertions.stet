// One claim of a script. The code calls it an assertion, since `claim` is a word of the language.
import server/store
import ./evidence { Account }
import ./wording { Name, Prose }

pub const chains_needed = 2

// Something that was said to or by a criticized party, and who recorded it when.
pub data Contact { text: Prose, recorded_by: Text, at: Moment }

// A person or an organization that a claim criticizes, and that has to be asked to respond.
pub data Party { id: Text, name: Name, request: Contact? = none, response: Contact? = none }

// What a claim says, and all that has been gathered about it.
pub data Dossier {
  text: Prose,
  is_serious: Bool,
  accounts: List<Account> = [],
  criticized: List<Party> = [],
}

pub type Assertion {
  pub readonly sentence: Text,
  pub readonly dossier: Dossier,
  pub readonly revision: Int = 1,
}

pub Assertion is store.Row
pub Assertion is Equal

pub fn Assertion.new(sentence: Str, take dossier: Dossier) -> Assertion {
  Assertion { sentence, dossier }
}

pub fn Assertion.revise(edit self, dossier: Dossier) {
  if dossier == @dossier { return }
  @dossier = dossier
  @revision += 1
}
