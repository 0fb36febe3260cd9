// One claim of a script. The code calls it an assertion, since `claim` is a word of the language.
import server/store
import ./evidence { Account }
import ./wording { Prose }

pub const chains_needed = 2

// What a claim says, and all that has been gathered about it.
pub data Dossier { text: Prose, is_serious: Bool, accounts: List<Account> = [] }

pub type Assertion {
  pub readonly sentence: Text,
  pub readonly dossier: Dossier,
  pub readonly revision: Int = 1,
}

pub Assertion is store.Row
pub Assertion is Equal

pub fn Assertion.new(sentence: Str, take dossier: Dossier) -> Assertion {
  Assertion { sentence, dossier }
}

pub fn Assertion.revise(edit self, dossier: Dossier) {
  if dossier == @dossier { return }
  @dossier = dossier
  @revision += 1
}
