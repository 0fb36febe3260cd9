// Values that several files' tests are built from.
import ./evidence { Account, Informants, SourceId }

pub fn saw(source: SourceId) -> Account {
  Account { source, is_interviewed: true, knowledge: :firsthand }
}

pub fn heard(source: SourceId, take informants: Informants) -> Account {
  Account { source, is_interviewed: true, knowledge: :heard_from(informants) }
}

pub fn unreached(take account: Account) -> Account { Account { ..account, is_interviewed: false } }
