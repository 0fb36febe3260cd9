// How earlier releases saved a claim's parts, and how those are read as today's types. Nothing else
// uses the old types, and they have to stay for as long as such data may be opened.
part of assertions

pub Party is store.Row {
  version = 2
  fn upgrade(take old: PartyV1) -> Party {
    is_answered = old.request is some(asked) and old.response is some(said) and said.at >= asked.at
    Party {
      id: old.id,
      name: old.name,
      request: old.request.map(asked => Inquiry {
        text: asked.text,
        recorded_by: asked.recorded_by,
        at: asked.at,
        deadline: asked.at + default_notice,
      }),
      response: old.response,
      is_stale: old.is_stale,
      outcome: if is_answered { :answered } else { :waiting },
    }
  }
}

// How a party was saved before a request had a deadline.
data PartyV1 {
  id: Text,
  name: Name,
  request: Contact? = none,
  response: Contact? = none,
  is_stale: Bool = false,
}

pub PartyV1 is store.Row

pub Dossier is store.Row {
  version = 2
  fn upgrade(take old: DossierV1) -> Dossier {
    evidence = Evidence {
      accounts: old.accounts.map(account => Account {
        source: account.source,
        is_interviewed: account.is_interviewed,
        knowledge: account.knowledge,
      }),
      retracted_by: old.accounts
        .filter(account => account.is_retracted)
        .map(account => account.source),
    }

    Dossier { text: old.text, is_serious: old.is_serious, evidence, criticized: old.criticized }
  }
}

// How a dossier was saved while a retraction was a flag on an account.
data DossierV1 {
  text: Prose,
  is_serious: Bool,
  accounts: List<AccountV1> = [],
  criticized: List<Party> = [],
}

pub DossierV1 is store.Row

data AccountV1 {
  source: SourceId,
  is_interviewed: Bool,
  knowledge: Knowledge,
  is_retracted: Bool = false,
}
