// The routes that record how each source knows of a claim.
import error
import json { Json }
import server/http { Request, Response, SignedIn }
import server/verbs { Verbs }
import ./access
import ./evidence { Account, Evidence, has_retracted, Knowledge, Roster, SourceId }
import ./revisions
import ./state { database }

pub fn add_routes(edit router: http.Router<Text>) {
  router.write("PUT /investigations/:id/claims/:claim_id/accounts/:source", record)
  router.write("DELETE /investigations/:id/claims/:claim_id/accounts/:source", remove)
}

const max_accounts = 50

data NewAccount is Json { is_interviewed: Bool, knowledge: Knowledge }

fn record(
  caller: SignedIn<Text>,
  request: Request,
  id: Str,
  claim_id: Str,
  source: SourceId,
  new: NewAccount,
) -> Response {
  database.write(request, caller, (state, tx) => {
    viewer = access.writer_for(state, tx, id, :report)
    _ = access.known_source(state, viewer, source)
    for informant in new.knowledge.informants() {
      error.check(informant != source, "A source can't be their own informant.")
      error.check(state.sources.has((id, informant)), "There's no source {informant}.")
    }

    account = Account { source, is_interviewed: new.is_interviewed, knowledge: new.knowledge }
    known = access.known_roster(state, viewer)
    revisions
      .revise(edit state, viewer, claim_id, dossier => {
        refuse_if_retracted(dossier.evidence, known, source)
        put_account(edit dossier.evidence.accounts, account)
      })
      .respond()
  })
}

fn put_account(edit accounts: List<Account>, account: Account) {
  if accounts.find_where(other => other.source == account.source) is some(at) {
    accounts[at] = account
  } else if accounts.size < max_accounts {
    accounts.push(account)
  } else {
    fail error.conflict("A claim has at most {max_accounts} accounts.", code: "full")
  }
}

fn remove(
  caller: SignedIn<Text>,
  request: Request,
  id: Str,
  claim_id: Str,
  source: SourceId,
) -> Response {
  database.write(request, caller, (state, tx) => {
    viewer = access.writer_for(state, tx, id, :report)
    _ = access.known_source(state, viewer, source)
    known = access.known_roster(state, viewer)
    revisions
      .revise(edit state, viewer, claim_id, dossier => {
        at = error.found(dossier.evidence.accounts.find_where(account => account.source == source))
        refuse_if_retracted(dossier.evidence, known, source)
        _ = dossier.evidence.accounts.remove(at)
      })
      .respond()
  })
}

// This goes by the writer's own roster, or a refusal could give a mark away.
fn refuse_if_retracted(evidence: Evidence, known: Roster, source: SourceId) {
  if has_retracted(evidence, known, source) {
    fail error.conflict("The source has retracted, and that's final.", code: "retracted")
  }
}
