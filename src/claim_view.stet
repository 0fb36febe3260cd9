// The route that shows all that's known about one claim.
import json { Json }
import server/http { Request, SignedIn }
import server/verbs { Verbs }
import ./access
import ./assertions { Contact, Inquiry, Party, SignOff, Status }
import ./clearance { is_fit_to_air, Need }
import ./directory { Directory }
import ./evidence { has_retracted, Knowledge, SourceId }
import ./explanation { explain, Support }
import ./retractions { retracted_words }
import ./rosters
import ./state { database, State }

pub fn add_routes(edit router: http.Router<Text>) {
  router.read("GET /investigations/:id/claims/:claim_id", show)
}

pub data AccountView {
  source: SourceId,
  name: Text,
  is_interviewed: Bool,
  knowledge: Knowledge,
  is_retracted: Bool,
  retracted_claims: List<Text>,
}

pub data ReplyView { id: Text, text: Text }

pub data PartyView {
  id: Text,
  name: Text,
  request: Inquiry?,
  response: Contact?,
  is_stale: Bool,
  status: Status,
  reply_sentence: ReplyView?,
}

pub data ClaimView is Json {
  id: Text,
  revision: Int,
  sentence: Text,
  text: Text,
  is_serious: Bool,
  is_cleared: Bool,
  needs: List<Need>,
  sign_offs: List<SignOff>,
  support: Support,
  accounts: List<AccountView>,
  criticized: List<PartyView>,
}

fn show(caller: SignedIn<Text>, request: Request, id: Str, claim_id: Str) -> ClaimView {
  claim if succeeds {
    any claim_view(_, reader, story, asked) returned view {
      reader.id == caller.id and story == id and asked == claim_id and view == result
    }
  }

  database.read(request, state => claim_view(state, caller, id, claim_id))
}

pub fn claim_view(state: State, caller: SignedIn<Text>, id: Str, claim_id: Str) -> ClaimView {
  claim succeeds == (state.role_on(id, caller.id) is not none and state.claims.has((id, claim_id)))

  // The count has every mark, and the reader's own roster gives the chains and the words.
  claim if succeeds and state.claims.row((id, claim_id)) is some(shown) {
    reader = access.viewer_for(state, caller, id)
    known = if reader.role is :editor { rosters.full(state, id) } else { rosters.apart(state, id) }
    result.support
        == explain(shown.dossier.evidence, rosters.full(state, id), known, Directory(state, reader))
      and result.is_cleared == is_fit_to_air(shown, rosters.full(state, id))
  }

  // Nobody is shown two chains that share a person, under any of their numbers.
  claim if succeeds {
    every i in 0..result.support.chains.size {
      every j in 0..i {
        every one in result.support.chains[i] {
          every other in result.support.chains[j] {
            one != other
              and (not state.sources.has((id, one))
                or state.sources.row((id, one))?.person != state.sources.row((id, other))?.person)
          }
        }
      }
    }
  }

  viewer = access.viewer_for(state, caller, id)
  assertion = access.assertion(state, viewer, claim_id)
  dossier = assertion.dossier
  roster = rosters.full(state, id)
  known_roster = access.known_roster(state, viewer)
  directory = Directory(state, viewer)
  needs = clearance.needs(assertion, roster)
  witnesses = dossier.evidence.accounts.map(account => account.source)
  retracted = retracted_words(state.retractions, id, known_roster, witnesses)
  ClaimView {
    id: claim_id,
    revision: assertion.revision,
    sentence: state.sentence(id, assertion.sentence).text,
    text: dossier.text,
    is_serious: dossier.is_serious,
    is_cleared: needs.is_empty(),
    needs,
    sign_offs: assertion.sign_offs,
    support: explain(dossier.evidence, roster, known_roster, directory),
    accounts: dossier.evidence.accounts.map(account => AccountView {
      source: account.source,
      name: directory.label(account.source),
      is_interviewed: account.is_interviewed,
      knowledge: account.knowledge,
      is_retracted: has_retracted(dossier.evidence, known_roster, account.source),
      retracted_claims: retracted[known_roster.person(account.source)].keys(),
    }),
    criticized: dossier.criticized.map(party => party_view(state, id, party)),
  }
}

fn party_view(state: State, investigation: Str, party: Party) -> PartyView {
  Party { id, name, request, response, is_stale, .. } = party
  reply_sentence = party.reply_sentence.map(tied => ReplyView {
    id: tied,
    text: state.sentence(investigation, tied).text,
  })

  PartyView { id, name, request, response, is_stale, status: party.status(), reply_sentence }
}
