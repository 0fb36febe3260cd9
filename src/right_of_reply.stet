// The routes that track whom a claim criticizes, and whether they were asked to respond.
import error
import json { Json }
import server/http { Created, Reply, Request, Response, SignedIn }
import server/saved_state { Tx }
import server/verbs { Verbs }
import ./access
import ./assertions { Contact, Dossier, Party }
import ./claims
import ./directory { Naming }
import ./state { database }
import ./wording { Name, Prose }

pub fn add_routes(edit router: http.Router<Text>) {
  router.write("POST /investigations/:id/claims/:claim_id/criticized", add)
  router.write("DELETE /investigations/:id/claims/:claim_id/criticized/:party", remove)
  router.write("PUT /investigations/:id/claims/:claim_id/criticized/:party/request", ask)
  router.write("PUT /investigations/:id/claims/:claim_id/criticized/:party/response", answer)
}

const max_parties = 10

data NewParty is Json { name: Name }
data Added is Json { id: Text }

fn add(
  caller: SignedIn<Text>,
  request: Request,
  id: Str,
  claim_id: Str,
  new: NewParty,
  naming: Naming,
) -> Response {
  database.write(request, caller, (state, tx) => {
    viewer = access.writer_for(state, tx, id, :report)
    naming.permit(state, viewer, new.name)
    party = Party { id: tx.new_id(), name: new.name }
    _ = claims.revise(edit state, viewer, claim_id, dossier => {
      if dossier.criticized.size >= max_parties {
        fail error.conflict("A claim criticizes at most {max_parties} parties.", code: "full")
      }

      dossier.criticized.push(party)
    })

    Created(Added { id: party.id }).respond()
  })
}

fn remove(
  caller: SignedIn<Text>,
  request: Request,
  id: Str,
  claim_id: Str,
  party: Str,
) -> Response {
  database.write(request, caller, (state, tx) => {
    viewer = access.writer_for(state, tx, id, :report)
    claims.revise(edit state, viewer, claim_id, dossier => {
      _ = dossier.criticized.remove(find_party(dossier, party))
    })
  })
}

data Message is Json { text: Prose }

fn Message.recorded(self, tx: Tx) -> Contact {
  Contact { text: @text, recorded_by: tx.user_id, at: tx.now }
}

fn ask(
  caller: SignedIn<Text>,
  request: Request,
  id: Str,
  claim_id: Str,
  party: Str,
  message: Message,
  naming: Naming,
) -> Response {
  database.write(request, caller, (state, tx) => {
    viewer = access.writer_for(state, tx, id, :report)
    naming.permit(state, viewer, message.text)
    claims.revise(edit state, viewer, claim_id, dossier => {
      at = find_party(dossier, party)
      dossier.criticized[at].request = message.recorded(tx)
      dossier.criticized[at].is_stale = false
    })
  })
}

fn answer(
  caller: SignedIn<Text>,
  request: Request,
  id: Str,
  claim_id: Str,
  party: Str,
  message: Message,
  naming: Naming,
) -> Response {
  database.write(request, caller, (state, tx) => {
    viewer = access.writer_for(state, tx, id, :report)
    naming.permit(state, viewer, message.text)
    claims.revise(edit state, viewer, claim_id, dossier => {
      at = find_party(dossier, party)
      if dossier.criticized[at].request is none {
        fail error.conflict("Record the request before the response.", code: "not_asked")
      }

      dossier.criticized[at].response = message.recorded(tx)
    })
  })
}

fn find_party(dossier: Dossier, id: Str) -> Int {
  error.found(dossier.criticized.find_where(party => party.id == id))
}
