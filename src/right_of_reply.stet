// The routes that track whom a claim criticizes, what came of asking them to respond, and which
// sentence gives their side.
import error
import json { Json }
import server/http { Created, Reply, Request, Response, SignedIn }
import server/verbs { Verbs }
import ./access
import ./assertions { Contact, default_notice, Dossier, Inquiry, Party }
import ./directory { Naming }
import ./revisions
import ./state { database }
import ./wording { Name, Prose }

pub fn add_routes(edit router: http.Router<Text>) {
  router.write("POST /investigations/:id/claims/:claim_id/criticized", add)
  router.write("DELETE /investigations/:id/claims/:claim_id/criticized/:party", remove)
  router.write("PUT /investigations/:id/claims/:claim_id/criticized/:party/request", ask)
  router.write("PUT /investigations/:id/claims/:claim_id/criticized/:party/response", answer)
  router.write("PUT /investigations/:id/claims/:claim_id/criticized/:party/silence", record_silence)
  router.write("PUT /investigations/:id/claims/:claim_id/criticized/:party/sentence", tie)
}

const max_parties = 10

data NewParty is Json { name: Name }
data Added is Json { id: Text }

fn add(
  caller: SignedIn<Text>,
  request: Request,
  id: Str,
  claim_id: Str,
  new: NewParty,
  naming: Naming,
) -> Response {
  database.write(request, caller, (state, tx) => {
    viewer = access.writer_for(state, tx, id, :report)
    naming.permit(state, viewer, new.name)
    party = Party { id: tx.new_id(), name: new.name }
    _ = revisions.revise(edit state, viewer, claim_id, dossier => {
      if dossier.criticized.size >= max_parties {
        fail error.conflict("A claim criticizes at most {max_parties} parties.", code: "full")
      }

      dossier.criticized.push(party)
    })

    Created(Added { id: party.id }).respond()
  })
}

fn remove(
  caller: SignedIn<Text>,
  request: Request,
  id: Str,
  claim_id: Str,
  party: Str,
) -> Response {
  database.write(request, caller, (state, tx) => {
    viewer = access.writer_for(state, tx, id, :report)
    revisions
      .revise(edit state, viewer, claim_id, dossier => {
        _ = dossier.criticized.remove(find_party(dossier, party))
      })
      .respond()
  })
}

// A deadline is shown in UTC, and RFC 3339 has only four digits for the year.
const year_10000 = Moment.from_seconds(253_402_300_800)

data Question is Json { text: Prose, deadline: Moment? }

fn ask(
  caller: SignedIn<Text>,
  request: Request,
  id: Str,
  claim_id: Str,
  party: Str,
  question: Question,
  naming: Naming,
) -> Response {
  database.write(request, caller, (state, tx) => {
    viewer = access.writer_for(state, tx, id, :report)
    deadline = question.deadline else (tx.now + default_notice)
    error.check(deadline > tx.now, "The deadline has to be in the future.")
    error.check(deadline < year_10000, "The deadline can't be after the year 9999 in UTC.")
    naming.permit(state, viewer, question.text)
    revisions
      .revise(edit state, viewer, claim_id, dossier => {
        edit asked = dossier.criticized[find_party(dossier, party)]
        asked.request = Inquiry {
          text: question.text,
          recorded_by: tx.user_id,
          at: tx.now,
          deadline,
        }

        asked.is_stale = false
        asked.outcome = :waiting
      })
      .respond()
  })
}

data Message is Json { text: Prose }

fn answer(
  caller: SignedIn<Text>,
  request: Request,
  id: Str,
  claim_id: Str,
  party: Str,
  message: Message,
  naming: Naming,
) -> Response {
  database.write(request, caller, (state, tx) => {
    viewer = access.writer_for(state, tx, id, :report)
    naming.permit(state, viewer, message.text)
    revisions
      .revise(edit state, viewer, claim_id, dossier => {
        edit asked = dossier.criticized[find_party(dossier, party)]
        if asked.request is none {
          fail error.conflict("Record the request before the response.", code: "not_asked")
        }

        asked.response = Contact { text: message.text, recorded_by: tx.user_id, at: tx.now }
        asked.outcome = :answered
      })
      .respond()
  })
}

fn record_silence(
  caller: SignedIn<Text>,
  request: Request,
  id: Str,
  claim_id: Str,
  party: Str,
) -> Response {
  database.write(request, caller, (state, tx) => {
    viewer = access.writer_for(state, tx, id, :report)
    revisions
      .revise(edit state, viewer, claim_id, dossier => {
        edit asked = dossier.criticized[find_party(dossier, party)]
        if not asked.is_asked() {
          fail error.conflict("Record a request for the claim as it's worded.", code: "not_asked")
        }

        if asked.outcome is :answered {
          fail error.conflict("They've responded.", code: "answered")
        }

        if not asked.is_overdue(tx.now) {
          fail error.conflict("The deadline hasn't passed.", code: "too_early")
        }

        asked.outcome = :silent
      })
      .respond()
  })
}

data ReplySentence is Json { sentence: Text }

fn tie(
  caller: SignedIn<Text>,
  request: Request,
  id: Str,
  claim_id: Str,
  party: Str,
  reply: ReplySentence,
) -> Response {
  database.write(request, caller, (state, tx) => {
    viewer = access.writer_for(state, tx, id, :report)
    _ = access.sentence(state, viewer, reply.sentence)
    revisions
      .revise(edit state, viewer, claim_id, dossier => {
        dossier.criticized[find_party(dossier, party)].reply_sentence = reply.sentence
      })
      .respond()
  })
}

fn find_party(dossier: Dossier, id: Str) -> Int {
  error.found(dossier.criticized.find_where(party => party.id == id))
}
