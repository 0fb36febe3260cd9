// The routes for an investigation's script, which is a list of sentences.
import error
import json { Json }
import server/http { Created, Reply, Request, Response, SignedIn }
import server/verbs { Verbs }
import ./access
import ./airing
import ./clearance { Need }
import ./directory { Directory, Naming }
import ./evidence { SourceId }
import ./reopening
import ./rosters
import ./state {
  database, Investigation, Pass, revises_all_covering, revises_untied_sentences, Sentence, State,
}
import ./ties
import ./wording { Prose }

pub fn add_routes(edit router: http.Router<Text>) {
  router.read("GET /investigations/:id", show)
  router.write("PUT /investigations/:id/order", reorder)
  router.write("POST /investigations/:id/sentences", add)
  router.write("PUT /investigations/:id/sentences/:sentence_id", reword)
  router.write("DELETE /investigations/:id/sentences/:sentence_id", remove)
}

const max_sentences = 500

// `exposes` warns those who know a confidential name that it's in the text.
pub data ClaimSummary { id: Text, text: Text, exposes: List<SourceId>, needs: List<Need> }

// `replies_for` has the ids of the claims that are tied to the sentence.
pub data SentenceView {
  id: Text,
  text: Text,
  exposes: List<SourceId>,
  claims: List<ClaimSummary>,
  may_air: Bool,
  replies_for: List<Text>,
  pass: Pass?,
}

pub data ScriptView is Json { title: Text, sentences: List<SentenceView> }

fn show(caller: SignedIn<Text>, request: Request, id: Str) -> ScriptView {
  claim if succeeds {
    any script_view(_, reader, asked) returned view {
      reader.id == caller.id and asked == id and view == result
    }
  }

  database.read(request, state => script_view(state, caller, id))
}

pub fn script_view(state: State, caller: SignedIn<Text>, id: Str) -> ScriptView {
  claim succeeds == (state.role_on(id, caller.id) is not none)

  // A sentence's `may_air` follows the same rule as the may-air list.
  claim if succeeds {
    every shown in result.sentences {
      shown.may_air == airing.is_sentence_fit(state, id, shown.id, rosters.full(state, id))
    }
  }

  claim if succeeds {
    every shown in result.sentences {
      state.sentences.row((id, shown.id)) is some(stored) and shown.pass == stored.pass
    }
  }

  directory = Directory(state, access.viewer_for(state, caller, id))
  script = airing.check_script(state, id, rosters.full(state, id))
  (cleared, replies_for) = (airing.may_air(script), airing.replies_for(script))
  proof airing.may_air_is_exact(state, id, rosters.full(state, id))
  sentences = script.map(sentence => SentenceView {
    id: sentence.id,
    text: sentence.text,
    exposes: directory.exposed_by(sentence.text),
    claims: sentence.claims.map(made => ClaimSummary {
      id: made.id,
      text: made.text,
      exposes: directory.exposed_by(made.text),
      needs: made.needs,
    }),
    may_air: cleared.has(sentence.id),
    replies_for: replies_for.get(sentence.id)?.keys() else [],
    pass: sentence.pass,
  })

  ScriptView { title: state.investigation(id).title, sentences }
}

data Wording is Json { text: Prose }
data Added is Json { id: Text }

fn add(
  caller: SignedIn<Text>,
  request: Request,
  id: Str,
  new: Wording,
  naming: Naming,
) -> Response {
  database.write(request, caller, (state, tx) => {
    viewer = access.writer_for(state, tx, id, :report)
    naming.permit(state, viewer, new.text)
    script = state.investigation(id).script
    if script.size >= max_sentences {
      fail error.conflict("A script has at most {max_sentences} sentences.", code: "full")
    }

    sentence_id = tx.new_id()
    state.sentences.insert((id, sentence_id), Sentence { text: new.text })
    set_script(edit state, id, script + [sentence_id])
    Created(Added { id: sentence_id }).respond()
  })
}

fn reword(
  caller: SignedIn<Text>,
  request: Request,
  id: Str,
  sentence_id: Str,
  new: Wording,
  naming: Naming,
) -> Response {
  database.write(request, caller, (state, tx) => {
    viewer = access.writer_for(state, tx, id, :report)
    naming.permit(state, viewer, new.text)
    sentence = access.sentence(state, viewer, sentence_id)
    if new.text != sentence.text {
      state.sentences.put((id, sentence_id), Sentence { ..sentence, text: new.text })
      reopening.reopen_sentences(edit state, id, [Text(sentence_id)])
    }

    http.empty(204)
  })
}

fn remove(caller: SignedIn<Text>, request: Request, id: Str, sentence_id: Str) -> Response {
  database.write(request, caller, (state, tx) => {
    viewer = access.writer_for(state, tx, id, :report)
    sentence = access.sentence(state, viewer, sentence_id)
    cut(edit state, id, sentence_id, sentence.claims)

    rest = state.investigation(id).script.filter(other => other != sentence_id)
    set_script(edit state, id, rest)
    http.empty(204)
  })
}

// Removes a sentence with its claims, and every tie to it or from it.
fn cut(edit state: State, id: Str, sentence_id: Str, claims: [Text]) {
  claim revises_untied_sentences(old state, state)

  untied = claims.flat_map(claim_id => state.assertion(id, claim_id).dossier.reply_sentences())
  prove every claim_id in claims {
    state.claims.row((id, claim_id)) is some(made) and every party in made.dossier.criticized {
      if party.reply_sentence is some(reply) { untied.has(reply) }
    }
  }

  for claim_id in claims { state.claims.remove((id, claim_id)) }
  prove every key: (Text, Text) {
    if key.0 == id and claims.has(key.1) {
      state.claims.row(key) is none
    } else {
      identical(state.claims.row(key), (old state).claims.row(key))
    }
  }

  state.sentences.remove((id, sentence_id))
  ties.untie(edit state, id, sentence_id)

  reopening.reopen_sentences(edit state, id, untied.filter(other => other != sentence_id))
  prove every reply in untied { revises_all_covering(old state, state, id, reply) }
}

data Order is Json { sentences: List<Text> }

fn reorder(caller: SignedIn<Text>, request: Request, id: Str, order: Order) -> Response {
  database.write(request, caller, (state, tx) => {
    _ = access.writer_for(state, tx, id, :report)
    if order.sentences.sorted() != state.investigation(id).script.sorted() {
      fail error.conflict("List each of the script's sentences once.", code: "wrong_sentences")
    }

    set_script(edit state, id, order.sentences)
    http.empty(204)
  })
}

fn set_script(edit state: State, id: Str, take script: List<Text>) {
  state.investigations.put(id, Investigation { ..state.investigation(id), script })
}
