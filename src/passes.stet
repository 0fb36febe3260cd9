// The routes by which the editor passes a link, a sentence that has nothing to source.
import error
import json { Json }
import server/http { Request, Response, SignedIn }
import server/verbs { Verbs }
import ./access { Viewer }
import ./state { database, Pass, Sentence, State }

pub fn add_routes(edit router: http.Router<Text>) {
  router.write("PUT /investigations/:id/sentences/:sentence_id/pass", pass)
  router.write("DELETE /investigations/:id/sentences/:sentence_id/pass", withdraw)
}

// The words that the editor read.
data Reviewed is Json { text: Text }

fn pass(
  caller: SignedIn<Text>,
  request: Request,
  id: Str,
  sentence_id: Str,
  reviewed: Reviewed,
) -> Response {
  database.write(request, caller, (state, tx) => {
    viewer = access.writer_for(state, tx, id, :pass)
    pass_words(edit state, viewer, sentence_id, reviewed.text, tx.now)
    http.empty(204)
  })
}

fn pass_words(edit state: State, editor: Viewer, sentence_id: Str, words: Str, now: Moment) {
  // It passes the words that the editor sent, and refuses any others.
  claim succeeds == ((old state).sentences.row((editor.investigation, sentence_id))?.text == words)
  claim if succeeds {
    state.sentences.row((editor.investigation, sentence_id)) is some(passed)
      and passed.text == words
      and passed.pass is not none
  }

  sentence = access.sentence(state, editor, sentence_id)
  if sentence.text != words {
    fail error.conflict("Those aren't the sentence's words now.", code: "stale_text")
  }

  if sentence.pass is not none { return }
  passed = Sentence { ..sentence, pass: Pass { member: editor.id, at: now } }
  state.sentences.put((editor.investigation, sentence_id), passed)
}

fn withdraw(caller: SignedIn<Text>, request: Request, id: Str, sentence_id: Str) -> Response {
  database.write(request, caller, (state, tx) => {
    viewer = access.writer_for(state, tx, id, :pass)
    sentence = access.sentence(state, viewer, sentence_id)
    if sentence.pass is not none {
      state.sentences.put((id, sentence_id), Sentence { ..sentence, pass: none })
    }

    http.empty(204)
  })
}
