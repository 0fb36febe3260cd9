// Starts the built server on files that were saved before requests had deadlines.
//
// They have one investigation, with these sentences, each of which has one claim and was cleared.
//   1. "The bridge failed.", which criticizes nobody
//   2. "The mayor took cash.", with a request and then a response
//   3. "The mayor hid the report.", with only a request
//   4. "The mayor lied.", with a request, a response and, a second later, a new request
import exec
import json
import time
import ./support/saved_data { check_on_air, claim_paths, story_path, unpack }
import ./support/server { enter, start }

const saved_files = embed "support/before_deadlines/"

// The status of each claim's party, and what the claim needs.
const expected: [(Str?, Str)] = [
  (none, `[]`),
  ("answered", `["reply_sentence"]`),
  ("waiting", `["response","reply_sentence"]`),
  ("waiting", `["response","reply_sentence"]`),
]

fn moment(shown: json.Node) -> Moment { time.parse(shown.text()) else panic("that isn't a time") }

fn main() {
  unpack(saved_files)
  for _ in 0..2 {
    server = start()
    editor = enter("/login", "editor")
    story = story_path(editor)
    check_on_air(editor, story, ["The bridge failed."], held: 3)

    claims = claim_paths(editor, story)
    for at, (status, needs) in expected {
      shown = editor.get(claims[at])
      if shown.at("sign_offs").items().count() != 2 { panic("a sign-off was lost") }
      if shown.at("needs").json() != needs { panic("the needs are wrong") }
      if status is none { continue }

      mayor = shown.at("criticized").item(0)
      if mayor.at("status").text() != status { panic("the status is wrong") }
      if moment(mayor.at("request").at("deadline")) != moment(mayor.at("request").at("at")) + 24h {
        panic("the deadline is wrong")
      }
    }

    _ = exec.stop(server, :kill, 0s)
  }
}
