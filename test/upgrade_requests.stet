// Starts the built server on files that were saved before requests had deadlines.
//
// They have one investigation, with these sentences, each of which has one claim and was cleared.
//   1. "The bridge failed.", which criticizes nobody
//   2. "The mayor took cash.", with a request and then a response
//   3. "The mayor hid the report.", with only a request
//   4. "The mayor lied.", with a request, a response and, a second later, a new request
import exec
import io
import json
import time
import ./support/server { enter, start }

const saved_files = embed "support/before_deadlines/"

// The status of each claim's party, and what the claim needs.
const expected: [(Str?, Str)] = [
  (none, `[]`),
  ("answered", `["reply_sentence"]`),
  ("waiting", `["response","reply_sentence"]`),
  ("waiting", `["response","reply_sentence"]`),
]

fn moment(shown: json.Node) -> Moment { time.parse(shown.text()) else panic("that isn't a time") }

fn main() {
  io.make_folders("data")
  for (name, bytes) in saved_files { io.save("data/{name}", bytes) }

  for _ in 0..2 {
    server = start()
    editor = enter("/login", "editor")
    story = copy editor.get("/investigations").at("investigations").item(0).at("id").text()
    path: Url = "/investigations/{story}"

    on_air =
      editor.get("{path}/may-air").at("sentences").items().map(it => copy it.at("text").text())
    if on_air != ["The bridge failed."] { panic("the wrong ones may air") }

    for at, (status, needs) in expected {
      id = copy editor.get(path).at("sentences").item(at).at("claims").item(0).at("id").text()
      shown = editor.get("{path}/claims/{id}")
      if shown.at("sign_offs").items().count() != 2 { panic("a sign-off was lost") }
      if shown.at("needs").json() != needs { panic("the needs are wrong") }
      if status is none { continue }

      mayor = shown.at("criticized").item(0)
      if mayor.at("status").text() != status { panic("the status is wrong") }
      if moment(mayor.at("request").at("deadline")) != moment(mayor.at("request").at("at")) + 24h {
        panic("the deadline is wrong")
      }
    }

    _ = exec.stop(server, :kill, 0s)
  }
}
