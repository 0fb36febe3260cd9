// Starts the built server on files that were saved before a sentence could be passed.
//
// They have one investigation, with these sentences.
//   1. "Good evening.", which has no claim
//   2. "The bridge failed.", whose one claim was cleared
//   3. "Back to you.", which has no claim
import exec
import io
import ./support/server { enter, Person, start }

const saved_files = embed "support/before_passes/"

fn check_on_air(reader: Person, path: Url, expected: [Text], held: Int) {
  list = reader.get("{path}/may-air")
  on_air = list.at("sentences").items().map(it => copy it.at("text").text())
  if on_air != expected or list.at("held").int() != held { panic("the wrong ones may air") }
}

fn main() {
  io.make_folders("data")
  for (name, bytes) in saved_files { io.save("data/{name}", bytes) }

  server = start()
  editor = enter("/login", "editor")
  story = copy editor.get("/investigations").at("investigations").item(0).at("id").text()
  path: Url = "/investigations/{story}"
  script = editor.get(path)
  if script.at("sentences").items().any(it => it.get("pass") is not none) {
    panic("a saved sentence has a pass")
  }

  check_on_air(editor, path, ["The bridge failed."], held: 2)
  editor.pass(path, script.at("sentences").item(0).at("id").text(), "Good evening.")
  check_on_air(editor, path, ["Good evening.", "The bridge failed."], held: 1)
  _ = exec.stop(server, :kill, 0s)
}
