// Starts the built server on files that were saved before retractions had words.
//
// They have one investigation, with these sentences, each of which has one claim and was cleared.
// Source 1 retracted the first claim, which was then reworded as "The mayor took cash."
//   1. "The mayor was paid.", on sources 1 and 2
//   2. "THE MAYOR TOOK CASH!", on 1 and 2
//   3. "The mayor took cash.", on 1, 2 and 3
//   4. "The mayor was paid.", on 1 and 2, about which the mayor was asked
import exec
import io
import ./support/server { enter, start }

const saved_files = embed "support/first_release/"

fn main() {
  io.make_folders("data")
  for (name, bytes) in saved_files { io.save("data/{name}", bytes) }

  for _ in 0..2 {
    server = start()
    editor = enter("/login", "editor")
    story = copy editor.get("/investigations").at("investigations").item(0).at("id").text()
    path: Url = "/investigations/{story}"

    on_air =
      editor.get("{path}/may-air").at("sentences").items().map(it => copy it.at("text").text())
    if on_air != ["The mayor took cash."] { panic("the wrong ones may air") }

    tease = editor.get(path).at("sentences").item(1).at("claims").item(0).at("needs").json()
    if tease != `["support","checker","editor"]` { panic("the copy kept its sign-offs") }

    recorded = editor.get("{path}/sources").at("sources").item(0).at("retracted_claims").json()
    if recorded != `["The mayor took cash."]` { panic("the wrong words were recorded") }

    asked = copy editor.get(path).at("sentences").item(3).at("claims").item(0).at("id").text()
    mayor = editor.get("{path}/claims/{asked}")
    if mayor.at("criticized").item(0).at("is_stale").bool() { panic("a saved request is stale") }
    if mayor.at("needs").json() != `["response","reply_sentence"]` { panic("the needs are wrong") }
    _ = exec.stop(server, :kill, 0s)
  }
}
