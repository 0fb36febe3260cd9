// Starts the built server on files that were saved before retractions had words.
//
// They have one investigation, with these sentences, each of which has one claim and was cleared.
// Source 1 retracted the first claim, which was then reworded as "The mayor took cash."
//   1. "The mayor was paid.", on sources 1 and 2
//   2. "THE MAYOR TOOK CASH!", on 1 and 2
//   3. "The mayor took cash.", on 1, 2 and 3
//   4. "The mayor was paid.", on 1 and 2, about which the mayor was asked
import exec
import ./support/saved_data { check_on_air, claim_paths, story_path, unpack }
import ./support/server { enter, start }

const saved_files = embed "support/first_release/"

fn main() {
  unpack(saved_files)
  for _ in 0..2 {
    server = start()
    editor = enter("/login", "editor")
    story = story_path(editor)
    check_on_air(editor, story, ["The mayor took cash."], held: 3)

    tease = editor.get(story).at("sentences").item(1).at("claims").item(0).at("needs").json()
    if tease != `["support","checker","editor"]` { panic("the copy kept its sign-offs") }

    recorded = editor.get("{story}/sources").at("sources").item(0).at("retracted_claims").json()
    if recorded != `["The mayor took cash."]` { panic("the wrong words were recorded") }

    mayor = editor.get(claim_paths(editor, story)[3])
    if mayor.at("criticized").item(0).at("is_stale").bool() { panic("a saved request is stale") }
    if mayor.at("needs").json() != `["response","reply_sentence"]` { panic("the needs are wrong") }
    _ = exec.stop(server, :kill, 0s)
  }
}
