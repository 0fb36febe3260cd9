// Starts the built server on files that were saved before a sentence could be passed.
//
// They have one investigation, with these sentences.
//   1. "Good evening.", which has no claim
//   2. "The bridge failed.", whose one claim was cleared
//   3. "Back to you.", which has no claim
import exec
import ./support/saved_data { check_on_air, story_path, unpack }
import ./support/server { enter, start }

const saved_files = embed "support/before_passes/"

fn main() {
  unpack(saved_files)
  server = start()
  editor = enter("/login", "editor")
  story = story_path(editor)
  script = editor.get(story)
  if script.at("sentences").items().any(it => it.get("pass") is not none) {
    panic("a saved sentence has a pass")
  }

  check_on_air(editor, story, ["The bridge failed."], held: 2)
  editor.pass(story, script.at("sentences").item(0).at("id").text(), "Good evening.")
  check_on_air(editor, story, ["Good evening.", "The bridge failed."], held: 1)
  _ = exec.stop(server, :kill, 0s)
}
