// Starts the built server on files that were saved before claims could disagree.
//
// They have these investigations. Each claim has a sentence to itself, and was cleared.
//   1. A story and its tease on sources 1 and 2. On the story, 2 then only heard it from 1.
//   2. A claim on 1 and 4, which 3 heard from 1. Then 3 and 4 were marked as one.
//   3. An Armenian claim and its capitals on 1 and 2. Then 1 retracted the first.
//   4. A claim on 1, 3 and 4. Then 3 and 4 were marked as one.
//   5. The Armenian claim on 1, 2 and 3, its capitals with 2 as hearsay, and a passed link.
//   6. The Armenian claim and its capitals on 1, 2 and 3, and its capitals again with 2 as
//      hearsay. Then 2 retracted the first.
import exec
import json
import ./support/saved_data { claim_paths, may_air, story_path, unpack }
import ./support/server { enter, Person, start }

const saved_files = embed "support/before_disagreements/"

// For each investigation, how many sentences may air, and how many sign-offs each claim keeps.
const expected: [(Int, Int)] = [(0, 0), (0, 0), (0, 0), (1, 2), (1, 0), (3, 2)]

// Returns each claim's path and revision.
fn check_stories(reader: Person) -> List<(Url, Int)> {
  var claims = List<(Url, Int)>()
  for at, (on_air, sign_offs) in expected {
    story = story_path(reader, at)
    if may_air(reader, story).sentences.size != on_air { panic("the wrong ones may air") }

    for path in claim_paths(reader, story) {
      shown = reader.get(path)
      if shown.at("sign_offs").items().count() != sign_offs { panic("the sign-offs are wrong") }
      claims.push((path, shown.at("revision").int()))
    }
  }

  claims
}

fn main() {
  unpack(saved_files)
  var server = start()
  claims = check_stories(enter("/login", "reporter"))
  _ = exec.stop(server, :kill, 0s)

  server = start()
  reporter = enter("/login", "reporter")
  if check_stories(reporter) != claims { panic("the second start changed a claim") }
  for (path, _) in claims {
    account = json.object().put("is_interviewed", false).put("knowledge", "firsthand")
    _ = reporter.put("{path}/accounts/3", account)
    _ = reporter.put(path, json.object().put("text", "He took money."))
  }

  _ = exec.stop(server, :kill, 0s)
}
