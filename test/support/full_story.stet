// Tries the heaviest requests on the investigation that largest_story.stet builds.
//
// All but one of its sentences are passed, and the server is killed. Each check then starts the
// server on a fresh copy of the files that it left, so none depends on another. They cover reads, a
// disagreement, a withdrawn sign-off, a mark and retractions, the records of retractions, a source
// who is made confidential, and edits to reply sentences and ties.
//
// This runs in an empty folder, with the program's path in PROGRAM and its address in URL.
import exec
import io
import json
import tasks
import web
import ./largest_story { account_of, longest_name, max_accounts, max_sources, Story }
import ./server { start }

pub fn run(claim_count: Int) {
  server = start()
  story = largest_story.build(claim_count)
  story.pass_all()
  story.editor.delete("{story.path}/sentences/{story.sentences[2]}/pass")
  _ = exec.stop(server, :kill, 0s)
  io.rename("data", "killed")

  on_fresh_copy(() => check_reads(story))
  on_fresh_copy(() => check_disagreement(story))
  on_fresh_copy(() => check_held_together(story))
  on_fresh_copy(() => check_retractions(story))
  on_fresh_copy(() => check_records(story))
  on_fresh_copy(() => check_hiding(story))
  on_fresh_copy(() => check_reply_edits(story))
}

fn on_fresh_copy<E>(check: fn() fails E) {
  io.make_folders("data")
  for name in io.list_names("killed") { io.copy_file("killed/{name}", "data/{name}") }

  server = start()
  check()
  if exec.stop(server, :term, 10s) is not :exited(0) { panic("the server didn't stop cleanly") }
  io.remove_tree("data")
}

fn check_count<E>(name: Str, expected: Int, request: fn() -> json.Doc fails E) {
  began = Clock.monotonic()
  count = request().at(name).items().count()
  Console.print("{count} {name} in {Clock.monotonic() - began}")
  if count != expected { panic("that's the wrong count") }
}

fn check_on_air(story: Story, expected: Int) {
  check_count("sentences", expected, () => story.editor.get("{story.path}/may-air"))
}

fn check_passes(story: Story, expected: Int) {
  script = story.editor.get(story.path)
  passed = script.at("sentences").items().filter(sentence => sentence.get("pass") is not none)
  if passed.size != expected { panic("the wrong ones are passed") }
}

fn check_reads(story: Story) {
  Story { path, editor, sentences, .. } = story
  check_passes(story, sentences.size - 1)
  check_count("sources", max_sources, () => editor.get("{path}/sources"))
  check_count("sentences", sentences.size, () => editor.get(path))
  check_on_air(story, sentences.size)
}

// A correction to one claim reopens them all. Once it's undone, they can be signed again.
fn check_disagreement(story: Story) {
  Story { reporter, claims, .. } = story
  account: Url = "{claims[0]}/accounts/{max_accounts}"
  began = Clock.monotonic()
  _ = reporter.put(account, account_of(1))
  Console.print("a disagreement in {Clock.monotonic() - began}")
  _ = reporter.put(account, account_of(max_accounts))

  for path in claims {
    if reporter.get(path).at("sign_offs").items().count() != 0 {
      panic("a copy kept its sign-offs")
    }

    story.clear(path)
  }

  check_on_air(story, claims.size)
}

// One claim that's held holds every sentence, though they're passed.
fn check_held_together(story: Story) {
  Story { path, checker, claims, .. } = story
  held = claims[claims.size - 1]
  checker.delete("{held}/sign-off")
  check_on_air(story, 0)
  check_count("sentences", claims.size, () => checker.get(path))
  _ = checker.put("{held}/sign-off", json.object().put("revision", story.revision(held)))
  check_on_air(story, claims.size)
}

// Each claim keeps two chains through a mark and two retractions, until a witness retracts.
fn check_retractions(story: Story) {
  Story { path, checker, editor, claims, .. } = story
  mark: Url = "{path}/sources/3/same-person"
  check_count("reopened_claims", 0, () => editor.post(mark, json.object().put("other", 4)))
  check_count("accounts", max_accounts, () => checker.get(claims[0]))

  // Every claim is in the same words, so the first of these reaches them all too.
  retractions: List<(Url, Int)> = [
    ("{claims[0]}/accounts/5/retraction", 0),
    ("{path}/sources/3/retraction", 0),
    ("{path}/sources/1/retraction", claims.size),
  ]
  for (retraction, reopened) in retractions {
    check_count("reopened_claims", reopened, () => editor.post(retraction, json.object()))
  }

  check_on_air(story, 0)
}

// Gives each claim words of its own, and has source 6 retract it.
fn check_records(story: Story) {
  Story { reporter, claims, .. } = story
  for at, path in claims {
    _ = reporter.put(path, json.object().put("text", "𠀁".repeat(997) + at.zero_pad(3)))
    _ = reporter.post("{path}/accounts/6/retraction", json.object())
  }

  pages = [(reporter.get("{story.path}/sources"), "sources"), (reporter.get(claims[0]), "accounts")]
  for (page, list) in pages {
    if page.at(list).item(5).at("retracted_claims").items().count() != claims.size {
      panic("a retraction is missing")
    }
  }
}

// Puts the last source on the record, under a name that's compared with that of every other. Then
// gives them a name that's in every sentence, and takes that off the record.
fn check_hiding(story: Story) {
  watched = story.claims[story.claims.size - 1]
  revision = story.revision(watched)
  for body in [
    longest_name(max_sources).put("is_confidential", false).finish(),
    json.object().put("name", "𠀀".repeat(200)).put("is_confidential", false).finish(),
    json.object().put("name", "𠀀".repeat(200)).put("is_confidential", true).finish(),
  ] {
    correction = web.Request { method: "PUT", body: :json(body) }
    _ = story.reporter.api.request("{story.path}/sources/{max_sources}", correction)
  }

  if story.revision(watched) != revision + 1 { panic("the sentence wasn't held") }
  check_passes(story, 0)
}

// Each of these edits but the silence reopens every claim.
fn check_reply_edits(story: Story) {
  Story { path, reporter, sentences, claims, .. } = story
  (edited, watched) = (claims[2], claims[5])
  story.pass_all()
  parties = reporter.get(edited).at("criticized").items().map(party => copy party.at("id").text())
  question = json.object().put("text", "𠀁".repeat(1_000)).put("deadline", Clock.now() + 2s)
  _ = reporter.put("{edited}/criticized/{parties[0]}/request", question)
  _ = tasks.sleep(2s)
  _ = reporter.put("{edited}/criticized/{parties[0]}/silence", json.object())

  for way in 0..5 {
    (revision, began) = (story.revision(watched), Clock.monotonic())
    match way {
      0 => {
        reworded = web.Request { method: "PUT", body: :json(`{"text":"They deny it."}`) }
        _ = reporter.api.request("{path}/sentences/{sentences[0]}", reworded)
      }
      1 => {
        moved = json.object().put("sentence", sentences[1])
        _ = reporter.put("{edited}/criticized/{parties[0]}/sentence", moved)
      }
      2 => reporter.delete("{edited}/criticized/{parties[1]}")
      3 => reporter.delete(edited)
      else => reporter.delete("{path}/sentences/{sentences[0]}")
    }

    Console.print("reply edit {way} in {Clock.monotonic() - began}")
    if story.revision(watched) <= revision { panic("a claim wasn't reopened") }
  }
}
