// Runs an investigation through the built server, with each claim as large as the limits allow.
// It's cleared, survives a kill, loses every claim to one retraction, and has each claim retracted.
// Ties join all of its sentences, and every claim is tied to the first two. Each sentence is also
// passed, which airs none of them.
//
// This runs in an empty folder, with the program's path in PROGRAM and its address in URL.
import exec
import json
import tasks
import web
import ./server { enter, hire, Person, start }

const max_sources = 500
const max_accounts = 50
const max_informants = 20
const max_parties = 10

// Each of these characters takes four bytes.
fn longest_text() -> json.Writer { json.object().put("text", "𠀀".repeat(1_000)) }

fn longest_name(number: Int) -> json.Writer {
  json.object().put("name", "𠀀".repeat(197) + number.zero_pad(3))
}

// Sources 1 and 2 are the only witnesses, and each of the others heard from those just before.
fn account_of(source: Int) -> json.Writer {
  account = json.object().put("is_interviewed", source > max_accounts - 5)
  if source <= 2 { return account.put("knowledge", "firsthand") }
  first = max(source - max_informants, 1)
  informants = List.filled_by(max_informants + 1, at => first + at).filter(other => other != source)
  account.object("knowledge", json.object().put("heard_from", informants))
}

fn add_cleared_claim(
  story: Str,
  sentences: [Text],
  at: Int,
  reporter: Person,
  signers: [read Person],
) -> Text {
  sentence = sentences[at]
  new = longest_text().put("is_serious", true)
  id = copy reporter.post("/investigations/{story}/sentences/{sentence}/claims", new)
    .at("id")
    .text()
  path: Url = "/investigations/{story}/claims/{id}"
  for source in 1..=max_accounts {
    _ = reporter.put("{path}/accounts/{source}", account_of(source))
  }

  for number in 0..max_parties {
    party = copy reporter.post("{path}/criticized", longest_name(0)).at("id").text()
    _ = reporter.put("{path}/criticized/{party}/request", longest_text())
    _ = reporter.put("{path}/criticized/{party}/response", longest_text())
    reply = sentences[if number < 2 { number } else { (at + number) % sentences.size }]
    _ = reporter.put("{path}/criticized/{party}/sentence", json.object().put("sentence", reply))
  }

  revision = reporter.get(path).at("revision").int()
  for signer in signers {
    _ = signer.put("{path}/sign-off", json.object().put("revision", revision))
  }

  id
}

fn check_count<E>(name: Str, expected: Int, request: fn() -> json.Doc fails E) {
  began = Clock.monotonic()
  count = request().at(name).items().count()
  Console.print("{count} {name} in {Clock.monotonic() - began}")
  if count != expected { panic("that's the wrong count") }
}

fn pass_all(path: Url, editor: Person, sentences: [Text]) {
  began = Clock.monotonic()
  for sentence in sentences { editor.pass(path, sentence, "𠀀".repeat(1_000)) }
  Console.print("{sentences.size} passes in {Clock.monotonic() - began}")
}

fn check_passes(path: Url, reader: Person, expected: Int) {
  script = reader.get(path)
  passed = script.at("sentences").items().filter(sentence => sentence.get("pass") is not none)
  if passed.size != expected { panic("the wrong ones are passed") }
}

// One claim that's held holds every sentence.
fn check_held_together(path: Url, signer: Person, claim_id: Str, sentence_count: Int) {
  signer.delete("{path}/claims/{claim_id}/sign-off")
  check_count("sentences", 0, () => signer.get("{path}/may-air"))
  check_count("sentences", sentence_count, () => signer.get(path))
  revision = signer.get("{path}/claims/{claim_id}").at("revision").int()
  _ = signer.put("{path}/claims/{claim_id}/sign-off", json.object().put("revision", revision))
}

// A correction to one claim reopens them all. Once it's undone, they can be signed again.
fn check_disagreement(path: Url, reporter: Person, signers: [read Person], claims: [Text]) {
  account: Url = "{path}/claims/{claims[0]}/accounts/{max_accounts}"
  began = Clock.monotonic()
  _ = reporter.put(account, account_of(1))
  Console.print("a disagreement in {Clock.monotonic() - began}")
  _ = reporter.put(account, account_of(max_accounts))

  for id in claims {
    shown = reporter.get("{path}/claims/{id}")
    if shown.at("sign_offs").items().count() != 0 { panic("a copy kept its sign-offs") }
    revision = shown.at("revision").int()
    for signer in signers {
      _ = signer.put("{path}/claims/{id}/sign-off", json.object().put("revision", revision))
    }
  }
}

// Each of these edits but the silence reopens every claim.
fn check_reply_edits(path: Url, reporter: Person, sentences: [Text], claims: [Text]) {
  edited: Url = "{path}/claims/{claims[2]}"
  parties = reporter.get(edited).at("criticized").items().map(party => copy party.at("id").text())
  question = json.object().put("text", "𠀁".repeat(1_000)).put("deadline", Clock.now() + 2s)
  _ = reporter.put("{edited}/criticized/{parties[0]}/request", question)
  _ = tasks.sleep(2s)
  _ = reporter.put("{edited}/criticized/{parties[0]}/silence", json.object())

  watched: Url = "{path}/claims/{claims[5]}"
  for way in 0..5 {
    (revision, began) = (reporter.get(watched).at("revision").int(), Clock.monotonic())
    match way {
      0 => {
        reworded = web.Request { method: "PUT", body: :json(`{"text":"They deny it."}`) }
        _ = reporter.api.request("{path}/sentences/{sentences[0]}", reworded)
      }
      1 => {
        moved = json.object().put("sentence", sentences[1])
        _ = reporter.put("{edited}/criticized/{parties[0]}/sentence", moved)
      }
      2 => reporter.delete("{edited}/criticized/{parties[1]}")
      3 => reporter.delete(edited)
      else => reporter.delete("{path}/sentences/{sentences[0]}")
    }

    Console.print("reply edit {way} in {Clock.monotonic() - began}")
    if reporter.get(watched).at("revision").int() <= revision { panic("a claim wasn't reopened") }
  }
}

// Takes a name that's in every sentence off the record.
fn check_hiding(path: Url, reporter: Person, claim_id: Str) {
  revision = reporter.get("{path}/claims/{claim_id}").at("revision").int()
  for is_confidential in [false, true] {
    body = json.object().put("name", "𠀀".repeat(200)).put("is_confidential", is_confidential)
    correction = web.Request { method: "PUT", body: :json(body.finish()) }
    _ = reporter.api.request("{path}/sources/{max_sources}", correction)
  }

  if reporter.get("{path}/claims/{claim_id}").at("revision").int() != revision + 1 {
    panic("the sentence wasn't held")
  }
}

// Gives each claim words of its own, and has source 6 retract it.
fn check_records(path: Url, reporter: Person, claims: [Text]) {
  for at, id in claims {
    wording = json.object().put("text", "𠀁".repeat(997) + at.zero_pad(3))
    _ = reporter.put("{path}/claims/{id}", wording)
    _ = reporter.post("{path}/claims/{id}/accounts/6/retraction", json.object())
  }

  pages = [
    (reporter.get("{path}/sources"), "sources"),
    (reporter.get("{path}/claims/{claims[0]}"), "accounts"),
  ]
  for (page, list) in pages {
    if page.at(list).item(5).at("retracted_claims").items().count() != claims.size {
      panic("a retraction is missing")
    }
  }
}

// The claims are written ten at a time, so their count is a multiple of ten.
pub fn run(claim_count: Int) {
  var server = start()
  manager = enter("/login", "manager")
  (reporter, editor) = (hire(manager, "reporter"), hire(manager, "editor"))
  (checker, lawyer) = (hire(manager, "checker"), hire(manager, "lawyer"))
  new = json.object().put("title", "Bridges").put("editor", editor.id)
  story = copy reporter.post("/investigations", new).at("id").text()
  for member in [checker.id, lawyer.id] {
    _ = reporter.api.request("/investigations/{story}/team/{member}", web.Request { method: "PUT" })
  }

  path: Url = "/investigations/{story}"
  for number in 1..=max_sources {
    _ = reporter.post("{path}/sources", longest_name(number).put("is_confidential", true))
  }

  var sentences = List<Text>(), claims = List<Text>()
  for _ in 0..claim_count {
    sentences.push(reporter.post("{path}/sentences", longest_text()).at("id").text())
  }

  for batch in 0..claim_count / 10 {
    claims += tasks.map_index(10, at => {
      add_cleared_claim(story, sentences, 10 * batch + at, reporter, [checker, editor, lawyer])
    })
  }

  pass_all(path, editor, sentences)
  editor.delete("{path}/sentences/{sentences[2]}/pass")
  _ = exec.stop(server, :kill, 0s)
  server = start()
  check_passes(path, editor, claim_count - 1)
  check_count("sources", max_sources, () => editor.get("{path}/sources"))
  check_count("sentences", claim_count, () => editor.get(path))
  check_count("sentences", claim_count, () => editor.get("{path}/may-air"))
  check_disagreement(path, reporter, [checker, editor, lawyer], claims)
  check_held_together(path, checker, claims[claim_count - 1], claim_count)
  check_count(
    "reopened_claims",
    0,
    () => editor.post("{path}/sources/3/same-person", json.object().put("other", 4)),
  )
  check_count("accounts", max_accounts, () => checker.get("{path}/claims/{claims[0]}"))

  // This name is compared with that of every other source.
  on_record = longest_name(max_sources).put("is_confidential", false).finish()
  correction = web.Request { method: "PUT", body: :json(on_record) }
  _ = reporter.api.request("{path}/sources/{max_sources}", correction)

  // Every claim is in the same words, so this reaches them all.
  copied: Url = "{path}/claims/{claims[0]}/accounts/5/retraction"
  check_count("reopened_claims", 0, () => editor.post(copied, json.object()))
  check_count("reopened_claims", 0, () => editor.post("{path}/sources/3/retraction", json.object()))
  check_count(
    "reopened_claims",
    claim_count,
    () => editor.post("{path}/sources/1/retraction", json.object()),
  )
  check_count("sentences", 0, () => editor.get("{path}/may-air"))

  check_hiding(path, reporter, claims.last() else panic("there are claims"))
  check_passes(path, editor, 0)
  check_records(path, reporter, claims)
  pass_all(path, editor, sentences)
  check_reply_edits(path, reporter, sentences, claims)

  if exec.stop(server, :term, 10s) is not :exited(0) { panic("the server didn't stop cleanly") }
}
