import json
import random
import server/scenarios { anonymous, served_routes, TestClient }
import server/two_worlds
import ./newsroom {
  firsthand, heard_from, last_id, ok, refusal, Team, text_body, tie_body, with_server,
}

with scenarios

// It calls each source "Confidential source" and their number.
pub fn nameless() -> Directory { Directory.of([]) }

test "a reporter is stopped from typing a confidential name, unless they insist" {
  with_server(() => {
    team = Team()
    reporter = team.reporter.client
    _ = ok(team.add_source(team.reporter, "Dana Voss", is_confidential: true))
    sentence = team.add_sentence("Dana Vossler is someone else.")
    bribe = team.add_claim(sentence)
    mayor = team.criticize(bribe, "The mayor")
    slip = text_body("That's DANA VOSS’s story.")
    for reply in [
      reporter.post("{team.path}/sentences", slip),
      reporter.put(sentence, slip),
      reporter.post("{sentence}/claims", `{"text":"Dana Voss saw it.","is_serious":false}`),
      reporter.put(bribe, slip),
      reporter.post("{bribe}/criticized", `{"name":"Dana Voss"}`),
      reporter.put("{mayor}/request", slip),
      reporter.put("{mayor}/response", slip),
    ] {
      expect refusal(reply) == "409 names_source"
    }

    _ = ok(reporter.put("{sentence}?allow_names=true", slip))
    expect team.editor.client.get(team.path).json_at("sentences.0.exposes") == "[1]"
    expect team.checker.client.get(team.path).json_at("sentences.0.exposes") == "[]"
  })
}

test "a name is guarded without its dots, beside an unseen character, or in unspaced writing" {
  (name, slip) = each(
    ("J.R. Smith", "JR Smith saw it."),
    ("Dana Voss", "Dana\u{200b} Voss saw it."),
    ("Dana Voss", "So says Dana Voss¹."),
    ("王伟", "据王伟说"),
  )
  with_server(() => {
    team = Team()
    _ = ok(team.add_source(team.reporter, name, is_confidential: true))
    reply = team.reporter.client.post("{team.path}/sentences", text_body(slip))
    expect refusal(reply) == "409 names_source"
  })
}

// Expects `slip` to be held when this name is made confidential, and to be refused from then on.
fn check_guarded(name: Str, slip: Str) {
  team = Team()
  (reporter, sentences) = (team.reporter.client, "{team.path}/sentences")
  team.add_witnesses(["Al Reyes", "Bo Lind", name])
  _ = team.add_cleared(slip, [1, 2])
  _ = ok(team.make_confidential(3, name))
  expect team.on_air().is_empty()

  for reply in [reporter.post(sentences, text_body(slip)), team.add_source(team.reporter, slip)] {
    expect refusal(reply) == "409 names_source"
  }

  _ = ok(reporter.post("{sentences}?allow_names=true", text_body(slip)))
  expect reporter.get(team.path).json_at("sentences.1.exposes") == "[3]"
  expect reporter.post(sentences, text_body("市のマネージャーDana Vosslerが現金を見た。")).status()
    == 201
}

test "a name is guarded next to the long vowel mark of Japanese" {
  (name, slip) = each(
    ("Dana Voss", "市のマネージャーDana Vossが現金を見た。"),
    ("Dana Voss", "マネージャーDana Vossのメール"),
    ("ジョン・ミラー", "ジョン・ミラーCEOが現金を見た。"),
  )
  with_server(() => check_guarded(name, slip))
}

test "a name is guarded in its capitals" {
  (name, slip) = each(
    ("Գևորգ Պետրոսյան", "ԳԵՒՈՐԳ ՊԵՏՐՈՍՅԱՆ SAW THE CASH."),
    ("Գևորգ Պետրոսյան", "ԳԵՎՈՐԳ ՊԵՏՐՈՍՅԱՆ SAW THE CASH."),
    ("Kɔfɪ Mensah", "KƆFꞮ MENSAH SAW IT."),
    ("Ἡρῴδης", "ἩΡΏΙΔΗΣ SAW IT."),
  )
  with_server(() => check_guarded(name, slip))
}

const punctuation: [Str] = [" ", ".", ". ", "'", "’", "-", "_", "/", "\n", "\u{a0}"]
const unseen: [Str] = ["\u{0}", "\u{ad}", "\u{200b}", "\u{200d}", "\u{2060}", "\u{fe0f}"]
const neighbors: [Str] = ["", " and ", "\"", "7", "¹", "说", "の", "가", "ก", "\u{200b}"]

fn pick(choices: [Str], edit rng: random.Rng) -> Text { choices[rng.below(choices.size)] }

// Returns these letters, with anything but a letter or a digit between some of them.
fn respell(letters: Str, edit rng: random.Rng) -> Text {
  var spelled = ""
  for letter in letters.chars {
    spelled.push_char(letter)
    match rng.below(6) {
      0 => spelled.add(pick(punctuation, edit rng))
      1 => spelled.add(pick(unseen, edit rng))
      else => {}
    }
  }

  spelled
}

test "a name is known by its letters, whatever is between them, and not inside a word" (seed: u64) {
  set_time_limit(2m)
  with_server(() => {
    team = Team()
    var rng = random.new(seed)
    sentences = "{team.path}/sentences"
    names = [
      ("DanaVoss", true),
      ("Νίκος", true),
      ("王伟", false),
      ("김철수", false),
      ("สมชาย", false),
    ]
    for at, (letters, is_spaced) in names {
      for reporter in [team.reporter, team.partner] {
        _ = ok(team.add_source(reporter, respell(letters, edit rng), is_confidential: true))
      }

      listed = team.editor.client.get("{team.path}/sources")
      expect listed.json_at("sources.{2 * at}.namesakes") == "[{2 * at + 2}]"
      again = team.add_source(team.reporter, respell(letters, edit rng), is_confidential: true)
      expect refusal(again) == "409 duplicate_source"

      slip = pick(neighbors, edit rng) + respell(letters, edit rng) + pick(neighbors, edit rng)
      expect refusal(team.reporter.client.post(sentences, text_body(slip))) == "409 names_source"

      for longer in ["x{letters}", "{letters}x"] {
        reply_to_longer = team.reporter.client.post(sentences, text_body(longer))
        expect reply_to_longer.status() == if is_spaced { 201 } else { 409 }
      }
    }
  })
}

// Returns the story's routes that use one of these methods, with `ids` in their paths.
fn routes_of(methods: [Str], ids: Map<Text, Text>) -> List<(Text, Text)> {
  served_routes().filter_map(((method, pattern)) => {
    if not methods.has(method) or not pattern.starts_with("/investigations/:id") { return none }
    parts =
      pattern.split('/').map(part => if part.starts_with(":") { ids[part] } else { Text(part) })
    some((copy method, parts.join("/")))
  })
}

// A route that takes text in another shape needs a body here.
const slips: [Str] = [
  `{"text":"Ask Dana Voss."}`,
  `{"text":"Ask Dana Voss.","is_serious":false}`,
  `{"title":"Dana Voss's story"}`,
  `{"name":"Dana Voss's aide"}`,
  `{"name":"Dana Voss's aide","is_confidential":false}`,
  `{"name":"Dana Voss's aide","is_confidential":true}`,
]

test "no route lets those who know a confidential name show it to anyone else without insisting" {
  is_editor = each(false, true)
  source = each("2", "3")
  with_server(() => {
    team = Team()
    _ = ok(team.add_source(team.reporter, "Dana Voss", is_confidential: true))
    team.add_witnesses(["Al Reyes"])
    _ = ok(team.add_source(team.partner, "Eli Marsh", is_confidential: true))
    sentence = team.add_sentence()
    bribe = team.add_claim(sentence)
    team.confirm(bribe, [1, 2])
    mayor = team.criticize(bribe, "The mayor")
    _ = ok(team.reporter.client.put("{mayor}/request", text_body("Emailed.")))
    ids = Map<Text, Text>.of_pairs([
      (":id", last_id(team.path)),
      (":member", team.checker.id),
      (":source", source),
      (":sentence_id", last_id(sentence)),
      (":claim_id", last_id(bribe)),
      (":party", last_id(mayor)),
    ])

    writer = if is_editor { team.editor } else { team.reporter }
    var refusals = 0
    for (method, path) in routes_of(["POST", "PUT", "PATCH"], ids) {
      for slip in slips {
        if writer.client.call(method, path, slip).contains("names_source") { refusals += 1 }
        for (_, page) in routes_of(["GET"], ids) {
          for reader in [team.checker, team.partner] {
            expect not ok(reader.client.get(page)).contains("Voss")
          }
        }
      }
    }

    expect refusals > 0
  })
}

// The harness runs out of room guessing at paths with three ids, so the scene sends these itself.
const sent_by_hand: [Str] = [
  "PUT /investigations/:id/claims/:claim_id/accounts/:source",
  "DELETE /investigations/:id/claims/:claim_id/accounts/:source",
  "POST /investigations/:id/claims/:claim_id/accounts/:source/retraction",
  "PUT /investigations/:id/claims/:claim_id/criticized/:party/request",
  "PUT /investigations/:id/claims/:claim_id/criticized/:party/response",
  "PUT /investigations/:id/claims/:claim_id/criticized/:party/silence",
  "PUT /investigations/:id/claims/:claim_id/criticized/:party/sentence",
  "DELETE /investigations/:id/claims/:claim_id/criticized/:party",
]

fn probe(team: Team, outsider: TestClient, claim_path: Str) {
  party = team.criticize(claim_path, "The mayor")
  for message in ["request", "response"] {
    _ = outsider.put("{party}/{message}", text_body("Dana Voss"))
  }

  _ = outsider.put("{party}/silence", "")
  _ = outsider.put("{party}/sentence", tie_body(outsider.get(team.path).text_at("sentences.0.id")))
  _ = outsider.delete(party)
  for source in 1..=3 {
    account = "{claim_path}/accounts/{source}"
    _ = outsider.delete(account)
    _ = outsider.put(account, firsthand)
    _ = outsider.get(claim_path)
    _ = outsider.post("{account}/retraction", "")
  }
}

// The partner has guessed the name, and has used it wherever they could.
test "nobody else on the team, nor the manager, can tell which name a source has" {
  set_time_limit(5m)

  two_worlds.run(with_server, worlds => {
    team = Team()
    partner = team.partner.client
    _ = worlds.secretly_either(
      owner: team.editor.client,
      outsiders: [partner, team.checker.client, team.lawyer.client, team.manager, anonymous()],
      () => team.add_source(team.reporter, "Dana Voss", is_confidential: true),
      () => team.add_source(team.reporter, "Eli Marsh-Okoro", is_confidential: true),
    )

    _ = partner.put("{team.path}/order", `{"sentences":[]}`)
    bribe = team.add_claim(team.add_sentence())
    team.confirm(bribe, [1])
    _ = partner.post("{team.path}/sentences", text_body("Dana Voss spoke."))
    _ = team.add_source(team.partner, "Dana Voss")
    team.confirm(bribe, [2])
    for signer in [team.checker, team.lawyer] { _ = signer.sign(bribe) }
    for outsider in [partner, team.checker.client] { probe(team, outsider, bribe) }
    _ = team.add_source(team.partner, "Dana Voss", is_confidential: true)
    _ = team.partner.put_account(bribe, 3, heard_from(1))
    _ = partner.get(bribe)

    // The editor finds that the source is also named source 4, whom source 2 quotes.
    _ = team.add_source(team.partner, "D. Voss")
    team.mark_as_one(1, 4)
    cover_up = team.add_claim(team.add_sentence())
    team.confirm(cover_up, [1])
    _ = team.partner.put_account(cover_up, 2, heard_from(4))
    for outsider in [partner, team.checker.client] { _ = outsider.get(cover_up) }
  }, except: sent_by_hand)
}

// A mark may show through a count, so this one changes none.
test "nobody but the editor can tell whom a confidential source is marked as" {
  set_time_limit(5m)

  two_worlds.run(with_server, worlds => {
    team = Team()
    team.add_dana_twice()
    _ = ok(team.add_source(team.partner, "Cy Marsh"))
    bribe = team.add_claim(team.add_sentence())
    team.confirm(bribe, [1, 4])
    team.put_account(bribe, 3, heard_from(2))

    marks = "{team.path}/sources/1/same-person"
    others = [team.reporter, team.partner, team.checker, team.lawyer].map(person => person.client)
    _ = worlds.secretly_either(
      owner: team.editor.client,
      outsiders: others + [team.manager],
      () => team.editor.client.post(marks, `{"other":2}`),
      () => team.editor.client.post(marks, `{"other":5}`),
    )

    _ = team.checker.sign(bribe)
    _ = team.make_confidential(1, "Cy Marsh")
    order = [team.reporter.client.get(team.path).text_at("sentences.0.id")]
    for outsider in others {
      _ = outsider.put("{team.path}/order", json.object().put("sentences", order).finish())
      _ = outsider.get(bribe)
    }
  }, except: sent_by_hand)
}
