import json
import random
import server/scenarios
import ./newsroom { hire, ok, Person, refusal, Team, text_body, with_server }

with scenarios

fn first_name(team: Team, viewer: Person) -> Text {
  viewer.client.get("{team.path}/sources").text_at("sources.0.name")
}

test "a confidential name is for its reporter and the designated editor alone" {
  with_server(() => {
    team = Team()
    _ = ok(team.add_source(team.reporter, "Dana Voss", is_confidential: true))
    for viewer in [team.reporter, team.editor] { expect first_name(team, viewer) == "Dana Voss" }
    for viewer in [team.partner, team.checker, team.lawyer] {
      expect first_name(team, viewer) == "Confidential source 1"
    }

    expect hire(team.manager, "other", "editor").client.get("{team.path}/sources").status() == 404
  })
}

test "only their own reporter puts a source on the record" {
  with_server(() => {
    team = Team()
    _ = ok(team.add_source(team.reporter, "Dana Voss", is_confidential: true))
    on_record = `{"name":"Dana Voss","is_confidential":false}`
    for person in [team.partner, team.checker, team.editor] {
      expect person.client.put("{team.path}/sources/1", on_record).status() == 403
    }

    _ = ok(team.reporter.client.put("{team.path}/sources/1", on_record))
    expect first_name(team, team.checker) == "Dana Voss"
  })
}

test "a name can't be entered twice, unless refusing it would give a source away" {
  with_server(() => {
    team = Team()
    _ = ok(team.add_source(team.reporter, "Dana Voss", is_confidential: true))
    expect refusal(team.add_source(team.reporter, "dana  VOSS.", is_confidential: true))
      == "409 duplicate_source"
    _ = ok(team.add_source(team.partner, "Dana Voss", is_confidential: true))
  })
}

test "the editor alone sees namesakes, and says that they're one person" {
  with_server(() => {
    team = Team()
    _ = ok(team.add_source(team.reporter, "Dana Voss", is_confidential: true))
    _ = ok(team.add_source(team.partner, "Dana Voss", is_confidential: true))
    _ = ok(team.add_source(team.partner, "D. Voss"))
    sources = "{team.path}/sources"
    expect team.editor.client.get(sources).json_at("sources.0.namesakes") == "[2]"

    partner_saw = team.partner.client.get(sources).body
    expect team.partner.client.post("{sources}/2/same-person", `{"other":3}`).status() == 403
    _ = ok(team.editor.client.post("{sources}/1/same-person", `{"other":2}`))
    _ = ok(team.editor.client.post("{sources}/2/same-person", `{"other":3}`))

    listed = team.editor.client.get(sources)
    for at in 0..3 { expect listed.int_at("sources.{at}.person") == 3 }
    expect listed.json_at("sources.0.namesakes") == "[]"
    expect team.partner.client.get(sources).body == partner_saw
  })
}

test "a source who isn't confidential can't be added under a confidential name, unless insisted" {
  with_server(() => {
    team = Team()
    team.add_dana_twice()
    sources = "{team.path}/sources"
    email = `{"name":"Email from DANA VOSS","is_confidential":false}`
    expect refusal(team.reporter.client.post(sources, email)) == "409 names_source"
    expect team.checker.client.get(sources).int_at("sources.size") == 4

    insisted = team.reporter.client.post("{sources}?allow_names=true", email)
    expect insisted.status() == 201 and insisted.int_at("id") == 5
    expect team.add_source(team.partner, "Letter from Dana Voss").status() == 201
    expect team.add_source(team.reporter, "Memo from Dana Voss", is_confidential: true).status()
      == 201
  })
}

test "a full investigation is refused before a confidential name is" {
  with_server(() => {
    team = Team()
    _ = ok(team.add_source(team.reporter, "Dana Voss", is_confidential: true))
    for number in 2..=max_sources { team.add_witnesses(["Witness {number}"]) }
    expect refusal(team.add_source(team.reporter, "Email from Dana Voss")) == "409 full"
  })
}

test "a source can't be renamed after a confidential one, who can still go on the record" {
  with_server(() => {
    team = Team()
    team.add_dana_twice()
    sources = "{team.path}/sources"
    aide = `{"name":"Dana Voss's aide","is_confidential":false}`
    expect refusal(team.editor.client.put("{sources}/3", aide)) == "409 names_source"
    expect team.checker.client.get(sources).text_at("sources.2.name") == "Al Reyes"

    on_record = `{"name":"Dana Voss","is_confidential":false}`
    expect team.reporter.client.put("{sources}/1", on_record).status() == 204
  })
}

test "the editor can't type one reporter's confidential name into another's source unwarned" {
  with_server(() => {
    team = Team()
    _ = ok(team.add_source(team.reporter, "Dana Voss", is_confidential: true))
    _ = ok(team.add_source(team.partner, "Eli Marsh", is_confidential: true))
    eli = "{team.path}/sources/2"
    boss = `{"name":"Eli Marsh, Dana Voss's boss","is_confidential":true}`
    expect refusal(team.editor.client.put(eli, boss)) == "409 names_source"
    expect not team.partner.client.get("{team.path}/sources").contains("Voss")

    _ = ok(team.editor.client.put("{eli}?allow_names=true", boss))
  })
}

test "making a source confidential holds a sentence that names them, until it's signed again" {
  with_server(() => {
    team = Team()
    team.add_witnesses(["Al Reyes", "Bo Lind", "Cy Park"])
    sentence = team.add_sentence("Al Reyes saw the cash.")
    cash = team.add_claim(sentence, text: "There was cash.")
    team.confirm(cash, [2, 3])
    team.clear(cash)
    _ = team.add_cleared("The bridge failed.", [1, 2])

    expect team.make_confidential(1, "Al Reyes").status() == 204
    expect team.on_air() == ["The bridge failed."]
    expect team.needs(cash) == `["checker","editor"]`
    expect refusal(team.checker.client.put("{cash}/sign-off", `{"revision":3}`))
      == "409 stale_revision"

    _ = ok(team.reporter.client.put(sentence, text_body("A witness saw the cash.")))
    team.clear(cash)
    expect team.on_air() == ["A witness saw the cash.", "The bridge failed."]
  })
}

test "renaming a source and making them confidential at once reopens a claim for each reason" {
  with_server(() => {
    team = Team()
    team.add_four_sources()
    naming =
      team.add_claim(team.add_sentence("Al Reyes saw the cash."), text: "The mayor took cash.")
    team.confirm(naming, [1, 2])
    team.clear(naming)
    citing = team.add_cleared("The bridge failed.", [1, 2])
    other = team.add_cleared("It was hidden.", [2, 3])
    _ = ok(team.editor.pass(team.add_sentence("Thanks to Al Reyes."), "Thanks to Al Reyes."))
    revisions = [naming, citing, other].map(path => team.revision(path))

    _ = ok(team.make_confidential(1, "A clerk"))
    expect team.on_air() == ["It was hidden."] and team.held() == 3
    expect team.passers() == [none, none, none, none]
    for path in [naming, citing] { expect team.needs(path) == `["checker","editor"]` }
    expect team.revision(naming) == revisions[0] + 2
    expect team.revision(citing) == revisions[1] + 1
    expect team.revision(other) == revisions[2]
  })
}

test "a new confidential source or name holds no sentence, since that would point to the name" {
  with_server(() => {
    team = Team()
    team.add_witnesses(["Al Reyes", "Bo Lind", "Cy Park"])
    for text in ["Al Reyes saw the cash.", "Dana Voss runs the office."] {
      _ = team.add_cleared(text, [2, 3])
    }

    _ = ok(team.add_source(team.reporter, "Dana Voss", is_confidential: true))
    expect team.on_air().size == 2

    expect team.make_confidential(1, "Dana Voss").status() == 204
    expect team.on_air() == ["Dana Voss runs the office."]
  })
}

table DrawnName | text: Str {
  dana          | "Dana Voss"
  email         | "Email from DANA  VÖSS"
  vossler       | "Dana Vossler"
  al            | "Al Reyes"
  aide          | "al reyes's aide"
}

fn DrawnName.has(self, other: DrawnName) -> Bool {
  self == other or (self, other) is (:email, :dana) | (:aide, :al)
}

type Writer = reporter | partner | editor
data ModelSource { name: DrawnName, is_confidential: Bool, reporter: Writer }

// An attempt adds a source, unless it has the position of one that it corrects.
data Attempt { by: Writer, corrects: Int?, name: DrawnName, is_confidential: Bool, insists: Bool }

fn Writer.knows(self, source: ModelSource) -> Bool {
  not source.is_confidential or self == source.reporter or self is :editor
}

fn Attempt.refusal(self, model: [ModelSource]) -> Str? {
  if @corrects is some(at) {
    is_revealed = model[at].is_confidential and not @is_confidential
    if @by != model[at].reporter and (@by is not :editor or is_revealed) {
      return "403 not_allowed"
    }
  } else if @by is :editor {
    return "403 not_allowed"
  } else if model.any(source => {
    @by.knows(source) and source.name == @name and source.is_confidential == @is_confidential
  }) {
    return "409 duplicate_source"
  }

  if @insists { return none }
  for at, source in model {
    is_typed = @corrects != at and @by.knows(source) and @name.has(source.name)
    if source.is_confidential and is_typed and @tells_someone(source, model) {
      return "409 names_source"
    }
  }

  none
}

// Whether the new name has a reader who may not know `secret`, and didn't read it there before.
fn Attempt.tells_someone(self, secret: ModelSource, model: [ModelSource]) -> Bool {
  if not @is_confidential { return true }
  earlier = model[@corrects else return false]
  not earlier.reporter.knows(secret) and not earlier.name.has(secret.name)
}

fn Attempt.send(self, team: Team) -> scenarios.Reply {
  client = [team.reporter, team.partner, team.editor][Int(@by)].client
  query = if @insists { "?allow_names=true" } else { "" }
  body = json.object().put("name", @name.text).put("is_confidential", @is_confidential).finish()
  at = @corrects else return client.post("{team.path}/sources{query}", body)
  client.put("{team.path}/sources/{first_drawn + at}{query}", body)
}

// Returns the name that this takes off the record, if it's accepted.
fn Attempt.hidden_name(self, model: [ModelSource]) -> DrawnName? {
  earlier = model[try @corrects]
  if earlier.is_confidential or not @is_confidential { return none }
  earlier.name
}

// Sources 1 and 2 support the script, and the drawn sources come after them.
const first_drawn = 3

// A sentence that has a name, with two cleared claims. Each has the next name in its own text.
data NamingSentence { name: DrawnName, claims: List<Text> }

fn Team.add_naming_sentence(self, name: DrawnName) -> NamingSentence {
  sentence = @add_sentence("So says {name.text}, today.")
  other = DrawnName.all[(Int(name) + 1) % DrawnName.all.size]
  claims = List.filled_by(2, _ => @add_claim(sentence, text: other.text))
  for path in claims {
    @confirm(path, [1, 2])
    @clear(path)
  }

  NamingSentence { name, claims }
}

// Expects just the sentences that have this name to have lost their sign-offs, and signs them
// again.
fn Team.check_held(self, script: [NamingSentence], hidden: DrawnName?) {
  held = script.filter(sentence => hidden is some(name) and sentence.name.has(name))
  expect @on_air().size == script.size - held.size
  for path in held.flat_map(sentence => sentence.claims) {
    expect @needs(path) == `["checker","editor"]`
    @clear(path)
  }
}

test "sources are added, corrected and refused, and hold sentences, as in a plain list" (
  seed: u64,
) {
  set_time_limit(2m)
  with_server(() => {
    team = Team()
    team.add_witnesses(["Bo Lind", "Cy Park"])
    script = DrawnName.all.map(name => team.add_naming_sentence(name))
    var rng = random.new(seed), model = List<ModelSource>()
    for _ in 0..40 {
      attempt = Attempt {
        by: Writer.all[rng.below(Writer.all.size)],
        corrects: if model.is_empty() or rng.below(3) == 0 { none } else { rng.below(model.size) },
        name: DrawnName.all[rng.below(DrawnName.all.size)],
        is_confidential: rng.below(2) == 0,
        insists: rng.below(5) == 0,
      }

      reply = attempt.send(team)
      team.check_held(script, if reply.status() == 204 { attempt.hidden_name(model) } else { none })

      (name, is_confidential) = (attempt.name, attempt.is_confidential)
      if attempt.refusal(model) is some(expected) {
        expect refusal(reply) == expected
      } else if attempt.corrects is some(at) {
        expect reply.status() == 204
        model[at] = ModelSource { ..model[at], name, is_confidential }
      } else {
        expect reply.status() == 201
        model.push(ModelSource { name, is_confidential, reporter: attempt.by })
      }

      listed = team.checker.client.get("{team.path}/sources")
      expect listed.int_at("sources.size") == first_drawn - 1 + model.size
      for at, source in model {
        expect listed.text_at("sources.{first_drawn - 1 + at}.name")
          == if source.is_confidential {
            "Confidential source {first_drawn + at}"
          } else {
            Text(source.name.text)
          }
      }
    }
  })
}
