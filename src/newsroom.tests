// Helpers for the tests that run the real server on a simulated network, disk and clock.
import json
import server/scenarios { Reply, TestClient, anonymous, as_user, checkpoint }
import ./main

pub fn with_server(scene: fn()) {
  settings = ["MANAGER_NAME=manager", "MANAGER_PASSWORD=manager password"]
  scenarios.run(main.main, settings: settings, scene)
}

pub data Person { id: Text, client: TestClient }

fn enter(path: Str, name: Str) -> Person {
  reply = anonymous().post(path, "name={name}&password={name}+password", :form)
  Person { id: reply.text_at("id"), client: as_user(name).with_login(reply) }
}

pub fn sign_up(name: Str) -> Person { enter("/join", name) }

pub fn log_in(name: Str) -> TestClient { enter("/login", name).client }

// Fails the test unless the request succeeded.
pub fn ok(take reply: Reply) -> Reply {
  expect reply.status() is 200 | 201 | 204
  reply
}

// Returns the status and the error's code, as in "409 retracted". A success has no code to read, so
// it gives just its status.
pub fn refusal(reply: Reply) -> Text {
  if reply.status() < 400 { return "{reply.status()}" }
  "{reply.status()} {reply.text_at("error")}"
}

pub fn hire(manager: TestClient, name: Str, role: Str) -> Person {
  person = sign_up(name)
  _ = ok(manager.put("/staff/{person.id}", json.object().put("role", role).finish()))
  person
}

// An investigation with two reporters. `path` is where its routes begin.
pub data Team {
  path: Text,
  manager: TestClient,
  reporter: Person,
  partner: Person,
  checker: Person,
  editor: Person,
  lawyer: Person,
}

pub fn Team.new(name: Str = "ann") -> Team {
  manager = log_in("manager")
  reporter = hire(manager, "{name}-reporter", "reporter")
  partner = hire(manager, "{name}-partner", "reporter")
  checker = hire(manager, "{name}-checker", "checker")
  editor = hire(manager, "{name}-editor", "editor")
  lawyer = hire(manager, "{name}-lawyer", "lawyer")

  body = json.object().put("title", "{name}'s story").put("editor", editor.id).finish()
  path = "/investigations/{ok(reporter.client.post("/investigations", body)).text_at("id")}"
  for person in [partner, checker, lawyer] {
    _ = ok(reporter.client.put("{path}/team/{person.id}", ""))
  }

  Team { path, manager, reporter, partner, checker, editor, lawyer }
}

pub fn Team.hand_over(self, by: Person, editor: Person) -> Reply {
  by.client.put("{@path}/editor", json.object().put("editor", editor.id).finish())
}

pub fn Team.add_source(self, by: Person, name: Str, is_confidential: Bool = false) -> Reply {
  body = json.object().put("name", name).put("is_confidential", is_confidential).finish()
  by.client.post("{@path}/sources", body)
}

pub fn Team.make_confidential(self, source: Int, name: Str) -> Reply {
  body = json.object().put("name", name).put("is_confidential", true).finish()
  @reporter.client.put("{@path}/sources/{source}", body)
}

// The reporter's confidential source 1 and the partner's named source 2 are both Dana Voss.
pub fn Team.add_dana_twice(self) {
  _ = ok(@add_source(@reporter, "Dana Voss", is_confidential: true))
  for name in ["Dana Voss", "Al Reyes", "Bo Lind"] { _ = ok(@add_source(@partner, name)) }
}

// Sources 1 and 2 are named. The reporter's confidential source 3 is also the partner's source 4.
pub fn Team.add_four_sources(self) {
  @add_witnesses(["Al Reyes", "Bo Lind"])
  _ = ok(@add_source(@reporter, "Dana Voss", is_confidential: true))
  _ = ok(@add_source(@partner, "D. Voss", is_confidential: true))
}

pub fn Team.mark_as_one(self, source: Int, other: Int) {
  body = json.object().put("other", other).finish()
  _ = ok(@editor.client.post("{@path}/sources/{source}/same-person", body))
}

pub fn text_body(text: Str) -> Text { json.object().put("text", text).finish() }

pub fn Team.put_text(self, path: Str, text: Str) {
  _ = ok(@reporter.client.put(path, text_body(text)))
}

// Returns the new sentence's path.
pub fn Team.add_sentence(self, text: Str = "The mayor took a bribe.") -> Text {
  id = ok(@reporter.client.post("{@path}/sentences", text_body(text))).text_at("id")
  "{@path}/sentences/{id}"
}

// Returns the new claim's path.
pub fn Team.add_claim(
  self,
  sentence: Str,
  is_serious: Bool = false,
  text: Str = "Money changed hands.",
) -> Text {
  body = json.object().put("text", text).put("is_serious", is_serious).finish()
  id = ok(@reporter.client.post("{sentence}/claims", body)).text_at("id")
  "{@path}/claims/{id}"
}

pub const firsthand = `{"is_interviewed":true,"knowledge":"firsthand"}`
pub const unreached_witness = `{"is_interviewed":false,"knowledge":"firsthand"}`

pub fn heard_from(informant: Int) -> Text {
  knowledge = json.object().put("heard_from", [informant])
  json.object().put("is_interviewed", true).object("knowledge", knowledge).finish()
}

// Returns the criticized party's path.
pub fn Team.criticize(self, claim_path: Str, name: Str) -> Text {
  body = json.object().put("name", name).finish()
  id = ok(@reporter.client.post("{claim_path}/criticized", body)).text_at("id")
  "{claim_path}/criticized/{id}"
}

pub fn last_id(path: Str) -> Text { path.cut_last('/').1 else panic("a path has a slash") }

pub fn tie_body(sentence_id: Str) -> Text { json.object().put("sentence", sentence_id).finish() }

// Both of these are paths.
pub fn Team.tie(self, party: Str, sentence: Str) {
  _ = ok(@reporter.client.put("{party}/sentence", tie_body(last_id(sentence))))
}

// Adds a party who has answered a request, and returns their path.
pub fn Team.hear(self, claim_path: Str, name: Str = "The mayor") -> Text {
  party = @criticize(claim_path, name)
  _ = ok(@reporter.client.put("{party}/request", text_body("Emailed.")))
  _ = ok(@reporter.client.put("{party}/response", text_body("I deny it.")))
  party
}

// A request whose deadline is this far from now.
pub fn due_in(notice: Duration) -> Text {
  deadline = Moment.from_ms(checkpoint().at) + notice
  json.object().put("text", "Emailed.").put("deadline", "{deadline}").finish()
}

// Returns the status of the first party whom this claim criticizes.
pub fn Team.status(self, claim_path: Str) -> Text {
  @checker.client.get(claim_path).text_at("criticized.0.status")
}

pub fn Team.add_witnesses(self, names: [Str]) {
  for name in names { _ = ok(@add_source(@reporter, name)) }
}

pub fn Person.put_account(self, claim_path: Str, source: Int, account: Str) -> Reply {
  @client.put("{claim_path}/accounts/{source}", account)
}

// Has the reporter record an account, which has to be accepted.
pub fn Team.put_account(self, claim_path: Str, source: Int, account: Str) {
  _ = ok(@reporter.put_account(claim_path, source, account))
}

pub fn Team.confirm(self, claim_path: Str, witnesses: [Int]) {
  for source in witnesses { @put_account(claim_path, source, firsthand) }
}

// Reads a claim, and signs that revision of it.
pub fn Person.sign(self, claim_path: Str) -> Reply {
  revision = @client.get(claim_path).int_at("revision")
  @client.put("{claim_path}/sign-off", json.object().put("revision", revision).finish())
}

pub fn Team.clear(self, claim_path: Str) {
  for person in [@checker, @editor] { _ = ok(person.sign(claim_path)) }
}

pub fn Person.pass(self, sentence: Str, words: Str) -> Reply {
  @client.put("{sentence}/pass", text_body(words))
}

// Returns who passed each sentence of the script.
pub fn Team.passers(self) -> List<Text?> {
  script = json.parse(@checker.client.get(@path).body)
  script.at("sentences").items().map(sentence => sentence.get("pass")?.at("member").text())
}

pub fn Team.needs(self, claim_path: Str) -> Text {
  @checker.client.get(claim_path).json_at("needs")
}

pub fn Team.revision(self, claim_path: Str) -> Int {
  @checker.client.get(claim_path).int_at("revision")
}

pub fn Team.count(self, claim_path: Str) -> Int {
  @checker.client.get(claim_path).int_at("support.independent_chains")
}

// Returns the paths of the claims that a retraction or a mark reopened.
pub fn Team.reopened(self, take reply: Reply) -> List<Text> {
  ids = json.decode<List<Text>>(ok(reply).json_at("reopened_claims"))
  ids.map(id => "{@path}/claims/{id}")
}

// Returns the claims that this reopened.
pub fn Team.retract(self, claim_path: Str, source: Int) -> List<Text> {
  @reopened(@reporter.client.post("{claim_path}/accounts/{source}/retraction", ""))
}

// Records that a source takes back all that they said.
pub fn Team.retract_all(self, by: Person, source: Int) -> Reply {
  by.client.post("{@path}/sources/{source}/retraction", "")
}

// Returns the sentences that may air.
pub fn Team.on_air(self) -> List<Text> {
  reply = @checker.client.get("{@path}/may-air")
  List.filled_by(reply.int_at("sentences.size"), at => reply.text_at("sentences.{at}.text"))
}

pub fn Team.held(self) -> Int { @checker.client.get("{@path}/may-air").int_at("held") }

// Adds a sentence with one cleared claim, and returns that claim's path.
pub fn Team.add_cleared(self, text: Str, witnesses: [Int]) -> Text {
  claim_path = @add_claim(@add_sentence(text), text: text)
  @confirm(claim_path, witnesses)
  @clear(claim_path)
  claim_path
}
