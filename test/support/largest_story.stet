// Builds an investigation in the built server, with each claim as large as the limits allow.
import json
import tasks
import web
import ./server { enter, hire, Person }

pub const max_sources = 500
pub const max_accounts = 50
const max_informants = 20
const max_parties = 10

// Each sentence has one claim, which is cleared. All of them are in the same words. Ties join all
// of the sentences, and every claim is tied to the first two. Every source is confidential.
pub data Story {
  path: Url,
  reporter: Person,
  checker: Person,
  editor: Person,
  lawyer: Person,
  sentences: List<Text> = [],  // ids
  claims: List<Url> = [],      // paths
}

// The claims are written ten at a time, so their count is a multiple of ten.
pub fn build(claim_count: Int) -> Story {
  var story = open_story()
  for number in 1..=max_sources {
    _ = story.reporter.post(
      "{story.path}/sources",
      longest_name(number).put("is_confidential", true),
    )
  }

  for _ in 0..claim_count {
    added = story.reporter.post("{story.path}/sentences", longest_text())
    story.sentences.push(added.at("id").text())
  }

  for batch in 0..claim_count / 10 {
    added = tasks.map_index(10, at => story.add_cleared_claim(10 * batch + at))
    story.claims += added
  }

  story
}

fn open_story() -> Story {
  manager = enter("/login", "manager")
  (reporter, editor) = (hire(manager, "reporter"), hire(manager, "editor"))
  (checker, lawyer) = (hire(manager, "checker"), hire(manager, "lawyer"))
  new = json.object().put("title", "Bridges").put("editor", editor.id)
  path: Url = "/investigations/{reporter.post("/investigations", new).at("id").text()}"
  for member in [checker.id, lawyer.id] {
    _ = reporter.api.request("{path}/team/{member}", web.Request { method: "PUT" })
  }

  Story { path, reporter, checker, editor, lawyer }
}

// Each of these characters takes four bytes.
fn longest_text() -> json.Writer { json.object().put("text", "𠀀".repeat(1_000)) }

pub fn longest_name(number: Int) -> json.Writer {
  json.object().put("name", "𠀀".repeat(197) + number.zero_pad(3))
}

// Sources 1 and 2 are the only witnesses, and each of the others heard from those just before.
pub fn account_of(source: Int) -> json.Writer {
  account = json.object().put("is_interviewed", source > max_accounts - 5)
  if source <= 2 { return account.put("knowledge", "firsthand") }
  first = max(source - max_informants, 1)
  informants = List.filled_by(max_informants + 1, at => first + at).filter(other => other != source)
  account.object("knowledge", json.object().put("heard_from", informants))
}

fn Story.add_cleared_claim(self, at: Int) -> Url {
  new = longest_text().put("is_serious", true)
  added = @reporter.post("{@path}/sentences/{@sentences[at]}/claims", new)
  path: Url = "{@path}/claims/{added.at("id").text()}"
  for source in 1..=max_accounts {
    _ = @reporter.put("{path}/accounts/{source}", account_of(source))
  }

  for number in 0..max_parties {
    party = copy @reporter.post("{path}/criticized", longest_name(0)).at("id").text()
    _ = @reporter.put("{path}/criticized/{party}/request", longest_text())
    _ = @reporter.put("{path}/criticized/{party}/response", longest_text())
    reply = @sentences[if number < 2 { number } else { (at + number) % @sentences.size }]
    _ = @reporter.put("{path}/criticized/{party}/sentence", json.object().put("sentence", reply))
  }

  @clear(path)
  path
}

pub fn Story.revision(self, claim_path: Url) -> Int {
  @reporter.get(claim_path).at("revision").int()
}

pub fn Story.clear(self, claim_path: Url) {
  revision = @revision(claim_path)
  for signer in [@checker, @editor, @lawyer] {
    _ = signer.put("{claim_path}/sign-off", json.object().put("revision", revision))
  }
}

pub fn Story.pass_all(self) {
  began = Clock.monotonic()
  for sentence in @sentences { @editor.pass(@path, sentence, "𠀀".repeat(1_000)) }
  Console.print("{@sentences.size} passes in {Clock.monotonic() - began}")
}
