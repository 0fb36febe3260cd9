import json
import random
import server/scenarios
import ./chains { random_model }
import ./directory { nameless }
import ./newsroom {
  firsthand, heard_from, ok, Person, refusal, Team, unreached_witness, with_server,
}

with scenarios

fn Person.support(self, claim_path: Str) -> Support {
  reply = @client.get(claim_path)
  Support {
    independent_chains: reply.int_at("support.independent_chains"),
    chains_needed: reply.int_at("support.chains_needed"),
    chains: json.decode<List<List<Int>>>(reply.json_at("support.chains")),
    explanation: json.decode<List<Text>>(reply.json_at("support.explanation")),
  }
}

fn unexplained(count: Int) -> Support {
  explanation: List<Text> = ["Ask the editor about this count."]
  Support { independent_chains: count, chains_needed: 2, chains: [], explanation }
}

// Opens a story that has Dana Voss as sources 1 and 2, and one claim with these accounts.
fn story_with(accounts: [(Int, Text)]) -> (Team, Text) {
  team = Team()
  team.add_dana_twice()
  claim_path = team.add_claim(team.add_sentence())
  for (source, account) in accounts { team.put_account(claim_path, source, account) }

  (team, claim_path)
}

test "hearsay from a confidential source's named self reads the same after the mark" {
  with_server(() => {
    (team, bribe) = story_with([(1, firsthand), (3, heard_from(2))])
    readers = [team.checker, team.lawyer, team.partner, team.reporter]
    before = readers.map(reader => reader.client.get(bribe).body)
    team.mark_as_one(1, 2)
    for at, reader in readers {
      expect reader.client.get(bribe).body == before[at]
      support = reader.support(bribe)
      expect support.independent_chains == 1 and support.chains == [[1]]
      expect support.explanation[1]
        == "Al Reyes adds no chain: no standing accounts lead from them to firsthand evidence."
    }

    expect team.editor.support(bribe).explanation[1]
      == "Al Reyes adds no chain: their account meets a counted chain at Dana Voss."
  })
}

test "a retraction under the named number counts, and isn't pinned on the confidential one" {
  with_server(() => {
    (team, bribe) = story_with([(1, firsthand), (3, heard_from(2)), (4, firsthand)])
    team.mark_as_one(1, 2)
    support = team.checker.support(bribe)
    expect support.independent_chains == 2 and support.chains == [[1], [4]]
    expect not team.checker.client.get(bribe).contains("Dana Voss")
    team.clear(bribe)
    expect team.on_air() == ["The mayor took a bribe."]

    fallout = ok(team.retract_all(team.partner, 2))
    expect fallout.int_at("reopened_claims.size") == 1
    expect bribe == "{team.path}/claims/{fallout.text_at("reopened_claims.0")}"
    expect team.checker.client.get("{team.path}/may-air").body == `{"sentences":[],"held":1}`
    expect team.checker.support(bribe) == unexplained(1)
  })
}

test "one witness under a confidential and a named number counts once, and only the editor sees why" {
  with_server(() => {
    (team, bribe) = story_with([(1, firsthand), (2, firsthand)])
    team.mark_as_one(1, 2)
    expect team.checker.support(bribe) == unexplained(1)
    expect team.needs(bribe) == `["support","checker","editor"]`
    expect team.editor.support(bribe).chains == [[1]]
  })
}

test "a chain that only the mark completes is shown only to the editor" {
  with_server(() => {
    (team, bribe) = story_with([(1, unreached_witness), (3, heard_from(2))])
    team.mark_as_one(1, 2)
    expect team.checker.support(bribe) == unexplained(1)
    expect team.editor.support(bribe).explanation
      == ["We interviewed Al Reyes, who heard it from Dana Voss, who knows it firsthand."]
  })
}

test "two named sources who are one person are explained alike to everyone" {
  with_server(() => {
    (team, bribe) = story_with([(3, firsthand), (4, firsthand)])
    team.mark_as_one(3, 4)
    support = team.checker.support(bribe)
    expect support.independent_chains == 1 and support.chains == [[3]]
    expect support == team.editor.support(bribe)
  })
}

test "hearsay is followed through a person's other number to the chain that it meets" {
  with_server(() => {
    team = Team()
    team.add_witnesses(["Al", "Albert", "Bea", "Cy"])
    team.mark_as_one(1, 2)
    bribe = team.add_claim(team.add_sentence())
    team.confirm(bribe, [4])
    unreached = `{"is_interviewed":false,"knowledge":{"heard_from":[4]}}`
    team.put_account(bribe, 1, unreached)
    team.put_account(bribe, 3, heard_from(2))

    expect team.checker.support(bribe).explanation == [
      "We interviewed Cy, who knows it firsthand.",
      "Bea adds no chain: their account meets a counted chain at Cy.",
    ]
  })
}

// Opens a story with one claim, which source 1 saw, and of which Dana Voss gave these accounts.
fn story_told_twice(as_three: Str, as_four: Str) -> (Team, Text) {
  team = Team()
  team.add_four_sources()
  claim_path = team.add_claim(team.add_sentence())
  team.confirm(claim_path, [1])
  team.put_account(claim_path, 3, as_three)
  _ = ok(team.partner.put_account(claim_path, 4, as_four))
  (team, claim_path)
}

test "a mark doesn't make a witness of someone who says that they only heard it" {
  with_server(() => {
    (team, bribe) = story_told_twice(heard_from(1), unreached_witness)
    team.mark_as_one(3, 4)
    expect team.count(bribe) == 1 and refusal(team.checker.sign(bribe)) == "409 needs_support"
    expect team.editor.support(bribe).explanation[1]
      == "Dana Voss adds no chain: their account meets a counted chain at Al Reyes."
  })
}

test "a mark reopens a claim whose witness turns out to have heard it from the other" {
  with_server(() => {
    (team, bribe) = story_told_twice(heard_from(1), firsthand)
    team.clear(bribe)
    mark = team.editor.client.post("{team.path}/sources/3/same-person", `{"other":4}`)
    expect team.reopened(mark) == [bribe]
    expect team.checker.support(bribe) == unexplained(1)
  })
}

test "someone with two numbers still counts if they saw it, told themselves or quote a witness" {
  (as_three, witness) = each((Text(firsthand), 3), (heard_from(4), 3), (heard_from(2), 2))
  with_server(() => {
    (team, bribe) = story_told_twice(as_three, firsthand)
    if witness == 2 { team.put_account(bribe, 2, unreached_witness) }

    team.clear(bribe)
    team.mark_as_one(3, 4)
    expect team.count(bribe) == 2 and team.held() == 0
    expect team.editor.support(bribe).chains.any(chain => chain.last() == witness)
  })
}

// Sources of one `person` end up marked as one. The reporter adds them all.
data DrawnSource { id: Int, person: Int, is_confidential: Bool, is_retracted: Bool }

const source_count = 6

fn draw_sources(edit rng: random.Rng) -> List<DrawnSource> {
  List.filled_by(source_count, at => DrawnSource {
    id: at + 1,
    person: rng.below(source_count),
    is_confidential: rng.below(5) < 2,
    is_retracted: rng.below(12) == 0,
  })
}

// `recanters` has the sources who took back this claim, or all that they said. `hearers` has those
// who heard it from another person.
data DrawnClaim { path: Text, recanters: List<Int>, hearers: List<Int> }

fn Team.draw_claim(self, text: Str, sources: [DrawnSource], edit rng: random.Rng) -> DrawnClaim {
  path = @add_claim(@add_sentence(), text: text)
  var recanters = sources.filter(source => source.is_retracted).map(source => source.id)
  var hearers = List<Int>()
  for source in sources {
    if rng.below(3) == 0 { continue }
    others = sources.filter(other => other.id != source.id)
    tellers = List.filled_by(1 + rng.below(2), _ => others[rng.below(others.size)].id)
    account = json.object().put("is_interviewed", rng.below(3) > 0)
    body = if rng.below(2) == 0 {
      account.put("knowledge", "firsthand")
    } else {
      if tellers.any(id => sources[id - 1].person != source.person) { hearers.push(source.id) }
      account.object("knowledge", json.object().put("heard_from", tellers))
    }

    @put_account(path, source.id, body.finish())
    if rng.below(12) == 0 {
      _ = ok(@reporter.client.post("{path}/accounts/{source.id}/retraction", ""))
      recanters.push(source.id)
    }
  }

  DrawnClaim { path, recanters, hearers }
}

// Marks each two of these sources who are one person, in either direction.
fn Team.mark_all(self, sources: [DrawnSource], edit rng: random.Rng) {
  for at, one in sources {
    for other in sources[..at] {
      if one.person != other.person { continue }
      if rng.below(2) == 0 {
        @mark_as_one(one.id, other.id)
      } else {
        @mark_as_one(other.id, one.id)
      }
    }
  }
}

// Whether no person in these chains has retracted, is in two of them, or ends one though they only
// heard it, under any number.
fn hold_up(chains: [List<Int>], sources: [DrawnSource], made: DrawnClaim) -> Bool {
  people = chains.flat_map(chain => Set.of(chain.map(id => sources[id - 1].person)).keys())
  witnesses = chains.map(chain => sources[chain[chain.size - 1] - 1].person)
  Set.of(people).size == people.size
    and not made.recanters.any(id => people.has(sources[id - 1].person))
    and not made.hearers.any(id => witnesses.has(sources[id - 1].person))
}

fn without_names(support: Support, sources: [DrawnSource]) -> Support {
  var hidden = copy support
  for source in sources.filter(source => source.is_confidential) {
    for edit line in hidden.explanation {
      line = line.replace("Witness {source.id}", "Confidential source {source.id}")
    }
  }

  hidden
}

// What the team may read is what the editor read before marking any confidential source.
test "a mark on a confidential source changes nothing that others read but the count" (seed: u64) {
  set_time_limit(2m)
  with_server(() => {
    var rng = random.new(seed)
    team = Team()
    sources = draw_sources(edit rng)
    for source in sources {
      _ = ok(team.add_source(team.reporter, "Witness {source.id}", source.is_confidential))
    }

    drawn = List.filled_by(8, at => team.draw_claim("Claim {at}.", sources, edit rng))
    for source in sources.filter(source => source.is_retracted) {
      _ = ok(team.retract_all(team.reporter, source.id))
    }

    team.mark_all(sources.filter(source => not source.is_confidential), edit rng)
    unmarked = drawn.map(made => team.editor.support(made.path))
    team.mark_all(sources, edit rng)

    for at, made in drawn {
      counted = team.editor.support(made.path)
      expect counted.chains.size == counted.independent_chains
        and hold_up(counted.chains, sources, made)

      apart = unmarked[at]
      is_still_true =
        apart.chains.size == counted.independent_chains and hold_up(apart.chains, sources, made)
      expected = if is_still_true { apart } else { unexplained(counted.independent_chains) }
      expect team.reporter.support(made.path) == expected
      for reader in [team.partner, team.checker, team.lawyer] {
        expect reader.support(made.path) == without_names(expected, sources)
      }
    }
  })
}

test "each reason why a source adds no chain is true of the accounts" (seed: u64) {
  var rng = random.new(seed)
  for _ in 0..50 {
    model = random_model(edit rng)
    support = explain(model.evidence, model.roster(), model.roster(), nameless())
    counted = support.chains.flat_map(chain => chain)
    for account in model.evidence.accounts {
      if not account.is_interviewed or counted.has(account.source) { continue }
      start = "Confidential source {account.source} adds no chain: "
      line = support.explanation.first_where(line => line.starts_with(start)) else panic("no line")
      reason = line.trim_prefix(start)
      paths = model.paths_from(account.source, [])
      if model.evidence.retracted_by.has(account.source) {
        expect reason == "they retracted this claim."
      } else if paths.is_empty() {
        expect reason == "no standing accounts lead from them to firsthand evidence."
      } else {
        expect any source in 0..model.people.size {
          person = model.people[source]
          reason == "their account meets a counted chain at Confidential source {source}."
            and paths.any(path => path.has(person))
            and counted.any(other => model.people[other] == person)
        }
      }
    }
  }
}
