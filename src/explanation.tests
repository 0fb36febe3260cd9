import json
import server/scenarios
import ./newsroom { firsthand, heard_from, ok, Person, Team, with_server }

with scenarios

fn Person.support(self, claim_path: Str) -> Support {
  reply = @client.get(claim_path)
  Support {
    independent_chains: reply.int_at("support.independent_chains"),
    chains_needed: reply.int_at("support.chains_needed"),
    chains: json.decode<List<List<Int>>>(reply.json_at("support.chains")),
    explanation: json.decode<List<Text>>(reply.json_at("support.explanation")),
  }
}

fn unexplained(count: Int) -> Support {
  explanation: List<Text> = ["Ask the editor about this count."]
  Support { independent_chains: count, chains_needed: 2, chains: [], explanation }
}

// Opens a story that has Dana Voss as sources 1 and 2, and one claim with these accounts.
fn story_with(accounts: [(Int, Text)]) -> (Team, Text) {
  team = Team()
  team.add_dana_twice()
  claim_path = team.add_claim(team.add_sentence())
  for (source, account) in accounts {
    _ = ok(team.reporter.client.put("{claim_path}/accounts/{source}", account))
  }

  (team, claim_path)
}

test "hearsay from a confidential source's named self reads the same after the mark" {
  with_server(() => {
    (team, bribe) = story_with([(1, firsthand), (3, heard_from(2))])
    readers = [team.checker, team.lawyer, team.partner, team.reporter]
    before = readers.map(reader => reader.client.get(bribe).body)
    team.mark_as_one(1, 2)
    for at, reader in readers {
      expect reader.client.get(bribe).body == before[at]
      support = reader.support(bribe)
      expect support.independent_chains == 1 and support.chains == [[1]]
      expect support.explanation[1]
        == "Al Reyes adds no chain: no standing accounts lead from them to firsthand evidence."
    }

    expect team.editor.support(bribe).explanation[1]
      == "Al Reyes adds no chain: their account meets a counted chain at Dana Voss."
  })
}

test "a retraction under the named number counts, and isn't pinned on the confidential one" {
  with_server(() => {
    (team, bribe) = story_with([(1, firsthand), (3, heard_from(2)), (4, firsthand)])
    team.mark_as_one(1, 2)
    support = team.checker.support(bribe)
    expect support.independent_chains == 2 and support.chains == [[1], [4]]
    expect not team.checker.client.get(bribe).contains("Dana Voss")
    team.clear(bribe)
    expect team.on_air() == ["The mayor took a bribe."]

    fallout = ok(team.partner.client.post("{team.path}/sources/2/retraction", ""))
    expect fallout.int_at("reopened_claims.size") == 1
    expect bribe == "{team.path}/claims/{fallout.text_at("reopened_claims.0")}"
    expect team.checker.client.get("{team.path}/may-air").body == `{"sentences":[],"held":1}`
    expect team.checker.support(bribe) == unexplained(1)
  })
}

test "one witness under a confidential and a named number counts once, and only the editor sees why" {
  with_server(() => {
    (team, bribe) = story_with([(1, firsthand), (2, firsthand)])
    team.mark_as_one(1, 2)
    expect team.checker.support(bribe) == unexplained(1)
    expect team.needs(bribe) == `["support","checker","editor"]`
    expect team.editor.support(bribe).chains == [[1]]
  })
}

test "a chain that only the mark completes is shown only to the editor" {
  with_server(() => {
    unreached = `{"is_interviewed":false,"knowledge":"firsthand"}`
    (team, bribe) = story_with([(1, unreached), (3, heard_from(2))])
    team.mark_as_one(1, 2)
    expect team.checker.support(bribe) == unexplained(1)
    expect team.editor.support(bribe).explanation
      == ["We interviewed Al Reyes, who heard it from Dana Voss, who knows it firsthand."]
  })
}

test "two named sources who are one person are explained alike to everyone" {
  with_server(() => {
    (team, bribe) = story_with([(3, firsthand), (4, firsthand)])
    team.mark_as_one(3, 4)
    support = team.checker.support(bribe)
    expect support.independent_chains == 1 and support.chains == [[3]]
    expect support == team.editor.support(bribe)
  })
}
