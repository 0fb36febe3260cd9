import server/scenarios { anonymous, TestClient }
import server/two_worlds
import ./newsroom { firsthand, heard_from, ok, refusal, Team, text_body, with_server }

with scenarios

test "a reporter is stopped from typing a confidential name, unless they insist" {
  with_server(() => {
    team = Team()
    reporter = team.reporter.client
    _ = ok(team.add_source(team.reporter, "Dana Voss", is_confidential: true))
    sentence = team.add_sentence("Dana Vossler is someone else.")
    bribe = team.add_claim(sentence)
    mayor = team.criticize(bribe, "The mayor")
    slip = text_body("That's DANA VOSS’s story.")
    for reply in [
      reporter.post("{team.path}/sentences", slip),
      reporter.put(sentence, slip),
      reporter.post("{sentence}/claims", `{"text":"Dana Voss saw it.","is_serious":false}`),
      reporter.put(bribe, slip),
      reporter.post("{bribe}/criticized", `{"name":"Dana Voss"}`),
      reporter.put("{mayor}/request", slip),
      reporter.put("{mayor}/response", slip),
    ] {
      expect refusal(reply) == "409 names_source"
    }

    _ = ok(reporter.put("{sentence}?allow_names=true", slip))
    expect team.editor.client.get(team.path).json_at("sentences.0.exposes") == "[1]"
    expect team.checker.client.get(team.path).json_at("sentences.0.exposes") == "[]"
  })
}

// The harness runs out of room guessing at paths with three ids, so the scene sends these itself.
const sent_by_hand: [Str] = [
  "PUT /investigations/:id/claims/:claim_id/accounts/:source",
  "DELETE /investigations/:id/claims/:claim_id/accounts/:source",
  "POST /investigations/:id/claims/:claim_id/accounts/:source/retraction",
  "PUT /investigations/:id/claims/:claim_id/criticized/:party/request",
  "PUT /investigations/:id/claims/:claim_id/criticized/:party/response",
  "DELETE /investigations/:id/claims/:claim_id/criticized/:party",
]

fn probe(team: Team, outsider: TestClient, claim_path: Str) {
  party = team.criticize(claim_path, "The mayor")
  for message in ["request", "response"] {
    _ = outsider.put("{party}/{message}", text_body("Dana Voss"))
  }

  _ = outsider.delete(party)
  for source in 1..=3 {
    account = "{claim_path}/accounts/{source}"
    _ = outsider.delete(account)
    _ = outsider.put(account, firsthand)
    _ = outsider.get(claim_path)
    _ = outsider.post("{account}/retraction", "")
  }
}

// The partner has guessed the name, and has used it wherever they could.
test "nobody else on the team, nor the manager, can tell which name a source has" {
  set_time_limit(5m)

  two_worlds.run(with_server, worlds => {
    team = Team()
    partner = team.partner.client
    _ = worlds.secretly_either(
      owner: team.editor.client,
      outsiders: [partner, team.checker.client, team.lawyer.client, team.manager, anonymous()],
      () => team.add_source(team.reporter, "Dana Voss", is_confidential: true),
      () => team.add_source(team.reporter, "Eli Marsh-Okoro", is_confidential: true),
    )

    _ = partner.put("{team.path}/order", `{"sentences":[]}`)
    bribe = team.add_claim(team.add_sentence())
    team.confirm(bribe, [1])
    _ = partner.post("{team.path}/sentences", text_body("Dana Voss spoke."))
    _ = team.add_source(team.partner, "Dana Voss")
    team.confirm(bribe, [2])
    for signer in [team.checker, team.lawyer] { _ = signer.sign(bribe) }
    for outsider in [partner, team.checker.client] { probe(team, outsider, bribe) }
    _ = team.add_source(team.partner, "Dana Voss", is_confidential: true)
    _ = partner.put("{bribe}/accounts/3", heard_from(1))
    _ = partner.get(bribe)
  }, except: sent_by_hand)
}
