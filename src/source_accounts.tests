import server/scenarios
import ./newsroom { firsthand, heard_from, ok, Team, unreached_witness, with_server }

with scenarios

test "three people repeating one rumor are explained as one chain, without a confidential name" {
  with_server(() => {
    team = Team()
    reporter = team.reporter.client
    bribe = team.add_claim(team.add_sentence())
    _ = ok(team.add_source(team.reporter, "Dana Voss", is_confidential: true))
    for name in ["Al", "Bea", "Cy", "Di", "Ed"] { _ = ok(team.add_source(team.reporter, name)) }
    team.put_account(bribe, 1, unreached_witness)
    for (source, informant) in [(2, 1), (3, 2), (4, 3), (5, 6)] {
      team.put_account(bribe, source, heard_from(informant))
    }

    shown = team.checker.client.get(bribe)
    expect shown.int_at("support.independent_chains") == 1 and not shown.contains("Voss")
    expect json.decode<List<Text>>(shown.json_at("support.explanation")) == [
      "We interviewed Al, who heard it from Confidential source 1, who knows it firsthand.",
      "Bea adds no chain: their account meets a counted chain at Al.",
      "Cy adds no chain: their account meets a counted chain at Al.",
      "Di adds no chain: no standing accounts lead from them to firsthand evidence.",
    ]
    expect team.editor.client.get(bribe).text_at("support.explanation.0")
      == "We interviewed Al, who heard it from Dana Voss, who knows it firsthand."
  })
}

test "an account is recorded, replaced and removed by a reporter who knows the source" {
  with_server(() => {
    team = Team()
    reporter = team.reporter.client
    bribe = team.add_claim(team.add_sentence())
    _ = ok(team.add_source(team.reporter, "Dana Voss", is_confidential: true))
    _ = ok(team.add_source(team.reporter, "Al"))
    account = "{bribe}/accounts/1"
    for person in [team.partner, team.checker, team.editor] {
      expect person.client.put(account, firsthand).status() == 403
    }

    expect team.reporter.put_account(bribe, 3, firsthand).status() == 404
    for informant in [1, 3] {
      expect reporter.put(account, heard_from(informant)).status() == 400
    }

    _ = ok(reporter.put(account, firsthand))
    _ = ok(reporter.put(account, heard_from(2)))
    expect reporter.get(bribe).json_at("accounts.0.knowledge") == `{"heard_from":[2]}`
    expect team.partner.client.delete(account).status() == 403
    _ = ok(reporter.delete(account))
    expect reporter.get(bribe).int_at("accounts.size") == 0
  })
}
