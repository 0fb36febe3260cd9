import server/scenarios
import ./newsroom { ok, Team, text_body, with_server }

with scenarios

test "a claim's revision goes up only when it changes" {
  with_server(() => {
    team = Team()
    bribe = team.add_claim(team.add_sentence())
    for _ in 0..2 {
      expect team.reporter.client.put(bribe, text_body("It was cash.")).int_at("revision") == 2
    }

    _ = ok(team.reporter.client.delete(bribe))
    expect team.reporter.client.get(team.path).int_at("sentences.0.claims.size") == 0
  })
}

test "anyone on the team can call a claim serious, and only the editor can say that it isn't" {
  with_server(() => {
    team = Team()
    path = "{team.add_claim(team.add_sentence())}/seriousness"
    _ = ok(team.checker.client.put(path, `{"is_serious":true}`))
    expect team.reporter.client.put(path, `{"is_serious":false}`).status() == 403
    _ = ok(team.editor.client.put(path, `{"is_serious":false}`))
  })
}
