import server/scenarios
import ./newsroom { ok, refusal, Team, text_body, with_server }

with scenarios

test "a reporter writes, reorders and cuts a script" {
  with_server(() => {
    team = Team()
    reporter = team.reporter.client
    (first, second) = (team.add_sentence("One."), team.add_sentence("Two."))
    bribe = team.add_claim(first)
    expect team.checker.client.put(second, text_body("Three.")).status() == 403
    expect reporter.put(second, text_body(" ")).status() == 400
    _ = ok(reporter.put(second, text_body("Three.")))

    ids = [1, 0].map(at => reporter.get(team.path).text_at("sentences.{at}.id"))
    repeated = json.encode(Order { sentences: [ids[0], ids[0]] })
    expect refusal(reporter.put("{team.path}/order", repeated)) == "409 wrong_sentences"
    _ = ok(reporter.put("{team.path}/order", json.encode(Order { sentences: ids })))
    expect reporter.get(team.path).text_at("sentences.0.text") == "Three."
    expect reporter.get(team.path).int_at("sentences.1.claims.size") == 1

    _ = ok(reporter.delete(first))
    expect reporter.get(team.path).int_at("sentences.size") == 1
    expect reporter.delete(bribe).status() == 404
  })
}

test "a sentence that's sent again with its idempotency key is added once, even after a restart" {
  with_server(() => {
    team = Team()
    team.add_four_sources()
    reporter = team.reporter.client.with_header("Idempotency-Key", "good-evening")
    replies = List.filled_by(3, attempt => {
      if attempt == 2 {
        scenarios.kill()
        scenarios.start([])
      }

      reporter.post("{team.path}/sentences", text_body("Good evening."))
    })

    script = team.checker.client.get(team.path)
    expect script.int_at("sentences.size") == 1
    for reply in replies {
      expect reply.status() == 201 and reply.text_at("id") == script.text_at("sentences.0.id")
    }
  })
}
