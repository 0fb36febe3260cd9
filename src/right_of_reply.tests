import server/scenarios
import ./newsroom { ok, refusal, Team, text_body, with_server }

test "each criticized party is asked, and then may respond" with scenarios {
  with_server(() => {
    team = Team()
    reporter = team.reporter.client
    bribe = team.add_claim(team.add_sentence())
    (mayor, builder) = (team.criticize(bribe, "The mayor"), team.criticize(bribe, "Acme Paving"))
    expect refusal(reporter.put("{mayor}/response", text_body("Untrue."))) == "409 not_asked"
    expect team.lawyer.client.put("{mayor}/request", text_body("Phoned.")).status() == 403
    _ = ok(reporter.put("{mayor}/request", text_body("Emailed her office.")))
    _ = ok(reporter.put("{mayor}/response", text_body("Untrue.")))

    shown = team.lawyer.client.get(bribe)
    expect shown.text_at("criticized.0.request.recorded_by") == team.reporter.id
    expect shown.is_time_near("criticized.0.request.at", 0s)
    expect shown.text_at("criticized.0.response.text") == "Untrue."
    expect not shown.json_at("criticized.1").contains("request")

    _ = ok(reporter.delete(builder))
    expect reporter.get(bribe).int_at("criticized.size") == 1
    expect reporter.put("{builder}/request", text_body("Phoned.")).status() == 404
  })
}
