import server/scenarios { anonymous }
import ./newsroom { ok, Team, with_server }

test "the health check needs no token, and a token ends when its holder logs out" with scenarios {
  with_server(() => {
    team = Team("ann")
    team.add_four_sources()
    expect anonymous().get("/healthz").status() == 200

    _ = ok(team.checker.client.post("/logout", ""))
    expect team.checker.client.get(team.path).status() == 401
    expect newsroom.log_in("ann-checker").get(team.path).status() == 200
  })
}
