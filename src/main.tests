// The first two tests find each route by themselves, including any that's added later. The rest try
// the limits on size.
import json
import server/access_test { Customer }
import server/request_search
import server/scenarios { wait }
import ./newsroom { due_in, heard_from, ok, refusal, Team, text_body, with_server }

with scenarios

// One team, with a cleared claim and another that's still being reported.
fn set_up_team(name: Str) -> Customer {
  team = Team(name)
  (reporter, editor) = (team.reporter.client, team.editor.client)
  _ = ok(team.add_source(team.reporter, "{name}'s informant", is_confidential: true))
  team.add_witnesses(["{name}'s witness", "{name}'s neighbor"])
  _ = team.add_cleared("{name} found a leak.", [1, 2])

  story = team.add_sentence("{name} found a bribe.")
  bribe = team.add_claim(story, text: "{name} saw cash.")
  team.confirm(bribe, [1])
  team.put_account(bribe, 3, heard_from(1))
  mayor = team.criticize(bribe, "{name}'s mayor")
  _ = ok(reporter.put("{mayor}/request", text_body("{name} phoned.")))
  _ = ok(reporter.put("{mayor}/response", text_body("{name} is wrong.")))
  aide = team.criticize(bribe, "{name}'s aide")
  _ = ok(reporter.put("{aide}/request", due_in(1s)))
  wait(1s)
  _ = ok(reporter.put("{aide}/silence", ""))
  team.tie(mayor, story)
  greeting = "{name} says hello."
  _ = ok(team.editor.pass(team.add_sentence(greeting), greeting))

  order = [1, 0, 2].map(at => reporter.get(team.path).text_at("sentences.{at}.id"))
  _ = ok(reporter.put("{team.path}/order", json.object().put("sentences", order).finish()))
  _ = ok(team.hand_over(team.editor, team.editor))

  removal = editor.new_request("DELETE", "{team.path}/team/{team.partner.id}", "")
  Customer {
    people: [reporter, editor, team.checker.client, team.lawyer.client],
    staff: [team.manager],
    staff_only: ["PUT DELETE /staff/:member"],
    leavers: [(team.partner.client, removal)],
  }
}

test "each route keeps teams apart" {
  set_time_limit(10m)

  // Every team is drawn from the one station's staff.
  access_test.run(with_server, set_up_team, [
    :shared_reply("GET /staff"),
    :shared_input("POST /investigations", "editor"),
    :shared_input("PUT /investigations/:id/editor", "editor"),
    :shared_input("PUT /investigations/:id/team/:member", "member"),
  ])
}

test "no sequence of requests breaks a rule, panics or gets a 500" (seed: request_search.Seed) {
  set_time_limit(10m)
  request_search.run(with_server, seed, set_up_team)
}

// Makes `limit` requests that have to succeed, and one more that has to be refused.
fn fill(limit: Int, add: fn(Int) -> scenarios.Reply) {
  for number in 1..=limit { _ = ok(add(number)) }
  expect refusal(add(limit + 1)) == "409 full"
}

test "each limit on an investigation can be reached, and not passed" {
  set_time_limit(2m)
  with_server(() => {
    team = Team()
    reporter = team.reporter.client
    sentence = team.add_sentence()
    bribe = team.add_claim(sentence)
    fill(499, _ => reporter.post("{team.path}/sentences", text_body("More.")))
    fill(499, _ => reporter.post("{sentence}/claims", `{"text":"More.","is_serious":false}`))
    fill(500, number => team.add_source(team.reporter, "Witness {number}"))
    fill(50, source => team.reporter.put_account(bribe, source, heard_from(500)))
    fill(10, _ => reporter.post("{bribe}/criticized", `{"name":"Acme"}`))
  })
}

test "a name and a sentence are measured in characters, and an account has 1 to 20 informants" {
  with_server(() => {
    team = Team()
    team.add_four_sources()
    for (size, status) in [(200, 201), (201, 400)] {
      expect team.add_source(team.reporter, "é".repeat(size)).status() == status
    }

    for (size, status) in [(1_000, 201), (1_001, 400)] {
      body = text_body("é".repeat(size))
      expect team.reporter.client.post("{team.path}/sentences", body).status() == status
    }

    bribe = team.add_claim(team.add_sentence())
    for (size, status) in [(20, 200), (21, 400), (0, 400)] {
      knowledge = json.object().put("heard_from", List.filled(size, 2))
      account = json.object().put("is_interviewed", true).object("knowledge", knowledge).finish()
      expect team.reporter.put_account(bribe, 1, account).status() == status
    }
  })
}
