import server/scenarios
import ./newsroom { hire, ok, Person, refusal, sign_up, Team, with_server }

with scenarios

test "a reporter opens an investigation, with one of the station's editors" {
  with_server(() => {
    team = Team()
    expect team.lawyer.client.get("{team.path}/team").int_at("team.size") == 5
    expect team.lawyer.client.get("/investigations").text_at("investigations.0.role") == "lawyer"
    expect team.manager.get("{team.path}/team").status() == 404

    body = json.object().put("title", "Bridges").put("editor", team.checker.id).finish()
    expect refusal(team.reporter.client.post("/investigations", body)) == "409 wrong_role"
    expect refusal(sign_up("stranger").client.post("/investigations", body)) == "403 not_allowed"
  })
}

test "someone who is removed or dismissed loses the investigation" {
  with_server(() => {
    team = Team()
    expect team.reporter.client.delete("{team.path}/team/{team.checker.id}").status() == 403
    _ = ok(team.editor.client.delete("{team.path}/team/{team.checker.id}"))
    _ = ok(team.manager.delete("/staff/{team.lawyer.id}"))
    for person in [team.checker, team.lawyer] {
      expect person.client.get("{team.path}/team").status() == 404
      expect person.client.get("/investigations").int_at("investigations.size") == 0
    }
  })
}

test "only the editor puts back someone who was removed" {
  with_server(() => {
    team = Team()
    (reporter, editor) = (team.reporter.client, team.editor.client)
    place = "{team.path}/team/{team.partner.id}"
    _ = ok(editor.delete(place))
    expect refusal(reporter.put(place, "")) == "403 not_allowed"
    expect team.partner.client.get(team.path).status() == 404

    expect editor.put(place, "").status() == 204
    expect team.partner.client.get(team.path).status() == 200
    expect reporter.put(place, "").status() == 204
  })
}

test "a reporter who puts back a removed member gets any other refusal first" {
  with_server(() => {
    team = Team()
    place = "{team.path}/team/{team.partner.id}"
    _ = ok(team.editor.client.delete(place))
    for (role, expected) in [("editor", "409 one_editor"), ("checker", "409 wrong_role")] {
      _ = ok(team.manager.put("/staff/{team.partner.id}", json.object().put("role", role).finish()))
      expect refusal(team.reporter.client.put(place, "")) == expected
    }

    _ = ok(team.manager.delete("/staff/{team.partner.id}"))
    expect team.reporter.client.put(place, "").status() == 404
  })
}

test "a reporter can't come back as the checker of their own work" {
  with_server(() => {
    team = Team()
    _ = ok(team.manager.put("/staff/{team.partner.id}", `{"role":"checker"}`))
    expect team.partner.client.get("{team.path}/team").status() == 404
    expect refusal(team.editor.client.put("{team.path}/team/{team.partner.id}", ""))
      == "409 wrong_role"
  })
}

test "the editor hands over, and a reporter can only fill a vacancy" {
  with_server(() => {
    team = Team()
    successor = hire(team.manager, "successor", "editor")
    expect refusal(team.reporter.client.put("{team.path}/team/{successor.id}", ""))
      == "409 one_editor"
    expect refusal(team.editor.client.delete("{team.path}/team/{team.editor.id}"))
      == "409 one_editor"
    expect team.hand_over(team.reporter, successor).status() == 403

    _ = ok(team.hand_over(team.editor, successor))
    expect team.editor.client.get("{team.path}/team").status() == 404
    expect successor.client.get("{team.path}/team").status() == 200

    _ = ok(team.manager.delete("/staff/{successor.id}"))
    _ = ok(team.hand_over(team.reporter, team.editor))
    _ = ok(team.manager.put("/staff/{successor.id}", `{"role":"editor"}`))
    expect successor.client.get("{team.path}/team").status() == 404
  })
}

test "sign-offs stand after their signers leave, and the names go to the new editor" {
  with_server(() => {
    team = Team()
    team.add_four_sources()
    _ = team.add_cleared("The mayor took cash.", [1, 3])
    successor = hire(team.manager, "successor", "editor")
    _ = ok(team.editor.client.delete("{team.path}/team/{team.checker.id}"))
    _ = ok(team.hand_over(team.editor, successor))

    listed = team.reporter.client.get("{team.path}/may-air")
    expect listed.text_at("sentences.0.text") == "The mayor took cash."
    sources = successor.client.get("{team.path}/sources")
    expect sources.text_at("sources.2.name") == "Dana Voss"
    expect sources.text_at("sources.3.name") == "D. Voss"
    expect team.editor.client.get("{team.path}/sources").status() == 404
  })
}
