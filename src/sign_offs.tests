import random
import server/scenarios
import ./newsroom {
  firsthand, heard_from, ok, refusal, Team, text_body, unreached_witness, with_server,
}

with scenarios

test "a serious allegation needs two chains, the other side and three sign-offs" {
  with_server(() => {
    team = Team()
    team.add_witnesses(["Al", "Bea"])
    sentence = team.add_sentence("She took a bribe.")
    bribe = team.add_claim(sentence, is_serious: true)
    mayor = team.criticize(bribe, "The mayor")
    expect team.needs(bribe)
      == `["support","request_for_response","reply_sentence","checker","editor","lawyer"]`

    team.confirm(bribe, [1])
    team.put_account(bribe, 2, heard_from(1))
    expect refusal(team.checker.sign(bribe)) == "409 needs_support"
    team.confirm(bribe, [2])
    expect refusal(team.checker.sign(bribe)) == "409 needs_request_for_response"
    _ = ok(team.reporter.client.put("{mayor}/request", text_body("Emailed.")))
    expect refusal(team.checker.sign(bribe)) == "409 needs_response"
    _ = ok(team.reporter.client.put("{mayor}/response", text_body("Untrue.")))
    expect refusal(team.checker.sign(bribe)) == "409 needs_reply_sentence"
    team.tie(mayor, sentence)

    expect team.reporter.sign(bribe).status() == 403
    team.clear(bribe)
    expect team.needs(bribe) == `["lawyer"]` and team.on_air().is_empty()
    expect team.lawyer.sign(bribe).json_at("is_cleared") == "true"
    expect team.on_air() == ["She took a bribe."]

    _ = ok(team.lawyer.client.delete("{bribe}/sign-off"))
    expect team.needs(bribe) == `["lawyer"]` and team.on_air().is_empty()
  })
}

test "a sentence airs only with all of its claims, and dropping one doesn't clear it" {
  with_server(() => {
    team = Team()
    team.add_witnesses(["Al", "Bea"])
    _ = team.add_sentence("This has no claims.")
    sentence = team.add_sentence("She took it and hid it.")
    (took, hid) = (team.add_claim(sentence), team.add_claim(sentence))
    team.confirm(took, [1, 2])
    team.clear(took)
    expect team.editor.client.get("{team.path}/may-air").body == `{"sentences":[],"held":2}`

    _ = ok(team.reporter.client.delete(hid))
    expect team.on_air().is_empty()
    team.clear(took)
    expect team.on_air() == ["She took it and hid it."]
  })
}

test "each kind of edit voids the sign-offs, and the old revision can't be signed" {
  with_server(() => {
    team = Team()
    team.add_witnesses(["Al", "Bea", "Cy"])
    sentence = team.add_sentence()
    bribe = team.add_claim(sentence)
    mayor = team.criticize(bribe, "The mayor")
    _ = ok(team.reporter.client.put("{mayor}/request", text_body("Emailed.")))
    _ = ok(team.reporter.client.put("{mayor}/response", text_body("No comment.")))
    team.tie(mayor, sentence)
    team.confirm(bribe, [1, 2])

    edits: List<(Text, Text, Text)> = [
      ("PUT", sentence, text_body("She took many bribes.")),
      ("PUT", "{bribe}/accounts/3", firsthand),
      ("DELETE", "{bribe}/accounts/1", ""),
      ("PUT", "{mayor}/response", text_body("Untrue.")),
      ("DELETE", mayor, ""),
      ("PUT", bribe, text_body("It was cash.")),
      ("PUT", "{team.path}/sources/2", `{"name":"Bo","is_confidential":false}`),
      ("PUT", "{bribe}/seriousness", `{"is_serious":true}`),
    ]
    for (method, path, body) in edits {
      team.clear(bribe)
      expect team.on_air().size == 1
      seen = json.encode(Reviewed { revision: team.checker.client.get(bribe).int_at("revision") })
      _ = ok(team.reporter.client.call(method, path, body))
      expect team.on_air().is_empty()
        and team.checker.client.get(bribe).json_at("sign_offs") == "[]"
      expect refusal(team.checker.client.put("{bribe}/sign-off", seen)) == "409 stale_revision"
    }
  })
}

test "renaming an informant voids the sign-offs, though they have no account under that number" {
  with_server(() => {
    team = Team()
    reporter = team.reporter.client
    team.add_witnesses(["Al", "Albert", "Bea", "Cy", "Di"])
    team.mark_as_one(1, 2)
    bribe = team.add_claim(team.add_sentence())
    team.put_account(bribe, 1, unreached_witness)
    team.put_account(bribe, 3, heard_from(2))
    team.confirm(bribe, [4])
    team.clear(bribe)
    expect team.checker.client.get(bribe).contains("Bea, who heard it from Albert")

    renamed = `{"name":"The governor","is_confidential":false}`
    _ = ok(reporter.put("{team.path}/sources/5", renamed))
    expect team.needs(bribe) == "[]"
    _ = ok(reporter.put("{team.path}/sources/2", renamed))
    expect team.needs(bribe) == `["checker","editor"]`
  })
}

test "the editor can't sign for two sources of one name until they're told apart" {
  with_server(() => {
    team = Team()
    bribe = team.add_claim(team.add_sentence())
    for at, reporter in [team.reporter, team.partner] {
      _ = ok(team.add_source(reporter, "Dana Voss", is_confidential: true))
      _ = ok(reporter.put_account(bribe, at + 1, firsthand))
    }

    _ = ok(team.checker.sign(bribe))
    expect refusal(team.editor.sign(bribe)) == "409 namesakes"
    junior = `{"name":"Dana Voss Jr.","is_confidential":true}`
    _ = ok(team.editor.client.put("{team.path}/sources/2", junior))
    _ = ok(team.editor.sign(bribe))
  })
}

test "a name typed with and without its apostrophe isn't signed as two witnesses" {
  with_server(() => {
    team = Team()
    bribe = team.add_claim(team.add_sentence())
    _ = ok(team.add_source(team.reporter, "Dana O'Neil", is_confidential: true))
    _ = ok(team.add_source(team.partner, "Dana ONeil", is_confidential: true))
    team.confirm(bribe, [1])
    _ = ok(team.partner.put_account(bribe, 2, firsthand))

    expect refusal(team.editor.sign(bribe)) == "409 namesakes"
  })
}

test "the editor can't sign for two people who share a name under their other numbers" {
  with_server(() => {
    team = Team()
    team.add_dana_twice()
    team.mark_as_one(1, 3)
    team.mark_as_one(2, 4)
    bribe = team.add_claim(team.add_sentence())
    team.confirm(bribe, [3, 4])

    reply = team.editor.sign(bribe)
    expect refusal(reply) == "409 namesakes"
    expect reply.text_at("message")
      == "Sources 1 and 2 share a name. Mark them as one, or rename one."
  })
}

data DrawnSource { name: Text, person: Int }

fn Team.draw_sources(self, edit rng: random.Rng) -> List<DrawnSource> {
  sources =
    List.filled_by(8, _ => DrawnSource { name: "Name {rng.below(12)}", person: rng.below(6) })
  for at, source in sources {
    // A namesake can't always be added, but a source can be renamed as one.
    @add_witnesses(["New"])
    named = json.object().put("name", source.name).put("is_confidential", rng.below(2) == 0)
    _ = ok(@reporter.client.put("{@path}/sources/{at + 1}?allow_names=true", named.finish()))
    if sources[..at].find_where(other => other.person == source.person) is some(same) {
      @mark_as_one(at + 1, same + 1)
    }
  }

  sources
}

test "the editor can sign just when no witness shares any name with someone else" (seed: u64) {
  set_time_limit(2m)
  with_server(() => {
    var rng = random.new(seed)
    team = Team()
    sources = team.draw_sources(edit rng)
    for _ in 0..12 {
      witnesses = List.filled_by(2, _ => 1 + Int(rng.below(sources.size)))
      people = witnesses.map(id => sources[id - 1].person)
      if people[0] == people[1] { continue }
      bribe = team.add_claim(team.add_sentence())
      team.confirm(bribe, witnesses)

      is_in_doubt = sources.any(one => {
        people.has(one.person)
          and sources.any(other => other.name == one.name and other.person != one.person)
      })

      reply = team.editor.sign(bribe)
      expect refusal(reply) == if is_in_doubt { "409 namesakes" } else { "200" }
    }
  })
}
