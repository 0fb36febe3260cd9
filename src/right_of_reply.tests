import time
import server/scenarios { move_clock, wait }
import ./newsroom { due_in, last_id, ok, refusal, Team, text_body, tie_body, with_server }

test "each criticized party is asked, and then may respond" with scenarios {
  with_server(() => {
    team = Team()
    reporter = team.reporter.client
    bribe = team.add_claim(team.add_sentence())
    (mayor, builder) = (team.criticize(bribe, "The mayor"), team.criticize(bribe, "Acme Paving"))
    expect refusal(reporter.put("{mayor}/response", text_body("Untrue."))) == "409 not_asked"
    expect team.lawyer.client.put("{mayor}/request", text_body("Phoned.")).status() == 403
    _ = ok(reporter.put("{mayor}/request", text_body("Emailed her office.")))
    _ = ok(reporter.put("{mayor}/response", text_body("Untrue.")))

    shown = team.lawyer.client.get(bribe)
    expect shown.text_at("criticized.0.request.recorded_by") == team.reporter.id
    expect shown.is_time_near("criticized.0.request.at", 0s)
    expect shown.text_at("criticized.0.response.text") == "Untrue."
    expect not shown.json_at("criticized.1").contains("request")

    _ = ok(reporter.delete(builder))
    expect reporter.get(bribe).int_at("criticized.size") == 1
    expect reporter.put("{builder}/request", text_body("Phoned.")).status() == 404
  })
}

test "rewording a claim calls for a new request, and leaves the old one readable" with scenarios {
  with_server(() => {
    team = Team()
    reporter = team.reporter.client
    team.add_witnesses(["Al Reyes", "Bo Lind"])
    fee = "The mayor paid a fee late."
    sentence = team.add_sentence(fee)
    charge = team.add_claim(sentence, text: fee)
    team.confirm(charge, [1, 2])
    mayor = team.criticize(charge, "The mayor")
    team.tie(mayor, sentence)
    _ = ok(reporter.put("{mayor}/request", text_body("Did you pay late?")))
    _ = ok(reporter.put("{mayor}/response", text_body("No comment.")))
    team.clear(charge)
    _ = ok(reporter.put(charge, text_body(fee)))
    expect team.needs(charge) == "[]"

    _ = ok(reporter.put(charge, text_body("The mayor took a bribe.")))
    expect team.needs(charge) == `["request_for_response","checker","editor"]`
    expect refusal(team.checker.sign(charge)) == "409 needs_request_for_response"
    shown = reporter.get(charge)
    expect shown.json_at("criticized.0.is_stale") == "true"
    expect shown.text_at("criticized.0.request.text") == "Did you pay late?"
    expect shown.text_at("criticized.0.response.text") == "No comment."

    _ = ok(reporter.put("{mayor}/request", text_body("Did you take a bribe?")))
    expect reporter.get(charge).json_at("criticized.0.is_stale") == "false"
    _ = ok(reporter.put("{mayor}/response", text_body("No comment.")))
    team.clear(charge)
    _ = ok(reporter.put(sentence, text_body("She took a bribe.")))
    expect reporter.get(charge).json_at("criticized.0.is_stale") == "false"
  })
}

test "any rewording makes a request stale, and only recording it again ends that" with scenarios {
  with_server(() => {
    team = Team()
    reporter = team.reporter.client
    bribe = team.add_claim(team.add_sentence(), text: "It was cash.")
    (mayor, _) = (team.criticize(bribe, "The mayor"), team.criticize(bribe, "Acme Paving"))
    _ = ok(reporter.put("{mayor}/request", text_body("Emailed.")))

    steps: List<(Text, Text, Bool)> = [
      (bribe, "It was cash!", true),
      (bribe, "It was cash.", true),
      ("{mayor}/response", "Untrue.", true),
      ("{mayor}/request", "Emailed.", false),
    ]
    for (path, text, is_stale) in steps {
      _ = ok(reporter.put(path, text_body(text)))
      shown = reporter.get(bribe)
      expect shown.json_at("criticized.0.is_stale") == "{is_stale}"
      expect shown.json_at("criticized.1.is_stale") == "false"
    }
  })
}

test "a deadline is in the future, and is a day after the request unless it's given"
    with scenarios {
  with_server(() => {
    team = Team()
    reporter = team.reporter.client
    bribe = team.add_claim(team.add_sentence())
    request = "{team.criticize(bribe, "The mayor")}/request"
    for body in [due_in(-1h), due_in(0s), `{"text":"Emailed.","deadline":"Friday"}`] {
      expect reporter.put(request, body).status() == 400
    }

    expect team.status(bribe) == "not_asked"
    for body in [text_body("Emailed."), `{"text":"Emailed.","deadline":null}`] {
      _ = ok(reporter.put(request, body))
      shown = reporter.get(bribe)
      expect time.parse(shown.text_at("criticized.0.request.deadline"))
        == time.parse(shown.text_at("criticized.0.request.at")).map(at => at + 24h)
    }

    for (sent, shown) in [
      ("2031-05-01T09:30:00-05:00", "2031-05-01T14:30:00.000Z"),
      ("9999-12-31T23:59:59.999Z", "9999-12-31T23:59:59.999Z"),
    ] {
      _ = ok(reporter.put(request, json.object().put("text", "Hi.").put("deadline", sent).finish()))
      expect reporter.get(bribe).text_at("criticized.0.request.deadline") == shown
    }
  })
}

fn due_at(deadline: Str) -> Text {
  json.object().put("text", "Emailed.").put("deadline", deadline).finish()
}

test "a deadline after the year 9999 in UTC is refused" with scenarios {
  with_server(() => {
    team = Team()
    bribe = team.add_claim(team.add_sentence())
    request = "{team.criticize(bribe, "The mayor")}/request"
    for offset in ["-23:59", "-05:00", "-00:01"] {
      expect team.reporter.client.put(request, due_at("9999-12-31T23:59:59{offset}")).status()
        == 400
    }

    expect team.status(bribe) == "not_asked"
    expect team.reporter.client.put(request, due_at("9999-12-31T23:59:59Z")).status() == 200
  })
}

test "a late deadline is accepted just when it can be shown in RFC 3339" with scenarios {
  with_server(() => {
    team = Team()
    reporter = team.reporter.client
    bribe = team.add_claim(team.add_sentence())
    request = "{team.criticize(bribe, "The mayor")}/request"
    for clock in ["00:00:59", "00:01:00", "23:58:59.999", "23:59:00", "23:59:59.999999999"] {
      for offset in ["Z", "+00:01", "+23:59", "-00:01", "-12:00", "-23:59"] {
        // A year earlier, the same time can always be read, and put in UTC.
        earlier = time.parse("9998-12-31T{clock}{offset}") else panic("that's RFC 3339")
        in_utc = "{earlier}".strip_prefix("9998").map(rest => "9999{rest}")
        reply = reporter.put(request, due_at("9999-12-31T{clock}{offset}"))
        expect reply.status() == if in_utc is none { 400 } else { 200 }
        if in_utc is some(shown) {
          expect reporter.get(bribe).text_at("criticized.0.request.deadline") == shown
        }
      }
    }
  })
}

test "only a response after the current request counts, whatever the clock does" with scenarios {
  jump = each(0s, -1m, 1m)
  with_server(() => {
    team = Team()
    bribe = team.add_claim(team.add_sentence())
    mayor = team.criticize(bribe, "The mayor")
    steps: List<(Text, Text)> = [
      ("{mayor}/request", "waiting"),
      ("{mayor}/response", "answered"),
      ("{mayor}/request", "waiting"),
      (bribe, "not_asked"),
      ("{mayor}/response", "not_asked"),
      ("{mayor}/request", "waiting"),
      ("{mayor}/response", "answered"),
    ]
    for (path, status) in steps {
      move_clock(jump)
      _ = ok(team.reporter.client.put(path, text_body("The same words.")))
      expect team.status(bribe) == status
    }
  })
}

test "silence is recorded once the deadline has passed, and lasts for that request" with scenarios {
  with_server(() => {
    team = Team()
    reporter = team.reporter.client
    sentence = team.add_sentence()
    bribe = team.add_claim(sentence)
    mayor = team.criticize(bribe, "The mayor")
    team.tie(mayor, sentence)
    silence = "{mayor}/silence"
    expect refusal(reporter.put(silence, "")) == "409 not_asked"
    expect reporter.put("{bribe}/criticized/nobody/silence", "").status() == 404

    // The response is to an earlier request.
    _ = ok(reporter.put("{mayor}/request", due_in(1m)))
    _ = ok(reporter.put("{mayor}/response", text_body("Untrue.")))
    expect refusal(reporter.put(silence, "")) == "409 answered"
    _ = ok(reporter.put("{mayor}/request", due_in(1m)))
    wait(59s)
    expect refusal(reporter.put(silence, "")) == "409 too_early"
    wait(1s)
    expect team.needs(bribe) == `["support","response","checker","editor"]`

    revision = reporter.get(bribe).int_at("revision")
    for _ in 0..2 {
      expect reporter.put(silence, "").int_at("revision") == revision + 1
    }

    expect team.status(bribe) == "silent" and team.needs(bribe) == `["support","checker","editor"]`

    _ = ok(reporter.put(bribe, text_body("It was cash.")))
    expect refusal(reporter.put(silence, "")) == "409 not_asked"
    _ = ok(reporter.put("{mayor}/request", due_in(1m)))
    expect team.status(bribe) == "waiting" and refusal(reporter.put(silence, "")) == "409 too_early"
  })
}

test "a party is tied to one sentence of the script, until that's deleted" with scenarios {
  with_server(() => {
    team = Team()
    reporter = team.reporter.client
    bribe = team.add_claim(team.add_sentence())
    mayor = team.criticize(bribe, "The mayor")
    (first, second) = (team.add_sentence("She denies it."), team.add_sentence("She won't say."))
    (path, body) = ("{mayor}/sentence", tie_body(last_id(first)))
    expect team.editor.client.put(path, body).status() == 403
    expect reporter.put("{bribe}/criticized/nobody/sentence", body).status() == 404
    for id in [last_id(Team("bo").add_sentence()), last_id(bribe), "", "x".repeat(60_000)] {
      expect reporter.put(path, tie_body(id)).status() == 404
    }

    for _ in 0..2 {
      saved = reporter.put(path, body)
      expect saved.text_at("id") == last_id(bribe) and saved.int_at("revision") == 3
    }

    team.tie(mayor, second)
    _ = ok(reporter.delete(first))
    _ = ok(reporter.put(second, text_body("She hung up.")))
    expect reporter.get(bribe).json_at("criticized.0.reply_sentence")
      == json.object().put("id", last_id(second)).put("text", "She hung up.").finish()

    _ = ok(reporter.delete(second))
    expect not reporter.get(bribe).json_at("criticized.0").contains("reply_sentence")
  })
}

test "a reply sentence that changes or loses a tie voids its own claims and those tied to it"
    with scenarios {
  way = each(0..8)
  with_server(() => {
    team = Team()
    reporter = team.reporter.client
    team.add_witnesses(["Al Reyes", "Bo Lind", "Cy Park"])
    sentences = ["Cash.", "Gifts.", "She told Cy Park that it's false.", "Acme agrees."].map(
      text => team.add_sentence(text)
    )
    reply = sentences[2]

    // The first two claims are tied to the reply. The third is in it, and is tied to the last
    // one's.
    claims = sentences.map(sentence => team.add_claim(sentence))
    (mayor, aide) = (team.hear(claims[1]), team.hear(claims[1], "The aide"))
    for party in [team.hear(claims[0]), mayor, aide] { team.tie(party, reply) }
    team.tie(team.hear(claims[2], "Acme"), sentences[3])
    spare = team.add_claim(reply)
    for path in claims {
      team.confirm(path, [1, 2])
      team.clear(path)
    }

    seen = json.object().put("revision", reporter.get(claims[0]).int_at("revision")).finish()
    _ = ok(match way {
      0 => reporter.put(reply, text_body("She denies it."))
      1 => reporter.delete(spare)
      2 => team.make_confidential(3, "Cy Park")
      3 => reporter.put("{mayor}/sentence", tie_body(last_id(sentences[3])))
      4 => reporter.put("{mayor}/sentence", tie_body(last_id(sentences[0])))
      5 => reporter.delete(aide)
      6 => reporter.delete(claims[1])
      else => reporter.delete(sentences[1])
    })

    for at in [0, 2] { expect team.needs(claims[at]) == `["checker","editor"]` }
    expect team.needs(claims[3]) == "[]"
    expect refusal(team.checker.client.put("{claims[0]}/sign-off", seen)) == "409 stale_revision"
  })
}

test "a claim that's untied from its own sentence gets one new revision" with scenarios {
  with_server(() => {
    team = Team()
    reporter = team.reporter.client
    sentence = team.add_sentence()
    bribe = team.add_claim(sentence)
    mayor = team.criticize(bribe, "The mayor")
    team.tie(mayor, sentence)
    moved = reporter.put("{mayor}/sentence", tie_body(last_id(team.add_sentence("She denies it."))))
    expect moved.int_at("revision") == 4 and reporter.get(bribe).int_at("revision") == 4
  })
}
