import json
import tasks
import server/scenarios { kill, start }
import ./newsroom {
  firsthand, heard_from, ok, Person, refusal, Team, text_body, unreached_witness, with_server,
}

with scenarios

test "a retraction unclears every claim that it leaves short, and no other" {
  with_server(() => {
    team = Team()
    team.add_witnesses(["Al", "Bea", "Cy"])
    short = team.add_cleared("One.", [1, 2])
    _ = team.add_cleared("Two.", [1, 2, 3])
    _ = team.add_cleared("Three.", [1, 3])
    _ = team.add_cleared("Four.", [2, 3])

    expect team.retract_all(team.checker, 1).status() == 403
    expect team.retract_all(team.editor, 1).int_at("reopened_claims.size") == 2
    expect team.on_air() == ["Two.", "Four."]
    expect refusal(team.reporter.put_account(short, 1, firsthand)) == "409 retracted"

    // New support doesn't bring the old sign-offs back.
    team.confirm(short, [3])
    expect team.needs(short) == `["checker","editor"]`
  })
}

test "retracting one claim is final, and leaves the source's other claims" {
  with_server(() => {
    team = Team()
    reporter = team.reporter.client
    team.add_witnesses(["Al", "Bea", "Cy"])
    short = team.add_cleared("One.", [1, 2])
    _ = team.add_cleared("Two.", [1, 2])

    expect reporter.post("{short}/accounts/3/retraction", "").status() == 404
    _ = ok(reporter.post("{short}/accounts/1/retraction", ""))
    expect team.on_air() == ["Two."]
    expect reporter.get(short).text_at("support.explanation.1")
      == "Al adds no chain: they retracted this claim."
    expect refusal(team.reporter.put_account(short, 1, firsthand)) == "409 retracted"
    expect refusal(reporter.delete("{short}/accounts/1")) == "409 retracted"
  })
}

const cash = "The mayor took cash."
const witnesses: [Str] = ["Al Reyes", "Bo Lind", "Cy Park"]

fn Team.retracted_claims(self, reader: Person, source: Int) -> List<Text> {
  listed = reader.client.get("{@path}/sources")
  json.decode<List<Text>>(listed.json_at("sources.{source - 1}.retracted_claims"))
}

test "a retraction reaches each claim in the same words" {
  with_server(() => {
    team = Team()
    reporter = team.reporter.client
    team.add_witnesses(witnesses)
    story = team.add_cleared(cash, [1, 2])
    tease = team.add_cleared("THE MAYOR TOOK CASH!", [1, 2])
    spare = team.add_cleared(cash, [1, 2, 3])
    other = team.add_cleared("He took money.", [1, 2])

    expect team.retract(story, 1) == [story, tease]
    expect team.on_air() == [cash, "He took money."]
    expect team.count(spare) == 2
    expect reporter.get(spare).json_at("accounts.0.is_retracted") == "true"
    expect reporter.get(other).json_at("accounts.0.is_retracted") == "false"
    expect reporter.get(other).json_at("accounts.0.retracted_claims") == `["The mayor took cash."]`

    expect team.retract(tease, 1).is_empty()
    expect team.retracted_claims(team.reporter, 1) == [cash]
    expect refusal(reporter.delete("{tease}/accounts/1")) == "409 retracted"
  })
}

test "a retraction reaches a tease in capitals, and the story from such a tease" {
  texts = each(
    ["Քաղաքապետը և օգնականը գումար են վերցրել։", "ՔԱՂԱՔԱՊԵՏԸ ԵՒ ՕԳՆԱԿԱՆԸ ԳՈՒՄԱՐ ԵՆ ՎԵՐՑՐԵԼ։"],
    ["Ἔδωκε τῷ δημάρχῳ.", "ἜΔΩΚΕ ΤΩ͂Ι ΔΗΜΆΡΧΩΙ."],
  )
  retracted = each(0, 1)
  with_server(() => {
    team = Team()
    team.add_witnesses(witnesses)
    cleared = texts.map(text => team.add_cleared(text, [1, 2]))
    expect team.retract(cleared[retracted], 1) == cleared
  })
}

test "a retraction reaches a claim that takes its words later, and stays, in its investigation" {
  with_server(() => {
    (team, elsewhere) = (Team(), Team("bea"))
    reporter = team.reporter.client
    for each_team in [team, elsewhere] { each_team.add_witnesses(witnesses) }
    other = team.add_cleared("He took money.", [1, 2])
    _ = team.retract(team.add_cleared(cash, [1, 2]), 1)

    again = team.add_claim(team.add_sentence(cash), text: cash)
    expect refusal(team.reporter.put_account(again, 1, firsthand)) == "409 retracted"
    for text in [cash, "He took money."] {
      expect reporter.put(other, text_body(text)).status() == 200
      expect team.count(other) == 1
    }

    // It doesn't follow that claim into its other words.
    expect team.retracted_claims(team.reporter, 1) == [cash]
    _ = team.add_cleared("He took money.", [1, 2])
    _ = elsewhere.add_cleared(cash, [1, 2])
    expect team.on_air() == ["He took money."] and elsewhere.on_air() == [cash]
  })
}

test "a reworded claim can be retracted again, once for each set of words" {
  with_server(() => {
    team = Team()
    team.add_witnesses(witnesses)
    sum = "The mayor took $50,000."
    (story, other) = (team.add_cleared(cash, [1, 2]), team.add_cleared(sum, [1, 2]))
    expect team.retract(other, 1) == [other]
    team.put_text(other, cash)
    expect team.on_air() == [cash]

    expect team.retract(other, 1) == [story]
    expect team.on_air().is_empty() and team.retracted_claims(team.checker, 1) == [sum, cash]

    team.put_text(other, "THE MAYOR TOOK CASH!")
    expect team.retract(other, 1).is_empty()
    expect team.retracted_claims(team.checker, 1) == [sum, cash]
  })
}

test "words that are read in two ways are recorded unless the record has both" {
  with_server(() => {
    team = Team()
    team.add_witnesses(witnesses)
    cleared = ["ΤΩΙ", "τῳ", "τω"].map(text => team.add_cleared(text, [1, 2]))
    expect team.retract(cleared[0], 1) == cleared[..2]
    expect team.retract(cleared[1], 1) == cleared[2..]
    expect team.retract(cleared[2], 1).is_empty()
    expect team.retracted_claims(team.checker, 1) == ["ΤΩΙ", "τῳ"]
  })
}

test "a retraction reaches a copy through a mark, which only the editor can see" {
  with_server(() => {
    team = Team()
    team.add_witnesses(witnesses)
    _ = ok(team.add_source(team.reporter, "Dana Voss", is_confidential: true))
    (story, tease) = (team.add_cleared(cash, [4, 2]), team.add_cleared(cash, [1, 2]))
    expect team.retract(story, 4) == [story] and team.on_air() == [cash]

    mark = team.editor.client.post("{team.path}/sources/4/same-person", `{"other":1}`)
    expect team.reopened(mark) == [tease]
    expect team.editor.client.get(tease).json_at("accounts.0.is_retracted") == "true"
    expect team.retracted_claims(team.editor, 1) == [cash]
    for reader in [team.checker, team.reporter] {
      expect team.retracted_claims(reader, 1).is_empty()
      shown = reader.client.get(tease)
      expect shown.json_at("accounts.0.is_retracted") == "false"
      expect shown.json_at("accounts.0.retracted_claims") == "[]"
      expect shown.int_at("support.independent_chains") == 1
      expect shown.json_at("support.explanation") == `["Ask the editor about this count."]`
    }
  })
}

test "a retracted claim or its sentence can be cut, and the record stays" {
  with_server(() => {
    team = Team()
    reporter = team.reporter.client
    team.add_witnesses(witnesses)
    sentence = team.add_sentence("The bridge failed, and the mayor knew.")
    failed = team.add_claim(sentence, text: "The bridge failed.")
    knew = team.add_claim(sentence, text: "The mayor knew.")
    for path in [failed, knew] {
      team.confirm(path, [1, 2])
      team.clear(path)
    }

    _ = team.retract(knew, 1)
    expect reporter.delete(knew).status() == 204
    _ = ok(reporter.put(sentence, text_body("The bridge failed.")))
    team.clear(failed)
    expect team.on_air() == ["The bridge failed."]

    _ = team.retract(failed, 1)
    expect reporter.delete(sentence).status() == 204
    kill()
    start([])
    expect team.retracted_claims(team.checker, 1) == ["The mayor knew.", "The bridge failed."]
    expect team.retracted_claims(team.checker, 2).is_empty()

    again = team.add_claim(team.add_sentence(), text: "The mayor knew.")
    expect refusal(team.reporter.put_account(again, 1, firsthand)) == "409 retracted"
  })
}

test "a sentence can be cut after its source takes everything back, since the source records that" {
  with_server(() => {
    team = Team()
    team.add_witnesses(["Al"])
    sentence = team.add_sentence()
    team.confirm(team.add_claim(sentence), [1])
    _ = ok(team.retract_all(team.reporter, 1))
    _ = ok(team.reporter.client.delete(sentence))

    again = team.add_claim(team.add_sentence())
    expect refusal(team.reporter.put_account(again, 1, firsthand)) == "409 retracted"
  })
}

test "taking everything back records no words, and retracting a claim afterward does" {
  with_server(() => {
    team = Team()
    team.add_four_sources()
    story = team.add_cleared(cash, [1, 2])
    expect team.reopened(team.retract_all(team.reporter, 1)) == [story]
    expect team.retracted_claims(team.checker, 1).is_empty()

    reply = team.reporter.client.post("{story}/accounts/1/retraction", "")
    expect reply.status() == 200 and team.reopened(reply).is_empty()
    expect team.retracted_claims(team.checker, 1) == [cash]
  })
}

test "finding that two sources are one person unclears what they alone confirmed" {
  with_server(() => {
    team = Team()
    team.add_witnesses(["Al", "Albert", "Cy"])
    _ = team.add_cleared("One.", [1, 2])
    _ = team.add_cleared("Two.", [1, 3])
    _ = ok(team.editor.client.post("{team.path}/sources/2/same-person", `{"other":1}`))
    expect team.on_air() == ["Two."]

    _ = ok(team.retract_all(team.reporter, 2))
    expect team.on_air().is_empty()
  })
}

test "an account can't be removed after its source takes everything back" {
  with_server(() => {
    team = Team()
    team.add_witnesses(["Al", "Bea", "Cy"])
    bribe = team.add_cleared("One.", [1, 2, 3])
    _ = ok(team.retract_all(team.reporter, 1))

    expect refusal(team.reporter.client.delete("{bribe}/accounts/1")) == "409 retracted"
    expect team.checker.client.get(bribe).json_at("accounts.0.is_retracted") == "true"
  })
}

test "a retraction shows under a person's other number, which can't be given a new account" {
  with_server(() => {
    team = Team()
    team.add_witnesses(["Al", "Albert", "Bea", "Cy"])
    team.mark_as_one(1, 2)
    bribe = team.add_cleared("One.", [2, 3, 4])
    _ = ok(team.retract_all(team.reporter, 1))

    expect team.checker.client.get(bribe).json_at("accounts.0.is_retracted") == "true"
    expect team.checker.client.get("{team.path}/sources").json_at("sources.1.is_retracted")
      == "true"
    another = team.add_claim(team.add_sentence())
    expect refusal(team.reporter.put_account(another, 2, firsthand)) == "409 retracted"
  })
}

test "a chain that a mark completes counts toward keeping earlier sign-offs" {
  with_server(() => {
    team = Team()
    reporter = team.reporter.client
    team.add_witnesses(["Al", "Albert", "Bea", "Cy", "Di"])
    bribe = team.add_claim(team.add_sentence())
    team.put_account(bribe, 1, unreached_witness)
    team.put_account(bribe, 3, heard_from(2))
    team.confirm(bribe, [4, 5])
    team.clear(bribe)

    team.mark_as_one(1, 2)
    _ = ok(team.retract_all(team.reporter, 4))
    expect team.needs(bribe) == "[]"
  })
}

test "sign-offs that race a retraction don't survive it" {
  with_server(() => {
    team = Team()
    team.add_witnesses(["Al", "Bea"])
    bribe = team.add_claim(team.add_sentence())
    team.confirm(bribe, [1, 2])
    _ = simulate(only: [], () => tasks.map_index(3, who => match who {
      0 => team.checker.client.put("{bribe}/sign-off", `{"revision":3}`)
      1 => ok(team.retract_all(team.reporter, 1))
      else => team.editor.client.put("{bribe}/sign-off", `{"revision":3}`)
    }))

    expect team.needs(bribe) == `["support","checker","editor"]`
  })
}

test "a copy that's reworded and signed during a retraction doesn't escape it" {
  with_server(() => {
    team = Team()
    reporter = team.reporter.client
    team.add_witnesses(witnesses)
    (story, tease) = (team.add_cleared(cash, [1, 2]), team.add_cleared("He took money.", [1, 2]))
    _ = simulate(only: [], () => tasks.map_index(3, who => match who {
      0 => ok(team.partner.client.put(tease, text_body(cash)))
      1 => ok(reporter.post("{story}/accounts/1/retraction", ""))
      else => team.checker.client.put("{tease}/sign-off", `{"revision":4}`)
    }))

    expect team.needs(tease) == `["support","checker","editor"]`
  })
}

test "whatever fails, a retraction is saved with all of its effects or not at all" {
  set_time_limit(5m)
  with_server(() => {
    team = Team()
    team.add_witnesses(["Al", "Bea"])
    cleared = ["One.", "Two."].map(text => team.add_cleared(text, [1, 2]))
    reply = simulate(() => team.retract_all(team.reporter, 1))

    is_saved =
      team.checker.client.get("{team.path}/sources").json_at("sources.0.is_retracted") == "true"
    if reply.end is :status(200) { expect is_saved }
    for path in cleared {
      expect team.needs(path) == if is_saved { `["support","checker","editor"]` } else { "[]" }
    }
  })
}

test "whatever fails, a retraction reaches every copy, then and later, or none" {
  set_time_limit(5m)
  with_server(() => {
    team = Team()
    team.add_witnesses(["Al", "Bea"])
    cleared = [cash, cash].map(text => team.add_cleared(text, [1, 2]))
    reply = simulate(() => team.reporter.client.post("{cleared[0]}/accounts/1/retraction", ""))

    later = team.add_claim(team.add_sentence(), text: cash)
    is_saved = team.reporter.put_account(later, 1, firsthand).status() == 409
    if reply.end is :status(200) { expect is_saved }
    for path in cleared {
      expect team.needs(path) == if is_saved { `["support","checker","editor"]` } else { "[]" }
    }
  })
}
