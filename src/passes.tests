import json
import tasks
import server/scenarios { kill, start, wait }
import ./newsroom { hire, last_id, ok, Person, refusal, Team, text_body, with_server }

with scenarios

const hello = "Good evening."
const bridge = "The bridge failed."
const goodbye = "Back to you."

// Two links, around a sentence whose one claim is cleared. These are paths.
data Story { team: Team, opening: Text, failure: Text, ending: Text }

fn Story.new() -> Story {
  team = Team()
  team.add_witnesses(["Al Reyes", "Bo Lind"])
  opening = team.add_sentence(hello)
  failure = team.add_cleared(bridge, [1, 2])
  Story { team, opening, failure, ending: team.add_sentence(goodbye) }
}

fn passed_story() -> Story {
  story = Story()
  _ = ok(story.team.editor.pass(story.opening, hello))
  _ = ok(story.team.editor.pass(story.ending, goodbye))
  story
}

test "a passed link airs in its place, and changes no claim" {
  with_server(() => {
    Story { team, opening, failure, ending } = Story()
    reader = team.checker.client
    signed = reader.get(failure).body
    expect team.on_air() == [bridge] and team.held() == 2

    expect team.editor.pass(opening, hello).status() == 204
    expect team.on_air() == [hello, bridge] and team.held() == 1
    expect reader.get(team.path).json_at("sentences.0.may_air") == "true"
    expect team.passers() == [team.editor.id, none, none]
    expect reader.get("{team.path}/may-air").json_at("sentences.0")
      == json.object().put("id", last_id(opening)).put("text", hello).finish()

    _ = ok(team.editor.pass(ending, goodbye))
    expect team.on_air() == [hello, bridge, goodbye] and team.held() == 0
    kill()
    start([])
    expect team.on_air() == [hello, bridge, goodbye] and team.held() == 0
    expect reader.get(failure).body == signed
  })
}

test "only the designated editor passes a sentence, of this script and in its exact words" {
  with_server(() => {
    Story { team, opening, .. } = Story()
    for person in [team.reporter, team.checker, team.lawyer] {
      expect person.pass(opening, hello).status() == 403
    }

    other = Team("bo")
    expect other.editor.pass(opening, hello).status() == 404
    expect team.editor.client.put("{opening}/pass", `{}`).status() == 400
    for words in ["Good evening", "good evening.", "Good evening. ", ""] {
      expect refusal(team.editor.pass(opening, words)) == "409 stale_text"
    }

    elsewhere = "{team.path}/sentences/{last_id(other.add_sentence(hello))}"
    expect team.editor.pass(elsewhere, hello).status() == 404
    expect team.editor.client.delete("{elsewhere}/pass").status() == 404
    expect team.passers() == [none, none, none] and other.passers() == [none]
    expect team.on_air() == [bridge]
  })
}

test "passing again changes nothing, and only the editor withdraws a pass" {
  with_server(() => {
    Story { team, opening, ending, .. } = passed_story()
    first = team.checker.client.get(team.path)
    expect first.is_time_near("sentences.0.pass.at", 0s)
    wait(1h)
    expect team.editor.pass(opening, hello).status() == 204
    expect refusal(team.editor.pass(opening, goodbye)) == "409 stale_text"
    expect team.reporter.client.delete("{ending}/pass").status() == 403
    expect team.checker.client.get(team.path).body == first.body

    for _ in 0..2 {
      expect team.editor.client.delete("{ending}/pass").status() == 204
    }

    expect team.passers() == [team.editor.id, none, none]
    expect team.on_air() == [hello, bridge] and team.held() == 1
  })
}

test "rewording a sentence ends its pass, even if the old words are put back" {
  with_server(() => {
    Story { team, opening, .. } = passed_story()
    editor = team.editor
    team.put_text(opening, hello)
    expect team.passers() == [editor.id, none, editor.id]
    expect team.on_air() == [hello, bridge, goodbye]

    team.put_text(opening, "Good evening from a city for sale.")
    expect team.passers() == [none, none, editor.id] and team.on_air() == [bridge, goodbye]
    expect refusal(editor.pass(opening, hello)) == "409 stale_text"

    team.put_text(opening, hello)
    expect team.passers() == [none, none, editor.id] and team.on_air() == [bridge, goodbye]
    _ = ok(editor.pass(opening, hello))
    expect team.passers() == [editor.id, none, editor.id]
    expect team.on_air() == [hello, bridge, goodbye]
  })
}

test "a pass moves with its sentence, and doesn't go to another in the same words" {
  with_server(() => {
    Story { team, opening, failure, .. } = passed_story()
    reporter = team.reporter.client
    order = [2, 1, 0].map(at => reporter.get(team.path).text_at("sentences.{at}.id"))
    _ = ok(reporter.put("{team.path}/order", json.object().put("sentences", order).finish()))
    expect team.on_air() == [goodbye, bridge, hello]

    _ = ok(team.checker.client.delete("{failure}/sign-off"))
    expect team.on_air() == [goodbye, hello] and team.held() == 1

    _ = ok(reporter.delete(opening))
    _ = team.add_sentence(hello)
    expect team.on_air() == [goodbye] and team.held() == 2
  })
}

test "a pass stands after a handover, until the new editor withdraws it" {
  with_server(() => {
    Story { team, opening, .. } = passed_story()
    next = hire(team.manager, "next-editor", "editor")
    _ = ok(team.hand_over(team.editor, next))
    _ = ok(next.pass(opening, hello))
    expect team.editor.client.delete("{opening}/pass").status() == 404
    expect team.passers() == [team.editor.id, none, team.editor.id]
    expect team.on_air() == [hello, bridge, goodbye]

    expect next.client.delete("{opening}/pass").status() == 204
    expect team.passers() == [none, none, team.editor.id] and team.on_air() == [bridge, goodbye]
  })
}

test "a pass that races a rewording doesn't survive it" {
  with_server(() => {
    Story { team, opening, .. } = Story()
    _ = simulate(only: [], () => tasks.map_index(3, who => match who {
      1 => ok(team.reporter.client.put(opening, text_body("Good evening from a city for sale.")))
      else => team.editor.pass(opening, hello)
    }))

    expect team.passers() == [none, none, none] and team.on_air() == [bridge]
  })
}

test "a pass doesn't air a claim that isn't cleared, whichever of the two comes first" {
  is_passed_first = each(false, true)
  with_server(() => {
    Story { team, opening, .. } = Story()
    if is_passed_first { _ = ok(team.editor.pass(opening, hello)) }
    evening = team.add_claim(opening, text: "It's evening.")
    expect team.editor.pass(opening, hello).status() == 204
    expect team.on_air() == [bridge]

    team.confirm(evening, [1, 2])
    team.clear(evening)
    expect team.on_air() == [hello, bridge]
    expect team.retract(evening, 1) == [evening] and team.on_air() == [bridge]
  })
}

test "a passed reply airs with its allegation, and not without it" {
  with_server(() => {
    Story { team, opening, failure, .. } = passed_story()
    team.tie(team.hear(failure), opening)
    expect team.on_air() == [goodbye]
    team.clear(failure)
    expect team.on_air() == [hello, bridge, goodbye]

    _ = ok(team.editor.client.delete("{opening}/pass"))
    expect team.on_air() == [hello, bridge, goodbye]
  })
}

test "a sentence that loses a claim loses its pass" {
  with_server(() => {
    Story { team, opening, .. } = passed_story()
    unproven = team.add_claim(opening)
    expect team.passers() == [team.editor.id, none, team.editor.id]
    _ = ok(team.reporter.client.delete(unproven))
    expect team.passers() == [none, none, team.editor.id] and not team.on_air().has(hello)
  })
}

test "a denial that loses its tie loses its pass" {
  way = each(0..4)
  with_server(() => {
    team = Team()
    denial = "The mayor denies taking cash."
    (sentence, reply) = (team.add_sentence(), team.add_sentence(denial))
    charge = team.add_claim(sentence)
    mayor = team.hear(charge)
    _ = ok(team.editor.pass(reply, denial))
    team.tie(mayor, reply)
    expect team.passers() == [none, team.editor.id]

    match way {
      0 => team.tie(mayor, sentence)
      1 => _ = ok(team.reporter.client.delete(mayor))
      2 => _ = ok(team.reporter.client.delete(charge))
      else => _ = ok(team.reporter.client.delete(sentence))
    }

    expect team.passers().all(passer => passer is none) and team.on_air().is_empty()
  })
}

test "making a source confidential ends the pass of a link that names them" {
  with_server(() => {
    Story { team, .. } = passed_story()
    (editor, thanks) = (team.editor, "Our thanks to Cy Park and Dana Voss.")
    team.add_witnesses(["Cy Park"])
    link = team.add_sentence(thanks)
    _ = ok(editor.pass(link, thanks))

    // Ending it for a name that the team hasn't seen would point to that name.
    _ = ok(team.add_source(team.partner, "Dana Voss", is_confidential: true))
    expect team.passers() == [editor.id, none, editor.id, editor.id]

    _ = ok(team.make_confidential(3, "Cy Park"))
    expect team.passers() == [editor.id, none, editor.id, none] and not team.on_air().has(thanks)

    _ = ok(editor.pass(link, thanks))
    _ = ok(team.make_confidential(3, "Cy Park"))
    expect team.passers() == [editor.id, none, editor.id, editor.id]
  })
}
