import json
import tasks
import server/scenarios { kill, start, wait }
import ./newsroom { due_in, last_id, ok, refusal, Team, text_body, tie_body, with_server }

with scenarios

const cash = "The mayor took cash."
const denial = "The mayor denies it."
const unsigned = `["checker","editor"]`

// A script of two sentences, whose first has a claim that criticizes the mayor. These are paths.
data Story { team: Team, sentence: Text, reply: Text, charge: Text, mayor: Text }

fn Story.new(text: Str = cash, reply_text: Str = denial) -> Story {
  team = Team()
  team.add_witnesses(["Al Reyes", "Bo Lind"])
  (sentence, reply) = (team.add_sentence(text), team.add_sentence(reply_text))
  charge = team.add_supported(sentence, text)
  Story { team, sentence, reply, charge, mayor: team.criticize(charge, "The mayor") }
}

fn Team.add_supported(self, sentence: Str, text: Str) -> Text {
  claim_path = @add_claim(sentence, text: text)
  @confirm(claim_path, [1, 2])
  claim_path
}

fn Team.replies_for(self, at: Int) -> List<Text> {
  ids = json.decode<List<Text>>(@checker.client.get(@path).json_at("sentences.{at}.replies_for"))
  ids.map(id => "{@path}/claims/{id}")
}

fn Story.hear_mayor(self) {
  @team.put_text("{@mayor}/request", "Emailed.")
  @team.put_text("{@mayor}/response", "I deny it.")
}

fn cleared_story(reply_text: Str = denial) -> Story {
  story = Story(cash, reply_text)
  story.hear_mayor()
  story.team.tie(story.mayor, story.reply)
  story.team.clear(story.charge)
  story
}

test "an allegation airs with its denial, once that's asked for, given and tied" {
  with_server(() => {
    Story { team, reply, charge, mayor, .. } = Story()
    expect team.status(charge) == "not_asked"
    expect team.needs(charge) == `["request_for_response","reply_sentence","checker","editor"]`

    team.put_text("{mayor}/request", "Emailed.")
    expect team.checker.client.get(charge).is_time_near("criticized.0.request.deadline", 24h)
    expect team.status(charge) == "waiting"
    expect team.needs(charge) == `["response","reply_sentence","checker","editor"]`
    expect refusal(team.checker.sign(charge)) == "409 needs_response"
    expect refusal(team.reporter.client.put("{mayor}/silence", "")) == "409 too_early"

    team.put_text("{mayor}/response", "I deny it.")
    expect team.status(charge) == "answered"
    expect refusal(team.checker.sign(charge)) == "409 needs_reply_sentence"
    team.tie(mayor, reply)
    team.clear(charge)
    expect team.on_air() == [cash, denial] and team.held() == 0
    for at in 0..2 {
      expect team.checker.client.get(team.path).json_at("sentences.{at}.may_air") == "true"
    }

    expect team.replies_for(0).is_empty() and team.replies_for(1) == [charge]
    team.tie(mayor, reply)
    expect team.on_air() == [cash, denial]
  })
}

test "an allegation airs with a report of silence, until a late response" {
  with_server(() => {
    Story { team, reply, charge, mayor, .. } = Story()
    (reporter, silence) = (team.reporter.client, "{mayor}/silence")
    _ = ok(reporter.put("{mayor}/request", due_in(2s)))
    wait(2s)
    expect team.status(charge) == "waiting"
    expect team.checker.client.put(silence, "").status() == 403
    expect reporter.put(silence, "").status() == 200 and team.status(charge) == "silent"

    report = "The mayor did not answer."
    team.put_text(reply, report)
    team.tie(mayor, reply)
    team.clear(charge)
    expect team.on_air() == [cash, report]
    _ = ok(reporter.put(silence, ""))
    expect team.on_air() == [cash, report]
    kill()
    start([])
    expect team.on_air() == [cash, report]

    team.put_text("{mayor}/response", "I deny it.")
    expect team.status(charge) == "answered" and team.needs(charge) == unsigned
    expect team.on_air().is_empty() and team.held() == 2
    expect refusal(reporter.put(silence, "")) == "409 answered"
  })
}

test "a reworded allegation keeps its tie, and needs a new response" {
  with_server(() => {
    Story { team, reply, charge, mayor, .. } = cleared_story()
    team.put_text(charge, "The mayor took a bribe.")
    expect team.status(charge) == "not_asked"
    expect team.checker.client.get(charge).text_at("criticized.0.reply_sentence.id")
      == last_id(reply)

    team.put_text("{mayor}/request", "Emailed.")
    expect team.status(charge) == "waiting"
      and team.needs(charge) == `["response","checker","editor"]`
    expect team.checker.client.get(charge).text_at("criticized.0.response.text") == "I deny it."
    team.put_text("{mayor}/response", "I deny it.")
    expect team.status(charge) == "answered"
    team.clear(charge)
    expect team.on_air() == [cash, denial]
  })
}

test "allegations that share a denial are held together" {
  with_server(() => {
    both = "The mayor denies taking cash or hiding the report."
    (hid, bridge) = ("The mayor hid the report.", "The bridge failed.")
    Story { team, reply, charge, .. } = cleared_story(both)
    second = team.add_sentence(hid)
    cover_up = team.add_supported(second, hid)
    team.tie(team.hear(cover_up), reply)
    team.clear(cover_up)
    _ = team.add_cleared(bridge, [1, 2])
    expect team.on_air() == [cash, both, hid, bridge] and team.replies_for(1) == [charge, cover_up]

    expect team.retract(cover_up, 1) == [cover_up]
    expect team.checker.client.get(charge).json_at("is_cleared") == "true"
    expect team.on_air() == [bridge] and team.held() == 3

    _ = ok(team.reporter.client.delete(second))
    expect team.on_air() == [bridge] and team.needs(charge) == unsigned
    team.put_text(reply, denial)
    team.clear(charge)
    expect team.on_air() == [cash, denial, bridge]
  })
}

test "a reply that makes an allegation of its own airs with the reply to that" {
  with_server(() => {
    blame = "The mayor denies it, and Acme used weak steel."
    sound = "Acme says that its steel is sound."
    Story { team, sentence, reply, charge, .. } = cleared_story(blame)
    steel = team.add_supported(reply, "Acme used weak steel.")
    acme = team.hear(steel, "Acme")
    team.tie(acme, team.add_sentence(sound))
    expect team.needs(charge) == "[]" and team.on_air().is_empty()
    team.clear(steel)
    expect team.on_air() == [cash, blame, sound]

    team.tie(acme, sentence)
    expect team.needs(charge) == "[]" and team.needs(steel) == unsigned and team.on_air().is_empty()
    team.clear(steel)
    expect team.on_air() == [cash, blame] and team.held() == 1
  })
}

test "a sentence can give the side of each party whom it criticizes" {
  with_server(() => {
    text = "The mayor and his aide, who both deny it, took cash."
    story = Story(text)
    Story { team, sentence, charge, mayor, .. } = story
    story.hear_mayor()
    aide = team.hear(charge, "The aide")
    elsewhere = tie_body(last_id(Team("bo").add_sentence()))
    expect team.reporter.client.put("{mayor}/sentence", elsewhere).status() == 404

    team.tie(mayor, sentence)
    expect team.needs(charge) == `["reply_sentence","checker","editor"]`
    team.tie(aide, sentence)
    team.clear(charge)
    expect team.on_air() == [text] and team.replies_for(0) == [charge]
  })
}

test "a reply airs only in the words that were signed for" {
  with_server(() => {
    Story { team, reply, charge, .. } = cleared_story()
    (reporter, told) = (team.reporter.client, "The mayor told Al Reyes that it's false.")
    seen = json.object().put("revision", reporter.get(charge).int_at("revision")).finish()
    team.put_text(reply, told)
    expect reporter.get(charge).text_at("criticized.0.reply_sentence.text") == told
    expect team.on_air().is_empty()
    expect refusal(team.checker.client.put("{charge}/sign-off", seen)) == "409 stale_revision"
    team.clear(charge)
    expect team.on_air() == [cash, told]

    _ = ok(team.make_confidential(1, "Al Reyes"))
    expect team.on_air().is_empty() and team.needs(charge) == unsigned
    expect reporter.delete(reply).status() == 204
    expect not reporter.get(charge).json_at("criticized.0").contains("reply_sentence")
    expect team.needs(charge) == `["reply_sentence","checker","editor"]`
  })
}

test "sign-offs that race a change to the reply don't survive it" {
  is_deleted = each(false, true)
  with_server(() => {
    Story { team, reply, charge, .. } = cleared_story()
    partner = team.partner.client
    seen = json.object().put("revision", partner.get(charge).int_at("revision")).finish()
    _ = simulate(only: [], () => tasks.map_index(3, who => match who {
      0 => team.checker.client.put("{charge}/sign-off", seen)
      1 => ok(
        if is_deleted { partner.delete(reply) } else { partner.put(reply, text_body("Yes.")) }
      )
      else => team.editor.client.put("{charge}/sign-off", seen)
    }))

    expect partner.get(charge).json_at("sign_offs") == "[]" and team.on_air().is_empty()
  })
}
