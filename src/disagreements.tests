import json
import tasks
import server/scenarios
import ./newsroom { firsthand, heard_from, last_id, ok, refusal, Team, with_server }

with scenarios

const cash = "The mayor took cash."
const shouted = "THE MAYOR TOOK CASH!"

fn new_team() -> Team {
  team = Team()
  team.add_four_sources()
  team
}

fn Team.add_unsigned(self, text: Str) -> Text { @add_claim(@add_sentence(text), text: text) }

fn Team.put_account(self, claim_path: Str, source: Int, account: Str) {
  _ = ok(@reporter.client.put("{claim_path}/accounts/{source}", account))
}

test "a correction to the story holds its tease, until the two agree" {
  with_server(() => {
    team = new_team()
    (story, tease) = (team.add_cleared(cash, [1, 2]), team.add_cleared(shouted, [1, 2]))
    team.put_account(story, 2, heard_from(1))
    expect team.on_air().is_empty() and team.held() == 2
    expect team.count(tease) == 2 and team.needs(tease) == `["checker","editor"]`

    expect refusal(team.checker.sign(story)) == "409 needs_support"
    expect refusal(team.checker.client.put("{tease}/sign-off", `{"revision":3}`))
      == "409 stale_revision"
    refused = team.checker.sign(tease)
    expect refusal(refused) == "409 accounts_differ"
    expect refused.text_at("message")
      == "Source 2 has a different account in claim {last_id(story)}, which has the same words."

    team.confirm(story, [3])
    expect refusal(team.editor.sign(story)) == "409 accounts_differ"
    team.put_account(tease, 2, heard_from(1))
    team.confirm(tease, [3])
    for path in [story, tease] { team.clear(path) }
    expect team.on_air() == [cash, shouted]
  })
}

test "a claim that's reworded holds just the copies that it disagrees with, even once it's cut" {
  with_server(() => {
    team = new_team()
    (story, _) = (team.add_cleared(cash, [1, 2]), team.add_cleared(shouted, [1, 3]))
    (other, third) = (team.add_unsigned("He took money."), team.add_unsigned(cash))
    team.put_account(other, 2, heard_from(1))
    team.put_account(third, 1, `{"is_interviewed":false,"knowledge":"firsthand"}`)
    expect team.on_air() == [cash, shouted]

    team.put_text(other, cash)
    expect team.on_air() == [shouted]
    _ = ok(team.reporter.client.delete(other))
    expect team.needs(story) == `["checker","editor"]`
    team.clear(story)
    expect team.on_air() == [cash, shouted]
  })
}

test "a source who retracts is no longer disagreed about" {
  with_server(() => {
    team = new_team()
    (story, tease) = (team.add_cleared(cash, [1, 2, 3]), team.add_unsigned(shouted))
    team.put_account(tease, 2, heard_from(1))
    expect team.needs(story) == `["checker","editor"]`
    _ = team.retract(tease, 2)
    team.clear(story)
  })
}

test "the editor hears of a namesake before a disagreement" {
  with_server(() => {
    team = new_team()
    (story, tease) = (team.add_cleared(cash, [1, 3]), team.add_unsigned(shouted))
    team.put_account(tease, 3, heard_from(1))
    _ = ok(team.add_source(team.partner, "Dana Voss", is_confidential: true))
    expect refusal(team.editor.sign(story)) == "409 namesakes"
  })
}

test "sign-offs on a tease that race a correction to its story don't survive it" {
  with_server(() => {
    team = new_team()
    (story, tease) = (team.add_unsigned(cash), team.add_unsigned(shouted))
    team.confirm(tease, [1, 2])
    _ = simulate(only: [], () => tasks.map_index(3, who => match who {
      0 => team.checker.client.put("{tease}/sign-off", `{"revision":3}`)
      1 => ok(team.reporter.client.put("{story}/accounts/2", heard_from(1)))
      else => team.editor.client.put("{tease}/sign-off", `{"revision":3}`)
    }))

    expect team.needs(tease) == `["checker","editor"]`
  })
}
