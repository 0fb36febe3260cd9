import json
import random
import tasks
import server/scenarios
import ./newsroom {
  firsthand, heard_from, last_id, ok, refusal, Team, unreached_witness, with_server,
}

with scenarios

const cash = "The mayor took cash."
const shouted = "THE MAYOR TOOK CASH!"

fn new_team() -> Team {
  team = Team()
  team.add_four_sources()
  team
}

fn Team.add_unsigned(self, text: Str) -> Text { @add_claim(@add_sentence(text), text: text) }

test "a correction to the story holds its tease, until the two agree" {
  with_server(() => {
    team = new_team()
    (story, tease) = (team.add_cleared(cash, [1, 2]), team.add_cleared(shouted, [1, 2]))
    team.put_account(story, 2, heard_from(1))
    expect team.on_air().is_empty() and team.held() == 2
    expect team.count(tease) == 2 and team.needs(tease) == `["checker","editor"]`

    expect refusal(team.checker.sign(story)) == "409 needs_support"
    expect refusal(team.checker.client.put("{tease}/sign-off", `{"revision":3}`))
      == "409 stale_revision"
    refused = team.checker.sign(tease)
    expect refusal(refused) == "409 accounts_differ"
    expect refused.text_at("message")
      == "Source 2 has a different account in claim {last_id(story)}, which has the same words."

    team.confirm(story, [3])
    expect refusal(team.editor.sign(story)) == "409 accounts_differ"
    team.put_account(tease, 2, heard_from(1))
    team.confirm(tease, [3])
    for path in [story, tease] { team.clear(path) }
    expect team.on_air() == [cash, shouted]
  })
}

test "a claim that's reworded holds just the copies that it disagrees with, even once it's cut" {
  with_server(() => {
    team = new_team()
    (story, _) = (team.add_cleared(cash, [1, 2]), team.add_cleared(shouted, [1, 3]))
    (other, third) = (team.add_unsigned("He took money."), team.add_unsigned(cash))
    team.put_account(other, 2, heard_from(1))
    team.put_account(third, 1, unreached_witness)
    expect team.on_air() == [cash, shouted]

    team.put_text(other, cash)
    expect team.on_air() == [shouted]
    _ = ok(team.reporter.client.delete(other))
    expect team.needs(story) == `["checker","editor"]`
    team.clear(story)
    expect team.on_air() == [cash, shouted]
  })
}

test "deleting the account that differs lets a claim be signed again, and restores no sign-off" {
  with_server(() => {
    team = new_team()
    (story, tease) = (team.add_cleared(cash, [1, 2]), team.add_unsigned(shouted))
    team.put_account(tease, 2, heard_from(1))
    expect refusal(team.checker.sign(story)) == "409 accounts_differ"
    expect team.needs(story) == `["checker","editor"]`

    _ = ok(team.reporter.client.delete("{tease}/accounts/2"))
    expect team.on_air().is_empty() and team.needs(story) == `["checker","editor"]`
    team.clear(story)
    expect team.on_air() == [cash] and team.held() == 1
  })
}

test "a source who retracts is no longer disagreed about" {
  with_server(() => {
    team = new_team()
    (story, tease) = (team.add_cleared(cash, [1, 2, 3]), team.add_unsigned(shouted))
    team.put_account(tease, 2, heard_from(1))
    expect team.needs(story) == `["checker","editor"]`
    _ = team.retract(tease, 2)
    team.clear(story)
  })
}

test "the editor hears of a namesake before a disagreement" {
  with_server(() => {
    team = new_team()
    (story, tease) = (team.add_cleared(cash, [1, 3]), team.add_unsigned(shouted))
    team.put_account(tease, 3, heard_from(1))
    _ = ok(team.add_source(team.partner, "Dana Voss", is_confidential: true))
    expect refusal(team.editor.sign(story)) == "409 namesakes"
  })
}

test "sign-offs on a tease that race a correction to its story don't survive it" {
  with_server(() => {
    team = new_team()
    (story, tease) = (team.add_unsigned(cash), team.add_unsigned(shouted))
    team.confirm(tease, [1, 2])
    _ = simulate(only: [], () => tasks.map_index(3, who => match who {
      0 => team.checker.client.put("{tease}/sign-off", `{"revision":3}`)
      1 => ok(team.reporter.put_account(story, 2, heard_from(1)))
      else => team.editor.client.put("{tease}/sign-off", `{"revision":3}`)
    }))

    expect team.needs(tease) == `["checker","editor"]`
  })
}

// The rest is a plain model. Wordings that have a `gist` in common are the same words.
table Wording | text: Str              | gists: Str {
  story       | "The mayor took cash." | "a"
  tease       | "THE MAYOR TOOK CASH!" | "a"
  subscript   | "τῳ"                   | "bc"
  capitals    | "ΤΩΙ"                  | "b"
  bare        | "τω"                   | "c"
}

fn Wording.matches(self, other: Wording) -> Bool { @gists.bytes.any(gist => other.gists.has(gist)) }

// `informants` has a set for each account, which is empty if it's firsthand.
data ModelClaim {
  path: Text,
  wording: Wording,
  informants: Map<Int, Set<Int>> = Map(),
  recanters: List<Int> = [],
  is_signed: Bool = false,
}

// The steps are about sources 1 to 4. Sources 5 and 6 give every claim its support.
const drawn_sources = 4

// `recanters` took everything back.
type Model {
  team: Team,
  people: List<Int> = [0, 1, 2, 3, 4],
  recanters: List<Int> = [],
  retractions: List<(Int, Wording)> = [],
  claims: List<ModelClaim> = [],
}

// Returns the message of each refusal that would be true of this claim.
fn Model.complaints(self, made: ModelClaim) -> List<Text> {
  var found = List<Text>()
  for other in @claims.filter(other => other.wording.matches(made.wording)) {
    gone = (@recanters + made.recanters + other.recanters).map(source => @people[source])
    for source, told in made.informants {
      if gone.has(@people[source]) or (other.informants.get(source) else told) == told { continue }
      id = last_id(other.path)
      found.push("Source {source} has a different account in claim {id}, which has the same words.")
    }
  }

  found
}

fn Model.settle(edit self) {
  for (source, wording) in @retractions {
    for edit made in @claims {
      if made.wording.matches(wording) { made.recanters.push_unique(source) }
    }
  }

  for at in 0..@claims.size {
    if not @complaints(@claims[at]).is_empty() { @claims[at].is_signed = false }
  }
}

fn Model.record(edit self, at: Int, source: Int, edit rng: random.Rng) {
  informants = List.filled_by(rng.below(4), _ => 5 + Int(rng.below(2)))
  account = json.object().put("is_interviewed", rng.below(2) == 0)
  body = if informants.is_empty() {
    account.put("knowledge", "firsthand")
  } else {
    account.object("knowledge", json.object().put("heard_from", informants))
  }

  edit made = @claims[at]
  revision = @team.reporter.client.get(made.path).int_at("revision")
  reply = @team.reporter.put_account(made.path, source, body.finish())
  if reply.status() != 200 {
    expect refusal(reply) == "409 retracted"
    return
  }

  made.informants[source] = Set.of(informants)
  if reply.int_at("revision") != revision { made.is_signed = false }
}

fn Model.sign(edit self, at: Int) {
  complaints = @complaints(@claims[at])
  reply = @team.checker.sign(@claims[at].path)
  expect reply.status() == if complaints.is_empty() { 200 } else { 409 }
  if reply.status() == 200 {
    @claims[at].is_signed = true
  } else {
    expect refusal(reply) == "409 accounts_differ" and complaints.has(reply.text_at("message"))
  }
}

fn Model.take_step(edit self, edit rng: random.Rng) {
  wording = Wording.all[rng.below(Wording.all.size)]
  if @claims.size < 5 {
    added = @team.add_unsigned(wording.text)
    @team.confirm(added, [5, 6])
    return @claims.push(ModelClaim { path: added, wording })
  }

  (at, source) = (Int(rng.below(@claims.size)), 1 + Int(rng.below(drawn_sources)))
  path = @claims[at].path
  match rng.below(40) {
    0..=17 => @record(at, source, edit rng)
    18..=28 => for each_claim in 0..@claims.size { @sign(each_claim) }
    29..=33 => {
      @team.put_text(path, wording.text)
      if wording != @claims[at].wording { @claims[at].is_signed = false }
      @claims[at].wording = wording
    }
    34..=36 => if @claims[at].informants.has(source) {
      expect @team.retract(path, source).is_empty()
      @retractions.push((source, @claims[at].wording))
    }
    37 => {
      _ = ok(@team.retract_all(@team.reporter, source))
      @recanters.push(source)
    }
    38 => {
      other = 1 + Int(rng.below(drawn_sources))
      @team.mark_as_one(source, other)
      @people =
        @people.map(person => if person == @people[source] { @people[other] } else { person })
    }
    else => _ = ok(@team.reporter.client.delete(@claims.remove(at).path))
  }
}

test "claims lose their sign-offs, and can't be signed, just when they disagree" (seed: u64) {
  set_time_limit(2m)
  with_server(() => {
    var rng = random.new(seed), model = Model { team: Team() }
    for source in 1..=6 {
      _ = ok(model.team.add_source(model.team.reporter, "Witness {source}", source % 2 == 0))
    }

    for _ in 0..100 {
      model.take_step(edit rng)
      model.settle()
      for made in model.claims {
        expect model.team.needs(made.path)
          == if made.is_signed { `["editor"]` } else { `["checker","editor"]` }
      }
    }
  })
}
