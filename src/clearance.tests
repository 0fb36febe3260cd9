// Runs drawn steps on the server and on a plain model. The proofs say what may never be saved, and
// this also shows that each fair request is accepted, and voids no more sign-offs than it should.
import json
import random
import server/scenarios { kill, Reply, start }
import ./newsroom { firsthand, ok, refusal, Team, text_body, with_server }

// Wordings with the same `gist` are the same words.
table Wording | text: Str                    | gist: Int {
  cash        | "The mayor took cash."       | 1
  shouted     | "THE MAYOR TOOK CASH!"       | 1
  accented    | "The mayör, took  cash"      | 1
  longer      | "The mayor took cash twice." | 2
  january     | "It was paid on 1/11."       | 3
  dashed      | "It was paid on 1-11."       | 3
  november    | "It was paid on 11/1."       | 4
}

fn draw_wording(edit rng: random.Rng) -> Wording { Wording.all[rng.below(Wording.all.size)] }

data ModelRetraction { source: Int, wording: Wording }

// Every account is firsthand. chains.tests has a model of hearsay.
data ModelClaim {
  path: Text,
  sentence: Int,
  wording: Wording,
  is_serious: Bool,
  witnesses: List<Int> = [],
  recanters: List<Int> = [],
  signed: List<Role> = [],
}

data ModelSentence { path: Text, text: Text, is_cut: Bool = false }

// `people` has a person for each source, and `recanters` the sources who took everything back.
type Model {
  team: Team,
  people: Map<Int, Int> = Map(),
  recanters: List<Int> = [],
  retractions: List<ModelRetraction> = [],
  sentences: List<ModelSentence> = [],
  claims: List<ModelClaim> = [],
}

fn Model.count(self, made: ModelClaim) -> Int {
  gone = (@recanters + made.recanters).map(source => @people[source])
  Set.of(made.witnesses.map(source => @people[source])).count(person => not gone.has(person))
}

fn Model.is_short(self, made: ModelClaim) -> Bool { @count(made) < 2 }

// A retraction reaches each claim that has its words, and never leaves it.
fn Model.reach_claims(edit self) {
  for retraction in @retractions {
    for edit made in @claims {
      if made.wording.gist == retraction.wording.gist {
        made.recanters.push_unique(retraction.source)
      }
    }
  }
}

fn is_confidential(source: Int) -> Bool { source % 2 == 0 }

// Whether one of `recanters` is this source, as far as the reader may know.
fn Model.is_among(self, recanters: [Int], source: Int, is_editor: Bool) -> Bool {
  recanters.any(other => {
    is_mark_known = is_editor or not (is_confidential(source) or is_confidential(other))
    other == source or (is_mark_known and @people[other] == @people[source])
  })
}

fn Model.retracted_claims(self, source: Int, is_editor: Bool) -> Text {
  var texts = List<Text>()
  for retraction in @retractions {
    if @is_among([retraction.source], source, is_editor) {
      texts.push_unique(retraction.wording.text)
    }
  }

  json.encode(texts)
}

fn Model.check_sources_shown(self) {
  for (reader, is_editor) in [(@team.checker.client, false), (@team.editor.client, true)] {
    listed = reader.get("{@team.path}/sources")
    for source in 1..=source_count {
      expect listed.json_at("sources.{source - 1}.is_retracted")
        == "{@is_among(@recanters, source, is_editor)}"
      expect listed.json_at("sources.{source - 1}.retracted_claims")
        == @retracted_claims(source, is_editor)
    }
  }
}

fn Model.check_claim_shown(self, made: ModelClaim) {
  for (reader, is_editor) in [(@team.checker.client, false), (@team.editor.client, true)] {
    shown = reader.get(made.path)
    expect shown.int_at("support.independent_chains") == @count(made)
    for at, source in made.witnesses {
      expect shown.json_at("accounts.{at}.is_retracted")
        == "{@is_among(@recanters + made.recanters, source, is_editor)}"
      expect shown.json_at("accounts.{at}.retracted_claims") == @retracted_claims(source, is_editor)
    }
  }
}

fn ModelClaim.is_cleared(self) -> Bool {
  @signed.has(:checker) and @signed.has(:editor) and (not @is_serious or @signed.has(:lawyer))
}

fn Model.on_air(self) -> List<Text> {
  var texts = List<Text>()
  for at, sentence in @sentences {
    own = @claims.filter(made => made.sentence == at)
    if not own.is_empty() and own.all(made => made.is_cleared()) { texts.push(sentence.text) }
  }

  texts
}

// Expects this refusal if `is_due`, and otherwise a success. Returns whether it succeeded.
fn is_accepted(reply: Reply, is_due: Bool, code: Str) -> Bool {
  if is_due {
    expect reply.status() == 409 and refusal(reply) == "409 {code}"
  } else {
    _ = ok(reply)
  }

  not is_due
}

fn Model.reopen_sentence(edit self, sentence: Int) {
  for edit made in @claims {
    if made.sentence == sentence { made.signed.clear() }
  }
}

fn Model.reopen_short(edit self, take reply: Reply) {
  var reopened = List<Text>()
  for at in 0..@claims.size {
    if @claims[at].signed.is_empty() or not @is_short(@claims[at]) { continue }
    @claims[at].signed.clear()
    reopened.push(@claims[at].path)
  }

  expect @team.reopened(reply).sorted() == reopened.sorted()
}

fn Model.add_claim(edit self, sentence: Int, is_serious: Bool, wording: Wording) {
  path = @team.add_claim(@sentences[sentence].path, is_serious, wording.text)
  @claims.push(ModelClaim { path, sentence, wording, is_serious })
  @reach_claims()
}

fn Model.reword_claim(edit self, at: Int, wording: Wording) {
  _ = ok(@team.reporter.client.put(@claims[at].path, text_body(wording.text)))
  if wording != @claims[at].wording { @claims[at].signed.clear() }
  @claims[at].wording = wording
  @reach_claims()
}

fn Model.confirm(edit self, at: Int, source: Int) {
  reply = @team.reporter.client.put("{@claims[at].path}/accounts/{source}", firsthand)
  has_retracted = @is_among(@recanters + @claims[at].recanters, source, is_editor: false)
  if is_accepted(reply, has_retracted, "retracted") and not @claims[at].witnesses.has(source) {
    @claims[at].witnesses.push(source)
    @claims[at].signed.clear()
  }
}

fn Model.remove_account(edit self, at: Int, source: Int) {
  reply = @team.reporter.client.delete("{@claims[at].path}/accounts/{source}")
  has_retracted = @is_among(@recanters + @claims[at].recanters, source, is_editor: false)
  if not @claims[at].witnesses.has(source) {
    expect reply.status() == 404
  } else if is_accepted(reply, has_retracted, "retracted") {
    @claims[at].witnesses.retain(other => other != source)
    @claims[at].signed.clear()
  }
}

fn Model.sign(edit self, at: Int, role: Role) {
  signer = [@team.reporter, @team.checker, @team.editor, @team.lawyer][Int(role)]
  if is_accepted(signer.sign(@claims[at].path), @is_short(@claims[at]), "needs_support") {
    @claims[at].signed.push_unique(role)
  }
}

fn Model.retract_one(edit self, at: Int, source: Int) {
  reply = @team.reporter.client.post("{@claims[at].path}/accounts/{source}/retraction", "")
  if not @claims[at].witnesses.has(source) {
    expect reply.status() == 404
    return
  }

  if not @claims[at].recanters.has(source) {
    @retractions.push(ModelRetraction { source, wording: @claims[at].wording })
    @reach_claims()
  }

  @reopen_short(reply)
}

fn Model.retract_all(edit self, source: Int) {
  @recanters.push(source)
  @reopen_short(@team.editor.client.post("{@team.path}/sources/{source}/retraction", ""))
}

fn Model.mark(edit self, source: Int, other: Int) {
  (merged, kept) = (@people[source], @people[other])
  for id in @people.keys() {
    if @people[id] == merged { @people[id] = kept }
  }

  body = json.object().put("other", other).finish()
  @reopen_short(@team.editor.client.post("{@team.path}/sources/{source}/same-person", body))
}

fn Model.reword(edit self, sentence: Int) {
  @sentences[sentence].text.add(" Really.")
  _ = ok(@team.reporter.client.put(@sentences[sentence].path, text_body(@sentences[sentence].text)))
  @reopen_sentence(sentence)
}

fn Model.cut_claim(edit self, at: Int) {
  _ = ok(@team.reporter.client.delete(@claims[at].path))
  @reopen_sentence(@claims.remove(at).sentence)
}

fn Model.cut_sentence(edit self, sentence: Int) {
  _ = ok(@team.reporter.client.delete(@sentences[sentence].path))
  @sentences[sentence].is_cut = true
  @claims.retain(made => made.sentence != sentence)
}

const source_count = 6

// Most steps build toward clearance, so that the others have something to take away.
fn Model.take_step(edit self, edit rng: random.Rng) {
  if @claims.size < 3 {
    text = "Sentence {@sentences.size}."
    @sentences.push(ModelSentence { path: @team.add_sentence(text), text })
    return @add_claim(@sentences.size - 1, rng.below(3) == 0, draw_wording(edit rng))
  }

  (at, source) = (Int(rng.below(@claims.size)), 1 + Int(rng.below(source_count)))
  sentence = @claims[at].sentence
  match rng.below(39) {
    0..=8 => @confirm(at, source)
    9..=18 => for role in [Role.checker, :editor] { @sign(at, role) }
    19..=21 => @sign(at, :lawyer)
    22..=24 => @retract_one(at, source)
    25 => @retract_all(source)
    26 => @mark(source, 1 + rng.below(source_count))
    27 => @reword(sentence)
    28 => @add_claim(sentence, false, draw_wording(edit rng))
    29 => @cut_claim(at)
    30 => @cut_sentence(sentence)
    31..=33 => @remove_account(at, source)
    34..=36 => @reword_claim(at, draw_wording(edit rng))
    37 => @retract_one(at, rng.choice(@claims[at].witnesses) else source)
    else => {
      kill()
      start([])
    }
  }
}

test "the may-air list follows a plain model through edits, retractions and restarts" (seed: u64)
    with scenarios {
  set_time_limit(2m)
  with_server(() => {
    var rng = random.new(seed), model = Model { team: Team() }
    for source in 1..=source_count {
      _ = ok(
        model.team.add_source(model.team.reporter, "Witness {source}", is_confidential(source))
      )
      model.people[source] = source
    }

    for _ in 0..100 {
      model.take_step(edit rng)
      model.check_sources_shown()
      for made in model.claims { model.check_claim_shown(made) }
      expected = model.on_air()
      expect model.team.on_air() == expected
      expect model.team.lawyer.client.get("{model.team.path}/may-air").int_at("held")
        == model.sentences.count(sentence => not sentence.is_cut) - expected.size
    }
  })
}
