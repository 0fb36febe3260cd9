// A plain model of the whole service: claims, retractions, marks, replies, passes and what may air.
// Each test runs drawn steps on it and on the server. The proofs say what may never be saved, and
// this also shows that each fair request is accepted, and voids no more sign-offs than it should.
import json
import random
import server/scenarios { kill, Reply, start, wait }
import ./newsroom { due_in, firsthand, last_id, ok, refusal, Team, text_body, with_server }
import ./roles { Role }

// Wordings with the same `gist` are the same words.
table Wording | text: Str                    | gist: Int {
  cash        | "The mayor took cash."       | 1
  shouted     | "THE MAYOR TOOK CASH!"       | 1
  accented    | "The mayör, took  cash"      | 1
  longer      | "The mayor took cash twice." | 2
  january     | "It was paid on 1/11."       | 3
  dashed      | "It was paid on 1-11."       | 3
  november    | "It was paid on 11/1."       | 4
}

fn draw_wording(edit rng: random.Rng) -> Wording { Wording.all[rng.below(Wording.all.size)] }

data ModelRetraction { source: Int, wording: Wording }

// `reply` is the position of the sentence that they're tied to.
data ModelParty { path: Text, status: Text = "not_asked", is_overdue: Bool = false, reply: Int? }

// Every account is firsthand. chains.tests has a model of hearsay.
data ModelClaim {
  path: Text,
  sentence: Int,
  wording: Wording,
  is_serious: Bool,
  witnesses: List<Int> = [],
  recanters: List<Int> = [],
  signed: List<Role> = [],
  parties: List<ModelParty> = [],
}

data ModelSentence { path: Text, text: Text, is_passed: Bool = false }

// `people` has a person for each source, and `recanters` the sources who took everything back.
// `order` has the positions of the sentences that aren't cut, as the script has them.
type Model {
  team: Team,
  people: Map<Int, Int> = Map(),
  recanters: List<Int> = [],
  retractions: List<ModelRetraction> = [],
  sentences: List<ModelSentence> = [],
  order: List<Int> = [],
  claims: List<ModelClaim> = [],
}

fn Model.count(self, made: ModelClaim) -> Int {
  gone = (@recanters + made.recanters).map(source => @people[source])
  Set.of(made.witnesses.map(source => @people[source])).count(person => not gone.has(person))
}

fn Model.is_short(self, made: ModelClaim) -> Bool { @count(made) < 2 }

// A retraction reaches each claim that has its words, and never leaves it.
fn Model.reach_claims(edit self) {
  for retraction in @retractions {
    for edit made in @claims {
      if made.wording.gist == retraction.wording.gist {
        made.recanters.push_unique(retraction.source)
      }
    }
  }
}

fn is_confidential(source: Int) -> Bool { source % 2 == 0 }

// Whether one of `recanters` is this source, as far as the reader may know.
fn Model.is_among(self, recanters: [Int], source: Int, is_editor: Bool) -> Bool {
  recanters.any(other => {
    is_mark_known = is_editor or not (is_confidential(source) or is_confidential(other))
    other == source or (is_mark_known and @people[other] == @people[source])
  })
}

fn Model.retracted_claims(self, source: Int, is_editor: Bool) -> Text {
  var texts = List<Text>()
  for retraction in @retractions {
    if @is_among([retraction.source], source, is_editor) {
      texts.push_unique(retraction.wording.text)
    }
  }

  json.encode(texts)
}

fn Model.check_sources_shown(self) {
  for (reader, is_editor) in [(@team.checker.client, false), (@team.editor.client, true)] {
    listed = reader.get("{@team.path}/sources")
    for source in 1..=source_count {
      expect listed.json_at("sources.{source - 1}.is_retracted")
        == "{@is_among(@recanters, source, is_editor)}"
      expect listed.json_at("sources.{source - 1}.retracted_claims")
        == @retracted_claims(source, is_editor)
    }
  }
}

fn Model.check_claim_shown(self, made: ModelClaim) {
  for (reader, is_editor) in [(@team.checker.client, false), (@team.editor.client, true)] {
    shown = reader.get(made.path)
    expect shown.int_at("support.independent_chains") == @count(made)
    for at, source in made.witnesses {
      expect shown.json_at("accounts.{at}.is_retracted")
        == "{@is_among(@recanters + made.recanters, source, is_editor)}"
      expect shown.json_at("accounts.{at}.retracted_claims") == @retracted_claims(source, is_editor)
    }
  }
}

fn Model.needs(self, made: ModelClaim) -> List<Text> {
  needs: List<(Text, Bool)> = [
    ("support", @is_short(made)),
    ("request_for_response", made.parties.any(party => party.status == "not_asked")),
    ("response", made.parties.any(party => party.status == "waiting")),
    ("reply_sentence", made.parties.any(party => party.reply is none)),
    ("checker", not made.signed.has(:checker)),
    ("editor", not made.signed.has(:editor)),
    ("lawyer", made.is_serious and not made.signed.has(:lawyer)),
  ]
  needs.filter(need => need.1).map(need => need.0)
}

fn ModelClaim.is_tied_to(self, sentence: Int) -> Bool {
  @parties.any(party => party.reply == sentence)
}

fn Model.may_air(self, sentence: Int) -> Bool {
  var joined: List<Int> = [sentence]
  for _ in @sentences {
    for made in @claims {
      ends = [made.sentence] + made.parties.filter_map(party => party.reply)
      if not ends.any(end => joined.has(end)) { continue }
      for end in ends { joined.push_unique(end) }
    }
  }

  claims = @claims.filter(made => joined.has(made.sentence))
  if claims.is_empty() { return @sentences[sentence].is_passed }
  claims.all(made => @needs(made).is_empty())
}

fn Model.check_on_air(self) {
  expected = @order.filter(at => @may_air(at)).map(at => @sentences[at].text)
  expect @team.on_air() == expected
  expect @team.lawyer.client.get("{@team.path}/may-air").int_at("held")
    == @order.size - expected.size
}

fn Model.check_replies_shown(self) {
  reader = @team.checker.client
  script = reader.get(@team.path)
  claims = @order.flat_map(sentence => @claims.filter(made => made.sentence == sentence))
  for at, sentence in @order {
    tied = claims.filter(made => made.is_tied_to(sentence)).map(made => last_id(made.path))
    expect script.json_at("sentences.{at}.replies_for") == json.encode(tied)
    expect script.json_at("sentences.{at}.may_air") == "{@may_air(sentence)}"
  }

  for made in claims {
    shown = reader.get(made.path)
    expect shown.json_at("needs") == json.encode(@needs(made))
    for at, party in made.parties {
      expect shown.text_at("criticized.{at}.status") == party.status
      if party.reply is some(reply) {
        expect shown.text_at("criticized.{at}.reply_sentence.text") == @sentences[reply].text
      }
    }
  }
}

fn Model.check_passes_shown(self) {
  expect @team.passers().map(passer => passer is not none)
    == @order.map(at => @sentences[at].is_passed)
}

// Expects this refusal if `is_due`, and otherwise a success. Returns whether it succeeded.
fn is_accepted(reply: Reply, is_due: Bool, code: Str) -> Bool {
  if is_due { expect refusal(reply) == "409 {code}" } else { _ = ok(reply) }

  not is_due
}

fn Model.reopen_sentence(edit self, sentence: Int) {
  @sentences[sentence].is_passed = false
  for edit made in @claims {
    if made.sentence == sentence or made.is_tied_to(sentence) { made.signed.clear() }
  }
}

fn Model.lose_ties(edit self, take parties: List<ModelParty>) {
  for reply in parties.filter_map(party => party.reply) { @reopen_sentence(reply) }
}

fn Model.reopen_short(edit self, take reply: Reply) {
  var reopened = List<Text>()
  for at in 0..@claims.size {
    if @claims[at].signed.is_empty() or not @is_short(@claims[at]) { continue }
    @claims[at].signed.clear()
    reopened.push(@claims[at].path)
  }

  expect @team.reopened(reply).sorted() == reopened.sorted()
}

fn Model.add_claim(edit self, sentence: Int, is_serious: Bool, wording: Wording) {
  path = @team.add_claim(@sentences[sentence].path, is_serious, wording.text)
  @claims.push(ModelClaim { path, sentence, wording, is_serious })
  @reach_claims()
}

fn Model.reword_claim(edit self, at: Int, wording: Wording) {
  _ = ok(@team.reporter.client.put(@claims[at].path, text_body(wording.text)))
  if wording != @claims[at].wording {
    @claims[at].signed.clear()
    for edit party in @claims[at].parties { party.status = "not_asked" }
  }

  @claims[at].wording = wording
  @reach_claims()
}

fn Model.confirm(edit self, at: Int, source: Int) {
  reply = @team.reporter.put_account(@claims[at].path, source, firsthand)
  has_retracted = @is_among(@recanters + @claims[at].recanters, source, is_editor: false)
  if is_accepted(reply, has_retracted, "retracted") and not @claims[at].witnesses.has(source) {
    @claims[at].witnesses.push(source)
    @claims[at].signed.clear()
  }
}

fn Model.remove_account(edit self, at: Int, source: Int) {
  reply = @team.reporter.client.delete("{@claims[at].path}/accounts/{source}")
  has_retracted = @is_among(@recanters + @claims[at].recanters, source, is_editor: false)
  if not @claims[at].witnesses.has(source) {
    expect reply.status() == 404
  } else if is_accepted(reply, has_retracted, "retracted") {
    @claims[at].witnesses.retain(other => other != source)
    @claims[at].signed.clear()
  }
}

fn Model.sign(edit self, at: Int, role: Role) {
  signer = [@team.reporter, @team.checker, @team.editor, @team.lawyer][Int(role)]
  need = @needs(@claims[at]).first() else ""
  is_early = need is "support" | "request_for_response" | "response" | "reply_sentence"
  if is_accepted(signer.sign(@claims[at].path), is_early, "needs_{need}") {
    @claims[at].signed.push_unique(role)
  }
}

fn Model.retract_one(edit self, at: Int, source: Int) {
  reply = @team.reporter.client.post("{@claims[at].path}/accounts/{source}/retraction", "")
  if not @claims[at].witnesses.has(source) {
    expect reply.status() == 404
    return
  }

  wording = @claims[at].wording
  if not @retractions.any(made => made.source == source and made.wording.gist == wording.gist) {
    @retractions.push(ModelRetraction { source, wording })
    @reach_claims()
  }

  @reopen_short(reply)
}

fn Model.retract_all(edit self, source: Int) {
  @recanters.push(source)
  @reopen_short(@team.retract_all(@team.editor, source))
}

fn Model.mark(edit self, source: Int, other: Int) {
  (merged, kept) = (@people[source], @people[other])
  for id in @people.keys() {
    if @people[id] == merged { @people[id] = kept }
  }

  body = json.object().put("other", other).finish()
  @reopen_short(@team.editor.client.post("{@team.path}/sources/{source}/same-person", body))
}

fn Model.reword(edit self, sentence: Int) {
  @sentences[sentence].text.add(" Really.")
  _ = ok(@team.reporter.client.put(@sentences[sentence].path, text_body(@sentences[sentence].text)))
  @reopen_sentence(sentence)
}

fn Model.cut_claim(edit self, at: Int) {
  _ = ok(@team.reporter.client.delete(@claims[at].path))
  cut = @claims.remove(at)
  @reopen_sentence(cut.sentence)
  @lose_ties(cut.parties)
}

fn Model.cut_sentence(edit self, sentence: Int) {
  _ = ok(@team.reporter.client.delete(@sentences[sentence].path))
  @order.retain(other => other != sentence)
  @lose_ties(@claims.filter(made => made.sentence == sentence).flat_map(made => made.parties))
  @claims.retain(made => made.sentence != sentence)
  @reopen_sentence(sentence)
  for edit made in @claims {
    for edit party in made.parties {
      if party.reply == sentence { party.reply = none }
    }
  }
}

fn Model.add_sentence(edit self) -> Int {
  text = "Sentence {@sentences.size}."
  @order.push(@sentences.size)
  @sentences.push(ModelSentence { path: @team.add_sentence(text), text })
  @sentences.size - 1
}

fn Model.pass(edit self, sentence: Int, words: Str) {
  reply = @team.editor.pass(@sentences[sentence].path, words)
  if is_accepted(reply, words != @sentences[sentence].text, "stale_text") {
    @sentences[sentence].is_passed = true
  }
}

fn Model.withdraw_pass(edit self, sentence: Int) {
  _ = ok(@team.editor.client.delete("{@sentences[sentence].path}/pass"))
  @sentences[sentence].is_passed = false
}

fn Model.shuffle(edit self, edit rng: random.Rng) {
  rng.shuffle(edit @order)
  order = json.object().put("sentences", @order.map(at => last_id(@sentences[at].path)))
  _ = ok(@team.reporter.client.put("{@team.path}/order", order.finish()))
}

fn Model.criticize(edit self, at: Int) {
  @claims[at].parties.push(ModelParty {
    path: @team.criticize(@claims[at].path, "Acme"),
    reply: none,
  })

  @claims[at].signed.clear()
}

const notice = 10m

fn Model.ask(edit self, at: Int, who: Int) {
  edit party = @claims[at].parties[who]
  _ = ok(@team.reporter.client.put("{party.path}/request", due_in(notice)))
  party.status = "waiting"
  party.is_overdue = false
  @claims[at].signed.clear()
}

fn Model.respond(edit self, at: Int, who: Int) {
  if @claims[at].parties[who].status == "not_asked" { @ask(at, who) }
  wait(1ms)  // so that the same words are a new response
  _ = ok(@team.reporter.client.put("{@claims[at].parties[who].path}/response", text_body("No.")))
  @claims[at].parties[who].status = "answered"
  @claims[at].signed.clear()
}

fn Model.pass_deadlines(edit self) {
  wait(notice)
  for edit made in @claims {
    for edit party in made.parties { party.is_overdue = true }
  }
}

fn Model.record_silence(edit self, at: Int, who: Int) {
  party = @claims[at].parties[who]
  reply = @team.reporter.client.put("{party.path}/silence", "")
  if party.status is "not_asked" | "answered" {
    expect refusal(reply) == "409 {party.status}"
  } else if is_accepted(reply, not party.is_overdue, "too_early") and party.status == "waiting" {
    @claims[at].parties[who].status = "silent"
    @claims[at].signed.clear()
  }
}

fn Model.tie(edit self, at: Int, who: Int, reply: Int) {
  party = @claims[at].parties[who]
  @team.tie(party.path, @sentences[reply].path)
  if party.reply == reply { return }
  @lose_ties([party])
  @claims[at].parties[who].reply = reply
  @claims[at].signed.clear()
}

fn Model.drop_party(edit self, at: Int, who: Int) {
  _ = ok(@team.reporter.client.delete(@claims[at].parties[who].path))
  @lose_ties([@claims[at].parties.remove(who)])
  @claims[at].signed.clear()
}

// Does what's left to clear a claim, as far as its sources allow.
fn Model.finish(edit self, at: Int, edit rng: random.Rng) {
  for source in 1..=source_count {
    if @is_short(@claims[at]) { @confirm(at, source) }
  }

  for who, party in copy @claims[at].parties {
    if party.status is "not_asked" | "waiting" { @respond(at, who) }
    if party.reply is none { @tie(at, who, @order[rng.below(@order.size)]) }
  }

  for role in [Role.checker, :editor, :lawyer] { @sign(at, role) }
}

const source_count = 6

// Most steps build toward clearance, so that the others have something to take away.
fn Model.take_step(edit self, edit rng: random.Rng) {
  if @claims.size < 3 {
    return @add_claim(@add_sentence(), rng.below(3) == 0, draw_wording(edit rng))
  }

  (at, source) = (Int(rng.below(@claims.size)), 1 + Int(rng.below(source_count)))
  sentence = @claims[at].sentence
  match rng.below(39) {
    0..=8 => @confirm(at, source)
    9..=18 => for role in [Role.checker, :editor] { @sign(at, role) }
    19..=21 => @sign(at, :lawyer)
    22..=24 => @retract_one(at, source)
    25 => @retract_all(source)
    26 => @mark(source, 1 + rng.below(source_count))
    27 => @reword(sentence)
    28 => @add_claim(sentence, false, draw_wording(edit rng))
    29 => @cut_claim(at)
    30 => @cut_sentence(sentence)
    31..=33 => @remove_account(at, source)
    34..=36 => @reword_claim(at, draw_wording(edit rng))
    37 => @retract_one(at, rng.choice(@claims[at].witnesses) else source)
    else => {
      kill()
      start([])
    }
  }
}

// These steps are mostly about criticized parties, and the sentences that they're tied to.
fn Model.take_reply_step(edit self, edit rng: random.Rng) {
  if @claims.size < 5 {
    return @add_claim(@add_sentence(), rng.below(3) == 0, draw_wording(edit rng))
  }

  (at, sentence) = (Int(rng.below(@claims.size)), @order[rng.below(@order.size)])
  if @claims[at].parties.is_empty() and rng.below(2) == 0 { return @criticize(at) }
  match rng.below(22) {
    0..=3 => for each_claim in 0..@claims.size { @finish(each_claim, edit rng) }
    4 => @finish(at, edit rng)
    5 => if @claims[at].parties.size < 3 { @criticize(at) }
    6 => _ = @add_sentence()
    7 => @pass_deadlines()
    8 => @shuffle(edit rng)
    9 => @reword(sentence)
    10 => @cut_sentence(sentence)
    11 => @cut_claim(at)
    12 => @add_claim(sentence, false, draw_wording(edit rng))
    13..=15 => @take_step(edit rng)
    else => if not @claims[at].parties.is_empty() { @take_party_step(at, sentence, edit rng) }
  }
}

fn Model.take_party_step(edit self, at: Int, sentence: Int, edit rng: random.Rng) {
  who = Int(rng.below(@claims[at].parties.size))
  match rng.below(8) {
    0 | 1 => {
      @ask(at, who)
      if rng.below(3) > 0 { @pass_deadlines() }
      @record_silence(at, who)
    }
    2 => @record_silence(at, who)
    3 => @respond(at, who)
    4 => @drop_party(at, who)
    else => @tie(at, who, sentence)
  }
}

// These steps pass any sentence, whether or not it's a link.
fn Model.take_pass_step(edit self, edit rng: random.Rng) {
  sentence = rng.choice(@order) else @add_sentence()
  match rng.below(8) {
    0 => _ = @add_sentence()
    1 => @withdraw_pass(sentence)
    2 => @pass(sentence, "Sentence {sentence}.")  // These were its first words.
    else => @pass(sentence, @sentences[sentence].text)
  }
}

fn Model.new() -> Model {
  var model = Model { team: Team() }
  for source in 1..=source_count {
    _ = ok(model.team.add_source(model.team.reporter, "Witness {source}", is_confidential(source)))
    model.people[source] = source
  }

  model
}

test "the may-air list follows a plain model through edits, retractions and restarts" (seed: u64)
    with scenarios {
  set_time_limit(2m)
  with_server(() => {
    var rng = random.new(seed), model = Model()
    for _ in 0..100 {
      model.take_step(edit rng)
      model.check_sources_shown()
      for made in model.claims { model.check_claim_shown(made) }
      model.check_on_air()
    }
  })
}

test "statuses, ties and the may-air list follow that model too" (seed: u64) with scenarios {
  set_time_limit(2m)
  with_server(() => {
    var rng = random.new(seed), model = Model()
    for _ in 0..100 {
      model.take_reply_step(edit rng)
      model.check_replies_shown()
      model.check_on_air()
    }
  })
}

test "passes follow that model, among claims and ties" (seed: u64) with scenarios {
  set_time_limit(2m)
  with_server(() => {
    var rng = random.new(seed), model = Model()
    for _ in 0..100 {
      if rng.below(3) == 0 {
        model.take_pass_step(edit rng)
      } else {
        model.take_reply_step(edit rng)
      }

      model.check_passes_shown()
      model.check_replies_shown()
      model.check_on_air()
    }
  })
}
