// These tests break each rule in `State.rules` on purpose. The routes never do, so nothing else
// would notice if a rule were weakened or removed.
import ./assertions { Contact, Dossier, Inquiry, SignOff }
import ./samples { heard, saw }

import ./roles

// Returns the rule that stops `user_id` from making this edit, if any does.
fn broken_rule(before: State, user_id: Str, make_edit: fn(edit State)) -> Text? {
  var after = copy before, tx = saved_state.fake_tx(user_id, Moment.epoch())
  make_edit(edit after)
  saved_state.run_rules(before, after, edit tx)
  tx.broken_rule.map(failure => failure.operator_message())
}

// Rita, Cal and Eda are the reporter, the checker and the editor of the investigation "story".
fn story() -> State {
  var state = State {}
  state.investigations.insert("story", Investigation { title: "Bridges", editor: "eda" })
  for (member, role) in [
    ("rita", roles.Role.reporter),
    ("cal", roles.Role.checker),
    ("eda", roles.Role.editor),
  ] {
    state.staff.insert(member, role)
    state.seats.insert(("story", member), Seat { role })
  }

  state
}

test "members can't give themselves a role" {
  expect broken_rule(State {}, "rita", state => state.staff.put("rita", :editor))
    == "only the station manager gives out roles"
}

test "an outsider can't join a team, and a member can't change seats" {
  seat = Seat { role: :checker }
  expect broken_rule(story(), "rita", state => state.seats.put(("story", "bo"), seat)) is none
  expect broken_rule(story(), "bo", state => state.seats.put(("story", "bo"), seat))
    == "only its team changes an investigation"
  expect broken_rule(story(), "eda", state => state.seats.put(("story", "rita"), seat))
    == "a member has one role on an investigation, for good"
}

test "a removed member's seat is given back by the editor alone" {
  var before = story()
  key = (Text("story"), Text("cal"))
  before.seats.put(key, Seat { role: :checker, has_left: true })
  seat = Seat { role: :checker }
  expect broken_rule(before, "eda", state => state.seats.put(key, seat)) is none
  expect broken_rule(before, "rita", state => state.seats.put(key, seat))
    == "only the editor puts back someone who was removed"
}

test "a change that has no caller can edit an investigation only until the upgrade has finished" {
  var before = story()
  key = (Text("story"), Text("line"))
  line = Sentence { text: "It leaks." }
  expect broken_rule(before, "", state => state.sentences.put(key, line)) is none

  before.upgraded_to = rules_version
  rule = "only its team changes an investigation"
  expect broken_rule(before, "", state => state.sentences.put(key, line)) == rule
  expect broken_rule(before, each("", "eda"), state => { state.upgraded_to = 0 }) == rule
}

fn informant(reporter: Str, is_confidential: Bool) -> Source {
  Source { name: Private<Name>(reporter, "Dana"), is_confidential, person: PersonId(1) }
}

test "a confidential source can't be taken over, or revealed by anyone but their reporter" {
  var before = story()
  key = (Text("story"), 1)
  before.sources.insert(key, informant("rita", true))
  rule = "a source keeps their reporter, who alone can put them on the record"
  expect broken_rule(before, "rita", state => state.sources.put(key, informant("rita", false)))
    is none
  expect broken_rule(before, "eda", state => state.sources.put(key, informant("rita", false)))
    == rule
  expect broken_rule(before, "cal", state => state.sources.put(key, informant("cal", true))) == rule
}

fn leak(take evidence: Evidence) -> Assertion {
  Assertion("line", Dossier { text: "It leaks.", is_serious: false, evidence })
}

// A story whose one sentence has one claim, which two witnesses support and the checker has signed.
fn checked_story() -> State {
  var state = story()
  for id in 1..=2 {
    state.sources.insert(("story", id), Source { ..informant("rita", true), person: PersonId(id) })
  }

  state.sentences.insert(("story", "line"), Sentence { text: "It leaks.", claims: ["leak"] })
  state.claims.insert(("story", "leak"), leak(Evidence { accounts: [saw(1), saw(2)] }))
  sign(edit state, "cal", :checker)
  state
}

fn sign(edit state: State, member: Str, role: roles.Role) {
  sign_off = SignOff { role, member, at: Moment.epoch(), revision: 1 }
  expect state.claims.update(("story", "leak"), assertion => { _ = assertion.sign(sign_off) })
}

test "nobody signs for someone else, or in another role" {
  rule = "members sign only as themselves, in their own role"
  expect broken_rule(checked_story(), "eda", state => sign(edit state, "eda", :editor)) is none
  expect broken_rule(checked_story(), "cal", state => sign(edit state, "eda", :editor)) == rule
  expect broken_rule(checked_story(), "cal", state => sign(edit state, "cal", :editor)) == rule
}

test "a sentence can't be reworded under a sign-off" {
  reworded = Sentence { text: "It will fall.", claims: ["leak"] }
  expect broken_rule(
    checked_story(),
    "rita",
    state => state.sentences.put(("story", "line"), reworded),
  ) == "a sentence that's reworded or loses a claim is signed again"
}

fn link(text: Str, passer: Str) -> Sentence {
  Sentence { text, pass: Pass { member: passer, at: Moment.epoch() } }
}

test "nobody else gives a pass, or keeps one for other words" {
  var before = story()
  key = (Text("story"), Text("line"))
  passed = link("Hello.", "eda")
  rule = "only the editor passes a sentence, and only as it's worded"
  expect broken_rule(before, "eda", state => state.sentences.put(key, passed)) == rule

  before.sentences.insert(key, Sentence { text: "Hello." })
  expect broken_rule(before, "eda", state => state.sentences.put(key, passed)) is none
  for (writer, passer) in [("cal", "cal"), ("cal", "eda"), ("eda", "cal")] {
    forged = link("Hello.", passer)
    expect broken_rule(before, writer, state => state.sentences.put(key, forged)) == rule
  }

  before.sentences.put(key, passed)
  reworded = link("Goodbye.", "eda")
  for writer in ["rita", "eda"] {
    expect broken_rule(before, writer, state => state.sentences.put(key, reworded)) == rule
  }
}

fn asked_mayor() -> Party {
  at = Moment.epoch()
  request = Inquiry { text: "Emailed.", recorded_by: "pat", at, deadline: at + 1h }
  Party { id: "mayor", name: "The mayor", request }
}

fn criticism(text: Str, take party: Party) -> Assertion {
  Assertion("line", Dossier { text, is_serious: false, criticized: [party] })
}

test "a request can't be kept for new words, or moved to another party" {
  var before = story()
  key = (Text("story"), Text("leak"))
  before.claims.insert(key, criticism("It leaks.", asked_mayor()))
  edited = each(
    criticism("It will fall.", asked_mayor()),
    criticism("It leaks.", Party { ..asked_mayor(), name: "The governor" }),
  )

  expect broken_rule(before, "rita", state => state.claims.put(key, edited))
    == "a request counts only for the words that its claim had"
}

test "a stale request can't count again without being recorded again" {
  var before = story()
  key = (Text("story"), Text("leak"))
  mayor = Party { ..asked_mayor(), is_stale: true }
  before.claims.insert(key, criticism("It leaks.", mayor))
  revived = criticism("It leaks.", Party { ..mayor, is_stale: false })
  expect broken_rule(before, "rita", state => state.claims.put(key, revived))
    == "a request counts only for the words that its claim had"
}

test "a party can't be silent early, or answered by a response to an earlier request" {
  var before = story()
  key = (Text("story"), Text("leak"))
  response = Contact { text: "Untrue.", recorded_by: "pat", at: Moment.epoch() }
  waiting = Party { ..asked_mayor(), response }
  answered = Party { ..waiting, outcome: :answered }
  again = waiting.request.map(request => Inquiry { ..request, recorded_by: "rita" })
  (was, now) = each(
    (waiting, Party { ..waiting, outcome: :silent }),
    (waiting, answered),
    (answered, Party { ..answered, request: again }),
  )

  before.claims.insert(key, criticism("It leaks.", was))
  expect broken_rule(before, "rita", state => state.claims.put(key, criticism("It leaks.", now)))
    == "a request ends only with a response or its deadline"
}

test "a retraction or a merge can't be saved while it leaves a signed claim short" {
  before = checked_story()
  way = each(0..3)
  broken = broken_rule(before, "eda", state => {
    _ = match way {
      0 => state.sources.update(("story", 2), source => { source.is_retracted = true })
      1 => state.sources.update(("story", 2), source => { source.person = PersonId(1) })
      else => state.claims.update(("story", "leak"), assertion => assertion.retract([2]))
    }
  })

  expect broken == "no claim stays signed without enough support"
}

test "a sign-off and a disagreement can't both be saved, whichever of the two comes first" {
  var before = checked_story()
  key = (Text("story"), Text("tease"))
  rumor = leak(Evidence { accounts: [heard(2, [1])] })
  rule = "no claim has a sign-off while it disagrees with another"
  expect broken_rule(before, "rita", state => state.claims.put(key, rumor)) == rule

  in_other_words = Assertion("line", Dossier { ..rumor.dossier, text: "It drips." })
  before.claims.put(key, each(leak(Evidence {}), in_other_words))
  expect broken_rule(before, "rita", state => state.claims.put(key, rumor)) == rule

  expect before.claims.update(("story", "leak"), assertion => assertion.withdraw(:checker))
  before.claims.put(key, rumor)
  expect broken_rule(before, "cal", state => sign(edit state, "cal", :checker)) == rule
}

test "a retraction can't be undone" {
  var before = story()
  source = informant("rita", true)
  before.sources.insert(("story", 1), Source { ..source, is_retracted: true })
  expect broken_rule(before, "rita", state => state.sources.put(("story", 1), source))
    == "a retraction is final"
}

test "a retracted account can't be restored or dropped" {
  var before = story()
  key = (Text("story"), Text("leak"))
  before.claims.insert(key, leak(Evidence { accounts: [saw(1)], retracted_by: [1] }))
  edited = leak(each(Evidence { accounts: [saw(1)] }, Evidence { retracted_by: [1] }))
  expect broken_rule(before, "rita", state => state.claims.put(key, edited))
    == "a retraction is final"
}

test "the record of a retraction can't be edited or removed" {
  var before = story()
  key = (Text("story"), 1)
  before.retractions.insert(key, Retraction { words: "It leaks.", sources: [1] })
  way = each(0..3)
  broken = broken_rule(before, "rita", state => match way {
    0 => state.retractions.put(key, Retraction { words: "It drips.", sources: [1] })
    1 => state.retractions.put(key, Retraction { words: "It leaks.", sources: [2] })
    else => state.retractions.remove(key)
  })

  expect broken == "a retraction is final"
}

test "a retraction can't miss a claim in its words, whichever of the two comes first" {
  var before = story()
  unreached = leak(Evidence {})
  retraction = Retraction { words: "IT LEAKS!", sources: [1] }
  if each(true, false) {
    before.claims.insert(("story", "leak"), unreached)
  } else {
    before.retractions.insert(("story", 1), retraction)
  }

  broken = broken_rule(before, "rita", state => {
    if not state.claims.has(("story", "leak")) {
      state.claims.insert(("story", "leak"), unreached)
    } else {
      state.retractions.insert(("story", 1), retraction)
    }
  })

  expect broken == "a retraction counts in each claim that has its words"
}
