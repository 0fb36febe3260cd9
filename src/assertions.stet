// One claim of a script. The code calls it an assertion, since `claim` is a word of the language.
part assertion_versions

import server/store
import ./evidence { Account, Evidence, Knowledge, SourceId }
import ./roles { Role }
import ./wording { Name, Prose }

// A criticized party's response, and who recorded it when.
pub data Contact { text: Prose, recorded_by: Text, at: Moment }

// A request for a response.
pub data Inquiry { text: Prose, recorded_by: Text, at: Moment, deadline: Moment }

pub const default_notice = 24h

// What has come of a party's latest request. It's stored, and not worked out from the times, since
// two of those can be equal and the clock can be set back.
pub type Outcome = waiting | answered | silent

// A person or an organization that a claim criticizes, and that has to be asked to respond.
// `is_stale` says that the claim has been reworded since the request was recorded, and
// `reply_sentence` is the id of the sentence that gives their side, to which they're "tied".
pub data Party {
  id: Text,
  name: Name,
  request: Inquiry? = none,
  response: Contact? = none,
  is_stale: Bool = false,
  outcome: Outcome = :waiting,
  reply_sentence: Text? = none,
}

pub fn Party.is_asked(self) -> Bool { @request is not none and not @is_stale }

pub fn Party.is_overdue(self, now: Moment) -> Bool {
  @request is some(request) and request.deadline <= now
}

pub type Status = not_asked | waiting | answered | silent

pub fn Party.status(self) -> Status {
  if not @is_asked() { return :not_asked }
  match @outcome {
    :waiting => :waiting
    :answered => :answered
    :silent => :silent
  }
}

// What a claim says, and all that has been gathered about it.
pub data Dossier {
  text: Prose,
  is_serious: Bool,
  evidence: Evidence = Evidence {},
  criticized: List<Party> = [],
}

pub fn Dossier.reword(edit self, text: Prose) {
  claim identical(self, old self) or every party in @criticized { not party.is_asked() }

  if text == @text { return }
  @text = text
  for edit party in @criticized { party.is_stale = party.request is not none }
}

pub spec fn Dossier.has_tie(self, sentence: Str) -> Bool {
  any party in @criticized { party.reply_sentence == sentence }
}

pub spec fn Dossier.keeps_tie(self, party: Party) -> Bool {
  any same in @criticized {
    same.id == party.id and same.reply_sentence == party.reply_sentence
  }
}

pub fn Dossier.reply_sentences(self) -> List<Text> {
  claim every sentence: Text { result.has(sentence) == @has_tie(sentence) }

  @criticized.filter_map(party => party.reply_sentence)
}

// Returns the sentences that lose a tie if this dossier is replaced by `later`.
pub fn Dossier.untied_by(self, later: Dossier) -> List<Text> {
  claim result.is_empty() or later != self
  claim every party in @criticized {
    if party.reply_sentence is some(sentence) { later.keeps_tie(party) or result.has(sentence) }
  }

  @criticized.filter_map(party => {
    is_kept = later.criticized.any(
      same => same.id == party.id and same.reply_sentence == party.reply_sentence
    )
    if is_kept { none } else { party.reply_sentence }
  })
}

// Whether this has just the ties that `earlier` had, apart from any to this sentence.
pub spec fn Dossier.keeps_other_ties(self, earlier: Dossier, sentence: Str) -> Bool {
  (every party in earlier.criticized { party.reply_sentence == sentence or @keeps_tie(party) })
    and every other: Text { not @has_tie(other) or earlier.has_tie(other) }
}

pub fn Dossier.untie(edit self, sentence: Str) {
  claim not @has_tie(sentence) and @keeps_other_ties(old self, sentence)

  for edit party in @criticized {
    if party.reply_sentence == sentence { party.reply_sentence = none }
  }
}

// Whether this source gave an account, or is the informant in one.
pub fn Dossier.cites(self, source: SourceId) -> Bool {
  @evidence.accounts.any(
    account => account.source == source or account.knowledge.informants().has(source)
  )
}

pub data SignOff { role: Role, member: Text, at: Moment, revision: Int }

pub type Assertion {
  pub readonly sentence: Text,
  pub readonly dossier: Dossier,
  pub readonly revision: Int = 1,
  pub readonly sign_offs: List<SignOff> = [],
}
  // A sign-off never outlives the dossier that its signer read, unless that only gained a
  // retraction.
  claim every sign_off in @sign_offs { sign_off.revision == @revision }
  claim every method except [retract] {
    @revision > old @revision or (@revision == old @revision and @dossier == old @dossier)
  }

pub Assertion is store.Row
pub Assertion is Equal

pub fn Assertion.new(sentence: Str, take dossier: Dossier) -> Assertion {
  Assertion { sentence, dossier }
}

pub fn Assertion.revise(edit self, take dossier: Dossier) {
  if dossier == @dossier { return }
  @dossier = dossier
  @reopen()
}

pub fn Assertion.retract(edit self, sources: [SourceId]) {
  claim @revision == old @revision
    and @dossier == Dossier { ..old @dossier, evidence: @dossier.evidence }
  claim @dossier.evidence.accounts == old @dossier.evidence.accounts
  claim every other: SourceId {
    @dossier.evidence.retracted_by.has(other)
      == (sources.has(other) or (old @dossier.evidence.retracted_by).has(other))
  }

  for source in sources { @dossier.evidence.retracted_by.push_unique(source) }
}

// Has everyone read the claim and sign it again.
pub fn Assertion.reopen(edit self) {
  @sign_offs.clear()
  @revision += 1
}

pub fn Assertion.is_signed_by(self, role: Role) -> Bool {
  @sign_offs.any(sign_off => sign_off.role == role)
}

// Returns false if the signer read another revision. A claim keeps one sign-off for each role.
pub fn Assertion.sign(edit self, sign_off: SignOff) -> Bool {
  if sign_off.revision != @revision { return false }
  @withdraw(sign_off.role)
  @sign_offs.push(sign_off)
  true
}

pub fn Assertion.withdraw(edit self, role: Role) {
  @sign_offs.retain(sign_off => sign_off.role != role)
}
