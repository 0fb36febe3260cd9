// The stored data. rules.stet says how it may change.
part invariants, rules, transitions

import server/private_rows { Private }
import server/saved_state { Tx }
import server/store
import ./assertions { Assertion, Dossier, Party }
import ./clearance { may_keep_sign_offs }
import ./disagreements
import ./evidence { are_independent, Chain, Evidence, PersonId, Roster, SourceId }
import ./profiles { Profile }
import ./rosters
import ./wording { Name, Prose, words_keys, WordsKey }
import ./roles

// The account level of the station manager, who gives out roles.
pub const manager_level = 1

// `editor` is the designated editor, and `script` has the ids of the sentences, in order.
pub data Investigation { title: Name, editor: Text, script: List<Text> = [] }

// The editor's word that a sentence is a link, which has nothing to source.
pub data Pass { member: Text, at: Moment }

// `claims` has the ids of the claims that the sentence makes.
pub data Sentence { text: Prose, claims: List<Text> = [], pass: Pass? = none }

// A member's place on a team. It's kept after they leave, so that they can't come back in another
// role and sign off on their own work.
pub data Seat { role: roles.Role, has_left: Bool = false }

pub data SeatIndexes { member: store.Index<Text> }

pub SeatIndexes is store.Indexes<(Text, Text), Seat> {
  fn add_keys(edit self, key: (Text, Text), _seat: Seat) { @member.add(key.1) }
}

// A person, a document or a recording. The owner of its name is its reporter, and only
// `access.source_name` can read that name. Sources are never removed.
pub data Source {
  name: Private<Name>,
  is_confidential: Bool,
  person: PersonId,
  is_retracted: Bool = false,
}

pub fn Source.reporter(self) -> Str { @name.owner }

pub fn Source.profile(self, id: SourceId) -> Profile {
  Profile {
    id,
    reporter: @name.owner,
    is_confidential: @is_confidential,
    person: @person,
    is_retracted: @is_retracted,
  }
}

// The words that a claim had when it was taken back. There's one source, unless it was saved before
// words were recorded.
pub data Retraction { words: Prose, sources: List<SourceId> }

// Finds an investigation's rows by their words.
pub type WordsIndex = store.Index<(Text, WordsKey)>

fn add_words(edit index: WordsIndex, investigation: Text, words: Str) {
  keys = words_keys(words)
  index.add((investigation, keys.plain))
  if keys.in_capitals != keys.plain { index.add((investigation, keys.in_capitals)) }
}

pub data ClaimIndexes { words: WordsIndex }

pub ClaimIndexes is store.Indexes<(Text, Text), Assertion> {
  fn add_keys(edit self, key: (Text, Text), assertion: Assertion) {
    add_words(edit @words, key.0, assertion.dossier.text)
  }
}

pub data RetractionIndexes { words: WordsIndex }

pub RetractionIndexes is store.Indexes<(Text, Int), Retraction> {
  fn add_keys(edit self, key: (Text, Int), retraction: Retraction) {
    add_words(edit @words, key.0, retraction.words)
  }
}

pub type Retractions = store.Table<(Text, Int), Retraction, store.InMemory, RetractionIndexes>

// Returns the recorded words of each of these sources' retractions, oldest first, under any number
// that `known` has for them.
pub fn retracted_words(
  retractions: Retractions,
  investigation: Str,
  known: Roster,
  sources: [SourceId],
) -> Map<PersonId, Set<Text>> {
  claim every source in sources { result.has(known.person(source)) }

  var words = Map.of(sources, source => (known.person(source), Set<Text>()))
  for row in retractions.all().under(investigation) {
    retraction = row.value()
    for source in retraction.sources {
      if edit words.get(known.person(source)) is some(own) { own.add(retraction.words) }
    }
  }

  words
}

// Each key that's a pair begins with the id of an investigation.
pub type State {
  pub staff: store.Table<Text, roles.Role> = store.Table(),  // by member
  pub investigations: store.Table<Text, Investigation> = store.Table(),
  pub seats: store.Table<(Text, Text), Seat, store.InMemory, SeatIndexes> = store.Table(),
  pub sources: store.Table<(Text, SourceId), Source> = store.Table(),
  pub sentences: store.Table<(Text, Text), Sentence> = store.Table(),
  pub claims: store.Table<(Text, Text), Assertion, store.InMemory, ClaimIndexes> = store.Table(),

  // These are numbered from 1 in each investigation, oldest first.
  pub retractions: Retractions = store.Table(),

  // The `rules_version` that upgrade.stet last brought the data up to.
  pub upgraded_to: Int = 0,
}

pub State is store.Tables { removed = ["is_upgraded"] }

// Raise this when a release matches more words, counts fewer chains or finds more disagreements.
pub const rules_version = 1

// Whether upgrade.stet has finished, as it has before any request is served.
pub fn State.is_upgraded(self) -> Bool { @upgraded_to >= rules_version }

pub const database = saved_state.Database<State>.new()

pub fn State.investigation(self, id: Str) -> Investigation {
  @investigations.get(id) else panic("an investigation that has a team is never removed")
}

pub fn State.sentence(self, investigation: Str, id: Str) -> Sentence {
  @sentences.get((investigation, id)) else panic("a stored id is that of a sentence")
}

pub fn State.assertion(self, investigation: Str, id: Str) -> Assertion {
  @claims.get((investigation, id)) else panic("a stored id is that of a claim")
}

// Returns the claims that are in these words, once each.
pub fn State.claims_worded_as(self, investigation: Str, words: Str) -> List<Text> {
  keys = words_keys(words)
  var ids = Set<Text>()
  for reading in [keys.plain, keys.in_capitals] {
    for (_, id) in @claims.all_with_key(it => it.words, (investigation, reading)).keys() {
      ids.add(id)
    }
  }

  ids.into_list()
}

// Returns the sources who took back a claim in these words.
pub fn State.retractors(self, investigation: Str, words: Str) -> List<SourceId> {
  claim every source: SourceId {
    result.has(source) == is_on_record(@retractions, investigation, words, source)
  }

  keys = words_keys(words)
  sources = @retractors_of(investigation, keys.plain)
  if keys.in_capitals == keys.plain { return sources }
  sources + @retractors_of(investigation, keys.in_capitals)
}

// Whether this number's record has these words already, however they're read.
pub fn State.has_recorded(self, investigation: Str, words: Str, source: SourceId) -> Bool {
  keys = words_keys(words)
  @retractors_of(investigation, keys.plain).has(source)
    and @retractors_of(investigation, keys.in_capitals).has(source)
}

fn State.retractors_of(self, investigation: Str, reading: WordsKey) -> List<SourceId> {
  claim every source: SourceId {
    result.has(source) == has_reading(@retractions, investigation, reading, source)
  }

  var sources = List<SourceId>()
  keys = @retractions.all_with_key(it => it.words, (investigation, reading)).keys()
  prove every key in keys {
    key.0 == investigation
      and @retractions.row(key) is some(found)
      and words_keys(found.words).has(reading)
  }

  prove every number: Int {
    if @retractions.row((investigation, number)) is some(found)
        and words_keys(found.words).has(reading) {
      keys.has((investigation, number))
    }
  }

  for done, key in keys {
    invariant every source in sources { has_reading(@retractions, investigation, reading, source) }
    invariant every earlier in keys[..done] {
      @retractions.row(earlier) is some(found)
        and every source in found.sources { sources.has(source) }
    }

    sources += @retractions.read(key, retraction => copy retraction.sources)
      else panic("the index has it")
  }

  sources
}

pub spec fn is_on_record(
  retractions: Retractions,
  investigation: Str,
  words: Str,
  source: SourceId,
) -> Bool {
  has_reading(retractions, investigation, words_keys(words).plain, source)
    or has_reading(retractions, investigation, words_keys(words).in_capitals, source)
}

pub spec fn has_reading(
  retractions: Retractions,
  investigation: Str,
  reading: WordsKey,
  source: SourceId,
) -> Bool {
  any number: Int {
    retractions.row((investigation, number)) is some(retraction)
      and words_keys(retraction.words).has(reading)
      and retraction.sources.has(source)
  }
}

// A seat counts only while its holder still has that role at the station.
pub fn State.role_on(self, investigation: Str, member: Str) -> roles.Role? {
  claim if result is not none { @staff.row(member) == result }
  claim if result is some(role) {
    @seats.row((investigation, member)) == Seat { role, has_left: false }
  }

  claim if result == :editor { @investigations.row(investigation)?.editor == member }

  seat = try @seats.get((investigation, member))
  if seat.has_left or @staff.get(member) != seat.role { return none }
  if seat.role is :editor and @investigations.get(investigation)?.editor != member { return none }
  seat.role
}
