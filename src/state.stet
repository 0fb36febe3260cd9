// The stored data: its rows, tables and indexes, and reading a row by its key. rules.stet says how
// it may change.
part invariants, rules, transitions

import server/private_rows { Private }
import server/saved_state { Tx }
import server/store
import ./assertions { Assertion, Dossier, Party }
import ./clearance { may_keep_sign_offs }
import ./disagreements
import ./evidence { are_independent, Chain, Evidence, PersonId, Roster, SourceId }
import ./profiles { Profile }
import ./retractions { retractors }
import ./rosters
import ./wording { Name, Prose, words_keys, WordsKey }
import ./roles

// The account level of the station manager, who gives out roles.
pub const manager_level = 1

// `editor` is the designated editor, and `script` has the ids of the sentences, in order.
pub data Investigation { title: Name, editor: Text, script: List<Text> = [] }

// The editor's word that a sentence is a link, which has nothing to source.
pub data Pass { member: Text, at: Moment }

// `claims` has the ids of the claims that the sentence makes.
pub data Sentence { text: Prose, claims: List<Text> = [], pass: Pass? = none }

// A member's place on a team. It's kept after they leave, so that they can't come back in another
// role and sign off on their own work.
pub data Seat { role: roles.Role, has_left: Bool = false }

pub data SeatIndexes { member: store.Index<Text> }

pub SeatIndexes is store.Indexes<(Text, Text), Seat> {
  fn add_keys(edit self, key: (Text, Text), _seat: Seat) { @member.add(key.1) }
}

// A person, a document or a recording. The owner of its name is its reporter, and only
// `access.source_name` can read that name. Sources are never removed.
pub data Source {
  name: Private<Name>,
  is_confidential: Bool,
  person: PersonId,
  is_retracted: Bool = false,
}

pub fn Source.reporter(self) -> Str { @name.owner }

pub fn Source.profile(self, id: SourceId) -> Profile {
  Profile {
    id,
    reporter: @name.owner,
    is_confidential: @is_confidential,
    person: @person,
    is_retracted: @is_retracted,
  }
}

// The words that a claim had when it was taken back. There's one source, unless it was saved before
// words were recorded.
pub data Retraction { words: Prose, sources: List<SourceId> }

// Finds an investigation's rows by their words.
pub type WordsIndex = store.Index<(Text, WordsKey)>

fn add_words(edit index: WordsIndex, investigation: Text, words: Str) {
  claim every key: (Text, WordsKey) {
    index.has(key)
      == ((old index).has(key) or (key.0 == investigation and words_keys(words).has(key.1)))
  }

  readings = words_keys(words)
  for done, reading in readings {
    invariant every key: (Text, WordsKey) {
      index.has(key)
        == ((old index).has(key) or (key.0 == investigation and readings[..done].has(key.1)))
    }

    index.add((investigation, reading))
  }
}

pub data ClaimIndexes { words: WordsIndex }

pub ClaimIndexes is store.Indexes<(Text, Text), Assertion> {
  fn add_keys(edit self, key: (Text, Text), assertion: Assertion) {
    add_words(edit @words, key.0, assertion.dossier.text)
  }
}

pub data RetractionIndexes { words: WordsIndex }

pub RetractionIndexes is store.Indexes<(Text, Int), Retraction> {
  fn add_keys(edit self, key: (Text, Int), retraction: Retraction) {
    add_words(edit @words, key.0, retraction.words)
  }
}

pub type Retractions = store.Table<(Text, Int), Retraction, store.InMemory, RetractionIndexes>

// Each key that's a pair begins with the id of an investigation.
pub type State {
  pub staff: store.Table<Text, roles.Role> = store.Table(),  // by member
  pub investigations: store.Table<Text, Investigation> = store.Table(),
  pub seats: store.Table<(Text, Text), Seat, store.InMemory, SeatIndexes> = store.Table(),
  pub sources: store.Table<(Text, SourceId), Source> = store.Table(),
  pub sentences: store.Table<(Text, Text), Sentence> = store.Table(),
  pub claims: store.Table<(Text, Text), Assertion, store.InMemory, ClaimIndexes> = store.Table(),

  // These are numbered from 1 in each investigation, oldest first.
  pub retractions: Retractions = store.Table(),

  // The `rules_version` that upgrade.stet last brought the data up to.
  pub upgraded_to: Int = 0,
}

pub State is store.Tables { removed = ["is_upgraded"] }

// Raise this when a release matches more words, counts fewer chains or finds more disagreements.
pub const rules_version = 1

// Whether upgrade.stet has finished, as it has before any request is served.
pub fn State.is_upgraded(self) -> Bool { @upgraded_to >= rules_version }

pub const database = saved_state.Database<State>.new()

pub fn State.investigation(self, id: Str) -> Investigation {
  @investigations.get(id) else panic("an investigation that has a team is never removed")
}

pub fn State.sentence(self, investigation: Str, id: Str) -> Sentence {
  @sentences.get((investigation, id)) else panic("a stored id is that of a sentence")
}

pub fn State.assertion(self, investigation: Str, id: Str) -> Assertion {
  @claims.get((investigation, id)) else panic("a stored id is that of a claim")
}

// A seat counts only while its holder still has that role at the station.
pub fn State.role_on(self, investigation: Str, member: Str) -> roles.Role? {
  claim if result is not none { @staff.row(member) == result }
  claim if result is some(role) {
    @seats.row((investigation, member)) == Seat { role, has_left: false }
  }

  claim if result == :editor { @investigations.row(investigation)?.editor == member }

  seat = try @seats.get((investigation, member))
  if seat.has_left or @staff.get(member) != seat.role { return none }
  if seat.role is :editor and @investigations.get(investigation)?.editor != member { return none }
  seat.role
}
