// The stored data. rules.stet says how it may change.
part invariants, rules

import server/private_rows { Private }
import server/saved_state { Tx }
import server/store
import ./assertions { Assertion }
import ./clearance { may_keep_sign_offs }
import ./evidence { Account, are_independent, Chain, PersonId, Roster, SourceId }
import ./wording { Name, Prose }
import ./roles

// The account level of the station manager, who gives out roles.
pub const manager_level = 1

// `editor` is the designated editor, and `script` has the ids of the sentences, in order.
pub data Investigation { title: Name, editor: Text, script: List<Text> = [] }

// `claims` has the ids of the claims that the sentence makes.
pub data Sentence { text: Prose, claims: List<Text> = [] }

// A member's place on a team. It's kept after they leave, so that they can't come back in another
// role and sign off on their own work.
pub data Seat { role: roles.Role, has_left: Bool = false }

pub data SeatIndexes { member: store.Index<Text> }

pub SeatIndexes is store.Indexes<(Text, Text), Seat> {
  fn add_keys(edit self, key: (Text, Text), _seat: Seat) { @member.add(key.1) }
}

// A person, a document or a recording. The owner of its name is its reporter, and only
// `access.source_name` can read that name. Sources are never removed.
pub data Source {
  name: Private<Name>,
  is_confidential: Bool,
  person: PersonId,
  is_retracted: Bool = false,
}

pub fn Source.reporter(self) -> Str { @name.owner }

// Each key that's a pair begins with the id of an investigation.
pub type State {
  pub staff: store.Table<Text, roles.Role> = store.Table(),  // by member
  pub investigations: store.Table<Text, Investigation> = store.Table(),
  pub seats: store.Table<(Text, Text), Seat, store.InMemory, SeatIndexes> = store.Table(),
  pub sources: store.Table<(Text, SourceId), Source> = store.Table(),
  pub sentences: store.Table<(Text, Text), Sentence> = store.Table(),
  pub claims: store.Table<(Text, Text), Assertion> = store.Table(),
}

pub State is store.Tables

pub const database = saved_state.Database<State>.new()

pub fn State.investigation(self, id: Str) -> Investigation {
  @investigations.get(id) else panic("an investigation that has a team is never removed")
}

pub fn State.sentence(self, investigation: Str, id: Str) -> Sentence {
  @sentences.get((investigation, id)) else panic("a stored id is that of a sentence")
}

pub fn State.assertion(self, investigation: Str, id: Str) -> Assertion {
  @claims.get((investigation, id)) else panic("a stored id is that of a claim")
}

pub fn State.reopen_claims(edit self, investigation: Str, ids: [Text]) {
  for done, id in ids {
    invariant every earlier in ids[..done] { @is_unsigned(investigation, earlier) }

    var assertion = @assertion(investigation, id)
    assertion.reopen()
    @claims.put((investigation, id), assertion)
  }
}

pub fn State.roster(self, investigation: Str) -> Roster {
  // No stored merge or retraction is overlooked.
  claim every id: SourceId {
    if @sources.row((investigation, id)) is some(source) {
      result.person(id) == source.person
        and (not source.is_retracted or result.retracted.has(source.person))
    }
  }

  claim overlooks_nothing(result, @sources, investigation)

  var roster = Roster {}
  rows = @sources.all().under(investigation).to_list()
  for done, ((_, id), source) in rows {
    invariant every ((_, earlier), row) in rows[..done] {
      roster.people.get(earlier) == row.person
        and (not row.is_retracted or roster.retracted.has(row.person))
    }

    invariant every earlier, _ in roster.people {
      @sources.row((investigation, earlier)) is not none
    }

    roster.people[id] = source.person
    if source.is_retracted { roster.retracted.add(source.person) }
  }

  roster
}

// The roster as it would be if each confidential source were a person apart.
pub fn State.roster_apart(self, investigation: Str) -> Roster {
  claim every id: SourceId {
    if @sources.row((investigation, id))?.is_confidential == true {
      every other: SourceId { other == id or result.person(other) != result.person(id) }
    }
  }

  // A person goes by their first named source, since their stored number may be a confidential one.
  var roster = Roster {}, first_named = Map<PersonId, SourceId>()
  for ((_, id), source) in @sources.all().under(investigation).to_list() {
    invariant every _, first in first_named { @is_named(investigation, first) }
    invariant every earlier, person in roster.people {
      person == PersonId(earlier)
        or (@is_named(investigation, earlier) and @is_named(investigation, Int(person)))
    }

    number = if source.is_confidential { id } else { first_named.get_or_insert(source.person, id) }
    roster.people[id] = PersonId(number)
    if source.is_retracted { roster.retracted.add(PersonId(number)) }
  }

  roster
}

spec fn State.is_named(self, investigation: Str, id: SourceId) -> Bool {
  @sources.row((investigation, id))?.is_confidential == false
}

// A seat counts only while its holder still has that role at the station.
pub fn State.role_on(self, investigation: Str, member: Str) -> roles.Role? {
  claim if result is not none { @staff.row(member) == result }
  claim if result == :editor { @investigations.row(investigation)?.editor == member }

  seat = try @seats.get((investigation, member))
  if seat.has_left or @staff.get(member) != seat.role { return none }
  if seat.role is :editor and @investigations.get(investigation)?.editor != member { return none }
  seat.role
}
