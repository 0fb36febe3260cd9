// The stored data, and the rules that every change to it has to pass.
import server/private_rows { Private }
import server/saved_state { Tx }
import server/store
import ./assertions { Assertion }
import ./clearance { may_keep_sign_offs }
import ./evidence { PersonId, Roster, SourceId }
import ./wording { Name, Prose }
import ./roles

// The account level of the station manager, who gives out roles.
pub const manager_level = 1

// `editor` is the designated editor, and `script` has the ids of the sentences, in order.
pub data Investigation { title: Name, editor: Text, script: List<Text> = [] }

// `claims` has the ids of the claims that the sentence makes.
pub data Sentence { text: Prose, claims: List<Text> = [] }

// A member's place on a team. It's kept after they leave, so that they can't come back in another
// role and sign off on their own work.
pub data Seat { role: roles.Role, has_left: Bool = false }

pub data SeatIndexes { member: store.Index<Text> }

pub SeatIndexes is store.Indexes<(Text, Text), Seat> {
  fn add_keys(edit self, key: (Text, Text), _seat: Seat) { @member.add(key.1) }
}

// A person, a document or a recording. The owner of its name is its reporter, and only
// `access.source_name` can read that name. Sources are never removed.
pub data Source {
  name: Private<Name>,
  is_confidential: Bool,
  person: PersonId,
  is_retracted: Bool = false,
}

pub fn Source.reporter(self) -> Str { @name.owner }

// Each key that's a pair begins with the id of an investigation.
pub type State {
  pub staff: store.Table<Text, roles.Role> = store.Table(),  // by member
  pub investigations: store.Table<Text, Investigation> = store.Table(),
  pub seats: store.Table<(Text, Text), Seat, store.InMemory, SeatIndexes> = store.Table(),
  pub sources: store.Table<(Text, SourceId), Source> = store.Table(),
  pub sentences: store.Table<(Text, Text), Sentence> = store.Table(),
  pub claims: store.Table<(Text, Text), Assertion> = store.Table(),
}

pub State is store.Tables

pub const database = saved_state.Database<State>.new()

pub fn State.investigation(self, id: Str) -> Investigation {
  @investigations.get(id) else panic("an investigation that has a team is never removed")
}

pub fn State.sentence(self, investigation: Str, id: Str) -> Sentence {
  @sentences.get((investigation, id)) else panic("a stored id is that of a sentence")
}

pub fn State.assertion(self, investigation: Str, id: Str) -> Assertion {
  @claims.get((investigation, id)) else panic("a stored id is that of a claim")
}

pub fn State.reopen_claims(edit self, investigation: Str, ids: [Text]) {
  for id in ids {
    var assertion = @assertion(investigation, id)
    assertion.reopen()
    @claims.put((investigation, id), assertion)
  }
}

pub fn State.roster(self, investigation: Str) -> Roster {
  var roster = Roster {}
  for ((_, id), source) in @sources.all().under(investigation).to_list() {
    roster.people[id] = source.person
    if source.is_retracted { roster.retracted.add(source.person) }
  }

  roster
}

// A seat counts only while its holder still has that role at the station.
pub fn State.role_on(self, investigation: Str, member: Str) -> roles.Role? {
  claim if result is not none { @staff.row(member) == result }
  claim if result == :editor { @investigations.row(investigation)?.editor == member }

  seat = try @seats.get((investigation, member))
  if seat.has_left or @staff.get(member) != seat.role { return none }
  if seat.role is :editor and @investigations.get(investigation)?.editor != member { return none }
  seat.role
}

fn State.is_on_team(self, investigation: Str, member: Str) -> Bool {
  @role_on(investigation, member) is not none
}

fn State.sign_offs_have_support(self, investigation: Str) -> Bool {
  roster = @roster(investigation)
  @claims.all()
    .under(investigation)
    .values()
    .all(assertion => may_keep_sign_offs(assertion, roster))
}

pub State is saved_state.Stored {
  keeps_members = true

  fn rules(before: State, after: State, edit tx: Tx) {
    // A new table won't compile until it's listed here.
    State { staff, investigations, seats, sources, sentences, claims } = after

    by_manager = staff.all_changes(before.staff, (_, _, _) => tx.role >= manager_level)
    tx.guard_rule("only the station manager gives out roles", by_manager)

    by_team = investigations.all_changes(
      before.investigations,
      (id, was, _) => was is none or before.is_on_team(id, tx.user_id),
    )
      and seats.all_changes(
        before.seats,
        ((id, _), _, _) => not before.investigations.has(id) or before.is_on_team(id, tx.user_id),
      )
      and sources.all_changes(before.sources, ((id, _), _, _) => before.is_on_team(id, tx.user_id))
      and sentences.all_changes(
        before.sentences,
        ((id, _), _, _) => before.is_on_team(id, tx.user_id),
      )
      and claims.all_changes(before.claims, ((id, _), _, _) => before.is_on_team(id, tx.user_id))
    tx.guard_rule("only its team changes an investigation", by_team)

    same_role =
      seats.all_changes(before.seats, (_, was, now) => was is none or was?.role == now?.role)
    tx.guard_rule("a member has one role on an investigation, for good", same_role)

    promise_kept = sources.all_changes(before.sources, (_, was, now) => {
      earlier = was else return true
      later = now else return false
      is_revealed = earlier.is_confidential and not later.is_confidential
      later.reporter() == earlier.reporter()
        and (not is_revealed or earlier.reporter() == tx.user_id)
    })

    tx.guard_rule(
      "a source keeps their reporter, who alone can put them on the record",
      promise_kept,
    )

    signed_in_person = claims.all_changes(before.claims, ((id, _), was, now) => {
      later = now else return true
      later.sign_offs.all(sign_off => {
        if was is some(earlier) and earlier.sign_offs.has(sign_off) { return true }
        sign_off.member == tx.user_id and before.role_on(id, tx.user_id) == sign_off.role
      })
    })

    tx.guard_rule("members sign only as themselves, in their own role", signed_in_person)

    read_again = sentences.all_changes(before.sentences, ((id, _), was, now) => {
      (some(earlier), some(later)) = (was, now) else return true
      is_intact = later.text == earlier.text and earlier.claims.all(kept => later.claims.has(kept))
      is_intact or later.claims.all(claim_id => after.assertion(id, claim_id).sign_offs.is_empty())
    })

    tx.guard_rule("a sentence that's reworded or loses a claim is signed again", read_again)

    var weakened = Set<Text>()
    _ = sources.all_changes(before.sources, ((id, _), was, _) => {
      if was is not none { weakened.add(id) }
      true
    })

    still_supported = weakened.all(id => after.sign_offs_have_support(id))
      and claims.all_changes(before.claims, ((id, _), _, now) => {
        later = now else return true
        later.sign_offs.is_empty() or may_keep_sign_offs(later, after.roster(id))
      })

    tx.guard_rule("no claim stays signed without enough support", still_supported)

    stays_retracted = sources.all_changes(before.sources, (_, was, now) => {
      was?.is_retracted != true or now?.is_retracted == true
    })
      and claims.all_changes(before.claims, (_, was, now) => {
        (some(earlier), some(later)) = (was, now) else return true
        earlier.dossier.accounts.all(
          account => not account.is_retracted or later.dossier.accounts.has(account)
        )
      })

    tx.guard_rule("a retraction is final", stays_retracted)
  }
}
