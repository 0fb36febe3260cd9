// Who may see and do what. Handlers don't test the caller themselves.
import error
import server/http
import server/private_rows
import server/saved_state { Tx }
import ./assertions { Assertion }
import ./evidence { Roster, SourceId }
import ./rosters
import ./state { manager_level, Sentence, Source, State }
import ./roles

// Anyone can join, so the staff list is only for those who have a role.
pub fn permit_staff_list(state: State, caller: http.SignedIn<Text>) {
  if caller.role < manager_level and not state.staff.has(caller.id) {
    fail error.forbidden("The station manager hasn't given you a role.", code: "not_allowed")
  }
}

pub fn permit_new_investigation(state: State, member: Str) {
  if state.staff.get(member) != :reporter {
    fail error.forbidden("Only a reporter can open an investigation.", code: "not_allowed")
  }
}

// A current member of one investigation's team.
pub check Viewer {
  pub readonly investigation: Text,
  pub readonly id: Text,
  pub readonly role: roles.Role,
}

fn admit(state: State, investigation: Str, member: Str) -> Viewer {
  // An outsider gets 404, as if there were no such investigation.
  Viewer { investigation, id: member, role: error.found(state.role_on(investigation, member)) }
}

pub fn viewer_for(state: State, caller: http.SignedIn<Text>, investigation: Str) -> Viewer {
  claim if succeeds { result.id == caller.id and result.is_current(state) }

  admit(state, investigation, caller.id)
}

pub spec fn Viewer.is_current(self, state: State) -> Bool {
  state.role_on(@investigation, @id) == @role
}

pub fn writer_for(state: State, tx: Tx, investigation: Str, action: Action) -> Viewer {
  claim if succeeds { result.id == tx.user_id and result.is_current(state) }

  viewer = admit(state, investigation, tx.user_id)
  if not may(viewer.role, action) {
    fail error.forbidden("The team's {viewer.role} can't do that.", code: "not_allowed")
  }

  viewer
}

pub type Action =
  | add_to_team
  | remove_from_team
  | report
  | correct_source
  | identify_sources
  | mark_serious
  | unmark_serious
  | sign_off
  | pass
  | retract

table may(role: roles.Role, action: Action) -> Bool {
  _                              | :mark_serious                        => true
  :reporter                      | :add_to_team or :report or :correct_source => true
  :editor                        | :add_to_team or :remove_from_team or :unmark_serious => true
  :editor                        | :correct_source or :identify_sources => true
  :editor                        | :pass                                => true
  :reporter or :editor           | :retract                             => true
  :checker or :editor or :lawyer | :sign_off                            => true
  _                              | _                                    => false
}

// The editor sees every confidential name, so a reporter can only fill the place if it's vacant.
pub fn Viewer.permit_new_editor(self, state: State, editor: Str) {
  if @id != editor and state.role_on(@investigation, editor) is not none {
    fail error.forbidden("Only the designated editor can hand over.", code: "not_allowed")
  }
}

pub fn Viewer.permit_return(self) {
  if @role is not :editor {
    fail error.forbidden(
      "Only the designated editor can put back someone who was removed.",
      code: "not_allowed",
    )
  }
}

fn Viewer.knows(self, source: Source) -> Bool {
  not source.is_confidential or @id == source.reporter() or @role is :editor
}

// Returns none if the viewer may not know who this is.
pub fn source_name(state: State, viewer: Viewer, id: SourceId) -> Text? {
  claim if state.sources.row((viewer.investigation, id)) is some(row) and viewer.is_current(state) {
    result is none
      or not row.is_confidential
      or viewer.id == row.name.owner
      or state.investigations.row(viewer.investigation)?.editor == viewer.id
  }

  // Those who may know a name do get it.
  claim if state.sources.row((viewer.investigation, id)) is some(row) {
    if not row.is_confidential or viewer.id == row.name.owner or viewer.role is :editor {
      result is not none
    }
  }

  source = try state.sources.get((viewer.investigation, id))
  if not viewer.knows(source) { return none }
  copy try source.name.read(private_rows.read_as(source.reporter()))
}

// Only someone who knows who a source is can speak for them.
pub fn known_source(state: State, viewer: Viewer, id: SourceId) -> Source {
  source = error.found(state.sources.get((viewer.investigation, id)))
  if not viewer.knows(source) {
    fail error.forbidden("That's another reporter's confidential source.", code: "not_allowed")
  }

  source
}

// Knowing that two sources are one person could give away a confidential one's name.
pub fn Viewer.sees_identities(self) -> Bool { may(@role, :identify_sources) }

// Who is who, as far as this viewer may know. Claims are counted and cleared by `rosters.full`.
pub fn known_roster(state: State, viewer: Viewer) -> Roster {
  // Only the editor's roster has a confidential source as the same person as any other source.
  claim viewer.role is :editor or every id: SourceId {
    if state.sources.row((viewer.investigation, id))?.is_confidential == true {
      every other: SourceId { other == id or result.person(other) != result.person(id) }
    }
  }

  if viewer.sees_identities() { return rosters.full(state, viewer.investigation) }
  rosters.apart(state, viewer.investigation)
}

pub fn Viewer.permit_correction(self, source: Source, is_confidential: Bool) {
  is_revealed = source.is_confidential and not is_confidential
  if @id != source.reporter() and (is_revealed or @role is not :editor) {
    fail error.forbidden("That's for the source's own reporter to do.", code: "not_allowed")
  }
}

pub fn sentence(state: State, viewer: Viewer, id: Str) -> Sentence {
  error.found(state.sentences.get((viewer.investigation, id)))
}

pub fn assertion(state: State, viewer: Viewer, id: Str) -> Assertion {
  error.found(state.claims.get((viewer.investigation, id)))
}
