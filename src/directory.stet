// An investigation's sources, as one viewer may know them. Replies and comparisons of names are
// made from this, so they can't depend on a name that's hidden from the viewer.
import error
import server/http
import ./access { Viewer }
import ./evidence { PersonId, SourceId }
import ./profiles { Profile }
import ./rosters
import ./state { State }
import ./wording { Spelling }

// `person` is none unless the viewer may know who is who.
data Entry {
  id: SourceId,
  name: Text,
  spelling: Spelling,
  reporter: Text,
  is_confidential: Bool,
  person: PersonId?,
}

pub type Directory { known: Map<SourceId, Entry> }

pub fn Directory.new(state: State, viewer: Viewer) -> Directory {
  Directory.of(entries(state, viewer))
}

fn Directory.of(take entries: List<Entry?>) -> Directory {
  var known = Map<SourceId, Entry>()
  for found in take entries {
    entry = found else continue
    known[entry.id] = entry
  }

  Directory { known }
}

// Returns an item for each source, which is none if the viewer may not know who they are.
fn entries(state: State, viewer: Viewer) -> List<Entry?> {
  rosters.profiles_in(state, viewer.investigation).map(profile => entry_for(state, viewer, profile))
}

fn entry_for(state: State, viewer: Viewer, profile: Profile) -> Entry? {
  Profile { id, reporter, is_confidential, .. } = profile
  name = try access.source_name(state, viewer, id)
  person = if viewer.sees_identities() { some(profile.person) } else { none }
  Entry { id, name, spelling: Spelling(name), reporter, is_confidential, person }
}

pub fn Directory.label(self, id: SourceId) -> Text {
  if @known.get(id) is some(entry) { entry.name } else { "Confidential source {id}" }
}

pub fn Directory.find(self, name: Str, is_confidential: Bool) -> SourceId? {
  spelling = Spelling(name)
  @ids_where(entry => entry.spelling.matches(spelling) and entry.is_confidential == is_confidential)
    .first()
}

// Returns the sources who have this one's name, but are being counted as other people.
pub fn Directory.namesakes(self, id: SourceId) -> List<SourceId> {
  own = @known.get(id) else return []
  @ids_where(entry => entry.spelling.matches(own.spelling) and entry.person != own.person)
}

// Returns these sources, and any that the viewer knows to be the same people.
pub fn Directory.with_other_numbers(self, ids: [SourceId]) -> List<SourceId> {
  people = Set.of(ids.filter_map(id => @known.get(id)?.person))
  @ids_where(entry => ids.has(entry.id) or (entry.person is some(person) and people.has(person)))
}

// Whether this text has the whole name of a source, whom the viewer has to know.
pub fn Directory.is_named_in(self, id: SourceId, text: Str) -> Bool {
  Spelling(text).has_name(@known[id].spelling)
}

// Returns the confidential sources whose whole names are in this text.
pub fn Directory.exposed_by(self, text: Str) -> List<SourceId> {
  spelling = Spelling(text)
  @ids_where(entry => entry.is_confidential and spelling.has_name(entry.spelling))
}

// Returns the confidential sources whom this source's reporter would learn of from its new name.
fn Directory.exposed_by_renaming(self, id: SourceId, name: Str) -> List<SourceId> {
  own = @known[id]
  seen = @exposed_by(own.name)
  @exposed_by(name).filter(other => @known[other].reporter != own.reporter and not seen.has(other))
}

fn Directory.ids_where(self, is_wanted: fn(Entry) -> Bool) -> List<SourceId> {
  @known.filter_map((id, entry) => if is_wanted(entry) { some(id) } else { none })
}

// A source may also be someone whom the story has to name, so a writer can insist.
pub data Naming { allow_names: Bool = false }
pub Naming is http.Query

// Stops a writer from putting a confidential name in text that the whole team reads. Hiding it from
// readers instead would let them find a source, by typing names and seeing which one is hidden.
// If the text is a source's new name, `own` is that source, who may be going on the record.
pub fn Naming.permit(self, state: State, writer: Viewer, text: Str, own: SourceId? = none) {
  if @allow_names { return }
  refuse_exposure(Directory(state, writer).exposed_by(text).filter(id => id != own))
}

// A confidential source's name is read by their reporter, who mustn't learn another's from it. The
// writer has to be someone who knows `source`.
pub fn Naming.permit_confidential(self, state: State, writer: Viewer, source: SourceId, name: Str) {
  if @allow_names { return }
  refuse_exposure(Directory(state, writer).exposed_by_renaming(source, name))
}

fn refuse_exposure(exposed: [SourceId]) {
  if exposed.first() is some(source) {
    fail error.conflict("That text names confidential source {source}.", code: "names_source")
  }
}
