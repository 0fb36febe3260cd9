// The routes for an investigation's sources.
import error
import json { Json }
import server/http { Created, Reply, Request, Response, SignedIn }
import server/private_rows { Private }
import server/verbs { Verbs }
import ./access { Viewer }
import ./directory { Directory, Naming }
import ./evidence { PersonId, SourceId }
import ./reopening
import ./retractions { retracted_words }
import ./rosters
import ./state { database, mentions, Source, State }
import ./wording { Name }

pub fn add_routes(edit router: http.Router<Text>) {
  router.read("GET /investigations/:id/sources", list)
  router.write("POST /investigations/:id/sources", add)
  router.write("PUT /investigations/:id/sources/:source", correct)
  router.write("POST /investigations/:id/sources/:source/same-person", identify)
}

const max_sources = 500

// `name` is "Confidential source 3" for a viewer who may not know it. Only the editor gets
// `namesakes`, and `person`, which is equal for sources who are one person.
pub data SourceView {
  id: SourceId,
  name: Text,
  is_confidential: Bool,
  is_retracted: Bool,
  retracted_claims: List<Text>,
  reporter: Text,
  namesakes: List<SourceId>?,
  person: Int?,
}

pub data SourceList is Json { sources: List<SourceView> }

fn list(caller: SignedIn<Text>, request: Request, id: Str) -> SourceList {
  claim if succeeds {
    any source_list(_, reader, asked) returned view {
      reader.id == caller.id and asked == id and view == result
    }
  }

  database.read(request, state => source_list(state, caller, id))
}

pub fn source_list(state: State, caller: SignedIn<Text>, id: Str) -> SourceList {
  claim succeeds == (state.role_on(id, caller.id) is not none)

  viewer = access.viewer_for(state, caller, id)
  directory = Directory(state, viewer)
  known = access.known_roster(state, viewer)
  profiles = rosters.profiles_in(state, id)
  retracted = retracted_words(state.retractions, id, known, profiles.map(source => source.id))
  sources = profiles.map(source => SourceView {
    id: source.id,
    name: directory.label(source.id),
    is_confidential: source.is_confidential,
    is_retracted: known.has_retracted_all(source.id),
    retracted_claims: retracted[known.person(source.id)].keys(),
    reporter: source.reporter,
    namesakes: if viewer.sees_identities() { directory.namesakes(source.id) } else { none },
    person: if viewer.sees_identities() { Int(source.person) } else { none },
  })

  SourceList { sources }
}

data Identity is Json { name: Name, is_confidential: Bool }

// A write's reply is stored in case it's asked for again, so it has no name in it.
data Added is Json { id: SourceId }

fn add(
  caller: SignedIn<Text>,
  request: Request,
  id: Str,
  new: Identity,
  naming: Naming,
) -> Response {
  database.write(request, caller, (state, tx) => {
    viewer = access.writer_for(state, tx, id, :report)
    refuse_duplicate(state, viewer, new)

    number = state.sources.count_under(id) + 1
    if number > max_sources {
      fail error.conflict("An investigation has at most {max_sources} sources.", code: "full")
    }

    if not new.is_confidential { naming.permit(state, viewer, new.name) }
    state.sources.insert((id, number), Source {
      name: Private<Name>(viewer.id, new.name),
      is_confidential: new.is_confidential,
      person: PersonId(number),
    })

    Created(Added { id: number }).respond()
  })
}

fn refuse_duplicate(state: State, viewer: Viewer, new: Identity) {
  if Directory(state, viewer).find(new.name, new.is_confidential) is some(existing) {
    fail error.conflict("Source {existing} has that name already.", code: "duplicate_source")
  }
}

fn correct(
  caller: SignedIn<Text>,
  request: Request,
  id: Str,
  source: SourceId,
  new: Identity,
  naming: Naming,
) -> Response {
  database.write(request, caller, (state, tx) => {
    viewer = access.writer_for(state, tx, id, :correct_source)
    earlier = access.known_source(state, viewer, source)
    viewer.permit_correction(earlier, new.is_confidential)
    if new.is_confidential {
      naming.permit_confidential(state, viewer, source, new.name)
    } else {
      naming.permit(state, viewer, new.name, own: source)
    }

    // Those who signed may have been thinking of someone else.
    name = Private<Name>(earlier.reporter(), new.name)
    if name != earlier.name {
      reopening.reopen_claims(edit state, id, claims_citing(state, id, source))
    }

    // Only the name that the team has seen is looked for, since holding a sentence points to it.
    if new.is_confidential and not earlier.is_confidential {
      reopening.reopen_sentences(edit state, id, sentences_naming(state, viewer, source))
    }

    state.sources.put((id, source), Source {
      ..earlier,
      name,
      is_confidential: new.is_confidential,
    })

    http.empty(204)
  })
}

fn sentences_naming(state: State, viewer: Viewer, source: SourceId) -> List<Text> {
  directory = Directory(state, viewer)
  state.sentences.all()
    .under(viewer.investigation)
    .to_list()
    .filter(((_, sentence)) => directory.is_named_in(source, sentence.text))
    .map((((_, id), _)) => id)
}

fn claims_citing(state: State, investigation: Str, source: SourceId) -> List<Text> {
  claim every id: Text {
    if state.claims.row((investigation, id)) is some(assertion)
        and mentions(assertion.dossier, source) {
      result.has(id)
    }
  }

  var ids = List<Text>()
  for row in state.claims.all().under(investigation) {
    invariant every id: Text {
      if state.claims.row((investigation, id)) is some(assertion)
          and mentions(assertion.dossier, source) {
        ids.has(id) or _rest.rows_left().has((investigation, id))
      }
    }

    if row.value().dossier.cites(source) { ids.push(row.key().1) }
  }

  ids
}

data SamePerson is Json { other: SourceId }

fn identify(
  caller: SignedIn<Text>,
  request: Request,
  id: Str,
  source: SourceId,
  same: SamePerson,
) -> Response {
  database.write(request, caller, (state, tx) => {
    viewer = access.writer_for(state, tx, id, :identify_sources)
    merged = access.known_source(state, viewer, source).person
    kept = access.known_source(state, viewer, same.other).person
    merge(edit state, id, merged, kept)
    http.json_of(200, reopening.reopen_unsupported(edit state, id))
  })
}

fn merge(edit state: State, investigation: Str, merged: PersonId, kept: PersonId) {
  claim every key: (Text, SourceId) {
    key.0 == investigation or identical(state.sources.row(key), (old state).sources.row(key))
  }

  claim every key: (Text, SourceId) {
    if key.0 == investigation and (old state).sources.row(key) is some(was) {
      state.sources.row(key)?.person == if was.person == merged { kept } else { was.person }
    }
  }

  for (key, row) in state.sources.all().under(investigation).to_list() {
    if row.person == merged { state.sources.put(key, Source { ..row, person: kept }) }
  }
}
