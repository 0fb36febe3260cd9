// Who is who in an investigation, going by its stored sources. `access.known_roster` chooses the
// roster that a reader may be shown.
import ./evidence { Roster, SourceId }
import ./profiles { Profile, roster_of, set_apart }
import ./state { overlooks_nothing, Sources, State }

// Returns the profiles of an investigation's sources, in the order of their numbers.
pub fn profiles_in(state: State, investigation: Str) -> List<Profile> {
  claim lists_sources(result, state.sources, investigation)

  state.sources.all().under(investigation).to_list().map((((_, id), source)) => source.profile(id))
}

spec fn lists_sources(profiles: [Profile], sources: Sources, investigation: Str) -> Bool {
  profiles.strictly_sorted((a, b) => a.id < b.id)
    and (every profile in profiles {
      sources.row((investigation, profile.id)) is some(source)
        and profile == source.profile(profile.id)
    })
    and every id: SourceId {
      sources.row((investigation, id)) is none or any profile in profiles { profile.id == id }
    }
}

// The roster that has every mark, by which claims are counted and cleared.
pub fn full(state: State, investigation: Str) -> Roster {
  // No stored merge or retraction is overlooked.
  claim every id: SourceId {
    if state.sources.row((investigation, id)) is some(source) {
      result.person(id) == source.person
        and (not source.is_retracted or result.retracted.has(source.person))
    }
  }

  claim overlooks_nothing(result, state.sources, investigation)

  roster_of(profiles_in(state, investigation))
}

// The roster as it would be if each confidential source were a person apart.
pub fn apart(state: State, investigation: Str) -> Roster {
  claim every id: SourceId {
    if state.sources.row((investigation, id))?.is_confidential == true {
      every other: SourceId { other == id or result.person(other) != result.person(id) }
    }
  }

  roster_of(set_apart(profiles_in(state, investigation)))
}
