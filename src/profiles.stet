// What's known of sources apart from their names. Rosters are made from this, so no count or chain
// can depend on a name.
import ./evidence { PersonId, Roster, SourceId }

pub data Profile {
  id: SourceId,
  reporter: Text,
  is_confidential: Bool,
  person: PersonId,
  is_retracted: Bool,
}

pub fn roster_of(profiles: [Profile]) -> Roster {
  claim every id, person in result.people {
    any profile in profiles { profile.id == id and profile.person == person }
  }

  claim every profile in profiles { result.people.has(profile.id) }
  claim every person: PersonId {
    result.retracted.has(person)
      == any profile in profiles { profile.is_retracted and profile.person == person }
  }

  var roster = Roster {}
  for profile in profiles {
    roster.people[profile.id] = profile.person
    if profile.is_retracted { roster.retracted.add(profile.person) }
  }

  roster
}

// Returns the profiles as they would be if each confidential source were a person apart.
pub fn set_apart(profiles: [Profile]) -> List<Profile> {
  claim result.size == profiles.size
  claim every at, profile in profiles {
    result[at] == Profile { ..profile, person: PersonId(number_apart(profile, profiles)) }
  }

  var apart = List<Profile>(), first_named = Map<PersonId, SourceId>()
  for done, profile in profiles {
    invariant apart.size == done
    invariant every at in 0..done {
      apart[at]
        == Profile { ..profiles[at], person: PersonId(number_apart(profiles[at], profiles)) }
    }

    invariant every at in 0..done {
      profiles[at].is_confidential or first_named.has(profiles[at].person)
    }

    invariant every person, id in first_named { first_named_id(person, profiles) == id }

    number = if profile.is_confidential {
      profile.id
    } else {
      first_named.get_or_insert(profile.person, profile.id)
    }

    apart.push(Profile { ..profile, person: PersonId(number) })
  }

  apart
}

// A person goes by their first named source, since their stored number may be a confidential one.
pub spec fn number_apart(profile: Profile, profiles: [Profile]) -> SourceId {
  if profile.is_confidential { return profile.id }
  first_named_id(profile.person, profiles) else profile.id
}

pub spec fn first_named_id(person: PersonId, profiles: [Profile]) -> SourceId? {
  at = profiles.find_where(other => not other.is_confidential and other.person == person)
    else return none
  profiles[at].id
}
