// Proves that what a member reads doesn't depend on a name that's hidden from them. Each proof
// takes two states that differ only in such names, and shows that the replies are the same.
import error
import server/http { SignedIn }
import ./access { Viewer }
import ./claim_view { claim_view }
import ./directory { Directory }
import ./evidence { SourceId }
import ./may_air_list { cleared_script }
import ./rosters
import ./script { script_view }
import ./sources { source_list }
import ./state { Source, State }

pub type Outcome<T> = replied(T) | refused(error.Error)

pub inline fn outcome<T>(reply: fn() -> T fails error.Error) -> Outcome<T> {
  :replied(reply() catch refusal { return :refused(refusal) })
}

// This doesn't call access.stet, or a mistake there would change the rule along with the code.
spec fn is_hidden(state: State, investigation: Str, source: Source, member: Str) -> Bool {
  source.is_confidential
    and member != source.name.owner
    and state.investigations.row(investigation)?.editor != member
}

spec fn differ_in_hidden_names(one: State, other: State, member: Str) -> Bool {
  identical(other, State { ..one, sources: other.sources }) and every key: (Text, SourceId) {
    match (one.sources.row(key), other.sources.row(key)) {
      (some(a), some(b)) => identical(b, Source { ..a, name: b.name })
        and a.name.owner == b.name.owner
        and (is_hidden(one, key.0, a, member) or identical(a.name, b.name))
      (none, none) => true
      else => false
    }
  }
}

proof fn same_profiles(one: State, other: State, member: Str, id: Str) {
  require differ_in_hidden_names(one, other, member)
  claim identical(rosters.profiles_in(one, id), rosters.profiles_in(other, id))

  (a, b) = (rosters.profiles_in(one, id), rosters.profiles_in(other, id))
  same_members_sorted(a, b, (x, y) => x.id < y.id)
}

pub proof fn directory_hides_names(one: State, other: State, viewer: Viewer) {
  require differ_in_hidden_names(one, other, viewer.id), viewer.is_current(one)
  claim identical(Directory(one, viewer), Directory(other, viewer))

  same_profiles(one, other, viewer.id, viewer.investigation)
  prove every id: SourceId {
    identical(access.source_name(one, viewer, id), access.source_name(other, viewer, id))
  }
}

pub proof fn sources_hide_names(one: State, other: State, caller: SignedIn<Text>, id: Str) {
  require differ_in_hidden_names(one, other, caller.id)
  claim identical(
    outcome(() => source_list(one, caller, id)),
    outcome(() => source_list(other, caller, id)),
  )

  same_profiles(one, other, caller.id, id)
  if access.viewer_for(one, caller, id) returns viewer { directory_hides_names(one, other, viewer) }
}

pub proof fn script_hides_names(one: State, other: State, caller: SignedIn<Text>, id: Str) {
  require differ_in_hidden_names(one, other, caller.id)
  claim if outcome(() => script_view(one, caller, id)) returns first
      and outcome(() => script_view(other, caller, id)) returns second {
    identical(first, second)
  }

  same_profiles(one, other, caller.id, id)
  if access.viewer_for(one, caller, id) returns viewer { directory_hides_names(one, other, viewer) }
}

pub proof fn claim_hides_names(
  one: State,
  other: State,
  caller: SignedIn<Text>,
  id: Str,
  claim_id: Str,
) {
  require differ_in_hidden_names(one, other, caller.id)
  claim if outcome(() => claim_view(one, caller, id, claim_id)) returns first
      and outcome(() => claim_view(other, caller, id, claim_id)) returns second {
    identical(first, second)
  }

  same_profiles(one, other, caller.id, id)
  if access.viewer_for(one, caller, id) returns viewer { directory_hides_names(one, other, viewer) }
}

pub proof fn may_air_hides_names(one: State, other: State, caller: SignedIn<Text>, id: Str) {
  require differ_in_hidden_names(one, other, caller.id)
  claim if outcome(() => cleared_script(one, caller, id)) returns first
      and outcome(() => cleared_script(other, caller, id)) returns second {
    identical(first, second)
  }

  same_profiles(one, other, caller.id, id)
}
