// Proves that only the editor can read a mark on a confidential source. Each proof takes two states
// that differ only in such marks, and compares what another member is sent.
import server/http { SignedIn }
import ./access { Viewer }
import ./claim_view { claim_view, ClaimView }
import ./directory { Directory }
import ./evidence { SourceId }
import ./privacy { outcome }
import ./profiles { number_apart, Profile }
import ./rosters
import ./sources { source_list }
import ./state { Source, State }

// Any source's `person` may differ, since a mark renumbers people. But two named sources are one
// person in both states, or in neither.
spec fn differ_in_secret_marks(one: State, other: State, investigation: Str) -> Bool {
  identical(other, State { ..one, sources: other.sources })
    and (every id: SourceId {
      match (one.sources.row((investigation, id)), other.sources.row((investigation, id))) {
        (some(a), some(b)) => identical(b, Source { ..a, person: b.person })
        (none, none) => true
        else => false
      }
    })
    and every a: SourceId {
      every b: SourceId {
        are_named_and_one(one, investigation, a, b) == are_named_and_one(other, investigation, a, b)
      }
    }
}

spec fn are_named_and_one(state: State, investigation: Str, a: SourceId, b: SourceId) -> Bool {
  first = state.sources.row((investigation, a)) else return false
  second = state.sources.row((investigation, b)) else return false
  not first.is_confidential and not second.is_confidential and first.person == second.person
}

spec fn match_but_for_person(a: [Profile], b: [Profile]) -> Bool {
  a.size == b.size and every at in 0..a.size { b[at] == Profile { ..a[at], person: b[at].person } }
}

proof fn alike_profiles(one: State, other: State, id: Str) {
  require differ_in_secret_marks(one, other, id)
  claim match_but_for_person(rosters.profiles_in(one, id), rosters.profiles_in(other, id))

  (a, b) = (rosters.profiles_in(one, id), rosters.profiles_in(other, id))
  (a_ids, b_ids) = (a.map(profile => profile.id), b.map(profile => profile.id))
  same_members_sorted(a_ids, b_ids, (x, y) => x < y)
}

spec fn join_named_alike(a: [Profile], b: [Profile]) -> Bool {
  a.size == b.size and every i in 0..a.size {
    every j in 0..a.size {
      a[i].is_confidential
        or a[j].is_confidential
        or (a[i].person == a[j].person) == (b[i].person == b[j].person)
    }
  }
}

proof fn same_roster_apart(one: State, other: State, id: Str) {
  require differ_in_secret_marks(one, other, id)
  claim identical(rosters.apart(one, id), rosters.apart(other, id))

  alike_profiles(one, other, id)
  (a, b) = (rosters.profiles_in(one, id), rosters.profiles_in(other, id))

  prove join_named_alike(a, b)
  prove every at in 0..a.size { number_apart(a[at], a) == number_apart(b[at], b) }
}

proof fn same_directory(one: State, other: State, viewer: Viewer) {
  require differ_in_secret_marks(one, other, viewer.investigation), viewer.role is not :editor
  claim identical(Directory(one, viewer), Directory(other, viewer))

  alike_profiles(one, other, viewer.investigation)
  prove every id: SourceId {
    identical(access.source_name(one, viewer, id), access.source_name(other, viewer, id))
  }
}

pub proof fn sources_hide_marks(one: State, other: State, caller: SignedIn<Text>, id: Str) {
  require differ_in_secret_marks(one, other, id), one.investigations.row(id)?.editor != caller.id
  claim if outcome(() => source_list(one, caller, id)) returns first
      and outcome(() => source_list(other, caller, id)) returns second {
    identical(first, second)
  }

  alike_profiles(one, other, id)
  same_roster_apart(one, other, id)
  if access.viewer_for(one, caller, id) returns viewer { same_directory(one, other, viewer) }
}

// The count, what follows from it, and the line that says to ask the editor can hint at a mark.
// Nothing else in a claim can.
pub proof fn claim_hides_marks(
  one: State,
  other: State,
  caller: SignedIn<Text>,
  id: Str,
  claim_id: Str,
) {
  require differ_in_secret_marks(one, other, id), one.investigations.row(id)?.editor != caller.id
  claim if claim_view(one, caller, id, claim_id) returns a
      and claim_view(other, caller, id, claim_id) returns b {
    identical(b, ClaimView { ..a, is_cleared: b.is_cleared, needs: b.needs, support: b.support })
      and (a.support.asks_editor() or b.support.asks_editor() or a.support == b.support)
  }

  same_roster_apart(one, other, id)
  if access.viewer_for(one, caller, id) returns viewer {
    prove access.viewer_for(other, caller, id) returns same and identical(same, viewer)
    same_directory(one, other, viewer)
  }
}
