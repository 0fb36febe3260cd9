// Claims that are in the same words, but differ on how a source knows them.
import ./assertions { Dossier }
import ./evidence { Evidence, has_retracted, Knowledge, Roster, SourceId }
import ./rosters
import ./state { State }
import ./wording { words_keys }

// `claim_id` and `is_signed` are the other claim's, and `source` is the first that they differ on.
pub data Disagreement { claim_id: Text, is_signed: Bool, source: SourceId }

// Returns one for each other claim that this one disagrees with, if it has this dossier.
pub fn find(
  state: State,
  investigation: Str,
  claim_id: Str,
  dossier: Dossier,
) -> List<Disagreement> {
  copies = claims_worded_as(state, investigation, dossier.text).filter(id => id != claim_id)
  if copies.is_empty() { return [] }
  roster = rosters.full(state, investigation)
  copies.filter_map(id => {
    (source, is_signed) = state.claims.read(
      (investigation, id),
      other => (
        disputed_source(dossier.evidence, other.dossier.evidence, roster),
        not other.sign_offs.is_empty(),
      ),
    ) else panic("the index has it")
    Disagreement { claim_id: id, is_signed, source: try source }
  })
}

// Returns the other claims that have to lose their sign-offs if this one has this dossier.
pub fn signed_against(
  state: State,
  investigation: Str,
  claim_id: Str,
  dossier: Dossier,
) -> List<Text> {
  find(state, investigation, claim_id, dossier).filter(it => it.is_signed).map(it => it.claim_id)
}

// Only new words or accounts can start a disagreement. A retraction or a mark can only end one.
pub fn may_start(was: Dossier, now: Dossier) -> Bool {
  now.text != was.text or now.evidence.accounts != was.evidence.accounts
}

// Returns the claims that are in these words, once each.
fn claims_worded_as(state: State, investigation: Str, words: Str) -> List<Text> {
  var ids = Set<Text>()
  for reading in words_keys(words) {
    for (_, id) in state.claims.all_with_key(it => it.words, (investigation, reading)).keys() {
      ids.add(id)
    }
  }

  ids.into_list()
}

fn disputed_source(one: Evidence, other: Evidence, roster: Roster) -> SourceId? {
  claim if result is some(source) { is_disputed(one, other, roster, source) }
  claim if result is none {
    every source: SourceId { not is_disputed(one, other, roster, source) }
  }

  one.accounts.first_where(own => {
    other.accounts.any(it => it.source == own.source and not is_same(it.knowledge, own.knowledge))
      and not has_retracted(one, roster, own.source)
      and not has_retracted(other, roster, own.source)
  })?.source
}

// Only firsthand knowledge has no informants.
fn is_same(one: Knowledge, other: Knowledge) -> Bool {
  (ours, theirs) = (one.informants(), other.informants())
  ours == theirs or (ours.all(it => theirs.has(it)) and theirs.all(it => ours.has(it)))
}

spec fn is_disputed(one: Evidence, other: Evidence, roster: Roster, source: SourceId) -> Bool {
  if has_retracted(one, roster, source) or has_retracted(other, roster, source) { return false }
  any a in one.accounts {
    any b in other.accounts {
      a.source == source and b.source == source and match (a.knowledge, b.knowledge) {
        (:firsthand, :firsthand) => false
        (:heard_from(ours), :heard_from(theirs)) => any teller: SourceId {
          ours.has(teller) != theirs.has(teller)
        }
        else => true
      }
    }
  }
}
