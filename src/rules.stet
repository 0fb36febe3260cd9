// The rules that every change has to pass, whichever route made it. A change that breaks one saves
// nothing.
part of state

pub State is saved_state.Stored {
  keeps_members = true

  fn rules(before: State, after: State, edit tx: Tx) {
    (member, now) = (tx.user_id, tx.now)

    // Each of these rules is checked as the server runs, and the line after it has it proved.
    kept_staff = tx.keeps_rule(
      "only the station manager gives out roles",
      after.staff.all_changes(before.staff, (_, _, _) => tx.role >= manager_level),
    )
    proved require kept_staff

    kept_team = tx.keeps_rule(
      "only its team changes an investigation",
      is_upgrade(before, member) or is_by_team(before, after, member),
    )
    proved require kept_team

    kept_roles = tx.keeps_rule(
      "a member has one role on an investigation, for good",
      keeps_roles(before, after),
    )
    proved require kept_roles

    kept_removals = tx.keeps_rule(
      "only the editor puts back someone who was removed",
      keeps_removals(before, after, member),
    )
    proved require kept_removals

    kept_promises = tx.keeps_rule(
      "a source keeps their reporter, who alone can put them on the record",
      keeps_promises(before, after, member),
    )
    proved require kept_promises

    kept_signers = tx.keeps_rule(
      "members sign only as themselves, in their own role",
      is_signed_in_person(before, after, member),
    )
    proved require kept_signers

    kept_wording = tx.keeps_rule(
      "a sentence that's reworded or loses a claim is signed again",
      reopens_edited_sentences(before, after),
    )
    proved require kept_wording

    kept_passes = tx.keeps_rule(
      "only the editor passes a sentence, and only as it's worded",
      is_passed_as_worded(before, after, member, now),
    )
    proved require kept_passes

    kept_requests = tx.keeps_rule(
      "a request counts only for the words that its claim had",
      is_asked_as_worded(before, after, member, now),
    )
    proved require kept_requests

    kept_outcomes = tx.keeps_rule(
      "a request ends only with a response or its deadline",
      is_heard_as_asked(before, after, member, now),
    )
    proved require kept_outcomes

    kept_retractions = tx.keeps_rule("a retraction is final", keeps_retractions(before, after))
    proved require kept_retractions

    // This rule runs the search for chains, which isn't proved to find all that there are. So it's
    // only checked, and what's proved is `signs_only_supported`, which says that two chains exist.
    tx.guard_rule("no claim stays signed without enough support", keeps_support(before, after))

    // These two compare claims' words, and the prover hasn't followed that through every route. So
    // they're only checked.
    tx.guard_rule(
      "no claim has a sign-off while it disagrees with another",
      keeps_agreement(before, after),
    )
    tx.guard_rule(
      "a retraction counts in each claim that has its words",
      heeds_retractions(before, after),
    )

    // These are only proved, and never run. Only a test that breaks a rule on purpose skips them.
    if not tx.skips_proof {
      proved require if before.signs_only_supported() { after.signs_only_supported() }
      proved require if before.lists_each_claim() { after.lists_each_claim() }
      proved require if before.has_each_reply() { after.has_each_reply() }
      proved require revises_edited_claims(before, after)
      proved require revises_edited_sentences(before, after)
      proved require revises_untied_sentences(before, after)
      proved require revises_renamed_sources(before, after)
      proved require keeps_marks(before, after, member)
    }
  }
}

// The upgrade edits every investigation, and is on no team. A change that has no caller has "" for
// its member. Any code can make one, so it's let through only until the upgrade has finished.
fn is_upgrade(before: State, member: Str) -> Bool { member == "" and not before.is_upgraded() }

fn is_by_team(before: State, after: State, member: Str) -> Bool {
  // A new table won't compile until it's listed here.
  State { staff: _, investigations, seats, sources, sentences, claims, retractions, upgraded_to } =
    after

  upgraded_to == before.upgraded_to
    and investigations.all_changes(
      before.investigations,
      (id, _, _) => before.is_open_to(id, member),
    )
    and seats.all_changes(before.seats, ((id, _), _, _) => before.is_open_to(id, member))
    and sources.all_changes(before.sources, ((id, _), _, _) => before.is_open_to(id, member))
    and sentences.all_changes(before.sentences, ((id, _), _, _) => before.is_open_to(id, member))
    and claims.all_changes(before.claims, ((id, _), _, _) => before.is_open_to(id, member))
    and retractions.all_changes(
      before.retractions,
      ((id, _), _, _) => before.is_open_to(id, member),
    )
}

// An investigation that's only now being opened has no team yet.
fn State.is_open_to(self, investigation: Str, member: Str) -> Bool {
  not @investigations.has(investigation) or @role_on(investigation, member) is not none
}

fn keeps_roles(before: State, after: State) -> Bool {
  after.seats.all_changes(before.seats, (_, was, now) => was is none or was?.role == now?.role)
}

// An editor is never removed. They leave by handing over, and may later fill a vacancy.
fn keeps_removals(before: State, after: State, member: Str) -> Bool {
  after.seats.all_changes(before.seats, ((id, _), was, now) => {
    if not before.investigations.has(id) { return true }
    was_removed = was is some(earlier) and earlier.has_left and earlier.role is not :editor
    not was_removed or now?.has_left == true or before.role_on(id, member) == :editor
  })
}

fn keeps_promises(before: State, after: State, member: Str) -> Bool {
  after.sources.all_changes(before.sources, (_, was, now) => {
    earlier = was else return true
    later = now else return false
    is_revealed = earlier.is_confidential and not later.is_confidential
    later.reporter() == earlier.reporter() and (not is_revealed or earlier.reporter() == member)
  })
}

fn is_signed_in_person(before: State, after: State, member: Str) -> Bool {
  after.claims.all_changes(before.claims, ((id, _), was, now) => {
    later = now else return true
    later.sign_offs.all(sign_off => {
      if was is some(earlier) and earlier.sign_offs.has(sign_off) { return true }
      sign_off.member == member and before.role_on(id, member) == sign_off.role
    })
  })
}

fn reopens_edited_sentences(before: State, after: State) -> Bool {
  after.sentences.all_changes(before.sentences, ((id, _), was, now) => {
    (some(earlier), some(later)) = (was, now) else return true
    is_intact = later.text == earlier.text and earlier.claims.all(kept => later.claims.has(kept))
    is_intact or later.claims.all(claim_id => after.is_unsigned(id, claim_id))
  })
}

pub fn State.is_unsigned(self, investigation: Str, id: Str) -> Bool {
  @claims.get((investigation, id)) is some(assertion) and assertion.sign_offs.is_empty()
}

// A sentence has a pass only if it has kept its text, and either it had that pass before or the
// designated editor gives it now.
fn is_passed_as_worded(before: State, after: State, member: Str, time: Moment) -> Bool {
  after.sentences.all_changes(before.sentences, ((id, _), was, now) => {
    later = now else return true
    pass = later.pass else return true
    earlier = was else return false
    is_new = pass.member == member and pass.at == time and before.role_on(id, member) == :editor
    earlier.text == later.text and (is_new or earlier.pass == pass)
  })
}

// A party counts as asked only if the claim has kept its text, and either they counted before or
// this change records the request.
fn is_asked_as_worded(before: State, after: State, member: Str, time: Moment) -> Bool {
  after.claims.all_changes(before.claims, (_, was, now) => {
    later = now else return true
    later.dossier.criticized.all(party => {
      if not party.is_asked() { return true }
      earlier = was else return false
      is_new =
        party.request is some(request) and request.recorded_by == member and request.at == time
      earlier.dossier.text == later.dossier.text and (is_new or was_asked(earlier.dossier, party))
    })
  })
}

fn was_asked(earlier: Dossier, party: Party) -> Bool {
  earlier.criticized.any(
    same => same.is_asked() and same.name == party.name and same.request == party.request
  )
}

// A party is answered or silent only for a request that they already had. Either they were so
// before, or this change records their response, or it comes no earlier than the deadline.
fn is_heard_as_asked(before: State, after: State, member: Str, time: Moment) -> Bool {
  after.claims.all_changes(before.claims, (_, was, now) => {
    later = now else return true
    later.dossier.criticized.all(party => {
      is_due = match party.outcome {
        :waiting => return true
        :answered => party.response is some(said) and said.recorded_by == member and said.at == time
        :silent => party.request is some(request) and time >= request.deadline
      }

      earlier = was else return false
      earlier.dossier.criticized.any(same => {
        same.id == party.id
          and same.request == party.request
          and (is_due or same.outcome == party.outcome)
      })
    })
  })
}

fn keeps_support(before: State, after: State) -> Bool {
  // A retraction or a change to a source can affect any claim of its investigation.
  var affected = newly_retracted_in(before, after)
  _ = after.sources.all_changes(before.sources, ((id, _), was, _) => {
    if was is not none { affected.add(id) }
    true
  })

  for id in affected {
    roster = rosters.full(after, id)
    for row in after.claims.all().under(id) {
      if not may_keep_sign_offs(row.value(), roster) { return false }
    }
  }

  after.claims.all_changes(before.claims, ((id, _), _, now) => {
    later = now else return true
    affected.has(id)
      or later.sign_offs.is_empty()
      or may_keep_sign_offs(later, rosters.full(after, id))
  })
}

// The rule held before this change, or the upgrade is about to make it hold. So only a claim that
// may have started a disagreement, or that has just got its first sign-off, can break it. Each of
// those is tested against all of its copies, and for their sign-offs as well as its own, so the
// other claims needn't be.
fn keeps_agreement(before: State, after: State) -> Bool {
  after.claims.all_changes(before.claims, ((id, claim_id), was, now) => {
    later = now else return true
    if was is some(earlier) {
      is_newly_signed = earlier.sign_offs.is_empty() and not later.sign_offs.is_empty()
      may_disagree = disagreements.may_start(earlier.dossier, later.dossier)
      if not is_newly_signed and not may_disagree { return true }
    }

    disagreements.find(after, id, claim_id, later.dossier)
      .all(other => later.sign_offs.is_empty() and not other.is_signed)
  })
}

// Returns the investigations in which this change records a retraction.
fn newly_retracted_in(before: State, after: State) -> Set<Text> {
  var affected = Set<Text>()
  _ = after.retractions.all_changes(before.retractions, ((id, _), _, _) => {
    affected.add(id)
    true
  })

  affected
}

fn heeds_retractions(before: State, after: State) -> Bool {
  for id in newly_retracted_in(before, after) {
    for row in after.claims.all().under(id) {
      if not after.is_reached(id, row.value().dossier) { return false }
    }
  }

  after.claims.all_changes(before.claims, ((id, _), was, now) => {
    later = now else return true
    is_unchanged = was is some(earlier) and earlier.dossier.text == later.dossier.text
    is_unchanged or after.is_reached(id, later.dossier)
  })
}

fn State.is_reached(self, investigation: Str, dossier: Dossier) -> Bool {
  retractors(self, investigation, dossier.text)
    .all(source => dossier.evidence.retracted_by.has(source))
}

fn keeps_retractions(before: State, after: State) -> Bool {
  keeps_sources = after.sources.all_changes(before.sources, (_, was, now) => {
    was?.is_retracted != true or now?.is_retracted == true
  })

  keeps_accounts = after.claims.all_changes(before.claims, (_, was, now) => {
    (some(earlier), some(later)) = (was, now) else return true
    keeps_retracted(earlier.dossier.evidence, later.dossier.evidence)
  })

  keeps_records = after.retractions.all_old_rows(before.retractions, _ => false)
  keeps_sources and keeps_accounts and keeps_records
}

fn keeps_retracted(was: Evidence, now: Evidence) -> Bool {
  was.retracted_by.all(source => now.retracted_by.has(source))
    and was.accounts.all(
      account => not was.retracted_by.has(account.source) or now.accounts.has(account)
    )
}
