// The rules that every change has to pass, by subject. change_rules.stet has their conditions.
// They're all in one function because routes only have to prove a `proved require` that's written
// in `rules` itself, and not one in a helper.
part of state

pub State is saved_state.Stored {
  keeps_members = true

  // This runs after every change, whichever route made it. If a rule is broken, nothing is saved.
  fn rules(before: State, after: State, edit tx: Tx) {
    // A new table won't compile until it's listed here, so that its rules aren't forgotten.
    State {
      roles: _,
      revoked: _,
      seasons: _,
      closings: _,
      ladder,
      requests: _,
      incidents: _,
      notices: _,
      effects: _,
    } = after

    // ---- Roles and admins

    kept_roles = tx.keeps_rule(
      "the admin sets roles, and the game only links new players",
      change_rules.roles_are_granted_properly(before, after, tx),
    )
    proved require kept_roles

    kept_removals = tx.keeps_rule(
      "the admin's removal of a role is remembered",
      change_rules.removals_are_remembered(before, after, tx),
    )
    proved require kept_removals

    // This one is only checked, since `members.set_role` has no claim that a proof could use.
    dismissed = change_rules.removals_end_admins(before, after, tx)
    tx.guard_rule("removing another admin's role ends their rights", dismissed)

    // ---- Seasons and matches

    kept_terms =
      tx.keeps_rule("a season's terms never change", change_rules.terms_are_fixed(before, after))
    proved require kept_terms

    kept_seasons = tx.keeps_rule(
      "only the admin creates a season",
      change_rules.admin_creates_seasons(before, after, tx),
    )
    proved require kept_seasons

    kept_reports = tx.keeps_rule(
      "only the game reports a match",
      change_rules.game_reports_matches(before, after, tx),
    )
    proved require kept_reports

    kept_history = tx.keeps_rule(
      "a recorded match only changes by being annulled",
      change_rules.history_is_kept(before, after),
    )
    proved require kept_history

    // Testing this would replay whole seasons, so it's only proved.
    if not tx.skips_proof {
      proved require if before.ladder.is_fresh() { ladder.is_fresh() }
    }

    // ---- Requests

    kept_requests = tx.keeps_rule(
      "a request stays as its player filed it, and only support groups it",
      change_rules.requests_are_kept(before, after, tx),
    )
    proved require kept_requests

    kept_groups = tx.keeps_rule(
      "a request is only moved to an undecided incident of its season",
      change_rules.requests_stay_in_season(before, after),
    )
    proved require kept_groups

    kept_deadlines = tx.keeps_rule(
      "a request is filed before its season's deadline",
      change_rules.requests_are_in_time(before, after, tx),
    )
    proved require kept_deadlines

    // ---- Incidents

    kept_endings = tx.keeps_rule(
      "a closed incident never changes",
      change_rules.endings_are_final(before, after),
    )
    proved require kept_endings

    kept_confirmations = tx.keeps_rule(
      "only an engineer confirms an incident, and only once",
      change_rules.engineers_confirm(before, after, tx),
    )
    proved require kept_confirmations

    kept_approvals = tx.keeps_rule(
      "an approver has the seniority, and didn't confirm it",
      change_rules.approvers_approve(before, after, tx),
    )
    proved require kept_approvals

    kept_incidents = tx.keeps_rule(
      "support opens an incident, and its record only grows",
      change_rules.incidents_are_kept(before, after, tx),
    )
    proved require kept_incidents

    kept_ending_roles = tx.keeps_rule(
      "whoever closes an incident has the role to",
      change_rules.staff_end_incidents(before, after, tx),
    )
    proved require kept_ending_roles

    // ---- Notices, objections and rulings

    kept_notices = tx.keeps_rule(
      "a notice gives the full time to object, and keeps its objection",
      change_rules.notices_are_honored(before, after, tx),
    )
    proved require kept_notices

    kept_open_notices = tx.keeps_rule(
      "an approval that adds a loss leaves its player time to object",
      change_rules.new_losses_have_open_notices(before, after, tx),
    )
    proved require kept_open_notices

    kept_objections = tx.keeps_rule(
      "only its player objects to a notice, in time and once",
      change_rules.players_object(before, after, tx),
    )
    proved require kept_objections

    kept_rulings = tx.keeps_rule(
      "a director rules once on a notice, and upholding rejects the incident",
      change_rules.directors_rule(before, after, tx),
    )
    proved require kept_rulings

    // ---- Annulments

    kept_matches = tx.keeps_rule(
      "an annulled match was confirmed",
      change_rules.annuls_only_confirmed(before, after),
    )
    proved require kept_matches

    // This one's proof rests on what earlier changes confirmed.
    overlapped = change_rules.annuls_only_overlapping(before, after)
    tx.guard_rule("an annulled match overlapped its fault", overlapped)
    if not tx.skips_proof {
      proved require if before.confirmations_overlap() { after.confirmations_overlap() }
      proved require if before.confirmations_overlap() { overlapped }
    }

    kept_waiting = tx.keeps_rule(
      "an annulment waits for its approval and for objections",
      change_rules.annuls_only_when_ready(before, after, tx),
    )
    proved require kept_waiting

    kept_whole = tx.keeps_rule(
      "an annulment throws out every match that was confirmed",
      change_rules.annuls_all_confirmed(before, after),
    )
    proved require kept_whole

    kept_effects = tx.keeps_rule(
      "an effect is recorded by its annulment, and never changes",
      change_rules.effects_are_final(before, after),
    )
    proved require kept_effects

    // Testing this would rank whole seasons, so it's only proved.
    if not tx.skips_proof {
      proved require change_rules.effects_are_true(before, after)
    }

    // ---- The end of a season

    kept_closings = tx.keeps_rule(
      "the game or a director closes a season, for good, and leaves the full time to ask",
      change_rules.closings_are_kept(before, after, tx),
    )
    proved require kept_closings

    kept_awards = tx.keeps_rule(
      "a director makes the awards final, once nothing is in their way",
      change_rules.directors_award(before, after, tx),
    )
    proved require kept_awards

    kept_finals = tx.keeps_rule(
      "a final season takes no new incident",
      change_rules.awards_end_reviews(before, after),
    )
    proved require kept_finals

    kept_play = tx.keeps_rule(
      "a closed season takes no new match",
      change_rules.closing_ends_play(before, after),
    )
    proved require kept_play

    // This one's proof rests on what earlier changes made final.
    stood = change_rules.final_standings_are_fixed(before, after)
    tx.guard_rule("a final season's standings never change", stood)
    if not tx.skips_proof {
      proved require if before.finals_are_settled() { after.finals_are_settled() }
      proved require if before.finals_are_settled() { stood }
    }
  }
}

// ---- What those proofs take from earlier changes. Each is true of a new store.

pub proof fn a_new_ladder_is_fresh() { claim State {}.ladder.is_fresh() }

// Every match that an engineer has confirmed is in the history, and overlapped the fault.
pub spec fn State.confirmations_overlap(self) -> Bool {
  every id: Text, number: Int {
    if @incidents.row(id) is some(cause)
        and cause.confirmation is some(confirmed)
        and confirmed.matches.has(number) {
      @ladder.history.row((cause.season, number)) is some(entry)
        and confirmed.fault.overlaps(entry.played)
    }
  }
}

pub proof fn a_new_state_has_no_wrong_confirmation() { claim State {}.confirmations_overlap() }

// Nothing is left to decide in a final season.
pub spec fn State.finals_are_settled(self) -> Bool {
  every id: Text {
    if @closings.row(id)?.awarded is not none {
      @has_decided_incidents(id) and @has_taken_up_requests(id)
    }
  }
}

pub proof fn a_new_state_has_no_unsettled_final() { claim State {}.finals_are_settled() }
