// The stored data, and the rules that it follows. Rows are kept in memory, and each change is
// synced to a log on disk before its response is sent.
import error
import server/saved_state { Tx }
import server/store
import ./change_rules
import ./closing { Closing }
import ./effect { Effect }
import ./incident { Incident }
import ./ladder { Ladder }
import ./match_request { MatchRequest }
import ./notice { Notice }
import ./role { Action, Role, may }
import ./season { Season }

pub data RequestIndexes {
  player: store.Index<Text>,
  incident: store.Index<Text>,
  ungrouped_in: store.Index<Text>,  // by season
  subject: store.Index<(Text, Int, Text)>,
}

pub RequestIndexes is store.Indexes<Text, MatchRequest> {
  fn add_keys(edit self, _id: Text, asked: MatchRequest) {
    @player.add(asked.player)
    if asked.incident is some(id) { @incident.add(id) } else { @ungrouped_in.add(asked.season) }

    // One request for each match that a player has played is also their quota.
    @subject.add_unique((asked.season, asked.match_number, asked.player))
  }
}

pub data IncidentIndexes {
  season: store.Index<Text>,
  undecided_in: store.Index<Text>,
  at_stake: store.Index<(Text, Int)>,  // by each match that an undecided one has confirmed
}

pub IncidentIndexes is store.Indexes<Text, Incident> {
  fn add_keys(edit self, _id: Text, opened: Incident) {
    claim every key: Text {
      @season.has(key) == (old @season.has(key) or key == opened.season)
    }

    claim every key: Text {
      @undecided_in.has(key)
        == (old @undecided_in.has(key) or (key == opened.season and opened.ending is none))
    }

    claim every key: (Text, Int) {
      @at_stake.has(key)
        == (old @at_stake.has(key)
          or (key.0 == opened.season
            and opened.ending is none
            and opened.confirmation is some(confirmed)
            and confirmed.matches.has(key.1)))
    }

    @season.add(opened.season)
    if opened.ending is not none { return }
    @undecided_in.add(opened.season)
    if opened.confirmation is some(confirmed) {
      for number in confirmed.matches {
        invariant every key: (Text, Int) {
          is_done = key.0 == opened.season and confirmed.matches.has(key.1) and not _rest.has(key.1)
          @at_stake.has(key) == (old @at_stake.has(key) or is_done)
        }

        @at_stake.add((opened.season, number))
      }
    }
  }
}

pub data NoticeIndexes {
  player: store.Index<Text>,
  incident: store.Index<Text>,
  contested_by: store.Index<Text>,  // by player
  contested_in: store.Index<Text>,  // by incident
}

pub NoticeIndexes is store.Indexes<Text, Notice> {
  fn add_keys(edit self, _id: Text, given: Notice) {
    @player.add(given.loss.player)
    @incident.add(given.incident)
    if given.is_contested() {
      @contested_by.add(given.loss.player)
      @contested_in.add(given.incident)
    }
  }
}

pub type State {
  pub roles: store.Table<Text, Role> = store.Table(),      // by member id
  pub revoked: store.Table<Text, Moment> = store.Table(),  // when the admin removed their role
  pub seasons: store.Table<Text, Season> = store.Table(),
  pub closings: store.Table<Text, Closing> = store.Table(),  // by season
  pub ladder: Ladder = Ladder.new(),
  pub requests: store.Table<Text, MatchRequest, store.InMemory, RequestIndexes> = store.Table(),
  pub incidents: store.Table<Text, Incident, store.InMemory, IncidentIndexes> = store.Table(),
  pub notices: store.Table<Text, Notice, store.InMemory, NoticeIndexes> = store.Table(),
  pub effects: store.Table<Text, Effect> = store.Table(),  // what each annulment did, by incident
}

pub State is store.Tables

pub const database = saved_state.Database<State>.new()

pub fn State.allows(self, member: Str, action: Action) -> Bool {
  @roles.get(member) is some(held) and may(held, action)
}

pub fn State.terms(self, season_id: Str) -> Season {
  @seasons.get(season_id) else panic("a stored id names a season, and none is removed")
}

pub fn State.is_final(self, season_id: Str) -> Bool {
  @closings.get(season_id)?.awarded is not none
}

pub fn State.season_status(self, season_id: Str) -> closing.Status {
  if @is_final(season_id) { return :final }
  if @closings.has(season_id) { :closed } else { :open }
}

pub fn State.takes_requests(self, season_id: Str, now: Moment) -> Bool {
  closed = @closings.get(season_id) else return true
  closed.takes_requests(now)
}

pub fn State.incident(self, id: Str) -> Incident {
  @incidents.get(id) else panic("a stored id names an incident, and none is removed")
}

pub spec fn State.is_undecided(self, id: Text) -> Bool {
  @incidents.row(id) is some(found) and found.ending is none
}

// Looks up an incident that a caller wants to act on.
pub fn State.undecided(self, id: Str) -> Incident {
  found = error.found(@incidents.get(id))
  if found.ending is not none {
    fail error.conflict("That incident is closed.", code: "closed")
  }

  found
}

pub fn State.notices_of(self, incident_id: Str) -> List<Notice> {
  claim every given in result { given.incident == incident_id }
  claim every given in result {
    any id: Text { @notices.row(id) == given }
  }

  claim every id: Text {
    if @notices.row(id) is some(given) and given.incident == incident_id { result.has(given) }
  }

  @notices.all_with_key(it => it.incident, incident_id).values()
}

pub fn State.notices_to(self, player: Str) -> List<Notice> {
  claim every given in result { given.loss.player == player }
  claim every given in result {
    any id: Text { @notices.row(id) == given }
  }

  claim every id: Text {
    if @notices.row(id) is some(given) and given.loss.player == player { result.has(given) }
  }

  @notices.all_with_key(it => it.player, player).values()
}

// Every match that an engineer has confirmed is in the history, and overlapped the fault.
pub spec fn State.confirmations_overlap(self) -> Bool {
  every id: Text, number: Int {
    if @incidents.row(id) is some(cause)
        and cause.confirmation is some(confirmed)
        and confirmed.matches.has(number) {
      @ladder.history.row((cause.season, number)) is some(entry)
        and confirmed.fault.overlaps(entry.played)
    }
  }
}

pub spec fn State.has_decided_incidents(self, season_id: Text) -> Bool {
  every id: Text {
    if @incidents.row(id) is some(found) and found.season == season_id { found.ending is not none }
  }
}

// Each of the season's requests has been grouped, or has had its match annulled.
pub spec fn State.has_taken_up_requests(self, season_id: Text) -> Bool {
  every id: Text {
    if @requests.row(id) is some(asked) and asked.season == season_id and asked.incident is none {
      @ladder.history.row((season_id, asked.match_number))?.annulled_by is not none
    }
  }
}

// Nothing is left to decide in a final season.
pub spec fn State.finals_are_settled(self) -> Bool {
  every id: Text {
    if @closings.row(id)?.awarded is not none {
      @has_decided_incidents(id) and @has_taken_up_requests(id)
    }
  }
}

pub State is saved_state.Stored {
  keeps_members = true

  // This runs after every change, whichever route made it. If a rule is broken, nothing is saved.
  fn rules(before: State, after: State, edit tx: Tx) {
    // A new table won't compile until it's listed here, so that its rules aren't forgotten.
    State {
      roles: _,
      revoked: _,
      seasons: _,
      closings: _,
      ladder,
      requests: _,
      incidents: _,
      notices: _,
      effects: _,
    } = after

    kept_roles = tx.keeps_rule(
      "the admin sets roles, and the game only links new players",
      change_rules.roles_are_granted_properly(before, after, tx),
    )
    proved require kept_roles

    kept_removals = tx.keeps_rule(
      "the admin's removal of a role is remembered",
      change_rules.removals_are_remembered(before, after, tx),
    )
    proved require kept_removals

    // This one is only checked, since `members.set_role` has no claim that a proof could use.
    dismissed = change_rules.removals_end_admins(before, after, tx)
    tx.guard_rule("removing another admin's role ends their rights", dismissed)

    kept_terms =
      tx.keeps_rule("a season's terms never change", change_rules.terms_are_fixed(before, after))
    proved require kept_terms

    kept_seasons = tx.keeps_rule(
      "only the admin creates a season",
      change_rules.admin_creates_seasons(before, after, tx),
    )
    proved require kept_seasons

    kept_reports = tx.keeps_rule(
      "only the game reports a match",
      change_rules.game_reports_matches(before, after, tx),
    )
    proved require kept_reports

    kept_closings = tx.keeps_rule(
      "the game or a director closes a season, for good, and leaves the full time to ask",
      change_rules.closings_are_kept(before, after, tx),
    )
    proved require kept_closings

    kept_awards = tx.keeps_rule(
      "a director makes the awards final, once nothing is in their way",
      change_rules.directors_award(before, after, tx),
    )
    proved require kept_awards

    kept_finals = tx.keeps_rule(
      "a final season takes no new incident",
      change_rules.awards_end_reviews(before, after),
    )
    proved require kept_finals

    kept_play = tx.keeps_rule(
      "a closed season takes no new match",
      change_rules.closing_ends_play(before, after),
    )
    proved require kept_play

    kept_history = tx.keeps_rule(
      "a recorded match only changes by being annulled",
      change_rules.history_is_kept(before, after),
    )
    proved require kept_history

    kept_requests = tx.keeps_rule(
      "a request stays as its player filed it, and only support groups it",
      change_rules.requests_are_kept(before, after, tx),
    )
    proved require kept_requests

    kept_groups = tx.keeps_rule(
      "a request is only moved to an undecided incident of its season",
      change_rules.requests_stay_in_season(before, after),
    )
    proved require kept_groups

    kept_deadlines = tx.keeps_rule(
      "a request is filed before its season's deadline",
      change_rules.requests_are_in_time(before, after, tx),
    )
    proved require kept_deadlines

    kept_endings = tx.keeps_rule(
      "a closed incident never changes",
      change_rules.endings_are_final(before, after),
    )
    proved require kept_endings

    kept_confirmations = tx.keeps_rule(
      "only an engineer confirms an incident, and only once",
      change_rules.engineers_confirm(before, after, tx),
    )
    proved require kept_confirmations

    kept_approvals = tx.keeps_rule(
      "an approver has the seniority, and didn't confirm it",
      change_rules.approvers_approve(before, after, tx),
    )
    proved require kept_approvals

    kept_incidents = tx.keeps_rule(
      "support opens an incident, and its record only grows",
      change_rules.incidents_are_kept(before, after, tx),
    )
    proved require kept_incidents

    kept_ending_roles = tx.keeps_rule(
      "whoever closes an incident has the role to",
      change_rules.staff_end_incidents(before, after, tx),
    )
    proved require kept_ending_roles

    kept_notices = tx.keeps_rule(
      "a notice gives the full time to object, and keeps its objection",
      change_rules.notices_are_honored(before, after, tx),
    )
    proved require kept_notices

    kept_open_notices = tx.keeps_rule(
      "an approval that adds a loss leaves its player time to object",
      change_rules.new_losses_have_open_notices(before, after, tx),
    )
    proved require kept_open_notices

    kept_objections = tx.keeps_rule(
      "only its player objects to a notice, in time and once",
      change_rules.players_object(before, after, tx),
    )
    proved require kept_objections

    kept_rulings = tx.keeps_rule(
      "a director rules once on a notice, and upholding rejects the incident",
      change_rules.directors_rule(before, after, tx),
    )
    proved require kept_rulings

    kept_matches = tx.keeps_rule(
      "an annulled match was confirmed",
      change_rules.annuls_only_confirmed(before, after),
    )
    proved require kept_matches

    // This one's proof rests on what earlier changes confirmed.
    overlapped = change_rules.annuls_only_overlapping(before, after)
    tx.guard_rule("an annulled match overlapped its fault", overlapped)
    if not tx.skips_proof {
      proved require if before.confirmations_overlap() { after.confirmations_overlap() }
      proved require if before.confirmations_overlap() { overlapped }
    }

    kept_waiting = tx.keeps_rule(
      "an annulment waits for its approval and for objections",
      change_rules.annuls_only_when_ready(before, after, tx),
    )
    proved require kept_waiting

    kept_whole = tx.keeps_rule(
      "an annulment throws out every match that was confirmed",
      change_rules.annuls_all_confirmed(before, after),
    )
    proved require kept_whole

    kept_effects = tx.keeps_rule(
      "an effect is recorded by its annulment, and never changes",
      change_rules.effects_are_final(before, after),
    )
    proved require kept_effects

    // This one's proof rests on what earlier changes made final.
    stood = change_rules.final_standings_are_fixed(before, after)
    tx.guard_rule("a final season's standings never change", stood)
    if not tx.skips_proof {
      proved require if before.finals_are_settled() { after.finals_are_settled() }
      proved require if before.finals_are_settled() { stood }
    }

    // Testing these would replay and rank whole seasons, so they're proved of every route instead.
    if not tx.skips_proof {
      proved require if before.ladder.is_fresh() { ladder.is_fresh() }
      proved require change_rules.effects_are_true(before, after)
    }
  }
}

pub proof fn a_new_ladder_is_fresh() { claim State {}.ladder.is_fresh() }
pub proof fn a_new_state_has_no_wrong_confirmation() { claim State {}.confirmations_overlap() }
pub proof fn a_new_state_has_no_unsettled_final() { claim State {}.finals_are_settled() }
