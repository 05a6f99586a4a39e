// The stored data, and the rules that it follows. Rows are kept in memory, and each change is
// synced to a log on disk before its response is sent.
import error
import server/private_rows { Private }
import server/saved_state { Tx }
import server/store
import ./effect { Effect }
import ./incident { Incident }
import ./ladder { Ladder }
import ./names { PlayerId, Remark, SeasonId }
import ./notice { Notice }
import ./readiness
import ./role { Action, Role, may }
import ./season { Season }

// The admin's role in server/members. Every other role is in `State.roles`.
pub const admin_role = 1

// A player's request to have one of their matches thrown out.
pub data MatchRequest {
  season: SeasonId,
  match_number: Int,
  player: PlayerId,
  filed: Moment,
  reason: Private<Remark>,
  incident: Text? = none,
}

pub data RequestIndexes {
  player: store.Index<Text>,
  incident: store.Index<Text>,
  subject: store.Index<(Text, Int, Text)>,
}

pub RequestIndexes is store.Indexes<Text, MatchRequest> {
  fn add_keys(edit self, _id: Text, asked: MatchRequest) {
    @player.add(asked.player)
    if asked.incident is some(id) { @incident.add(id) }

    // One request for each match that a player has played is also their quota.
    @subject.add_unique((asked.season, asked.match_number, asked.player))
  }
}

pub data NoticeIndexes { player: store.Index<Text>, incident: store.Index<Text> }

pub NoticeIndexes is store.Indexes<Text, Notice> {
  fn add_keys(edit self, _id: Text, given: Notice) {
    @player.add(given.loss.player)
    @incident.add(given.incident)
  }
}

pub type State {
  pub roles: store.Table<Text, Role> = store.Table(),  // by member id
  pub seasons: store.Table<Text, Season> = store.Table(),
  pub ladder: Ladder = Ladder.new(),
  pub requests: store.Table<Text, MatchRequest, store.InMemory, RequestIndexes> = store.Table(),
  pub incidents: store.Table<Text, Incident> = store.Table(),
  pub notices: store.Table<Text, Notice, store.InMemory, NoticeIndexes> = store.Table(),
  pub effects: store.Table<Text, Effect> = store.Table(),  // what each annulment did, by incident
}

pub State is store.Tables

pub const database = saved_state.Database<State>.new()

pub fn State.allows(self, member: Str, action: Action) -> Bool {
  @roles.get(member) is some(held) and may(held, action)
}

pub fn State.terms(self, season_id: Str) -> Season {
  @seasons.get(season_id) else panic("a stored id names a season, and none is removed")
}

pub fn State.incident(self, id: Str) -> Incident {
  @incidents.get(id) else panic("a stored id names an incident, and none is removed")
}

// Looks up an incident that a caller wants to act on.
pub fn State.undecided(self, id: Str) -> Incident {
  found = error.found(@incidents.get(id))
  if found.ending is not none {
    fail error.conflict("That incident is closed.", code: "closed")
  }

  found
}

pub fn State.notices_of(self, incident_id: Str) -> List<Notice> {
  @notices.all_with_key(it => it.incident, incident_id).values()
}

pub State is saved_state.Stored {
  keeps_members = true

  // This runs after every change, whichever route made it. If a rule is broken, nothing is saved.
  fn rules(before: State, after: State, edit tx: Tx) {
    // A new table won't compile until it's listed here.
    State { roles, seasons, ladder, requests: _, incidents, notices, effects } = after

    granted_properly = roles.all_changes(before.roles, (_, was, now) => {
      tx.role >= admin_role
        or (was is none and now is some(:player(_)) and before.allows(tx.user_id, :link_player))
    })

    tx.guard_rule("the admin sets roles, and the game only links new players", granted_properly)

    terms_are_fixed = seasons.all_old_rows(before.seasons, _ => false)
    tx.guard_rule("a season's terms never change", terms_are_fixed)

    history_is_kept = ladder.history.all_changes(before.ladder.history, (_, was, now) => {
      match (was, now) {
        (none, _) => true
        (some(_), none) => false
        (some(earlier), some(later)) =>
          earlier.annulled_by is none and later.played == earlier.played
      }
    })

    tx.guard_rule("a recorded match only changes by being annulled", history_is_kept)

    endings_are_final = incidents.all_old_rows(before.incidents, was => was.ending is none)
    tx.guard_rule("a closed incident never changes", endings_are_final)

    confirmed_by_engineer = incidents.all_changes(before.incidents, (_, was, now) => {
      match (was?.confirmation, now?.confirmation) {
        (none, some(added)) =>
          added.signed.member == tx.user_id and before.allows(tx.user_id, :confirm)
        (earlier, later) => earlier == later
      }
    })

    tx.guard_rule("only an engineer confirms an incident, and only once", confirmed_by_engineer)

    signed_by_approver = incidents.all_new_values(
      before.incidents,
      it => it.approvals,
      approvals => {
        latest = approvals.last() else return true
        latest.signed.member == tx.user_id and before.allows(tx.user_id, :approve(latest.seniority))
      },
    )
    tx.guard_rule("an approval comes from someone with its seniority", signed_by_approver)

    has_full_time = notices.all_changes(before.notices, (_, was, now) => match (was, now) {
      (_, none) => false
      (none, some(given)) => incidents.get(given.incident) is some(cause)
        and seasons.get(cause.season) is some(terms)
        and given.deadline == tx.now + 1h * terms.objection_hours
      (some(earlier), some(later)) => later == Notice { ..earlier, objection: later.objection }
        and (earlier.objection is none or later.objection is not none)
    })

    tx.guard_rule("a notice gives the full time to object, and keeps its objection", has_full_time)

    only_confirmed = ladder.history.all_changes(
      before.ladder.history,
      ((season, number), _, now) => {
        entry = now else return true
        id = entry.annulled_by else return true
        incidents.get(id) is some(cause)
          and cause.status() is :annulled
          and cause.season == season
          and cause.confirmation is some(confirmed)
          and confirmed.matches.has(number)
          and confirmed.fault.overlaps(entry.played)
      },
    )
    tx.guard_rule("an annulled match was confirmed to overlap a fault", only_confirmed)

    only_when_ready = incidents.all_changes(before.incidents, (id, _, now) => {
      if now?.ending is not some(:annulled(_)) { return true }
      effects.get(id) is some(changes) and readiness.obstacle(before, id, changes, tx.now) is none
    })

    tx.guard_rule("an annulment waits for its approval and for objections", only_when_ready)

    // Testing this would replay every season, so it's proved of every route instead.
    if not tx.skips_proof {
      proved require if before.ladder.is_fresh() { ladder.is_fresh() }
    }
  }
}

pub proof fn a_new_ladder_is_fresh() { claim State {}.ladder.is_fresh() }
