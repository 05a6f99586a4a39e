// The conditions of `State.rules`, in the same order. Those that run start from the changed rows.
// One that looks at an incident for each of its matches or notices uses `read`, since `get` would
// copy its whole record every time.
import server/saved_state { Tx }
import ./admins { lowest_rank }
import ./awards
import ./closing { Closing }
import ./disputes
import ./effect { PrizeMove, loses_prize }
import ./incident { Signature }
import ./match_request { MatchRequest }
import ./notice { Notice }
import ./objections
import ./readiness
import ./role { Action }
import ./state { State }

// Nobody signs in another's name, or for another time.
fn is_genuine(signed: Signature, tx: Tx) -> Bool {
  signed.member == tx.user_id and signed.at == tx.now
}

fn acts_as_player(state: State, tx: Tx, player: Str) -> Bool {
  state.roles.get(tx.user_id) is some(:player(id)) and id == player
}

// These two read the ranks themselves, so that a slip in admins.stet can't change the rules too.
fn is_by_admin(tx: Tx) -> Bool { tx.role >= lowest_rank }

fn is_admin(tx: Tx, id: Str) -> Bool {
  tx.members.get(id) is some(account) and account.role >= lowest_rank
}

// ---- Roles and admins

pub fn roles_are_granted_properly(before: State, after: State, tx: Tx) -> Bool {
  after.roles.all_changes(before.roles, (id, was, now) => {
    if is_by_admin(tx) { return true }
    was is none
      and now is some(:player(_))
      and before.allows(tx.user_id, :link_player)
      and not before.revoked.has(id)
      and not is_admin(tx, id)
  })
}

pub fn removals_are_remembered(before: State, after: State, tx: Tx) -> Bool {
  after.roles.all_changes(before.roles, (id, _, now) => now is not none or after.revoked.has(id))
    and after.revoked.all_changes(before.revoked, (_, _, now) => {
      now is not none and is_by_admin(tx)
    })
}

// Whatever an admin may do goes by their rank, and not by `State.roles`.
pub fn removals_end_admins(before: State, after: State, tx: Tx) -> Bool {
  after.revoked.all_changes(before.revoked, (id, _, _) => id == tx.user_id or not is_admin(tx, id))
}

// ---- Seasons and matches

pub fn terms_are_fixed(before: State, after: State) -> Bool {
  after.seasons.all_old_rows(before.seasons, _ => false)
}

pub fn admin_creates_seasons(before: State, after: State, tx: Tx) -> Bool {
  after.seasons.all_changes(before.seasons, (_, was, _) => was is not none or is_by_admin(tx))
}

// A made-up match could move a prize with no review at all.
pub fn game_reports_matches(before: State, after: State, tx: Tx) -> Bool {
  after.ladder.history.all_changes(before.ladder.history, (_, was, _) => {
    was is not none or before.roles.get(tx.user_id) is some(:game)
  })
}

pub fn history_is_kept(before: State, after: State) -> Bool {
  after.ladder.history.all_changes(before.ladder.history, (_, was, now) => {
    earlier = was else return true
    now is some(later) and earlier.annulled_by is none and later.played == earlier.played
  })
}

// ---- Requests

pub fn requests_are_kept(before: State, after: State, tx: Tx) -> Bool {
  after.requests.all_changes(before.requests, (_, was, now) => match (was, now) {
    (_, none) => false
    (none, some(asked)) => acts_as_player(before, tx, asked.player)
      and before.ladder.history.get((asked.season, asked.match_number)) is some(entry)
      and entry.played.involves(asked.player)
      and asked.reason.owner == asked.player
      and asked.filed == tx.now
      and asked.incident is none
    (some(earlier), some(later)) => later == MatchRequest { ..earlier, incident: later.incident }
      and before.allows(tx.user_id, :group_requests)
  })
}

// The awards wait for a season's own incidents, so under another's a request could be overlooked.
pub fn requests_stay_in_season(before: State, after: State) -> Bool {
  after.requests.all_changes(before.requests, (_, was, now) => {
    (some(_), some(moved)) = (was, now) else return true
    moved.incident is some(id)
      and before.incidents.read(id, it => it.season == moved.season and it.ending is none) == true
  })
}

pub fn requests_are_in_time(before: State, after: State, tx: Tx) -> Bool {
  after.requests.all_changes(before.requests, (_, was, now) => {
    (none, some(asked)) = (was, now) else return true
    closed = after.closings.get(asked.season) else return true
    tx.now < closed.requests_until and closed.awarded is none
  })
}

// ---- Incidents

pub fn endings_are_final(before: State, after: State) -> Bool {
  after.incidents.all_old_rows(before.incidents, was => was.ending is none)
}

pub fn engineers_confirm(before: State, after: State, tx: Tx) -> Bool {
  after.incidents.all_changes(before.incidents, (_, was, now) => {
    match (was?.confirmation, now?.confirmation) {
      (none, some(added)) => is_genuine(added.signed, tx) and before.allows(tx.user_id, :confirm)
      (earlier, later) => earlier == later
    }
  })
}

pub fn approvers_approve(before: State, after: State, tx: Tx) -> Bool {
  after.incidents.all_changes(before.incidents, (_, was, now) => {
    approved = now else return true
    latest = approved.approvals.last() else return true
    if was is some(earlier) and earlier.approvals == approved.approvals { return true }
    is_genuine(latest.signed, tx)
      and before.allows(tx.user_id, :approve(latest.seniority))
      and approved.confirmation is some(confirmed)
      and confirmed.signed.member != tx.user_id
  })
}

// A change adds at most one approval, so `approvers_approve` sees each of them.
pub fn incidents_are_kept(before: State, after: State, tx: Tx) -> Bool {
  after.incidents.all_changes(before.incidents, (_, was, now) => match (was, now) {
    (_, none) => false
    (none, some(added)) => is_genuine(added.opened, tx)
      and before.allows(tx.user_id, :group_requests)
      and added.approvals.is_empty()
    (some(earlier), some(later)) => later.season == earlier.season
      and later.summary == earlier.summary
      and later.opened == earlier.opened
      and later.approvals.first_items(earlier.approvals.size) == earlier.approvals
      and later.approvals.size <= earlier.approvals.size + 1
  })
}

pub fn staff_end_incidents(before: State, after: State, tx: Tx) -> Bool {
  after.incidents.all_changes(before.incidents, (_, _, now) => {
    ended = now else return true
    match ended.ending {
      none => true
      some(:annulled(signed)) => is_genuine(signed, tx) and before.allows(tx.user_id, :annul)
      some(:rejected(signed, _)) => {
        needed: Action = if ended.approvals.last() is some(latest) {
          :approve(latest.seniority)
        } else {
          :reject
        }

        is_genuine(signed, tx) and before.allows(tx.user_id, needed)
      }
    }
  })
}

// ---- Notices, objections and rulings

pub fn notices_are_honored(before: State, after: State, tx: Tx) -> Bool {
  after.notices.all_changes(before.notices, (_, was, now) => match (was, now) {
    (_, none) => false
    (none, some(given)) => after.incidents.read(given.incident, it => it.season) is some(season)
      and after.seasons.get(season) is some(terms)
      and given.issued == tx.now
      and given.deadline == tx.now + 1h * terms.objection_hours
    (some(earlier), some(later)) => later
        == Notice { ..earlier, objection: later.objection, ruling: later.ruling }
      and (earlier.objection is none or later.objection is not none)
  })
}

// A player may have let an earlier notice pass because an approval had since dropped their loss.
pub fn new_losses_have_open_notices(before: State, after: State, tx: Tx) -> Bool {
  after.incidents.all_changes(before.incidents, (id, was, now) => {
    (some(earlier), some(later)) = (was, now) else return true
    if later.approvals.size == earlier.approvals.size { return true }
    latest = later.approvals.last() else return true
    leaves_time(after, id, earlier.approvals.last()?.prizes else [], latest.prizes, tx.now)
  })
}

fn leaves_time(
  state: State,
  id: Str,
  earlier: [PrizeMove],
  moves: [PrizeMove],
  now: Moment,
) -> Bool {
  claim result == every move in moves {
    if loses_prize(move) and not earlier.has(move) { objections.has_time(state, id, move, now) }
  }

  known = Set.of(earlier)
  open = Set.of(state.notices_of(id).filter(it => now < it.deadline).map(it => it.loss))
  moves.all(move => not loses_prize(move) or known.has(move) or open.has(move))
}

pub fn players_object(before: State, after: State, tx: Tx) -> Bool {
  after.notices.all_changes(before.notices, (_, was, now) => {
    given = now else return true
    objection = given.objection else return true
    if was?.objection is some(earlier) { return objection == earlier }
    acts_as_player(before, tx, given.loss.player)
      and objection.statement.owner == given.loss.player
      and objection.at == tx.now
      and tx.now < given.deadline
      and was?.ruling is none
  })
}

pub fn directors_rule(before: State, after: State, tx: Tx) -> Bool {
  after.notices.all_changes(before.notices, (_, was, now) => {
    given = now else return true
    if was?.ruling is some(earlier) { return given.ruling == earlier }
    added = given.ruling else return true
    is_rejected = after.incidents.get(given.incident)?.ending is some(:rejected(_, _))
    is_genuine(added.signed, tx)
      and before.roles.get(tx.user_id) is some(:approver(:director))
      and added.left_over == disputes.left_over_of_player(before, given.incident, given.loss.player)
      and (given.objection is not none or (given.deadline <= tx.now and added.left_over.size > 0))
      and (added.verdict is :overruled or is_rejected)
  })
}

// ---- Annulments

pub fn annuls_only_confirmed(before: State, after: State) -> Bool {
  after.ladder.history.all_changes(before.ladder.history, ((season, number), _, now) => {
    id = now?.annulled_by else return true
    annuls(before, after, id)
      and after.incidents.read(id, cause => {
        cause.season == season
          and cause.confirmation is some(confirmed)
          and confirmed.matches.has(number)
      }) == true
  })
}

pub fn annuls_only_overlapping(before: State, after: State) -> Bool {
  after.ladder.history.all_changes(before.ladder.history, (_, _, now) => {
    entry = now else return true
    id = entry.annulled_by else return true
    after.incidents.read(id, cause => {
      cause.confirmation is some(confirmed) and confirmed.fault.overlaps(entry.played)
    }) == true
  })
}

pub fn annuls_only_when_ready(before: State, after: State, tx: Tx) -> Bool {
  after.incidents.all_changes(before.incidents, (id, _, now) => {
    if now?.ending is not some(:annulled(_)) { return true }
    changes = after.effects.get(id) else return false
    readiness.obstacle(before, id, changes, tx.now) is none
  })
}

pub fn annuls_all_confirmed(before: State, after: State) -> Bool {
  after.incidents.all_changes(before.incidents, (_, _, now) => {
    annulled = now else return true
    if annulled.status() is not :annulled { return true }
    annulled.confirmation is some(confirmed) and confirmed.matches.all(number => {
      after.ladder.history.get((annulled.season, number))?.annulled_by is not none
    })
  })
}

pub fn effects_are_final(before: State, after: State) -> Bool {
  after.effects.all_changes(
    before.effects,
    (id, was, _) => was is none and annuls(before, after, id),
  )
}

// Whether this is the change that annuls that incident.
fn annuls(before: State, after: State, id: Str) -> Bool {
  after.incidents.read(id, it => it.status()) == :annulled
    and before.incidents.read(id, it => it.status()) != :annulled
}

// The effect that `annuls_only_when_ready` judges is just what the change does to the standings.
pub spec fn effects_are_true(before: State, after: State) -> Bool {
  every id: Text {
    if before.incidents.row(id)?.ending is none
        and after.incidents.row(id) is some(cause)
        and cause.ending is some(:annulled(_)) {
      before.seasons.row(cause.season) is some(terms)
        and after.effects.row(id) is some(recorded)
        and recorded.is_change(terms, cause.season, before.ladder, after.ladder)
    }
  }
}

// ---- The end of a season

pub fn closings_are_kept(before: State, after: State, tx: Tx) -> Bool {
  after.closings.all_changes(before.closings, (id, was, now) => match (was, now) {
    (_, none) => false
    (none, some(added)) => is_genuine(added.signed, tx)
      and before.roles.get(tx.user_id) is some(:game | :approver(:director))
      and before.seasons.get(id) is some(terms)
      and added.requests_until == tx.now + 1h * terms.objection_hours
    (some(earlier), some(later)) => earlier.awarded is none
      and later == Closing { ..earlier, awarded: later.awarded }
  })
}

pub fn directors_award(before: State, after: State, tx: Tx) -> Bool {
  after.closings.all_changes(before.closings, (id, _, now) => {
    signed = now?.awarded else return true
    is_genuine(signed, tx)
      and before.roles.get(tx.user_id) is some(:approver(:director))
      and awards.obstacle(before, id, tx.now) is none
  })
}

pub fn awards_end_reviews(before: State, after: State) -> Bool {
  after.incidents.all_changes(before.incidents, (_, was, now) => {
    (none, some(added)) = (was, now) else return true
    not after.is_final(added.season)
  })
}

pub fn closing_ends_play(before: State, after: State) -> Bool {
  after.ladder.history.all_changes(before.ladder.history, ((season, _), was, _) => {
    was is not none or not after.closings.has(season)
  })
}

pub fn final_standings_are_fixed(before: State, after: State) -> Bool {
  after.ladder.standings.all_changes(
    before.ladder.standings,
    ((season, _), _, _) => not after.is_final(season),
  )
}
