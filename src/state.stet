// The stored data, whose rules are in state_rules.stet. Rows are kept in memory, and each change is
// synced to a log on disk before its response is sent.
import error
import server/saved_state { Tx }
import server/store
import ./change_rules
import ./closing { Closing }
import ./effect { Effect }
import ./incident { Incident }
import ./ladder { Ladder }
import ./match_request { MatchRequest }
import ./notice { Notice }
import ./role { Action, Role, may }
import ./season { Season }

part state_rules

pub data RequestIndexes {
  player: store.Index<Text>,
  incident: store.Index<Text>,
  ungrouped_in: store.Index<Text>,  // by season
  subject: store.Index<(Text, Int, Text)>,
}

pub RequestIndexes is store.Indexes<Text, MatchRequest> {
  fn add_keys(edit self, _id: Text, asked: MatchRequest) {
    @player.add(asked.player)
    if asked.incident is some(id) { @incident.add(id) } else { @ungrouped_in.add(asked.season) }

    // One request for each match that a player has played is also their quota.
    @subject.add_unique((asked.season, asked.match_number, asked.player))
  }
}

pub data IncidentIndexes {
  season: store.Index<Text>,
  undecided_in: store.Index<Text>,
  at_stake: store.Index<(Text, Int)>,  // by each match that an undecided one has confirmed
}

pub IncidentIndexes is store.Indexes<Text, Incident> {
  fn add_keys(edit self, _id: Text, opened: Incident) {
    claim every key: Text {
      @season.has(key) == (old @season.has(key) or key == opened.season)
    }

    claim every key: Text {
      @undecided_in.has(key)
        == (old @undecided_in.has(key) or (key == opened.season and opened.ending is none))
    }

    claim every key: (Text, Int) {
      @at_stake.has(key)
        == (old @at_stake.has(key)
          or (key.0 == opened.season
            and opened.ending is none
            and opened.confirmation is some(confirmed)
            and confirmed.matches.has(key.1)))
    }

    @season.add(opened.season)
    if opened.ending is not none { return }
    @undecided_in.add(opened.season)
    if opened.confirmation is some(confirmed) {
      for number in confirmed.matches {
        invariant every key: (Text, Int) {
          is_done = key.0 == opened.season and confirmed.matches.has(key.1) and not _rest.has(key.1)
          @at_stake.has(key) == (old @at_stake.has(key) or is_done)
        }

        @at_stake.add((opened.season, number))
      }
    }
  }
}

pub data NoticeIndexes {
  player: store.Index<Text>,
  incident: store.Index<Text>,
  contested_by: store.Index<Text>,  // by player
  contested_in: store.Index<Text>,  // by incident
}

pub NoticeIndexes is store.Indexes<Text, Notice> {
  fn add_keys(edit self, _id: Text, given: Notice) {
    @player.add(given.loss.player)
    @incident.add(given.incident)
    if given.is_contested() {
      @contested_by.add(given.loss.player)
      @contested_in.add(given.incident)
    }
  }
}

pub type State {
  pub roles: store.Table<Text, Role> = store.Table(),      // by member id
  pub revoked: store.Table<Text, Moment> = store.Table(),  // when the admin removed their role
  pub seasons: store.Table<Text, Season> = store.Table(),
  pub closings: store.Table<Text, Closing> = store.Table(),  // by season
  pub ladder: Ladder = Ladder.new(),
  pub requests: store.Table<Text, MatchRequest, store.InMemory, RequestIndexes> = store.Table(),
  pub incidents: store.Table<Text, Incident, store.InMemory, IncidentIndexes> = store.Table(),
  pub notices: store.Table<Text, Notice, store.InMemory, NoticeIndexes> = store.Table(),
  pub effects: store.Table<Text, Effect> = store.Table(),  // what each annulment did, by incident
}

pub State is store.Tables

pub const database = saved_state.Database<State>.new()

pub fn State.allows(self, member: Str, action: Action) -> Bool {
  @roles.get(member) is some(held) and may(held, action)
}

pub fn State.terms(self, season_id: Str) -> Season {
  @seasons.get(season_id) else panic("a stored id names a season, and none is removed")
}

pub fn State.is_final(self, season_id: Str) -> Bool {
  @closings.get(season_id)?.awarded is not none
}

pub fn State.season_status(self, season_id: Str) -> closing.Status {
  if @is_final(season_id) { return :final }
  if @closings.has(season_id) { :closed } else { :open }
}

pub fn State.takes_requests(self, season_id: Str, now: Moment) -> Bool {
  closed = @closings.get(season_id) else return true
  closed.takes_requests(now)
}

pub fn State.incident(self, id: Str) -> Incident {
  @incidents.get(id) else panic("a stored id names an incident, and none is removed")
}

pub spec fn State.is_undecided(self, id: Text) -> Bool {
  @incidents.row(id) is some(found) and found.ending is none
}

// Looks up an incident that a caller wants to act on.
pub fn State.undecided(self, id: Str) -> Incident {
  found = error.found(@incidents.get(id))
  if found.ending is not none {
    fail error.conflict("That incident is closed.", code: "closed")
  }

  found
}

pub fn State.notices_of(self, incident_id: Str) -> List<Notice> {
  claim every given in result { given.incident == incident_id }
  claim every given in result {
    any id: Text { @notices.row(id) == given }
  }

  claim every id: Text {
    if @notices.row(id) is some(given) and given.incident == incident_id { result.has(given) }
  }

  @notices.all_with_key(it => it.incident, incident_id).values()
}

pub fn State.notices_to(self, player: Str) -> List<Notice> {
  claim every given in result { given.loss.player == player }
  claim every given in result {
    any id: Text { @notices.row(id) == given }
  }

  claim every id: Text {
    if @notices.row(id) is some(given) and given.loss.player == player { result.has(given) }
  }

  @notices.all_with_key(it => it.player, player).values()
}

pub spec fn State.has_decided_incidents(self, season_id: Text) -> Bool {
  every id: Text {
    if @incidents.row(id) is some(found) and found.season == season_id { found.ending is not none }
  }
}

// Each of the season's requests has been grouped, or has had its match annulled.
pub spec fn State.has_taken_up_requests(self, season_id: Text) -> Bool {
  every id: Text {
    if @requests.row(id) is some(asked) and asked.season == season_id and asked.incident is none {
      @ladder.history.row((season_id, asked.match_number))?.annulled_by is not none
    }
  }
}
