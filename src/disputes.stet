// An objection follows its matches into every other incident that confirms one of them.
// - It's *contested* until it's overruled on its own notice.
// - It's *left over* if it's contested and its own incident was rejected, so that it can only be
//   answered under another.
// - It's *outstanding* for an incident until a ruling has overruled it: on its own notice or, if
//   it's left over, under that incident.
//
// Each is known by its notice's id.
import ./effect { PrizeMove, loses_prize }
import ./incident { Incident }
import ./state { State }

// ---- One player's objections, for a notice and its ruling

// The player's objections that are left over for that incident, even if it has answered them. A
// list calls this for every notice, so it starts from the player, and doesn't visit each incident.
pub fn left_over_of_player(state: State, incident_id: Str, player: Str) -> List<Text> {
  claim every key: Text {
    result.has(key) == is_left_over(state, key, incident_id, player)
  }

  contested_by(state, player).filter(key => {
    cause = incident_of(state, key)
    cause != incident_id and is_rejected(state, cause) and share_a_match(state, incident_id, cause)
  })
}

fn contested_by(state: State, player: Str) -> List<Text> {
  claim every key: Text {
    result.has(key)
      == (state.notices.row(key) is some(it) and it.loss.player == player and it.is_contested())
  }

  state.notices.all_with_key(it => it.contested_by, player).keys()
}

// ---- Everyone's objections, for an approval and an annulment

// The objections to other incidents that are outstanding for this one, by who has to answer them.
// `for_approver` has those that are left over and whose players would lose no prize, oldest first.
// They get no notice that a director could rule on. Callers see that list as `left_over`.
pub data Elsewhere { for_approver: List<Text>, awaits_ruling: Bool }

// `moves` are the prize moves that the annulment would make.
pub fn elsewhere(state: State, incident_id: Str, moves: [PrizeMove]) -> Elsewhere {
  claim if state.incidents.row(incident_id) is some(cause) {
    every key: Text {
      result.for_approver.has(key)
        == (is_elsewhere(state, incident_id, cause, key) and is_for_approver(state, moves, key))
    }
  }

  claim if state.incidents.row(incident_id) is some(cause) {
    result.awaits_ruling == any key: Text {
      is_elsewhere(state, incident_id, cause, key) and not result.for_approver.has(key)
    }
  }

  losers = Set.of(moves.filter(loses_prize).map(move => move.player))
  outstanding = outstanding_elsewhere(state, incident_id)
  for_approver = outstanding
    .filter(key => {
      is_rejected(state, incident_of(state, key)) and not losers.has(player_of(state, key))
    })
    .sorted()

  listed = Set.of(for_approver)
  Elsewhere { for_approver, awaits_ruling: outstanding.any(key => not listed.has(key)) }
}

// This starts from the incidents, so that their matches are compared once, and not for each player.
fn outstanding_elsewhere(state: State, incident_id: Str) -> List<Text> {
  claim if state.incidents.row(incident_id) is some(cause) {
    every key: Text {
      result.has(key) == is_elsewhere(state, incident_id, cause, key)
    }
  }

  season = state.incidents.read(incident_id, it => it.season)
    else panic("a stored id names an incident, and none is removed")

  others = state.incidents.all_with_key(it => it.season, season).keys()
  prove every key: Text {
    if state.incidents.row(incident_id) is some(cause)
        and is_elsewhere(state, incident_id, cause, key) {
      any other_id in others { state.notices.row(key)?.incident == other_id }
    }
  }

  others.flat_map(other_id => outstanding_in(state, incident_id, other_id))
}

// Those of them that were made to `other_id`.
fn outstanding_in(state: State, incident_id: Str, other_id: Str) -> List<Text> {
  claim if state.incidents.row(incident_id) is some(cause) {
    every key: Text {
      result.has(key)
        == (state.notices.row(key)?.incident == other_id
          and is_elsewhere(state, incident_id, cause, key))
    }
  }

  if other_id == incident_id { return [] }
  keys = state.notices.all_with_key(it => it.contested_in, other_id).keys()
  if keys.is_empty() or not share_a_match(state, incident_id, other_id) { return [] }
  if not is_rejected(state, other_id) { return keys }
  keys.filter(key => not is_answered(state, incident_id, player_of(state, key), key))
}

fn is_answered(state: State, incident_id: Str, player: Str, key: Str) -> Bool {
  claim result == is_overruled_under(state, incident_id, player, key)

  state.notices_to(player).any(given => given.incident == incident_id and given.overrules(key))
}

// ---- Lookups

fn incident_of(state: State, key: Str) -> Text {
  state.notices.read(key, given => given.incident) else panic("an index only lists stored rows")
}

fn player_of(state: State, key: Str) -> Text {
  state.notices.read(key, given => given.loss.player) else panic("an index only lists stored rows")
}

// These run for each notice in a list, so they don't copy the incidents.
fn is_rejected(state: State, id: Str) -> Bool {
  state.incidents.read(id, it => it.status()) == :rejected
}

fn share_a_match(state: State, id: Str, other_id: Str) -> Bool {
  state.incidents.read(id, ours => {
    state.incidents.read(other_id, theirs => ours.shares_match_with(theirs)) == true
  }) == true
}

// ---- Terms for claims

pub spec fn is_left_over(state: State, key: Text, incident_id: Text, player: Text) -> Bool {
  state.notices.row(key) is some(given)
    and given.loss.player == player
    and given.incident != incident_id
    and given.objection is not none
    and given.ruling?.verdict != :overruled
    and state.incidents.row(given.incident) is some(other)
    and other.ending is some(:rejected(_, _))
    and state.incidents.row(incident_id) is some(cause)
    and cause.shares_match_with(other)
}

// The notice `key` has an objection about one of `cause`'s matches, and no ruling has overruled it:
// under its own incident or, if that was rejected, under this one.
pub spec fn is_outstanding(state: State, id: Text, cause: Incident, key: Text) -> Bool {
  state.notices.row(key) is some(given)
    and given.objection is not none
    and given.ruling?.verdict != :overruled
    and state.incidents.row(given.incident) is some(other)
    and other.season == cause.season
    and other.confirmation is some(theirs)
    and cause.confirmation is some(ours)
    and (any number: Int { theirs.matches.has(number) and ours.matches.has(number) })
    and not (other.ending is some(:rejected(_, _))
      and is_overruled_under(state, id, given.loss.player, key))
}

spec fn is_elsewhere(state: State, id: Text, cause: Incident, key: Text) -> Bool {
  is_outstanding(state, id, cause, key) and state.notices.row(key)?.incident != id
}

// The notice's incident was rejected, and its player would lose no prize by these moves.
pub spec fn is_for_approver(state: State, moves: [PrizeMove], key: Text) -> Bool {
  state.notices.row(key) is some(given)
    and state.incidents.row(given.incident)?.ending is some(:rejected(_, _))
    and every move in moves { move.player != given.loss.player or not loses_prize(move) }
}

// A ruling has overruled each objection that the player has made about any of `cause`'s matches.
pub spec fn is_heard(state: State, id: Text, cause: Incident, player: Text) -> Bool {
  every key: Text {
    if state.notices.row(key)?.loss.player == player { not is_outstanding(state, id, cause, key) }
  }
}

spec fn is_overruled_under(state: State, id: Text, player: Text, objected: Text) -> Bool {
  any key: Text {
    state.notices.row(key) is some(given)
      and given.incident == id
      and given.loss.player == player
      and given.ruling is some(ruling)
      and ruling.verdict is :overruled
      and ruling.left_over.has(objected)
  }
}
