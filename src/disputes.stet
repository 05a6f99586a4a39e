// An objection follows its matches into every other incident that confirms one of them. It's *left
// over* if its own incident was rejected and it wasn't overruled, so it can't be answered there.
import ./incident { Incident }
import ./state { State }

// The ids of the player's notices whose objections are left over for that incident.
pub fn left_over(state: State, incident_id: Str, player: Str) -> List<Text> {
  claim every key: Text {
    result.has(key) == is_left_over(state, key, incident_id, player)
  }

  contested(state, player).filter_map(((key, cause)) => {
    if cause == incident_id or not is_rejected(state, cause) { return none }
    if share_a_match(state, incident_id, cause) { key } else { none }
  })
}

// Whether the player has an objection about that incident's matches that it can't yet get past.
pub fn is_owed_answer(state: State, incident_id: Str, player: Str) -> Bool {
  claim if state.incidents.row(incident_id) is some(cause) {
    result != is_heard(state, incident_id, cause, player)
  }

  contested(state, player).any(((key, cause)) => {
    is_answered = is_rejected(state, cause)
      and state.notices_to(player).any(it => it.incident == incident_id and it.overrules(key))

    not is_answered and share_a_match(state, incident_id, cause)
  })
}

// The ids of the notice and the incident, for each of the player's objections that isn't overruled.
fn contested(state: State, player: Str) -> List<(Text, Text)> {
  rows = state.notices.all_with_key(it => it.contested_by, player).to_list()
  rows.map(((key, given)) => (key, given.incident))
}

// These run for each notice in a list, so they don't copy the incidents.
fn is_rejected(state: State, id: Str) -> Bool {
  state.incidents.read(id, it => it.status()) == :rejected
}

fn share_a_match(state: State, id: Str, other_id: Str) -> Bool {
  state.incidents.read(id, ours => {
    state.incidents.read(other_id, theirs => ours.shares_match_with(theirs)) == true
  }) == true
}

pub spec fn is_left_over(state: State, key: Text, incident_id: Text, player: Text) -> Bool {
  state.notices.row(key) is some(given)
    and given.loss.player == player
    and given.incident != incident_id
    and given.objection is not none
    and given.ruling?.verdict != :overruled
    and state.incidents.row(given.incident) is some(other)
    and other.ending is some(:rejected(_, _))
    and state.incidents.row(incident_id) is some(cause)
    and cause.shares_match_with(other)
}

// A director has overruled each objection that the player has made about any of `cause`'s matches:
// under its own incident or, if that was rejected, under this one.
pub spec fn is_heard(state: State, id: Text, cause: Incident, player: Text) -> Bool {
  every key: Text, number: Int {
    if state.notices.row(key) is some(given)
        and given.loss.player == player
        and given.objection is not none
        and state.incidents.row(given.incident) is some(other)
        and other.season == cause.season
        and other.confirmation is some(theirs)
        and cause.confirmation is some(ours)
        and theirs.matches.has(number)
        and ours.matches.has(number) {
      given.ruling?.verdict == :overruled
        or (other.ending is some(:rejected(_, _)) and is_overruled_under(state, id, player, key))
    }
  }
}

spec fn is_overruled_under(state: State, id: Text, player: Text, objected: Text) -> Bool {
  any key: Text {
    state.notices.row(key) is some(given)
      and given.incident == id
      and given.loss.player == player
      and given.ruling is some(ruling)
      and ruling.verdict is :overruled
      and ruling.left_over.has(objected)
  }
}
