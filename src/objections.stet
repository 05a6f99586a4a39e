// Giving notice to the players who would lose a prize, and hearing their objections.
import error
import server/private_rows { Private }
import server/saved_state { Tx }
import ./access { Viewer }
import ./disputes
import ./effect { PrizeMove, loses_prize }
import ./incident { Signature }
import ./names { Remark }
import ./notice { Notice, Objection, Ruling, Verdict }
import ./state { State }

// `earlier` are the prize moves of the approval before this one.
pub fn give_notice(
  edit state: State,
  edit tx: Tx,
  incident: Str,
  earlier: [PrizeMove],
  moves: [PrizeMove],
) {
  // Nobody is left without the notice that an annulment will wait for.
  claim if succeeds {
    every move in moves { not loses_prize(move) or is_told(state, incident, move) }
  }

  // Whoever's loss is new has time to object.
  claim if succeeds {
    every move in moves {
      if loses_prize(move) and not earlier.has(move) { has_time(state, incident, move, tx.now) }
    }
  }

  deadline = tx.now + 1h * state.terms(state.undecided(incident).season).objection_hours
  covered = covered_losses(state.notices_of(incident), earlier, tx.now)
  for at, loss in moves {
    invariant every move in moves[..at] { not loses_prize(move) or is_told(state, incident, move) }
    invariant every move in moves[..at] {
      if loses_prize(move) and not earlier.has(move) { has_time(state, incident, move, tx.now) }
    }

    invariant every id: Text {
      (was, now) = ((old state).notices.row(id), state.notices.row(id))
      if was is none { now?.objection is none and now?.ruling is none } else { identical(now, was) }
    }

    if not loses_prize(loss) or covered.has(loss) { continue }
    state.notices.insert(tx.new_id(), Notice { incident, loss, issued: tx.now, deadline })
  }
}

// The losses that need no new notice. A player who has already had notice of just this loss keeps
// their deadline, unless the earlier approval lacked it and their time has run out.
fn covered_losses(notices: [Notice], earlier: [PrizeMove], now: Moment) -> Set<PrizeMove> {
  approved = Set.of(earlier)
  still_valid = notices.filter(given => approved.has(given.loss) or given.is_open(now))
  Set.of(still_valid.map(given => given.loss))
}

// The incident has given a notice of that loss, however long ago.
pub spec fn is_told(state: State, incident: Text, loss: PrizeMove) -> Bool {
  any id: Text {
    state.notices.row(id) is some(given) and given.incident == incident and given.loss == loss
  }
}

// One of those notices is still open.
pub spec fn has_time(state: State, incident: Text, loss: PrizeMove, now: Moment) -> Bool {
  any id: Text {
    state.notices.row(id) is some(given)
      and given.incident == incident
      and given.loss == loss
      and now < given.deadline
  }
}

// Someone else's notice gets 404, as if it didn't exist.
pub fn object(edit state: State, viewer: Viewer, now: Moment, id: Str, statement: Remark) {
  // A player who's in time is never turned away, and what they wrote is saved.
  claim succeeds
    == ((old state).notices.row(id) is some(was)
      and viewer.player() == was.loss.player
      and (old state).is_undecided(was.incident)
      and was.objection is none
      and was.ruling is none
      and now < was.deadline)

  claim if succeeds {
    state.notices.row(id) is some(saved)
      and saved.objection?.statement == Private<Remark>(saved.loss.player, statement)
  }

  player = viewer.player() else fail access.not_allowed()
  var given = error.found(state.notices.get(id))
  if given.loss.player != player { fail error.not_found() }
  _ = state.undecided(given.incident)
  if given.objection is not none {
    fail error.conflict("You've already objected.", code: "already_objected")
  }

  // A ruling shows that the deadline has passed, even if the clock has since been set back.
  if not given.is_open(now) or given.ruling is not none {
    fail error.conflict("The deadline has passed.", code: "too_late")
  }

  given.objection = Objection { at: now, statement: Private<Remark>(player, statement) }
  state.notices.put(id, given)
}

// Changing the objection on someone else's notice makes no difference to how `object` refuses the
// viewer. Nothing calls this.
pub fn refusal_hides_objection(
  edit state: State,
  viewer: Viewer,
  now: Moment,
  id: Str,
  statement: Remark,
  other: Objection?,
) -> ProofOnly<Bool> fails nothing {
  claim result

  given = state.notices.get(id) else return proof_only(true)
  if viewer.player() == given.loss.player { return proof_only(true) }
  first = refusal_of(() => object(edit state, viewer, now, id, statement))
  state.notices.put(id, Notice { ..given, objection: other })
  second = refusal_of(() => object(edit state, viewer, now, id, statement))
  proof_only(first is not none and identical(first, second))
}

fn refusal_of(attempt: fn() fails error.Error) -> error.Error? {
  attempt() catch refusal { return refusal }
  none
}

// A ruling covers the notice's own objection, if it has one, and its player's that are left over.
// Upholding them rejects the incident.
pub fn rule_on(edit state: State, signed: Signature, id: Str, verdict: Verdict, reason: Remark) {
  // A director can always answer an objection that's waiting, and one that's left over as soon as
  // its player has had their time to add to it.
  claim succeeds
    == ((old state).roles.row(signed.member) is some(:approver(:director))
      and (old state).notices.row(id) is some(was)
      and (old state).is_undecided(was.incident)
      and was.ruling is none
      and (was.objection is not none
        or (was.deadline <= signed.at
          and not disputes.left_over_of_player(old state, was.incident, was.loss.player)
            .is_empty())))

  claim if succeeds {
    state.notices.row(id)?.ruling is some(saved)
      and (saved.signed, saved.verdict, saved.reason) == (signed, verdict, reason)
  }

  access.permit(state, signed.member, :rule_on_objection)
  var given = error.found(state.notices.get(id))
  var contested = state.undecided(given.incident)
  if given.ruling is not none {
    fail error.conflict("That notice has a ruling.", code: "already_ruled")
  }

  left_over = disputes.left_over_of_player(state, given.incident, given.loss.player)
  if given.objection is none {
    if left_over.is_empty() {
      fail error.conflict("That player hasn't objected.", code: "no_objection")
    }

    if given.is_open(signed.at) {
      fail error.conflict("That player still has time to object.", code: "objection_period")
    }
  }

  given.ruling = Ruling { signed, verdict, reason, left_over }
  if verdict is :upheld {
    contested.ending = :rejected(signed, reason)
    state.incidents.put(given.incident, contested)
  }

  state.notices.put(id, given)
}
