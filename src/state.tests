// These tests break each rule that `State.rules` checks, on purpose. The routes never do, so
// nothing else would notice if a rule were weakened or removed.
import server/members
import server/private_rows { Private }
import ./admins { lowest_rank, no_rank }
import ./effect { PrizeMove }
import ./incident { Approval, Confirmation, Ending, Signature }
import ./match_request { MatchRequest }
import ./names { Remark }
import ./notice { Objection, Ruling, Verdict }
import ./objections
import ./review
import ./samples { minute, played }

fn signed_by(member: Str) -> Signature { Signature { member, at: minute(100) } }

fn sample_state() -> State {
  var state = State {}
  state.roles.put("game", :game)
  state.roles.put("sam", :support)
  state.roles.put("eve", :engineer)
  state.roles.put("dee", :approver(:director))
  state.roles.put("mo", :approver(:manager))
  state.roles.put("ann's account", :player("ann"))
  state.roles.put("bo's account", :player("bo"))
  state.seasons.put("s1", samples.terms)
  _ = state.ladder.record("s1", played(0, "ann", "bo"))
  _ = state.ladder.record("s1", played(1, "cy", "di"))
  review.open(edit state, signed_by("sam"), "lag", "s1", "Lag")
  state
}

// Returns the first rule that's broken if `member` makes this edit. The admin is "root".
fn broken_rule(before: State, member: Str, make_edit: fn(edit State) fails error.Error) -> Text? {
  rank = if member == "root" { lowest_rank } else { no_rank }
  var after = copy before, tx = saved_state.fake_tx(member, minute(100), rank)
  make_edit(edit after)
  saved_state.run_rules(before, after, edit tx)
  tx.broken_rule.map(broken => "{broken}")
}

test "the game can only link new players" {
  (before, rule) = (sample_state(), "the admin sets roles, and the game only links new players")
  expect broken_rule(before, "game", state => state.roles.put("ann", :player("ann"))) is none
  expect broken_rule(before, "ann", state => state.roles.put("ann", :player("ann"))) == rule
  expect broken_rule(before, "game", state => state.roles.put("ann", :engineer)) == rule
  expect broken_rule(before, "game", state => state.roles.put("game", :player("ann"))) == rule
}

test "a removal can't be forgotten or forged, and only the admin can undo it" {
  rule = "the admin's removal of a role is remembered"
  var before = sample_state()
  expect broken_rule(before, "root", state => state.roles.remove("sam")) == rule
  expect broken_rule(before, "game", state => state.revoked.put("new", minute(100))) == rule

  before.revoked.put("stolen", minute(99))
  expect broken_rule(before, "root", state => state.revoked.remove("stolen")) == rule
  expect broken_rule(before, "root", state => state.roles.put("stolen", :player("ann"))) is none
  expect broken_rule(before, "game", state => state.roles.put("stolen", :player("ann")))
    == "the admin sets roles, and the game only links new players"
}

test "the game can't link an admin" {
  before = sample_state()
  var after = copy before, tx = saved_state.fake_tx("game", minute(100))
  id = members.add_account(edit tx, "root", members.no_password(), database).to_member().id
  members.set_role(edit tx, id, lowest_rank, members.allowed_by_app(), database)
  after.roles.put(id, :player("ann"))
  saved_state.run_rules(before, after, edit tx)
  expect tx.broken_rule.map(broken => "{broken}")
    == "the admin sets roles, and the game only links new players"
}

test "a removal can't leave another admin their rights" {
  before = sample_state()
  var after = copy before, tx = saved_state.fake_tx("root2", minute(100), lowest_rank + 1)
  id = members.add_account(edit tx, "root", members.no_password(), database).to_member().id
  members.set_role(edit tx, id, lowest_rank, members.allowed_by_app(), database)
  after.revoked.put(id, minute(100))
  saved_state.run_rules(before, after, edit tx)
  expect tx.broken_rule.map(broken => "{broken}")
    == "removing another admin's role ends their rights"
}

test "a season's terms can't change" {
  other = Season { ..samples.terms, prize_places: 2 }
  expect broken_rule(sample_state(), "game", state => state.seasons.put("s1", other))
    == "a season's terms never change"
}

test "a season is the admin's to create, and a match is the game's to report" {
  before = sample_state()
  expect broken_rule(before, each("game", "dee"), state => state.seasons.put("s2", samples.terms))
    == "only the admin creates a season"

  member = each("game", "ann's account", "eve", "dee", "nobody")
  broken =
    broken_rule(before, member, state => _ = state.ladder.record("s1", played(2, "ann", "cy")))
  if member == "game" {
    expect broken is none
  } else {
    expect broken == "only the game reports a match"
  }
}

test "a match can't be removed or rewritten" {
  var other = Ladder()
  if each(false, true) {
    _ = other.record("s1", played(0, "bo", "ann"))
    _ = other.record("s1", played(1, "cy", "di"))
  }

  expect broken_rule(sample_state(), "game", state => state.ladder = copy other)
    == "a recorded match only changes by being annulled"
}

fn bos_request() -> MatchRequest {
  reason = Private<Remark>("bo", "It froze")
  MatchRequest { season: "s1", match_number: 0, player: "bo", filed: minute(100), reason }
}

fn broken_by_request(before: State, member: Str, asked: MatchRequest) -> Text? {
  broken_rule(before, member, state => state.requests.put("r1", asked))
}

test "a request can't be forged, removed or rewritten" {
  rule = "a request stays as its player filed it, and only support groups it"
  var before = sample_state()
  asked = bos_request()
  grouped = MatchRequest { ..asked, incident: "lag" }
  backdated = MatchRequest { ..asked, filed: minute(99) }
  shown_to_ann = MatchRequest { ..asked, reason: Private<Remark>("ann", "It froze") }
  about_others = MatchRequest { ..asked, match_number: 1 }
  expect broken_by_request(before, "bo's account", asked) is none
  for forger in ["sam", "ann's account"] { expect broken_by_request(before, forger, asked) == rule }
  for unsound in [grouped, backdated, shown_to_ann, about_others] {
    expect broken_by_request(before, "bo's account", unsound) == rule
  }

  before.requests.put("r1", asked)
  expect broken_by_request(before, "sam", grouped) is none
  expect broken_by_request(before, "bo's account", grouped) == rule
  expect broken_rule(before, "sam", state => state.requests.remove("r1")) == rule

  reworded = MatchRequest { ..asked, reason: Private<Remark>("bo", "It was fine") }
  for rewritten in [backdated, reworded, about_others] {
    expect broken_by_request(before, "sam", rewritten) == rule
  }
}

test "a request can't be ungrouped, or put where its season's awards wouldn't wait for it" {
  var before = sample_state()
  before.requests.put("r1", MatchRequest { ..bos_request(), incident: "lag" })
  before.incidents.put("elsewhere", Incident { ..before.incident("lag"), season: "s2" })
  before.incidents.put("over", Incident { ..before.incident("lag"), ending: rejection_by("sam") })
  incident = each<Text?>(none, "elsewhere", "over", "unknown")
  expect broken_by_request(before, "sam", MatchRequest { ..bos_request(), incident })
    == "a request is only moved to an undecided incident of its season"
}

test "a closed incident can't be reopened" {
  var before = sample_state()
  review.reject(edit before, signed_by("sam"), "lag", "No fault")
  expect broken_rule(
    before,
    "sam",
    state => _ = state.incidents.update("lag", it => it.ending = none),
  ) == "a closed incident never changes"
}

fn confirm(edit state: State) {
  review.confirm(edit state, signed_by("eve"), "lag", samples.fault(0, 0), ["m0"])
}

test "only an engineer confirms, and that can't be undone" {
  rule = "only an engineer confirms an incident, and only once"
  var before = sample_state()
  expect broken_rule(before, "eve", confirm) is none
  expect broken_rule(before, "sam", confirm) == rule

  confirm(edit before)
  expect broken_rule(before, "eve", state => state.incidents = sample_state().incidents) == rule
}

fn approve(edit state: State) {
  changes = review.preview(state, state.undecided("lag"))
  var tx = saved_state.fake_tx("dee", minute(100))
  review.approve(edit state, edit tx, "lag", changes.prizes, [])
}

test "nobody approves in another's name" {
  var before = sample_state()
  confirm(edit before)
  expect broken_rule(before, "dee", approve) is none
  expect broken_rule(before, "sam", approve)
    == "an approver has the seniority, and didn't confirm it"
}

fn edit_notices(edit state: State, change: fn(edit Notice)) {
  for id in state.notices.all().keys() { _ = state.notices.update(id, change) }
}

fn anns_objection() -> Objection {
  Objection { at: minute(100), statement: Private<Remark>("ann", "I won fairly") }
}

fn set_objection(edit state: State, objection: Objection) {
  edit_notices(edit state, given => given.objection = objection)
}

test "a notice can't be cut short, removed or stripped of its objection" {
  rule = "a notice gives the full time to object, and keeps its objection"
  var before = sample_state()
  confirm(edit before)
  expect broken_rule(before, "dee", state => {
    approve(edit state)
    edit_notices(edit state, given => given.deadline = minute(101))
  }) == rule

  expect broken_rule(before, "dee", state => {
    approve(edit state)
    edit_notices(edit state, given => given.issued = minute(101))
  }) == rule

  approve(edit before)
  set_objection(edit before, anns_objection())
  expect broken_rule(before, "dee", state => state.notices.clear()) == rule
  expect broken_rule(before, "dee", state => edit_notices(edit state, it => it.objection = none))
    == rule
  expect broken_rule(
    before,
    "dee",
    state => edit_notices(edit state, it => it.deadline = minute(101)),
  ) == rule
}

// Ann has notice that she would lose her prize.
fn approved_state() -> State {
  var state = sample_state()
  confirm(edit state)
  approve(edit state)
  state
}

fn broken_by_editing(before: State, member: Str, change: fn(edit Incident)) -> Text? {
  broken_rule(before, member, state => _ = state.incidents.update("lag", change))
}

test "nothing is dropped from an incident's record, or slipped into it" {
  (before, rule) = (approved_state(), "support opens an incident, and its record only grows")
  approval = before.incident("lag").approvals[0]
  forged = Approval { ..approval, signed: signed_by("mo") }
  expect broken_by_editing(before, "dee", it => it.approvals.push(approval)) is none
  expect broken_by_editing(before, "dee", it => it.approvals.clear()) == rule
  expect broken_by_editing(before, "dee", it => it.approvals[0].prizes.clear()) == rule
  expect broken_by_editing(before, "dee", it => it.approvals.extend([forged, approval])) == rule
  expect broken_by_editing(before, "sam", it => it.season = "s2") == rule
  expect broken_by_editing(before, "sam", it => it.summary = "No lag") == rule
  expect broken_by_editing(before, "sam", it => it.opened.at = minute(99)) == rule
  expect broken_rule(sample_state(), "sam", state => state.incidents.remove("lag")) == rule

  (member, signer) = each(("sam", "sam"), ("eve", "eve"), ("sam", "eve"))
  added = Incident { season: "s1", summary: "Lag", opened: signed_by(signer) }
  broken = broken_rule(before, member, state => state.incidents.put("new", added))
  if signer == "sam" { expect broken is none } else { expect broken == rule }
}

test "an approval can't bring back a loss on a notice that has run out" {
  var before = approved_state()
  with_loss = before.incident("lag").approvals[0]
  _ = before.incidents.update("lag", it => it.approvals.push(Approval { ..with_loss, prizes: [] }))
  expect broken_by_editing(before, "dee", it => it.approvals.push(with_loss)) is none

  edit_notices(edit before, given => given.deadline = minute(100))
  expect broken_by_editing(before, "dee", it => it.approvals.push(with_loss))
    == "an approval that adds a loss leaves its player time to object"
}

fn broken_by_ending(before: State, member: Str, ending: Ending) -> Text? {
  broken_by_editing(before, member, it => it.ending = ending)
}

fn rejection_by(member: Str) -> Ending { :rejected(signed_by(member), "No fault") }

test "only staff close an incident, and none overturns a more senior approval" {
  (open, approved) = (sample_state(), approved_state())
  rule = "whoever closes an incident has the role to"
  expect broken_by_ending(open, "eve", rejection_by("eve")) is none
  expect broken_by_ending(open, "eve", rejection_by("sam")) == rule
  expect broken_by_ending(open, "game", rejection_by("game")) == rule
  expect broken_by_ending(approved, "dee", rejection_by("dee")) is none
  expect broken_by_ending(approved, "mo", rejection_by("mo")) == rule
  expect broken_by_ending(approved, each("eve", "sam"), :annulled(signed_by("eve"))) == rule
}

fn broken_by_objection(before: State, member: Str, objection: Objection) -> Text? {
  broken_rule(before, member, state => set_objection(edit state, objection))
}

test "an objection can't be forged, late or replaced" {
  (rule, sound) = ("only its player objects to a notice, in time and once", anns_objection())
  var before = approved_state(), expired = approved_state()
  bos = Objection { ..sound, statement: Private<Remark>("bo", "I won fairly") }
  expect broken_by_objection(before, "ann's account", sound) is none
  expect broken_by_objection(before, "dee", sound) == rule
  expect broken_by_objection(before, "bo's account", bos) == rule
  expect broken_by_objection(before, "ann's account", bos) == rule
  expect broken_by_objection(before, "ann's account", Objection { ..sound, at: minute(99) }) == rule

  edit_notices(edit expired, given => given.deadline = minute(100))
  expect broken_by_objection(expired, "ann's account", sound) == rule

  set_objection(edit before, sound)
  reworded = Objection { ..sound, statement: Private<Remark>("ann", "I don't mind") }
  expect broken_by_objection(before, each("ann's account", "dee"), reworded) == rule
}

fn ruling_by(member: Str, verdict: Verdict) -> Ruling {
  Ruling { signed: signed_by(member), verdict, reason: "I read the logs" }
}

fn broken_by_ruling(before: State, member: Str, ruling: Ruling?) -> Text? {
  broken_rule(before, member, state => {
    set_objection(edit state, anns_objection())
    edit_notices(edit state, given => given.ruling = ruling)
  })
}

test "a ruling can't be forged, ignored or altered" {
  rule = "a director rules once on a notice, and upholding rejects the incident"
  (overruled, upheld) = (ruling_by("dee", :overruled), ruling_by("dee", :upheld))
  var before = approved_state()
  expect broken_by_ruling(before, "ann's account", overruled) == rule

  set_objection(edit before, anns_objection())
  expect broken_by_ruling(before, "dee", overruled) is none
  expect broken_by_ruling(before, each("dee", "mo"), ruling_by("mo", :overruled)) == rule
  expect broken_by_ruling(before, "dee", upheld) == rule
  expect broken_rule(before, "dee", state => {
    id = before.notices.all().keys()[0]
    objections.rule_on(edit state, upheld.signed, id, :upheld, upheld.reason)
  }) is none

  edit_notices(edit before, given => given.ruling = upheld)
  expect broken_by_ruling(before, "dee", overruled) == rule
  expect broken_by_ruling(before, "dee", none) == rule
}

// Ann's objection under the notice "earlier" is left over, and she hasn't objected to "later".
fn left_over_state(deadline: Moment) -> State {
  var state = sample_state()
  confirm(edit state)
  state.incidents.put("rejected", Incident { ..state.incident("lag"), ending: rejection_by("dee") })
  loss = PrizeMove { player: "ann", before: 1, after: none }
  later = Notice { incident: "lag", loss, issued: minute(0), deadline }
  state.notices.put("later", later)
  state.notices.put("earlier", Notice {
    ..later,
    incident: "rejected",
    objection: anns_objection(),
  })

  state
}

fn broken_by_answering(before: State, left_over: List<Text>) -> Text? {
  ruling = Ruling { ..ruling_by("dee", :overruled), left_over }
  broken_rule(before, "dee", state => _ = state.notices.update("later", it => it.ruling = ruling))
}

test "a ruling with no objection waits for the deadline, and answers just what's left over" {
  rule = "a director rules once on a notice, and upholding rejects the incident"
  var before = left_over_state(minute(100))
  expect broken_by_answering(before, ["earlier"]) is none
  expect broken_by_answering(before, []) == rule
  expect broken_by_answering(before, ["earlier", "other"]) == rule
  expect broken_by_answering(left_over_state(minute(101)), ["earlier"]) == rule

  _ = before.incidents.update("rejected", it => it.ending = none)
  expect broken_by_answering(before, []) == rule
  expect broken_by_answering(before, ["earlier"]) == rule
}

test "an objection can't be slipped in under a ruling that never saw it" {
  var before = left_over_state(minute(101))
  _ = before.notices.update("later", it => it.ruling = ruling_by("dee", :overruled))
  expect broken_by_objection(before, "ann's account", anns_objection())
    == "only its player objects to a notice, in time and once"
}

// Annuls without asking whether it may.
fn force_annulment(edit state: State, number: Int) {
  state.effects.put("lag", review.preview(state, state.incident("lag")))
  state.ladder.annul("s1", Set.of([number]), "lag")
  _ = state.incidents.update("lag", it => it.ending = :annulled(signed_by("sam")))
}

test "no route can annul an unconfirmed match, or annul early" {
  var before = sample_state()
  confirm(edit before)
  if each(false, true) { approve(edit before) }
  expect broken_rule(before, "sam", state => force_annulment(edit state, 1))
    == "an annulled match was confirmed"

  expect broken_rule(before, "sam", state => force_annulment(edit state, 0))
    == "an annulment waits for its approval and for objections"
}

test "no route can annul a match that was wrongly confirmed" {
  var before = sample_state()
  wrong = Confirmation {
    signed: signed_by("eve"),
    fault: samples.fault(1, 1),
    matches: Set.of([0]),
  }

  _ = before.incidents.update("lag", it => it.confirmation = wrong)
  expect broken_rule(before, "sam", state => force_annulment(edit state, 0))
    == "an annulled match overlapped its fault"
}

// Both matches are confirmed, and nothing is in the way of annulling them.
fn ready_state() -> State {
  var state = sample_state()
  review.confirm(edit state, signed_by("eve"), "lag", samples.fault(0, 1), ["m0", "m1"])
  approve(edit state)
  edit_notices(edit state, given => given.deadline = minute(100))
  state
}

fn annul(edit state: State) { review.annul(edit state, signed_by("sam"), "lag") }

test "an annulment can't spare a confirmed match, or come back for it later" {
  var before = ready_state()
  expect broken_rule(before, "sam", annul) is none
  expect broken_rule(before, "sam", state => force_annulment(edit state, 0))
    == "an annulment throws out every match that was confirmed"

  force_annulment(edit before, 0)
  expect broken_rule(before, "sam", state => state.ladder.annul("s1", Set.of([1]), "lag"))
    == "an annulled match was confirmed"
}

test "an effect can't be recorded early, rewritten or removed" {
  rule = "an effect is recorded by its annulment, and never changes"
  harmless = Effect { prizes: [], divisions: [], ratings: [] }
  var before = ready_state()
  expect broken_rule(before, "sam", state => state.effects.put("lag", harmless)) == rule

  annul(edit before)
  expect broken_rule(before, "sam", state => state.effects.put("lag", harmless)) == rule
  expect broken_rule(before, "sam", state => state.effects.remove("lag")) == rule
}

fn broken_by_closing(before: State, member: Str, closed: Closing) -> Text? {
  broken_rule(before, member, state => state.closings.put("s1", closed))
}

test "a closing can't be forged, cut short, moved or undone" {
  rule = "the game or a director closes a season, for good, and leaves the full time to ask"
  var before = sample_state()
  sound = Closing { signed: signed_by("dee"), requests_until: minute(100) + 48h }
  cut_short = Closing { ..sound, requests_until: minute(101) }
  expect broken_by_closing(before, "dee", sound) is none
  expect broken_by_closing(before, "dee", cut_short) == rule
  expect broken_by_closing(before, "game", sound) == rule
  expect broken_by_closing(before, "mo", Closing { ..sound, signed: signed_by("mo") }) == rule
  expect broken_rule(before, "dee", state => state.closings.put("s2", sound)) == rule

  before.closings.put("s1", cut_short)
  expect broken_by_closing(before, "dee", sound) == rule
  expect broken_rule(before, "dee", state => state.closings.remove("s1")) == rule
}

fn closed_state(requests_until: Moment) -> State {
  var state = sample_state()
  state.closings.put("s1", Closing { signed: signed_by("game"), requests_until })
  state
}

test "no route can add a match to a closed season, or a request from its deadline on" {
  (in_time, too_late) = (closed_state(minute(101)), closed_state(minute(100)))
  expect broken_rule(
    in_time,
    "game",
    state => _ = state.ladder.record("s1", played(2, "ann", "cy")),
  ) == "a closed season takes no new match"

  expect broken_by_request(in_time, "bo's account", bos_request()) is none
  expect broken_by_request(too_late, "bo's account", bos_request())
    == "a request is filed before its season's deadline"
}

fn sign_awards(edit state: State, member: Str) {
  _ = state.closings.update("s1", closed => closed.awarded = signed_by(member))
}

// Nothing is in the way of the awards, once the deadline has passed.
fn settled_state(requests_until: Moment) -> State {
  var state = closed_state(requests_until)
  review.reject(edit state, signed_by("sam"), "lag", "No fault")
  state
}

test "an award can't be forged, or made past an obstacle" {
  rule = "a director makes the awards final, once nothing is in their way"
  var before = settled_state(minute(100))
  expect broken_rule(before, "dee", state => sign_awards(edit state, "dee")) is none
  expect broken_rule(before, each("dee", "mo"), state => sign_awards(edit state, "mo")) == rule

  at_once = Closing {
    signed: signed_by("dee"),
    requests_until: minute(100) + 48h,
    awarded: signed_by("dee"),
  }

  expect broken_by_closing(sample_state(), "dee", at_once) == rule

  before.requests.put("r1", bos_request())
  for blocked in [before, settled_state(minute(101)), closed_state(minute(100))] {
    expect broken_rule(blocked, "dee", state => sign_awards(edit state, "dee")) == rule
  }
}

test "no route can take back an award, or add an incident or a request after it" {
  // The clock has been set back to before the deadline.
  var before = settled_state(minute(101))
  sign_awards(edit before, "dee")
  expect broken_rule(
    before,
    "dee",
    state => _ = state.closings.update("s1", it => it.awarded = none),
  ) == "the game or a director closes a season, for good, and leaves the full time to ask"

  added = Incident { season: "s1", summary: "Lag", opened: signed_by("sam") }
  expect broken_rule(before, "sam", state => state.incidents.put("new", added))
    == "a final season takes no new incident"

  expect broken_by_request(before, "bo's account", bos_request())
    == "a request is filed before its season's deadline"
}

test "no route can annul in a final season, even if an incident was left undecided" {
  var before = ready_state()
  before.closings.put("s1", Closing { signed: signed_by("game"), requests_until: minute(100) })
  expect broken_rule(before, "sam", annul) is none
  sign_awards(edit before, "dee")
  expect broken_rule(before, "sam", annul) == "a final season's standings never change"
}
