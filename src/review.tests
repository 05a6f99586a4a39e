// Runs generated reviews beside a plain model, which is written from the spec's words.
import server/saved_state
import ./ladder { Match }
import ./notice { Verdict }
import ./rating { Outcome }
import ./role { Seniority }
import ./samples { Player, fresh_replay, minute }
import ./season { Season }

const no_prize = 99

// Two prize places that pay differently, or three of which the last two pay the same.
type Payout = by_place | by_tier

// The model writes a prize move as a player and two prizes.
data Shift { player: Text, had: Int, gets: Int }

data ModelNotice { loss: Shift, day: Int, has_objected: Bool = false, verdict: Verdict? = none }

fn ModelNotice.is_waiting(self) -> Bool { @has_objected and @verdict != :overruled }

// The model knows an objection by its incident, and its notice's position there.
data ModelObjection { which: Which, at: Int, player: Text }

data ModelIncident {
  payout: Payout,
  matches: List<Text>,
  level: Int = 0,
  agreed: List<Shift> = [],
  notices: List<ModelNotice> = [],
  answered: List<ModelObjection> = [],  // by a ruling
  named: List<ModelObjection> = [],     // by the latest approval
  is_done: Bool = false,
  is_rejected: Bool = false,
}

fn prize_of(payout: Payout, matches: [Match], player: Text) -> Int {
  table = fresh_replay(matches)
  own = table.get(player) else return no_prize
  ahead =
    table.count((other, its) => (its.rating, its.wins, player) > (own.rating, own.wins, other))
  match (payout, ahead) {
    (_, 0) => 1
    (_, 1) | (:by_tier, 2) => 2
    else => no_prize
  }
}

fn division_of(matches: [Match], player: Text) -> Int? {
  rating = try fresh_replay(matches).get(player)?.rating
  [1400, 1520].count(from => from <= rating)
}

fn ModelIncident.spared(self, matches: [Match]) -> List<Match> {
  matches.filter(played => not @matches.has(played.id))
}

fn ModelIncident.shifts(self, matches: [Match]) -> List<Shift> {
  Player.all.filter_map(player => {
    (had, gets) =
      (prize_of(@payout, matches, player.name), prize_of(@payout, @spared(matches), player.name))
    if had == gets { none } else { Shift { player: player.name, had, gets } }
  })
}

fn ModelIncident.level_needed(self, matches: [Match]) -> Int {
  if not @shifts(matches).is_empty() { return 3 }
  spared = @spared(matches)
  if Player.all.any(it => division_of(matches, it.name) != division_of(spared, it.name)) {
    2
  } else {
    1
  }
}

fn ModelIncident.losses(self, matches: [Match]) -> List<Shift> {
  @shifts(matches).filter(shift => shift.gets > shift.had)
}

fn ModelIncident.has_open_notice(self, loss: Shift, today: Int) -> Bool {
  @notices.any(given => given.loss == loss and today < given.day + 2)
}

fn ModelIncident.has_heard_losers(self, matches: [Match], today: Int) -> Bool {
  not @notices.any(given => given.is_waiting()) and @losses(matches).all(loss => {
    @notices.any(given => given.loss == loss) and not @has_open_notice(loss, today)
  })
}

// The real state and the model, side by side.
type Trial {
  payout: Payout,
  state: State = State {},
  day: Int = 0,
  ticks: Int = 0,
  reported: Int = 0,
  remaining: List<Match> = [],
  incidents: List<ModelIncident> = [],
}

// The first incident shares a match with each of the others.
type Which = first | second | third

fn Trial.new(payout: Payout) -> Trial {
  var trial = Trial { payout }
  trial.state.seasons.put("s1", match payout {
    :by_place => Season { ..samples.terms, prize_places: 2 }
    :by_tier => Season { ..samples.terms, prize_places: 3, prize_tiers: [1, 3] }
  })

  trial.state.roles.put("sam", :support)
  trial.state.roles.put("eve", :engineer)
  for held in Seniority.all { trial.state.roles.put(held.name, :approver(held)) }
  for player in Player.all { trial.state.roles.put(player.name, :player(player.name)) }
  trial.play(:ann, :bo, :win)
  trial.play(:cy, :di, :draw)
  trial.play(:cy, :bo, :win)
  trial.add_incident(:first, ["m0", "m1"])
  trial.add_incident(:second, ["m1", "m2"])
  trial.add_incident(:third, ["m0"])
  trial
}

fn Trial.now(self) -> Moment { minute(0) + 24h * @day + 1ms * @ticks }
fn Trial.signed(self, member: Str) -> Signature { Signature { member, at: @now() } }

fn Trial.play(edit self, player: Player, opponent: Player, outcome: Outcome) {
  if player == opponent { return }
  played = samples.played(@reported, player.name, opponent.name, outcome)
  expect @state.ladder.record("s1", played) == :added
  @reported += 1
  @remaining.push(played)
}

fn Trial.add_incident(edit self, which: Which, matches: [MatchId]) {
  open(edit @state, @signed("sam"), which.name, "s1", "Lag")
  confirm(edit @state, @signed("eve"), which.name, samples.fault(0, 2), matches)
  @incidents.push(ModelIncident { payout: @payout, matches: matches.map(id => "{id}") })
}

fn is_accepted(step: fn() fails error.Error) -> Bool {
  step() catch _ { return false }
  true
}

// The objections that the incident's approver has to answer.
fn Trial.listed(self, which: Which) -> List<ModelObjection> {
  losses = @incidents[Int(which)].losses(@remaining)
  @unanswered(which).filter(it => {
    @incidents[Int(it.which)].is_rejected and not losses.any(loss => loss.player == it.player)
  })
}

fn Trial.level_needed(self, which: Which) -> Int {
  if @listed(which).is_empty() { @incidents[Int(which)].level_needed(@remaining) } else { 3 }
}

fn Trial.is_approved(self, which: Which) -> Bool {
  model = @incidents[Int(which)]
  model.level >= @level_needed(which)
    and model.agreed == model.shifts(@remaining)
    and @listed(which).all(it => model.named.has(it))
}

fn Trial.notice_ids(self, which: Which) -> List<Text> {
  @state.notices.all_with_key(it => it.incident, which.name).keys()
}

fn Trial.try_approval(edit self, which: Which, held: Seniority) {
  @ticks += 1  // Unlike real changes, two fake ones at the same moment make the same ids.
  var tx = saved_state.fake_tx(held.name, @now())
  shown = preview(@state, @state.incident(which.name)).prizes
  listed = @listed(which)
  ids = listed.map(it => @notice_ids(it.which)[it.at])
  accepted = is_accepted(() => approve(edit @state, edit tx, which.name, shown, ids))
  is_due = not @incidents[Int(which)].is_done and not @is_approved(which)
  expect accepted == (is_due and held.level >= @level_needed(which))
  if not accepted { return }

  edit model = @incidents[Int(which)]
  model.level = held.level
  model.named = listed
  for loss in model.losses(@remaining) {
    if not model.agreed.has(loss) and not model.has_open_notice(loss, @day) {
      model.notices.push(ModelNotice { loss, day: @day })
    }
  }

  model.agreed = model.shifts(@remaining)
  expect model.notices.size == @state.notices_of(which.name).size
}

// The player objects to every notice of that incident that they can.
fn Trial.try_objections(edit self, player: Player, which: Which) {
  (viewer, now) = (access.viewer(@state, player.name), @now())
  var accepted = 0, expected = 0
  for id in @notice_ids(which) {
    if is_accepted(() => objections.object(edit @state, viewer, now, id, "No")) { accepted += 1 }
  }

  edit model = @incidents[Int(which)]
  for edit given in model.notices {
    if model.is_done or given.loss.player != player.name { continue }
    if given.has_objected or @day >= given.day + 2 { continue }
    given.has_objected = true
    expected += 1
  }

  expect accepted == expected
}

// The player's objections over any of that incident's matches, apart from any that were overruled.
fn Trial.objections_over(self, which: Which, player: Text) -> List<ModelObjection> {
  Which.all.flat_map(other => {
    model = @incidents[Int(other)]
    is_shared = model.matches.any(id => @incidents[Int(which)].matches.has(id))
    List
      .filled_by(model.notices.size, at => ModelObjection { which: other, at, player })
      .filter(it => {
        given = model.notices[it.at]
        is_shared and given.loss.player == player and given.is_waiting()
      })
  })
}

// A director rules on every notice that they can, of those that the incident gave that player.
fn Trial.try_rulings(edit self, player: Player, which: Which, verdict: Verdict) {
  signed = @signed("director")
  var accepted = 0, expected = 0
  for (id, given) in @state.notices.all_with_key(it => it.incident, which.name).to_list() {
    if given.loss.player != player.name { continue }
    if is_accepted(() => objections.rule_on(edit @state, signed, id, verdict, "I read it")) {
      accepted += 1
    }
  }

  left_over =
    @objections_over(which, player.name).filter(it => @incidents[Int(it.which)].is_rejected)
  edit model = @incidents[Int(which)]
  for edit given in model.notices {
    if model.is_done or given.loss.player != player.name or given.verdict is not none { continue }
    if not given.has_objected and (left_over.is_empty() or @day < given.day + 2) { continue }
    given.verdict = verdict
    expected += 1
    if verdict is :overruled {
      model.answered.extend(left_over)
    } else {
      model.is_done = true
      model.is_rejected = true
    }
  }

  expect accepted == expected
}

fn Trial.overrule_all(edit self) {
  for which in Which.all {
    for player in Player.all { @try_rulings(player, which, :overruled) }
  }
}

fn Trial.try_rejection(edit self, which: Which) {
  signed = @signed("director")
  accepted = is_accepted(() => reject(edit @state, signed, which.name, "No fault"))
  edit model = @incidents[Int(which)]
  expect accepted == not model.is_done
  if not accepted { return }

  model.is_done = true
  model.is_rejected = true
}

// Everyone's objections over the incident's matches, apart from those that a ruling has overruled.
fn Trial.unanswered(self, which: Which) -> List<ModelObjection> {
  Player.all
    .flat_map(player => @objections_over(which, player.name))
    .filter(it => not @incidents[Int(which)].answered.has(it))
}

fn Trial.try_annulment(edit self, which: Which) {
  signed = @signed("sam")
  accepted = is_accepted(() => annul(edit @state, signed, which.name))
  is_cleared = @is_approved(which) and @unanswered(which) == @listed(which)
  edit model = @incidents[Int(which)]
  expect accepted == (not model.is_done and is_cleared and model.has_heard_losers(@remaining, @day))
  if not accepted { return }

  model.is_done = true
  @remaining = model.spared(@remaining)
}

type Step =
  | play(Player, Player, Outcome)
  | approve(Which, Seniority)
  | object(Player, Which)
  | rule(Player, Which, Verdict)
  | overrule
  | reject(Which)
  | wait_a_day
  | annul(Which)

test "approvals, objections and annulments go as the model says" (
  payout: Payout,
  starts_approved: Bool,
  steps: List<Step>,
) {
  var trial = Trial(payout)
  if starts_approved {
    for which in Which.all { trial.try_approval(which, :director) }
  }

  for step in steps {
    match step {
      :play(player, opponent, outcome) => trial.play(player, opponent, outcome)
      :approve(which, held) => trial.try_approval(which, held)
      :object(player, which) => trial.try_objections(player, which)
      :rule(player, which, verdict) => trial.try_rulings(player, which, verdict)
      :overrule => trial.overrule_all()
      :reject(which) => trial.try_rejection(which)
      :wait_a_day => trial.day += 1
      :annul(which) => trial.try_annulment(which)
    }

    expect trial.state.ladder.current("s1") == fresh_replay(trial.remaining)
  }
}

type Days = Int where 0 <= it <= 2

test "as losses come and go between approvals, notices go as the model says" (
  payout: Payout,
  which: Which,
  rounds: List<(Player, Player, Outcome, Days)>,
) {
  var trial = Trial(payout)
  for (player, opponent, outcome, days) in rounds {
    trial.play(player, opponent, outcome)
    trial.try_approval(which, :director)
    trial.day += days
  }

  trial.try_annulment(which)
}

type Fate = undecided | overruled | upheld | rejected

// Ann objects if she's going to, and then the incident meets its fate.
fn Trial.hear_ann(edit self, which: Which, objects: Bool, fate: Fate) {
  @try_approval(which, :director)
  if objects { @try_objections(:ann, which) }
  match fate {
    :undecided => {}
    :overruled => @try_rulings(:ann, which, :overruled)
    :upheld => @try_rulings(:ann, which, :upheld)
    :rejected => @try_rejection(which)
  }
}

// Generated steps seldom get this far. The first and third incidents both cost Ann a prize.
test "whatever becomes of two incidents, in either order, they go as the model says" {
  var trial = Trial(:by_place)
  if each(false, true) { trial.try_approval(:third, :director) }
  trial.hear_ann(:first, true, each(Fate.all))
  trial.hear_ann(:third, each(false, true), each(Fate.all))
  trial.day += each(1, 2)
  trial.hear_ann(:first, false, each(Fate.all))
  trial.hear_ann(:third, false, each(Fate.all))
  trial.day += 2
  for which in [Which.third, :first] { trial.try_annulment(which) }
}

// Ann wins until the third incident costs her nothing.
test "an objection whose player has nothing to lose is answered as the model says" {
  var trial = Trial(:by_place)
  trial.hear_ann(:first, true, :undecided)
  if each(false, true) { trial.try_approval(:third, :director) }
  for _ in 0..3 { trial.play(:ann, :di, :win) }
  expect trial.incidents[Int(Which.third)].losses(trial.remaining).all(it => it.player != "ann")

  trial.try_approval(:third, each(Seniority.manager, :director))
  trial.hear_ann(:first, false, each(Fate.all))
  trial.day += 2
  if each(false, true) { trial.try_rulings(:ann, :third, :overruled) }
  trial.try_approval(:third, each(Seniority.manager, :director))
  trial.try_annulment(:third)
}
