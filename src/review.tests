// Runs generated reviews beside a plain model, which is written from the spec's words.
import server/saved_state
import ./ladder { Match }
import ./notice { Ruling }
import ./rating { Outcome }
import ./role { Seniority }
import ./samples { Player, fresh_replay, minute }
import ./season { Season }

const prize_places = 2
const no_prize = 99

// The model writes a prize move as a player and two places.
data Shift { player: Text, had: Int, gets: Int }

// `knew_of` has the incidents that had been rejected when the notice was given.
data ModelNotice {
  loss: Shift,
  day: Int,
  knew_of: List<Which>,
  has_objected: Bool = false,
  is_waiting: Bool = false,
}

data ModelIncident {
  matches: List<Text>,
  level: Int = 0,
  agreed: List<Shift> = [],
  notices: List<ModelNotice> = [],
  is_done: Bool = false,
  is_rejected: Bool = false,
}

fn prize_of(matches: [Match], player: Text) -> Int {
  table = fresh_replay(matches)
  own = table.get(player) else return no_prize
  ahead =
    table.count((other, its) => (its.rating, its.wins, player) > (own.rating, own.wins, other))
  if ahead < prize_places { ahead + 1 } else { no_prize }
}

fn division_of(matches: [Match], player: Text) -> Int? {
  rating = try fresh_replay(matches).get(player)?.rating
  [1400, 1520].count(from => from <= rating)
}

fn ModelIncident.spared(self, matches: [Match]) -> List<Match> {
  matches.filter(played => not @matches.has(played.id))
}

fn ModelIncident.shifts(self, matches: [Match]) -> List<Shift> {
  Player.all.filter_map(player => {
    (had, gets) = (prize_of(matches, player.name), prize_of(@spared(matches), player.name))
    if had == gets { none } else { Shift { player: player.name, had, gets } }
  })
}

fn ModelIncident.level_needed(self, matches: [Match]) -> Int {
  if not @shifts(matches).is_empty() { return 3 }
  spared = @spared(matches)
  if Player.all.any(it => division_of(matches, it.name) != division_of(spared, it.name)) {
    2
  } else {
    1
  }
}

fn ModelIncident.is_approved(self, matches: [Match]) -> Bool {
  @level >= @level_needed(matches) and @agreed == @shifts(matches)
}

fn ModelIncident.is_ready(self, matches: [Match], today: Int) -> Bool {
  losses = @shifts(matches).filter(shift => shift.gets > shift.had)
  not @is_done
    and @is_approved(matches)
    and not @notices.any(given => given.is_waiting)
    and losses.all(loss => @notices.any(given => given.loss == loss and given.day + 2 <= today))
}

// The real state and the model, side by side.
type Trial {
  state: State = State {},
  day: Int = 0,
  ticks: Int = 0,
  reported: Int = 0,
  remaining: List<Match> = [],
  incidents: List<ModelIncident> = [],
}

// The first incident shares a match with each of the others.
type Which = first | second | third

fn Trial.new() -> Trial {
  var trial = Trial {}
  trial.state.seasons.put("s1", Season { ..samples.terms, prize_places })
  trial.state.roles.put("sam", :support)
  trial.state.roles.put("eve", :engineer)
  for held in Seniority.all { trial.state.roles.put(held.name, :approver(held)) }
  for player in Player.all { trial.state.roles.put(player.name, :player(player.name)) }
  trial.play(:ann, :bo, :win)
  trial.play(:cy, :di, :draw)
  trial.play(:cy, :bo, :win)
  trial.add_incident(:first, ["m0", "m1"])
  trial.add_incident(:second, ["m1", "m2"])
  trial.add_incident(:third, ["m0"])
  trial
}

fn Trial.now(self) -> Moment { minute(0) + 24h * @day + 1ms * @ticks }
fn Trial.signed(self, member: Str) -> Signature { Signature { member, at: @now() } }

fn Trial.play(edit self, player: Player, opponent: Player, outcome: Outcome) {
  if player == opponent { return }
  played = samples.played(@reported, player.name, opponent.name, outcome)
  expect @state.ladder.record("s1", played) == :added
  @reported += 1
  @remaining.push(played)
}

fn Trial.add_incident(edit self, which: Which, matches: [MatchId]) {
  open(edit @state, @signed("sam"), which.name, "s1", "Lag")
  confirm(edit @state, @signed("eve"), which.name, samples.fault(0, 2), matches)
  @incidents.push(ModelIncident { matches: matches.map(id => "{id}") })
}

fn is_accepted(step: fn() fails error.Error) -> Bool {
  step() catch _ { return false }
  true
}

fn Trial.try_approval(edit self, which: Which, held: Seniority) {
  @ticks += 1  // Unlike real changes, two fake ones at the same moment make the same ids.
  var tx = saved_state.fake_tx(held.name, @now())
  shown = preview(@state, @state.incident(which.name)).prizes
  accepted = is_accepted(() => approve(edit @state, edit tx, which.name, shown))
  knew_of = Which.all.filter(other => @incidents[Int(other)].is_rejected)
  edit model = @incidents[Int(which)]
  is_due = not model.is_done and not model.is_approved(@remaining)
  expect accepted == (is_due and held.level >= model.level_needed(@remaining))
  if not accepted { return }

  model.level = held.level
  model.agreed = model.shifts(@remaining)
  for loss in model.agreed {
    if loss.gets > loss.had and not model.notices.any(given => given.loss == loss) {
      model.notices.push(ModelNotice { loss, day: @day, knew_of })
    }
  }
}

// The player objects to every notice of that incident that they can.
fn Trial.try_objections(edit self, player: Player, which: Which) {
  (viewer, now) = (access.viewer(@state, player.name), @now())
  var accepted = 0, expected = 0
  for id in @state.notices.all_with_key(it => it.incident, which.name).keys() {
    if is_accepted(() => objections.object(edit @state, viewer, now, id, "No")) { accepted += 1 }
  }

  edit model = @incidents[Int(which)]
  for edit given in model.notices {
    if model.is_done or given.loss.player != player.name { continue }
    if given.has_objected or @day >= given.day + 2 { continue }
    given.has_objected = true
    given.is_waiting = true
    expected += 1
  }

  expect accepted == expected
}

fn Trial.overrule_all(edit self) {
  ruling = Ruling { signed: @signed("director"), verdict: :overruled, reason: "It lagged" }
  for id in @state.notices.all().keys() {
    _ = is_accepted(() => objections.rule_on(edit @state, id, ruling))
  }

  for edit model in @incidents {
    if model.is_done { continue }
    for edit given in model.notices { given.is_waiting = false }
  }
}

fn Trial.try_rejection(edit self, which: Which) {
  signed = @signed("director")
  accepted = is_accepted(() => reject(edit @state, signed, which.name, "No fault"))
  edit model = @incidents[Int(which)]
  expect accepted == not model.is_done
  if not accepted { return }

  model.is_done = true
  model.is_rejected = true
}

// Whether someone who stands to lose by the incident has objected about one of its matches.
fn Trial.is_disputed(self, model: ModelIncident) -> Bool {
  model.notices.any(
    given => model.shifts(@remaining).has(given.loss) and Which.all.any(which => {
      other = @incidents[Int(which)]
      not given.knew_of.has(which)
        and other.matches.any(id => model.matches.has(id))
        and other.notices.any(it => it.loss.player == given.loss.player and it.is_waiting)
    })
  )
}

fn Trial.try_annulment(edit self, which: Which) {
  signed = @signed("sam")
  accepted = is_accepted(() => annul(edit @state, signed, which.name))
  is_disputed = @is_disputed(@incidents[Int(which)])
  edit model = @incidents[Int(which)]
  expect accepted == (model.is_ready(@remaining, @day) and not is_disputed)
  if not accepted { return }

  model.is_done = true
  @remaining = model.spared(@remaining)
}

type Step =
  | play(Player, Player, Outcome)
  | approve(Which, Seniority)
  | object(Player, Which)
  | overrule
  | reject(Which)
  | wait_a_day
  | annul(Which)

test "approvals, objections and annulments go as the model says" (
  starts_approved: Bool,
  steps: List<Step>,
) {
  var trial = Trial()
  if starts_approved {
    for which in Which.all { trial.try_approval(which, :director) }
  }

  for step in steps {
    match step {
      :play(player, opponent, outcome) => trial.play(player, opponent, outcome)
      :approve(which, held) => trial.try_approval(which, held)
      :object(player, which) => trial.try_objections(player, which)
      :overrule => trial.overrule_all()
      :reject(which) => trial.try_rejection(which)
      :wait_a_day => trial.day += 1
      :annul(which) => trial.try_annulment(which)
    }

    expect trial.state.ladder.current("s1") == fresh_replay(trial.remaining)
  }
}
