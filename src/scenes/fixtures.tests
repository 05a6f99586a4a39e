// Helpers for the scenes: the seasons that they start from, and the people who act in them.
import json
import tasks
import server/scenarios { TestClient }
import ../incident { Fault }
import ../ladder { Match }
import ../samples { played }
import ../season { Division, Season }
import ./steps {
  annul, approve, confirm, latest_notice, log_in, member, object, open_incident, report, rule_on,
}

// ---- The seasons to choose from

// A season's terms, and the matches that it begins with.
pub data Fixture { terms: Season, matches: List<Match> }

// Ann is first at 1531, in gold and with the only prize, and Cy is second at 1516. Without m0 she
// drops to silver, and without m1 too she loses her prize to Cy.
pub const firm_lead = Fixture {
  terms: samples.terms,
  matches: [played(0, "ann", "bo"), played(1, "ann", "ed"), played(2, "cy", "di")],
}

// Ann leads with 1531. Without m1, or without m2, Abe takes her prize.
pub const narrow_lead = Fixture {
  terms: samples.terms,
  matches: [played(1, "ann", "bob"), played(2, "ann", "cy"), played(3, "abe", "eli")],
}

// With no divisions, a lead may approve whatever moves no prize.
pub const narrow_lead_undivided = Fixture {
  ..narrow_lead,
  terms: Season { ..samples.terms, divisions: [] },
}

const one_division: List<Division> = [Division { name: "all", from: 0 }]

// Ann and Dan are at 1531, Abe at 1516 and Cy at 1485, in that order. Dan and Abe share a tier.
pub const tiered = Fixture {
  terms: Season {
    divisions: one_division,
    prize_places: 3,
    prize_tiers: [1, 3],
    objection_hours: 48,
  },
  matches: [
    played(1, "ann", "bob"),
    played(2, "ann", "cy"),
    played(3, "abe", "eli"),
    played(4, "dan", "fay"),
    played(5, "dan", "eli"),
  ],
}

// The awards of `tiered`.
pub const as_played: List<(Text, Int)> = [("ann", 1), ("dan", 2), ("abe", 2)]

// And its awards once m1 is annulled.
pub const without_m1: List<(Text, Int)> = [("ann", 2), ("dan", 1), ("abe", 2)]

// It has no prizes, and its matches are on two servers.
pub const lagged = Fixture {
  terms: Season { divisions: one_division, prize_places: 0, objection_hours: 48 },
  matches: [
    twenty_minutes("m1", "eu", 0, "ann", "bob"),
    twenty_minutes("m2", "eu", 10, "cy", "dan"),
    twenty_minutes("m3", "us", 0, "eli", "fay"),
    twenty_minutes("m4", "eu", 60, "bob", "cy"),
  ],
}

// It overlaps m1 and m2.
pub const lag = Fault { server: "eu", began: at_ten(12), ended: at_ten(15) }

fn twenty_minutes(id: Str, server: Str, from: Int, player: Str, opponent: Str) -> Match {
  (began, ended) = (at_ten(from), at_ten(from + 20))
  Match { id, server, began, ended, player, opponent, outcome: :win }
}

// Minutes are counted from 10:00.
fn at_ten(minutes: Int) -> Moment { samples.minute(600 + minutes) }

// ---- Starting one

// The people of a season: the game, support, an engineer, a director and the player who leads it.
pub data Cast {
  game: TestClient,
  sam: TestClient,
  eve: TestClient,
  dee: TestClient,
  ann: TestClient,
}

// Starts the season "s1", which is the one that other helpers assume.
pub fn start_season(fixture: Fixture) -> Cast {
  cast = Cast {
    game: member("game", :game),
    sam: member("sam", :support),
    eve: member("eve", :engineer),
    dee: member("dee", :approver(:director)),
    ann: member("ann", :player("ann")),
  }

  cast.add_season("s1", fixture)
  cast
}

pub fn Cast.add_season(self, id: Str, fixture: Fixture) {
  expect log_in("root").put("/seasons/{id}", json.encode(fixture.terms)).status() == 201
  expect report(@game, fixture.matches, id).int_at("added") == fixture.matches.size
}

// After this, annulling m1 of `narrow_lead_undivided` only changes ratings.
pub fn Cast.ann_wins_again(self) {
  expect report(@game, [played(4, "ann", "dan")]).status() == 200
}

// And after this, it takes Ann's prize again.
pub fn Cast.abe_wins_again(self) {
  expect report(@game, [played(5, "abe", "fay")]).status() == 200
}

// ---- Taking an incident through its review

// Opens an incident, confirms these matches for it, and returns its path. The fault overlaps m0 to
// m5, as `samples.played` makes them.
pub fn Cast.confirm_over(self, matches: List<Text>, season_id: Str = "s1") -> Text {
  incident = open_incident(@sam, season_id)
  expect confirm(@eve, incident, samples.fault(0, 5), matches).status() == 200
  incident
}

// The paths of an approved incident, and of the notice that it gave Ann.
pub data Case { incident: Text, notice: Text }

// Opens, confirms and approves an incident that would cost Ann her prize.
pub fn Cast.set_up(self, matches: List<Text>) -> Case {
  incident = @confirm_over(matches)
  expect approve(@dee, incident).status() == 200
  Case { incident, notice: latest_notice(@ann) }
}

// Sets up an incident over m1, to which Ann objects and is upheld.
pub fn Cast.set_up_and_uphold(self) -> Case {
  first = @set_up(["m1"])
  expect object(@ann, first.notice).status() == 200
  expect rule_on(@dee, first.notice, "upheld").status() == 200
  first
}

// The ruling that stood, and whether the annulment went through.
pub data Raced { verdict: Text, is_annulled: Bool }

// The director upholds, overrules and annuls at once. Just one ruling may stand, and the annulment
// may only follow an overruling.
pub fn Cast.race_rulings_and_annulment(self, notice: Str, incident: Str) -> Raced {
  statuses = simulate(only: [], () => tasks.map_index(3, task => match task {
    0 => rule_on(@dee, notice, "upheld").status()
    1 => rule_on(@dee, notice, "overruled").status()
    else => annul(@dee, incident).status()
  }))

  expect statuses is [200, 409, 409] | [409, 200, 200 | 409]
  verdict = if statuses[0] == 200 { "upheld" } else { "overruled" }
  Raced { verdict, is_annulled: statuses[2] == 200 }
}
