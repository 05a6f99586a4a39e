// Closing a season, and making its awards final.
import json
import tasks
import time
import server/scenarios { TestClient, move_clock, wait }
import ../main { with_server }
import ../samples { played }
import ../season { Season }
import ./fixtures { Cast, as_played, start_season, tiered, without_m1 }
import ./steps {
  annul, approve, ask, award, close, conflict, group, kill_and_restart, latest_notice, log_in,
  member, object, open_incident, prizes_in, reject, report, request_status, requests_until, rule_on,
  wait_until,
}

with scenarios

fn awards_obstacle(staff: TestClient) -> Text {
  staff.get("/seasons/s1/awards").json_at("obstacle").trim_chars("\"")
}

// Staff are shown the obstacle, and it's the answer to an award, whether or not its list is right.
fn expect_obstacle(cast: Cast, code: Str) {
  for staff in [cast.sam, cast.eve, cast.dee] { expect awards_obstacle(staff) == code }
  for prizes in [as_played, without_m1] { expect conflict(award(cast.dee, prizes)) == code }
}

test "a closing ends one season's play for good, though the game may still repeat a report" {
  with_server(() => {
    cast = start_season(tiered)
    Cast { game, sam, dee, .. } = cast
    cast.add_season("s2", tiered)
    expect sam.get("/seasons").text_at("items.0.status") == "open"
    expect sam.get("/seasons").json_at("items.0.requests_until") == "null"
    expect close(sam).status() == 403 and close(game, "unknown").status() == 404

    (earliest, closed, latest) = (Clock.now(), close(game), Clock.now())
    expect closed.status() == 200 and closed.text_at("status") == "closed"
    expect earliest.ms() <= (requests_until(closed) - 48h).ms() <= latest.ms()
    if each(false, true) { kill_and_restart() }

    expect conflict(close(dee)) == "season_closed"
    expect sam.get("/seasons").json_at("items.0") == closed.body

    (repeated, clashing, new) =
      (played(5, "dan", "eli"), played(5, "eli", "dan"), played(6, "abe", "cy"))
    expect conflict(report(game, [repeated, new])) == "season_closed"
    expect conflict(report(game, [clashing, new])) == "season_closed"
    expect conflict(report(game, [clashing])) == "id_taken"
    expect game.get("/seasons/s1/matches/m6").status() == 404
    expect report(game, [repeated]).body == `{"added":0,"repeated":1}`
    expect report(game, [new], "s2").int_at("added") == 1
  })
}

test "players may ask until a closed season's deadline, and reviews go on after it" {
  with_server(() => {
    cast = start_season(tiered)
    Cast { sam, dee, ann, .. } = cast
    (bob, cy) = (member("bob", :player("bob")), member("cy", :player("cy")))
    deadline = requests_until(close(dee))
    wait_until(deadline - 1s)
    asked = ask(bob, "m1")
    expect asked.status() == 201

    wait_until(deadline)
    expect conflict(ask(cy, "m2")) == "too_late" and conflict(ask(bob, "m1")) == "too_late"

    incident = cast.confirm_over(["m1"])
    expect group(sam, incident, [asked]).status() == 200
    expect approve(dee, incident).status() == 200
    expect object(ann, latest_notice(dee)).status() == 200
    expect rule_on(dee, latest_notice(dee), "overruled").status() == 200
    expect conflict(annul(sam, incident)) == "objection_period"
    wait(48h)
    expect annul(sam, incident).status() == 200 and request_status(bob) == "granted"
  })
}

test "when a report races two closings, one closes the season, and the report counts whole or not" {
  with_server(() => {
    Cast { game, dee, .. } = start_season(tiered)
    statuses = simulate(only: [], () => tasks.map_index(3, task => match task {
      0 => close(game).status()
      1 => close(dee).status()
      else => report(game, [played(6, "gus", "hal"), played(7, "ida", "jo")]).status()
    }))

    expect statuses is [200, 409, 200 | 409] | [409, 200, 200 | 409]
    players = game.get("/seasons/s1/standings").int_at("items.size")
    expect players == if statuses[2] == 200 { 11 } else { 7 }
  })
}

test "staff alone are shown the first thing that's in the way of the awards" {
  with_server(() => {
    cast = start_season(tiered)
    Cast { game, sam, .. } = cast
    (bob, cy) = (member("bob", :player("bob")), member("cy", :player("cy")))
    expect_obstacle(cast, "season_open")
    deadline = requests_until(close(game))
    expect_obstacle(cast, "request_period")
    asked = ask(bob, "m1")
    expect asked.status() == 201 and awards_obstacle(sam) == "request_period"

    wait_until(deadline)
    expect conflict(ask(cy, "m2")) == "too_late"
    expect_obstacle(cast, "requests_waiting")
    for outsider in [bob, game] {
      expect outsider.get("/seasons/s1/awards").body
        == `{"status":"closed","awards":[{"player":"ann","prize":1},`
          + `{"player":"dan","prize":2},{"player":"abe","prize":2}]}`
    }

    incident = open_incident(sam)
    expect awards_obstacle(sam) == "incidents_undecided"
    expect group(sam, incident, [asked]).status() == 200
    expect_obstacle(cast, "incidents_undecided")
    expect reject(sam, incident).status() == 200
    expect awards_obstacle(sam) == "null"
    expect sam.get("/seasons/unknown/awards").status() == 404
  })
}

test "a request that nobody grouped is no obstacle once its match is annulled" {
  with_server(() => {
    cast = start_season(tiered)
    Cast { game, sam, dee, .. } = cast
    expect ask(member("eli", :player("eli")), "m5").status() == 201
    has_fay_asked = each(false, true)
    if has_fay_asked {
      expect ask(member("fay", :player("fay")), "m4").status() == 201
    }

    wait_until(requests_until(close(game)))
    incident = cast.confirm_over(["m5"])
    expect approve(dee, incident).status() == 200
    expect awards_obstacle(sam) == "incidents_undecided"
    expect annul(sam, incident).status() == 200
    expect awards_obstacle(sam) == if has_fay_asked { "requests_waiting" } else { "null" }
  })
}

test "a director repeats the awards as they are now, and then the season is final" {
  with_server(() => {
    cast = start_season(tiered)
    Cast { game, sam, dee, .. } = cast
    wait_until(requests_until(close(game)))
    expect prizes_in(dee.get("/seasons/s1/awards"), "awards") == "ann 1, dan 2, abe 2"
    incident = cast.confirm_over(["m1"])
    director_id = approve(dee, incident).text_at("approvals.0.signed.member")
    wait(48h)
    expect annul(sam, incident).status() == 200

    expect conflict(award(dee, as_played)) == "awards_differ"
    expect award(member("mo", :approver(:manager)), without_m1).status() == 403
    expect award(dee, without_m1, "unknown").status() == 404
    expect dee.get("/seasons").json_at("items.0.awarded") == "null"
    (earliest, awarded, latest) = (Clock.now(), award(dee, without_m1), Clock.now())
    expect awarded.status() == 200 and awarded.text_at("status") == "final"
    expect awarded.text_at("awarded.member") == director_id
    expect time.parse(awarded.text_at("awarded.at")) is some(at)
      and earliest.ms() <= at.ms() <= latest.ms()

    kill_and_restart()
    (bob, cy) = (member("bob", :player("bob")), member("cy", :player("cy")))
    move_clock(each(0s, -50h))
    expect bob.get("/seasons").json_at("items.0") == awarded.body
    shown = bob.get("/seasons/s1/awards")
    expect shown.text_at("status") == "final"
      and prizes_in(shown, "awards") == "dan 1, abe 2, ann 2"
    expect awards_obstacle(sam) == "null" and sam.get("{incident}/effect").status() == 200

    expect conflict(sam.post("/incidents", `{"season":"s1","summary":"Lag"}`)) == "season_final"
    expect conflict(award(dee, without_m1)) == "season_final"
    expect conflict(close(dee)) == "season_closed"
    expect conflict(report(game, [played(6, "abe", "cy")])) == "season_closed"
    expect conflict(ask(cy, "m2")) == "too_late" and conflict(ask(bob, "m2")) == "too_late"
  })
}

test "awards differ if a winner is missing, extra or named twice" {
  with_server(() => {
    Cast { game, dee, .. } = start_season(tiered)
    wait_until(requests_until(close(game)))
    expect conflict(award(dee, [])) == "awards_differ"
    expect conflict(award(dee, as_played[..2])) == "awards_differ"
    for extra in [("cy", 2), ("ann", 1)] {
      expect conflict(award(dee, as_played + [extra])) == "awards_differ"
      expect conflict(award(dee, as_played[..2] + [extra])) == "awards_differ"
    }

    expect award(dee, as_played.reversed()).status() == 200
  })
}

test "a season that nobody played in ends with no awards" {
  with_server(() => {
    dee = member("dee", :approver(:director))
    _ = log_in("root").put("/seasons/s1", json.encode(tiered.terms))
    wait_until(requests_until(close(dee)))
    expect award(dee, []).text_at("status") == "final"
  })
}

test "a thousand winners with the longest ids can be awarded" {
  with_server(() => {
    (game, dee) = (member("game", :game), member("dee", :approver(:director)))
    terms = Season { ..tiered.terms, prize_places: 1_000, prize_tiers: [500, 1_000] }
    _ = log_in("root").put("/seasons/s1", json.encode(terms))
    ids = List.filled_by(1_000, n => n.zero_pad(64))
    _ = report(game, List.filled_by(500, n => played(n, ids[n], ids[n + 500])))
    wait_until(requests_until(close(game)))
    expect award(dee, List.filled_by(1_000, n => (ids[n], n / 500 + 1))).status() == 200
  })
}

test "another season's incident and request don't stop the awards, and lists tell them apart" {
  with_server(() => {
    cast = start_season(tiered)
    Cast { game, sam, dee, .. } = cast
    cast.add_season("s10", tiered)
    (bob, cy) = (member("bob", :player("bob")), member("cy", :player("cy")))
    wait_until(requests_until(close(game)))
    _ = reject(sam, open_incident(sam))
    _ = (open_incident(sam, "s10"), ask(bob, "m1", "s10"))
    for (season_id, count) in [("s1", 0), ("s10", 1), ("unknown", 0)] {
      expect sam.get("/incidents?season={season_id}&status=undecided").int_at("items.size") == count
      waiting = "/requests?season={season_id}&status=waiting"
      for reader in [sam, bob] { expect reader.get(waiting).int_at("items.size") == count }
      expect cy.get(waiting).int_at("items.size") == 0
    }

    expect award(dee, as_played).status() == 200
    expect sam.get("/seasons").text_at("items.1.status") == "open"
    expect sam.post("/incidents", `{"season":"s10","summary":"Lag"}`).status() == 201
  })
}

test "when two awards race a new incident, either the season is final or the incident is open" {
  with_server(() => {
    Cast { game, sam, dee, .. } = start_season(tiered)
    wait_until(requests_until(close(game)))
    statuses = simulate(only: [], () => tasks.map_index(3, task => {
      if task == 1 {
        sam.post("/incidents", `{"season":"s1","summary":"Lag"}`).status()
      } else {
        award(dee, as_played).status()
      }
    }))

    expect statuses is [200, 409, 409] | [409, 201, 409] | [409, 409, 200]
    expect sam.get("/seasons").text_at("items.0.status")
      == if statuses[1] == 201 { "closed" } else { "final" }
  })
}

test "when an award races an annulment, it can't be for the prizes from before" {
  with_server(() => {
    cast = start_season(tiered)
    Cast { game, dee, .. } = cast
    incident = cast.confirm_over(["m1"])
    _ = approve(dee, incident)
    wait_until(requests_until(close(game)))
    statuses = simulate(only: [], () => tasks.map_index(3, task => match task {
      0 => award(dee, as_played).status()
      1 => annul(dee, incident).status()
      else => award(dee, without_m1).status()
    }))

    expect statuses is [409, 200, 200 | 409]
    expect prizes_in(dee.get("/seasons/s1/awards"), "awards") == "dan 1, abe 2, ann 2"
  })
}
