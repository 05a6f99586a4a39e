// These tests run the real server on a simulated network, disk and clock.
import json
import tasks
import time
import server/access_test { Customer }
import server/request_search
import server/scenarios { Reply, TestClient, move_clock, wait }
import ./samples { played }
import ./season { Season }
import ./scenes/fixtures {
  Case, Cast, Fixture, as_played, firm_lead, narrow_lead, narrow_lead_undivided, start_season,
  tiered, without_m1,
}
import ./scenes/steps {
  annul, approve, ask, award, close, confirm, conflict, forbidden, grant, group, kill_and_restart,
  latest_notice, log_in, member, object, obstacle, open_incident, prizes_in, rating_of, reject,
  report, request_status, requests_until, rule_on, sign_up, wait_until,
}

with scenarios

pub fn with_server(scene: fn()) {
  scenarios.run(main, settings: ["ADMIN_NAME=root", "ADMIN_PASSWORD=root password"], scene)
}

test "a second incident over the same matches doesn't get round an objection to the first" {
  with_server(() => {
    cast = start_season(firm_lead)
    Cast { dee, ann, .. } = cast
    first = cast.set_up(["m0", "m1"])
    expect object(ann, first.notice).status() == 200
    second = cast.set_up(["m0", "m1"])
    wait(48h)

    answer = each("none", "upheld", "rejected", "overruled")
    if answer == "rejected" {
      expect reject(dee, first.incident).status() == 200
    } else if answer != "none" {
      expect rule_on(dee, first.notice, answer).status() == 200
    }

    (status, winner) = if answer == "overruled" { (200, "cy") } else { (409, "ann") }
    expect annul(dee, second.incident).status() == status
    expect ann.get("/seasons/s1/standings").text_at("items.0.player") == winner
  })
}

test "an objection that's left over blocks a later incident over its match" {
  with_server(() => {
    cast = start_season(narrow_lead)
    Cast { dee, ann, .. } = cast
    a = cast.set_up(["m1"])
    _ = object(ann, a.notice)
    closed = if each(true, false) {
      rule_on(dee, a.notice, "upheld")
    } else {
      reject(dee, a.incident)
    }

    expect closed.status() == 200

    wait(each(0s, 1m, 24h * 20))
    b = cast.set_up(["m1"])
    wait(48h)
    expect conflict(annul(dee, b.incident)) == "objection_elsewhere"
    expect obstacle(dee, b.incident) == "objection_elsewhere" and rating_of(ann, "ann") == 1531
  })
}

test "an objection is answered under its own incident, or once that's rejected, under another" {
  with_server(() => {
    cast = start_season(narrow_lead)
    Cast { dee, ann, .. } = cast
    (a, b) = (cast.set_up(["m1"]), cast.set_up(["m1"]))
    _ = object(ann, a.notice)
    wait(48h)
    expect conflict(rule_on(dee, b.notice, "overruled")) == "no_objection"
    expect ann.get("/notices").json_at("items.1.left_over") == "[]"
    expect reject(dee, a.incident).status() == 200
    expect ann.get("/notices").text_at("items.1.left_over.0.statement") == "ann won fairly"
    expect not ann.get("/notices").contains("ruling")
    expect conflict(annul(dee, b.incident)) == "objection_elsewhere"
    expect rule_on(dee, b.notice, "overruled").status() == 200
    expect annul(dee, b.incident).status() == 200
  })
}

test "a director may overrule what's left over once the new notice's deadline has passed" {
  with_server(() => {
    cast = start_season(narrow_lead)
    Cast { dee, ann, .. } = cast
    _ = cast.set_up_and_uphold()
    b = cast.set_up(["m1"])
    wait(48h - 1m)
    expect conflict(rule_on(dee, b.notice, each("overruled", "upheld"))) == "objection_period"

    wait(1m)
    expect rule_on(member("mo", :approver(:manager)), b.notice, "overruled").status() == 403
    expect rule_on(dee, b.notice, "overruled").status() == 200
    expect conflict(rule_on(dee, b.notice, "upheld")) == "already_ruled"

    kill_and_restart()
    expect annul(dee, b.incident).status() == 200
    standings = ann.get("/seasons/s1/standings")
    expect standings.int_at("items.size") == 4
    for at, (player, rating) in [("abe", 1516), ("ann", 1516), ("cy", 1484), ("eli", 1484)] {
      expect standings.text_at("items.{at}.player") == player
      expect standings.int_at("items.{at}.rating") == rating
    }

    expect ann.get("/notices").text_at("items.0.objection.ruling.verdict") == "upheld"
  })
}

test "a notice shows its player and staff what's left over, and its own ruling" {
  with_server(() => {
    cast = start_season(narrow_lead)
    Cast { game, sam, eve, dee, ann } = cast
    a = cast.set_up_and_uphold()
    b = cast.set_up(["m1"])
    wait(48h)
    expect dee.get("/notices").int_at("items.1.left_over.size") == 1
    ruled = rule_on(dee, b.notice, "overruled")
    expect ruled.text_at("ruling.verdict") == "overruled" and not ruled.contains(`"objection"`)

    director_id = dee.get(b.incident).text_at("approvals.0.signed.member")
    for reader in [ann, dee, sam, eve] {
      listed = reader.get("/notices")
      expect listed.text_at("items.0.ruling.verdict") == "upheld"
      expect listed.json_at("items.0.left_over") == "[]"
      expect listed.int_at("items.1.left_over.size") == 1
      expect "/notices/{listed.text_at("items.1.left_over.0.notice")}" == a.notice
      expect listed.text_at("items.1.left_over.0.statement") == "ann won fairly"
      expect listed.text_at("items.1.left_over.0.ruling.verdict") == "upheld"
      expect listed.text_at("items.1.ruling.verdict") == "overruled"
      expect listed.text_at("items.1.ruling.signed.member") == director_id
      expect not listed.json_at("items.1").contains(`"objection"`)
    }

    for_game = game.get("/notices")
    expect for_game.int_at("items.size") == 2
    for secret in ["left_over", "ruling", "won fairly", "upheld", "overruled"] {
      expect not for_game.contains(secret)
    }
  })
}

test "overruling what's left over holds for that incident alone" {
  with_server(() => {
    cast = start_season(narrow_lead)
    Cast { dee, ann, .. } = cast
    _ = cast.set_up_and_uphold()
    b = cast.set_up(["m1"])
    wait(48h)
    expect rule_on(dee, b.notice, "overruled").status() == 200
    expect reject(dee, b.incident).status() == 200

    c = cast.set_up(["m1", "m2"])
    wait(48h)
    expect conflict(annul(dee, c.incident)) == "objection_elsewhere"
    expect rule_on(dee, c.notice, "upheld").status() == 200
    expect dee.get(c.incident).text_at("status") == "rejected" and rating_of(ann, "ann") == 1531
  })
}

test "one ruling answers a notice's own objection and what's left over" {
  with_server(() => {
    cast = start_season(narrow_lead)
    Cast { dee, ann, .. } = cast
    _ = cast.set_up_and_uphold()
    b = cast.set_up(["m1"])
    expect object(ann, b.notice).status() == 200
    expect rule_on(dee, b.notice, "overruled").status() == 200
    expect conflict(annul(dee, b.incident)) == "objection_period"
    wait(48h)
    expect annul(dee, b.incident).status() == 200
  })
}

test "a ruling doesn't answer an objection that's only left over later, whatever the clock says" {
  with_server(() => {
    cast = start_season(narrow_lead)
    Cast { dee, ann, .. } = cast
    (a, b) = (cast.set_up(["m1"]), cast.set_up(["m1"]))
    for notice in [a.notice, b.notice] { expect object(ann, notice).status() == 200 }
    expect rule_on(dee, b.notice, "overruled").status() == 200
    move_clock(each(0s, -1h))
    expect rule_on(dee, a.notice, "upheld").status() == 200
    wait(50h)
    expect conflict(annul(dee, b.incident)) == "objection_elsewhere"
    expect conflict(rule_on(dee, b.notice, "overruled")) == "already_ruled"

    c = cast.set_up(["m1"])
    wait(48h)
    expect rule_on(dee, c.notice, "overruled").status() == 200
    expect annul(dee, c.incident).status() == 200
  })
}

test "a notice with a ruling takes no objection, even if the clock is set back" {
  with_server(() => {
    cast = start_season(narrow_lead)
    Cast { dee, ann, .. } = cast
    _ = cast.set_up_and_uphold()
    b = cast.set_up(["m1"])
    wait(48h)
    expect rule_on(dee, b.notice, "overruled").status() == 200
    move_clock(-1h)
    expect conflict(object(ann, b.notice)) == "too_late"
  })
}

test "a ruling on what's left over still holds when the incident gives a new notice" {
  with_server(() => {
    terms = Season { ..narrow_lead.terms, prize_places: 2 }
    cast = start_season(Fixture { ..narrow_lead, terms })
    Cast { game, dee, ann, .. } = cast
    _ = cast.set_up_and_uphold()
    b = cast.set_up(["m1"])
    wait(48h)
    expect rule_on(dee, b.notice, "overruled").status() == 200

    // Ann would now fall out of the prizes, and not just to second.
    _ = report(game, [played(4, "al", "flo")])
    expect approve(dee, b.incident).status() == 200 and latest_notice(ann) != b.notice
    expect conflict(annul(dee, b.incident)) == "objection_period"
    wait(48h)
    expect annul(dee, b.incident).status() == 200
  })
}

test "when rulings on what's left over race an annulment, one stands, and it decides the prize" {
  with_server(() => {
    cast = start_season(narrow_lead)
    Cast { dee, ann, .. } = cast
    _ = cast.set_up_and_uphold()
    b = cast.set_up(["m1"])
    wait(48h)
    raced = cast.race_rulings_and_annulment(b.notice, b.incident)
    expect rating_of(ann, "ann") == if raced.is_annulled { 1516 } else { 1531 }
  })
}

test "an objection that's left over doesn't touch an incident over other matches" {
  with_server(() => {
    cast = start_season(narrow_lead)
    Cast { dee, ann, .. } = cast
    _ = cast.set_up_and_uphold()
    b = cast.set_up(["m2"])
    expect ann.get("/notices").json_at("items.1.left_over") == "[]"
    wait(48h)
    expect conflict(rule_on(dee, b.notice, "overruled")) == "no_objection"
    expect annul(dee, b.incident).status() == 200
  })
}

fn ids_of(notices: [Text]) -> List<Text> { notices.map(path => "{path.trim_prefix("/notices/")}") }

// Agrees to no prize moves, and overrules the objections to these notices.
fn approve_over(approver: TestClient, incident: Str, notices: [Text]) -> Reply {
  body = `{"prizes":[],"left_over":` + json.encode(ids_of(notices)) + "}"
  approver.post("{incident}/approvals", body)
}

test "an upheld objection takes a director's answer, even if the annulment costs no prize" {
  with_server(() => {
    cast = start_season(narrow_lead_undivided)
    Cast { dee, ann, .. } = cast
    a = cast.set_up_and_uphold()
    cast.ann_wins_again()
    b = cast.confirm_over(["m1"])
    shown = dee.get("{b}/effect")
    expect shown.json_at("changes.prizes") == "[]" and shown.text_at("needs") == "director"
    expect shown.int_at("left_over.size") == 1
    expect "/notices/{shown.text_at("left_over.0.notice")}" == a.notice
    expect shown.text_at("left_over.0.player") == "ann"
    expect shown.text_at("left_over.0.statement") == "ann won fairly"
    expect shown.text_at("left_over.0.ruling.verdict") == "upheld"

    expect forbidden(approve(member("mo", :approver(:manager)), b)) == "too_junior"
    expect conflict(dee.post("{b}/approvals", `{"prizes":[]}`)) == "left_over_differs"
    expect approve_over(dee, b, [a.notice]).status() == 200
    expect dee.get("{b}/effect").json_at("left_over") == shown.json_at("left_over")
    expect dee.get("/notices").int_at("items.size") == 1
    expect annul(dee, b).status() == 200

    kill_and_restart()
    expect dee.get(b).json_at("approvals.0.left_over") == json.encode(ids_of([a.notice]))
    expect ann.get("/notices").text_at("items.0.ruling.verdict") == "upheld"
    expect rating_of(ann, "ann") == 1531 and rating_of(ann, "abe") == 1516
    done = dee.get("{b}/effect")
    expect done.json_at("left_over") == "[]" and done.text_at("needs") == "lead"
  })
}

// Ann's objection to the first incident awaits its ruling. A lead has approved the second, which is
// over the same match and costs her nothing.
fn Cast.approve_past_objection(self) -> (Case, Text) {
  first = @set_up(["m1"])
  expect object(@ann, first.notice).status() == 200
  @ann_wins_again()
  second = @confirm_over(["m1"])
  expect approve(member("lee", :approver(:lead)), second).status() == 200
  (first, second)
}

test "an objection that awaits its ruling blocks an incident that costs its player nothing" {
  with_server(() => {
    cast = start_season(narrow_lead_undivided)
    Cast { dee, .. } = cast
    (a, b) = cast.approve_past_objection()
    expect conflict(annul(dee, b)) == "objection_elsewhere"
    expect dee.get("{b}/effect").json_at("left_over") == "[]"
    expect rule_on(dee, a.notice, "overruled").status() == 200
    expect annul(dee, b).status() == 200
  })
}

test "an approval has to name what's left over, and only answers it while it costs nothing" {
  with_server(() => {
    cast = start_season(narrow_lead_undivided)
    Cast { dee, ann, .. } = cast
    (a, b) = cast.approve_past_objection()
    expect rule_on(dee, a.notice, "upheld").status() == 200
    expect conflict(annul(dee, b)) == "left_over_changed" and rating_of(ann, "ann") == 1546
    expect approve_over(dee, b, [a.notice]).status() == 200

    cast.abe_wins_again()
    expect obstacle(dee, b) == "prizes_changed"
    expect dee.get("{b}/effect").json_at("left_over") == "[]"
    expect approve(dee, b).status() == 200 and latest_notice(ann) != a.notice
    wait(48h)
    expect conflict(annul(dee, b)) == "objection_elsewhere"
    expect rule_on(dee, latest_notice(ann), "overruled").status() == 200
    expect annul(dee, b).status() == 200
  })
}

test "an approval names each left-over objection once, in any order, and lapses with its director" {
  with_server(() => {
    cast = start_season(narrow_lead_undivided)
    Cast { dee, ann, .. } = cast
    (a, b) = (cast.set_up(["m1"]), cast.set_up(["m1"]))
    for earlier in [a, b] {
      expect object(ann, earlier.notice).status() == 200
      expect reject(dee, earlier.incident).status() == 200
    }

    cast.ann_wins_again()
    (c, don) = (cast.confirm_over(["m1"]), sign_up("don"))
    expect grant(log_in("root"), don.id, :approver(:director)).status() == 200
    listed = dee.get("{c}/effect").json_at("left_over")
    expect listed.count("won fairly") == 2 and not listed.contains("ruling")
    for extra in [a.notice, "unknown"] {
      expect conflict(approve_over(dee, c, [a.notice, extra])) == "left_over_differs"
      expect conflict(approve_over(dee, c, [a.notice, b.notice, extra])) == "left_over_differs"
    }

    expect approve_over(don.client, c, [b.notice, a.notice]).status() == 200
    expect conflict(approve_over(dee, c, [a.notice, b.notice])) == "already_approved"
    expect grant(log_in("root"), don.id, :approver(:manager)).status() == 200
    expect conflict(annul(dee, c)) == "approver_demoted"
  })
}

test "when rulings race a lead's annulment of the same match, it only follows an overruling" {
  with_server(() => {
    cast = start_season(narrow_lead_undivided)
    Cast { dee, ann, .. } = cast
    (a, b) = cast.approve_past_objection()
    raced = cast.race_rulings_and_annulment(a.notice, b)
    expect rating_of(ann, "ann") == if raced.is_annulled { 1531 } else { 1546 }
  })
}

test "a lead may still annul another match than the one that was objected over" {
  with_server(() => {
    cast = start_season(narrow_lead_undivided)
    Cast { dee, .. } = cast
    _ = cast.set_up_and_uphold()
    cast.ann_wins_again()
    b = cast.confirm_over(["m2"])
    expect dee.get("{b}/effect").json_at("left_over") == "[]"
    expect approve(member("lee", :approver(:lead)), b).status() == 200
    expect annul(dee, b).status() == 200
  })
}

test "a closing ends one season's play for good, though the game may still repeat a report" {
  with_server(() => {
    cast = start_season(tiered)
    Cast { game, sam, dee, .. } = cast
    cast.add_season("s2", tiered)
    expect sam.get("/seasons").text_at("items.0.status") == "open"
    expect sam.get("/seasons").json_at("items.0.requests_until") == "null"
    expect close(sam).status() == 403 and close(game, "unknown").status() == 404

    (earliest, closed, latest) = (Clock.now(), close(game), Clock.now())
    expect closed.status() == 200 and closed.text_at("status") == "closed"
    expect earliest.ms() <= (requests_until(closed) - 48h).ms() <= latest.ms()
    if each(false, true) { kill_and_restart() }

    expect conflict(close(dee)) == "season_closed"
    expect sam.get("/seasons").json_at("items.0") == closed.body

    (repeated, clashing, new) =
      (played(5, "dan", "eli"), played(5, "eli", "dan"), played(6, "abe", "cy"))
    expect conflict(report(game, [repeated, new])) == "season_closed"
    expect conflict(report(game, [clashing, new])) == "season_closed"
    expect conflict(report(game, [clashing])) == "id_taken"
    expect game.get("/seasons/s1/matches/m6").status() == 404
    expect report(game, [repeated]).body == `{"added":0,"repeated":1}`
    expect report(game, [new], "s2").int_at("added") == 1
  })
}

test "players may ask until a closed season's deadline, and reviews go on after it" {
  with_server(() => {
    cast = start_season(tiered)
    Cast { sam, dee, ann, .. } = cast
    (bob, cy) = (member("bob", :player("bob")), member("cy", :player("cy")))
    deadline = requests_until(close(dee))
    wait_until(deadline - 1s)
    asked = ask(bob, "m1")
    expect asked.status() == 201

    wait_until(deadline)
    expect conflict(ask(cy, "m2")) == "too_late" and conflict(ask(bob, "m1")) == "too_late"

    incident = cast.confirm_over(["m1"])
    expect group(sam, incident, [asked]).status() == 200
    expect approve(dee, incident).status() == 200
    expect object(ann, latest_notice(dee)).status() == 200
    expect rule_on(dee, latest_notice(dee), "overruled").status() == 200
    expect conflict(annul(sam, incident)) == "objection_period"
    wait(48h)
    expect annul(sam, incident).status() == 200 and request_status(bob) == "granted"
  })
}

test "when a report races two closings, one closes the season, and the report counts whole or not" {
  with_server(() => {
    Cast { game, dee, .. } = start_season(tiered)
    statuses = simulate(only: [], () => tasks.map_index(3, task => match task {
      0 => close(game).status()
      1 => close(dee).status()
      else => report(game, [played(6, "gus", "hal"), played(7, "ida", "jo")]).status()
    }))

    expect statuses is [200, 409, 200 | 409] | [409, 200, 200 | 409]
    players = game.get("/seasons/s1/standings").int_at("items.size")
    expect players == if statuses[2] == 200 { 11 } else { 7 }
  })
}

fn awards_obstacle(staff: TestClient) -> Text {
  staff.get("/seasons/s1/awards").json_at("obstacle").trim_chars("\"")
}

// Staff are shown the obstacle, and it's the answer to an award, whether or not its list is right.
fn expect_obstacle(cast: Cast, code: Str) {
  for staff in [cast.sam, cast.eve, cast.dee] { expect awards_obstacle(staff) == code }
  for prizes in [as_played, without_m1] { expect conflict(award(cast.dee, prizes)) == code }
}

test "staff alone are shown the first thing that's in the way of the awards" {
  with_server(() => {
    cast = start_season(tiered)
    Cast { game, sam, .. } = cast
    (bob, cy) = (member("bob", :player("bob")), member("cy", :player("cy")))
    expect_obstacle(cast, "season_open")
    deadline = requests_until(close(game))
    expect_obstacle(cast, "request_period")
    asked = ask(bob, "m1")
    expect asked.status() == 201 and awards_obstacle(sam) == "request_period"

    wait_until(deadline)
    expect conflict(ask(cy, "m2")) == "too_late"
    expect_obstacle(cast, "requests_waiting")
    for outsider in [bob, game] {
      expect outsider.get("/seasons/s1/awards").body
        == `{"status":"closed","awards":[{"player":"ann","prize":1},`
          + `{"player":"dan","prize":2},{"player":"abe","prize":2}]}`
    }

    incident = open_incident(sam)
    expect awards_obstacle(sam) == "incidents_undecided"
    expect group(sam, incident, [asked]).status() == 200
    expect_obstacle(cast, "incidents_undecided")
    expect reject(sam, incident).status() == 200
    expect awards_obstacle(sam) == "null"
    expect sam.get("/seasons/unknown/awards").status() == 404
  })
}

test "a request that nobody grouped is no obstacle once its match is annulled" {
  with_server(() => {
    cast = start_season(tiered)
    Cast { game, sam, dee, .. } = cast
    expect ask(member("eli", :player("eli")), "m5").status() == 201
    has_fay_asked = each(false, true)
    if has_fay_asked {
      expect ask(member("fay", :player("fay")), "m4").status() == 201
    }

    wait_until(requests_until(close(game)))
    incident = cast.confirm_over(["m5"])
    expect approve(dee, incident).status() == 200
    expect awards_obstacle(sam) == "incidents_undecided"
    expect annul(sam, incident).status() == 200
    expect awards_obstacle(sam) == if has_fay_asked { "requests_waiting" } else { "null" }
  })
}

test "a director repeats the awards as they are now, and then the season is final" {
  with_server(() => {
    cast = start_season(tiered)
    Cast { game, sam, dee, .. } = cast
    wait_until(requests_until(close(game)))
    expect prizes_in(dee.get("/seasons/s1/awards"), "awards") == "ann 1, dan 2, abe 2"
    incident = cast.confirm_over(["m1"])
    director_id = approve(dee, incident).text_at("approvals.0.signed.member")
    wait(48h)
    expect annul(sam, incident).status() == 200

    expect conflict(award(dee, as_played)) == "awards_differ"
    expect award(member("mo", :approver(:manager)), without_m1).status() == 403
    expect award(dee, without_m1, "unknown").status() == 404
    expect dee.get("/seasons").json_at("items.0.awarded") == "null"
    (earliest, awarded, latest) = (Clock.now(), award(dee, without_m1), Clock.now())
    expect awarded.status() == 200 and awarded.text_at("status") == "final"
    expect awarded.text_at("awarded.member") == director_id
    expect time.parse(awarded.text_at("awarded.at")) is some(at)
      and earliest.ms() <= at.ms() <= latest.ms()

    kill_and_restart()
    (bob, cy) = (member("bob", :player("bob")), member("cy", :player("cy")))
    move_clock(each(0s, -50h))
    expect bob.get("/seasons").json_at("items.0") == awarded.body
    shown = bob.get("/seasons/s1/awards")
    expect shown.text_at("status") == "final"
      and prizes_in(shown, "awards") == "dan 1, abe 2, ann 2"
    expect awards_obstacle(sam) == "null" and sam.get("{incident}/effect").status() == 200

    expect conflict(sam.post("/incidents", `{"season":"s1","summary":"Lag"}`)) == "season_final"
    expect conflict(award(dee, without_m1)) == "season_final"
    expect conflict(close(dee)) == "season_closed"
    expect conflict(report(game, [played(6, "abe", "cy")])) == "season_closed"
    expect conflict(ask(cy, "m2")) == "too_late" and conflict(ask(bob, "m2")) == "too_late"
  })
}

test "awards differ if a winner is missing, extra or named twice" {
  with_server(() => {
    Cast { game, dee, .. } = start_season(tiered)
    wait_until(requests_until(close(game)))
    expect conflict(award(dee, [])) == "awards_differ"
    expect conflict(award(dee, as_played[..2])) == "awards_differ"
    for extra in [("cy", 2), ("ann", 1)] {
      expect conflict(award(dee, as_played + [extra])) == "awards_differ"
      expect conflict(award(dee, as_played[..2] + [extra])) == "awards_differ"
    }

    expect award(dee, as_played.reversed()).status() == 200
  })
}

test "a season that nobody played in ends with no awards" {
  with_server(() => {
    dee = member("dee", :approver(:director))
    _ = log_in("root").put("/seasons/s1", json.encode(tiered.terms))
    wait_until(requests_until(close(dee)))
    expect award(dee, []).text_at("status") == "final"
  })
}

test "a thousand winners with the longest ids can be awarded" {
  with_server(() => {
    (game, dee) = (member("game", :game), member("dee", :approver(:director)))
    terms = Season { ..tiered.terms, prize_places: 1_000, prize_tiers: [500, 1_000] }
    _ = log_in("root").put("/seasons/s1", json.encode(terms))
    ids = List.filled_by(1_000, n => n.zero_pad(64))
    _ = report(game, List.filled_by(500, n => played(n, ids[n], ids[n + 500])))
    wait_until(requests_until(close(game)))
    expect award(dee, List.filled_by(1_000, n => (ids[n], n / 500 + 1))).status() == 200
  })
}

test "when two awards race a new incident, either the season is final or the incident is open" {
  with_server(() => {
    Cast { game, sam, dee, .. } = start_season(tiered)
    wait_until(requests_until(close(game)))
    statuses = simulate(only: [], () => tasks.map_index(3, task => {
      if task == 1 {
        sam.post("/incidents", `{"season":"s1","summary":"Lag"}`).status()
      } else {
        award(dee, as_played).status()
      }
    }))

    expect statuses is [200, 409, 409] | [409, 201, 409] | [409, 409, 200]
    expect sam.get("/seasons").text_at("items.0.status")
      == if statuses[1] == 201 { "closed" } else { "final" }
  })
}

test "when an award races an annulment, it can't be for the prizes from before" {
  with_server(() => {
    cast = start_season(tiered)
    Cast { game, dee, .. } = cast
    incident = cast.confirm_over(["m1"])
    _ = approve(dee, incident)
    wait_until(requests_until(close(game)))
    statuses = simulate(only: [], () => tasks.map_index(3, task => match task {
      0 => award(dee, as_played).status()
      1 => annul(dee, incident).status()
      else => award(dee, without_m1).status()
    }))

    expect statuses is [409, 200, 200 | 409]
    expect prizes_in(dee.get("/seasons/s1/awards"), "awards") == "dan 1, abe 2, ann 2"
  })
}

test "another season's incident and request don't stop the awards, and lists tell them apart" {
  with_server(() => {
    cast = start_season(tiered)
    Cast { game, sam, dee, .. } = cast
    cast.add_season("s10", tiered)
    (bob, cy) = (member("bob", :player("bob")), member("cy", :player("cy")))
    wait_until(requests_until(close(game)))
    _ = reject(sam, open_incident(sam))
    _ = (open_incident(sam, "s10"), ask(bob, "m1", "s10"))
    for (season_id, count) in [("s1", 0), ("s10", 1), ("unknown", 0)] {
      expect sam.get("/incidents?season={season_id}&status=undecided").int_at("items.size") == count
      waiting = "/requests?season={season_id}&status=waiting"
      for reader in [sam, bob] { expect reader.get(waiting).int_at("items.size") == count }
      expect cy.get(waiting).int_at("items.size") == 0
    }

    expect award(dee, as_played).status() == 200
    expect sam.get("/seasons").text_at("items.1.status") == "open"
    expect sam.post("/incidents", `{"season":"s10","summary":"Lag"}`).status() == 201
  })
}

// A customer is a player, whose season has an incident at each stage. The next two tests find every
// route by themselves, and start from these requests.
fn set_up_customer(name: Str) -> Customer {
  (admin, game, player) =
    (log_in("root"), member("{name}-game", :game), member(name, :player(name)))
  (support, engineer) = (member("{name}-support", :support), member("{name}-engineer", :engineer))
  director = member("{name}-director", :approver(:director))
  _ = admin.put("/seasons/{name}", json.encode(samples.terms))
  _ = report(game, [played(0, name, "rival"), played(1, "third", "fourth", :draw)], name)

  (harmless, contested, baseless) =
    (open_incident(support, name), open_incident(support, name), open_incident(support, name))
  _ = confirm(engineer, harmless, samples.fault(1, 1), ["m1"])
  _ = approve(director, harmless)
  _ = annul(support, harmless)
  _ = reject(support, baseless)
  _ = group(support, contested, [ask(player, "m0", name)])
  _ = confirm(engineer, contested, samples.fault(0, 0), ["m0"])
  _ = approve(director, contested)
  _ = object(player, latest_notice(player))
  _ = rule_on(director, latest_notice(player), "overruled")

  // This leaves a notice that's still open.
  pending = open_incident(support, name)
  _ = confirm(engineer, pending, samples.fault(0, 0), ["m0"])
  _ = approve(director, pending)
  _ = latest_notice(player)

  // Another of their seasons has ended.
  past = "{name}-past"
  _ = admin.put("/seasons/{past}", json.encode(Season { ..samples.terms, objection_hours: 1 }))
  _ = report(game, [played(0, name, "rival")], past)
  wait_until(requests_until(close(game, past)))
  _ = award(director, [(name, 1)], past)

  spare = sign_up("{name}-spare")
  _ = grant(game, spare.id, :player(name))
  Customer {
    people: [player],
    staff: [director, engineer, support, game, admin],
    staff_only: [
      "/incidents/*",
      "/members/*",
      "/notices/:id/ruling",
      "PUT /seasons/:id",
      "/seasons/:id/matches",
      "/seasons/:id/closing",
      "POST /seasons/:id/awards",
    ],
    leavers: [(spare.client, admin.new_request("DELETE", "/members/{spare.id}/role", ""))],
  }
}

// The access test has to be shown which ids work for a player, before it will try them on one whose
// role is removed.
fn set_up_searching_customer(name: Str) -> Customer {
  customer = set_up_customer(name)
  (player, spare) = (customer.people[0], customer.leavers[0].0)
  contested = player.get("/requests").text_at("items.0.incident")
  for list in ["/requests", "/notices"] {
    for client in [player, spare] {
      expect client.get("{list}?incident={contested}").int_at("items.size") == 1
    }
  }

  customer
}

test "each route keeps players apart, and out of the staff's work" {
  set_time_limit(5m)

  // The ladder is for every player to see. The tests that follow cover a match's requests.
  access_test.run(with_server, set_up_searching_customer, [
    :shared("GET /seasons"),
    :shared("GET /seasons/:id/standings/*"),
    :shared("GET /seasons/:id/matches/:match_id"),
    :shared("GET /seasons/:id/awards"),
  ])
}

test "no sequence of requests breaks a rule" (seed: request_search.Seed) {
  set_time_limit(5m)
  request_search.run(with_server, seed, set_up_customer)
}
