// Objections that follow their match into another incident.
import json
import server/scenarios { Reply, TestClient, move_clock, wait }
import ../main { with_server }
import ../samples { played }
import ../season { Season }
import ./fixtures {
  Case, Cast, Fixture, firm_lead, narrow_lead, narrow_lead_undivided, start_season,
}
import ./steps {
  annul, approve, conflict, fields_of, forbidden, grant, kill_and_restart, latest_notice, log_in,
  member, object, obstacle, rating_of, reject, report, rule_on, sign_up,
}

with scenarios

fn ids_of(notices: [Text]) -> List<Text> { notices.map(path => "{path.trim_prefix("/notices/")}") }

// Agrees to no prize moves, and overrules the objections to these notices.
fn approve_over(approver: TestClient, incident: Str, notices: [Text]) -> Reply {
  body = `{"prizes":[],"left_over":` + json.encode(ids_of(notices)) + "}"
  approver.post("{incident}/approvals", body)
}

// Ann's objection to the first incident awaits its ruling. A lead has approved the second, which is
// over the same match and costs her nothing.
fn Cast.approve_past_objection(self) -> (Case, Text) {
  first = @set_up(["m1"])
  expect object(@ann, first.notice).status() == 200
  @ann_wins_again()
  second = @confirm_over(["m1"])
  expect approve(member("lee", :approver(:lead)), second).status() == 200
  (first, second)
}

// ---- The other incident would cost the player a prize, so a ruling answers them

test "a second incident over the same matches doesn't get round an objection to the first" {
  with_server(() => {
    cast = start_season(firm_lead)
    Cast { dee, ann, .. } = cast
    first = cast.set_up(["m0", "m1"])
    expect object(ann, first.notice).status() == 200
    second = cast.set_up(["m0", "m1"])
    wait(48h)

    answer = each("none", "upheld", "rejected", "overruled")
    if answer == "rejected" {
      expect reject(dee, first.incident).status() == 200
    } else if answer != "none" {
      expect rule_on(dee, first.notice, answer).status() == 200
    }

    (status, winner) = if answer == "overruled" { (200, "cy") } else { (409, "ann") }
    expect annul(dee, second.incident).status() == status
    expect ann.get("/seasons/s1/standings").text_at("items.0.player") == winner
  })
}

test "an objection that's left over blocks a later incident over its match" {
  with_server(() => {
    cast = start_season(narrow_lead)
    Cast { dee, ann, .. } = cast
    a = cast.set_up(["m1"])
    _ = object(ann, a.notice)
    closed = if each(true, false) {
      rule_on(dee, a.notice, "upheld")
    } else {
      reject(dee, a.incident)
    }

    expect closed.status() == 200

    wait(each(0s, 1m, 24h * 20))
    b = cast.set_up(["m1"])
    wait(48h)
    expect conflict(annul(dee, b.incident)) == "objection_elsewhere"
    expect obstacle(dee, b.incident) == "objection_elsewhere" and rating_of(ann, "ann") == 1531
  })
}

test "an objection is answered under its own incident, or once that's rejected, under another" {
  with_server(() => {
    cast = start_season(narrow_lead)
    Cast { dee, ann, .. } = cast
    (a, b) = (cast.set_up(["m1"]), cast.set_up(["m1"]))
    _ = object(ann, a.notice)
    wait(48h)
    expect conflict(rule_on(dee, b.notice, "overruled")) == "no_objection"
    expect ann.get("/notices").json_at("items.1.left_over") == "[]"
    expect reject(dee, a.incident).status() == 200
    expect ann.get("/notices").text_at("items.1.left_over.0.statement") == "ann won fairly"
    expect not ann.get("/notices").contains("ruling")
    expect conflict(annul(dee, b.incident)) == "objection_elsewhere"
    expect rule_on(dee, b.notice, "overruled").status() == 200
    expect annul(dee, b.incident).status() == 200
  })
}

test "a director may overrule what's left over once the new notice's deadline has passed" {
  with_server(() => {
    cast = start_season(narrow_lead)
    Cast { dee, ann, .. } = cast
    _ = cast.set_up_and_uphold()
    b = cast.set_up(["m1"])
    wait(48h - 1m)
    expect conflict(rule_on(dee, b.notice, each("overruled", "upheld"))) == "objection_period"

    wait(1m)
    expect rule_on(member("mo", :approver(:manager)), b.notice, "overruled").status() == 403
    expect rule_on(dee, b.notice, "overruled").status() == 200
    expect conflict(rule_on(dee, b.notice, "upheld")) == "already_ruled"

    kill_and_restart()
    expect annul(dee, b.incident).status() == 200
    standings = ann.get("/seasons/s1/standings")
    expect standings.int_at("items.size") == 4
    for at, (player, rating) in [("abe", 1516), ("ann", 1516), ("cy", 1484), ("eli", 1484)] {
      expect standings.text_at("items.{at}.player") == player
      expect standings.int_at("items.{at}.rating") == rating
    }

    expect ann.get("/notices").text_at("items.0.objection.ruling.verdict") == "upheld"
  })
}

test "a notice shows its player and staff what's left over, and its own ruling" {
  with_server(() => {
    cast = start_season(narrow_lead)
    Cast { game, sam, eve, dee, ann } = cast
    a = cast.set_up_and_uphold()
    b = cast.set_up(["m1"])
    wait(48h)
    expect dee.get("/notices").int_at("items.1.left_over.size") == 1
    ruled = rule_on(dee, b.notice, "overruled")
    expect ruled.text_at("ruling.verdict") == "overruled" and not ruled.contains(`"objection"`)

    director_id = dee.get(b.incident).text_at("approvals.0.signed.member")
    for reader in [ann, dee, sam, eve] {
      listed = reader.get("/notices")
      expect listed.text_at("items.0.ruling.verdict") == "upheld"
      expect listed.json_at("items.0.left_over") == "[]"
      expect listed.int_at("items.1.left_over.size") == 1
      expect "/notices/{listed.text_at("items.1.left_over.0.notice")}" == a.notice
      expect listed.text_at("items.1.left_over.0.statement") == "ann won fairly"
      expect listed.text_at("items.1.left_over.0.ruling.verdict") == "upheld"
      expect listed.text_at("items.1.ruling.verdict") == "overruled"
      expect listed.text_at("items.1.ruling.signed.member") == director_id
      expect not listed.json_at("items.1").contains(`"objection"`)
    }

    for_game = game.get("/notices")
    expect for_game.int_at("items.size") == 2
    for secret in ["left_over", "ruling", "won fairly", "upheld", "overruled"] {
      expect not for_game.contains(secret)
    }
  })
}

test "overruling what's left over holds for that incident alone" {
  with_server(() => {
    cast = start_season(narrow_lead)
    Cast { dee, ann, .. } = cast
    _ = cast.set_up_and_uphold()
    b = cast.set_up(["m1"])
    wait(48h)
    expect rule_on(dee, b.notice, "overruled").status() == 200
    expect reject(dee, b.incident).status() == 200

    c = cast.set_up(["m1", "m2"])
    wait(48h)
    expect conflict(annul(dee, c.incident)) == "objection_elsewhere"
    expect rule_on(dee, c.notice, "upheld").status() == 200
    expect dee.get(c.incident).text_at("status") == "rejected" and rating_of(ann, "ann") == 1531
  })
}

test "one ruling answers a notice's own objection and what's left over" {
  with_server(() => {
    cast = start_season(narrow_lead)
    Cast { dee, ann, .. } = cast
    _ = cast.set_up_and_uphold()
    b = cast.set_up(["m1"])
    expect object(ann, b.notice).status() == 200
    expect rule_on(dee, b.notice, "overruled").status() == 200
    expect conflict(annul(dee, b.incident)) == "objection_period"
    wait(48h)
    expect annul(dee, b.incident).status() == 200
  })
}

test "a ruling doesn't answer an objection that's only left over later, whatever the clock says" {
  with_server(() => {
    cast = start_season(narrow_lead)
    Cast { dee, ann, .. } = cast
    (a, b) = (cast.set_up(["m1"]), cast.set_up(["m1"]))
    for notice in [a.notice, b.notice] { expect object(ann, notice).status() == 200 }
    expect rule_on(dee, b.notice, "overruled").status() == 200
    move_clock(each(0s, -1h))
    expect rule_on(dee, a.notice, "upheld").status() == 200
    wait(50h)
    expect conflict(annul(dee, b.incident)) == "objection_elsewhere"
    expect conflict(rule_on(dee, b.notice, "overruled")) == "already_ruled"

    c = cast.set_up(["m1"])
    wait(48h)
    expect rule_on(dee, c.notice, "overruled").status() == 200
    expect annul(dee, c.incident).status() == 200
  })
}

test "a notice with a ruling takes no objection, even if the clock is set back" {
  with_server(() => {
    cast = start_season(narrow_lead)
    Cast { dee, ann, .. } = cast
    _ = cast.set_up_and_uphold()
    b = cast.set_up(["m1"])
    wait(48h)
    expect rule_on(dee, b.notice, "overruled").status() == 200
    move_clock(-1h)
    expect conflict(object(ann, b.notice)) == "too_late"
  })
}

test "a ruling on what's left over still holds when the incident gives a new notice" {
  with_server(() => {
    terms = Season { ..narrow_lead.terms, prize_places: 2 }
    cast = start_season(Fixture { ..narrow_lead, terms })
    Cast { game, dee, ann, .. } = cast
    _ = cast.set_up_and_uphold()
    b = cast.set_up(["m1"])
    wait(48h)
    expect rule_on(dee, b.notice, "overruled").status() == 200

    // Ann would now fall out of the prizes, and not just to second.
    _ = report(game, [played(4, "al", "flo")])
    expect approve(dee, b.incident).status() == 200 and latest_notice(ann) != b.notice
    expect conflict(annul(dee, b.incident)) == "objection_period"
    wait(48h)
    expect annul(dee, b.incident).status() == 200
  })
}

test "when rulings on what's left over race an annulment, one stands, and it decides the prize" {
  with_server(() => {
    cast = start_season(narrow_lead)
    Cast { dee, ann, .. } = cast
    _ = cast.set_up_and_uphold()
    b = cast.set_up(["m1"])
    wait(48h)
    raced = cast.race_rulings_and_annulment(b.notice, b.incident)
    expect rating_of(ann, "ann") == if raced.is_annulled { 1516 } else { 1531 }
  })
}

test "an objection that's left over doesn't touch an incident over other matches" {
  with_server(() => {
    cast = start_season(narrow_lead)
    Cast { dee, ann, .. } = cast
    _ = cast.set_up_and_uphold()
    b = cast.set_up(["m2"])
    expect ann.get("/notices").json_at("items.1.left_over") == "[]"
    wait(48h)
    expect conflict(rule_on(dee, b.notice, "overruled")) == "no_objection"
    expect annul(dee, b.incident).status() == 200
  })
}

// ---- It would cost them nothing, so its approval answers what's left over

test "an upheld objection takes a director's answer, even if the annulment costs no prize" {
  with_server(() => {
    cast = start_season(narrow_lead_undivided)
    Cast { dee, ann, .. } = cast
    a = cast.set_up_and_uphold()
    cast.ann_wins_again()
    b = cast.confirm_over(["m1"])
    shown = dee.get("{b}/effect")
    expect shown.json_at("changes.prizes") == "[]" and shown.text_at("needs") == "director"
    expect shown.int_at("left_over.size") == 1
    expect "/notices/{shown.text_at("left_over.0.notice")}" == a.notice
    expect shown.text_at("left_over.0.player") == "ann"
    expect shown.text_at("left_over.0.statement") == "ann won fairly"
    expect shown.text_at("left_over.0.ruling.verdict") == "upheld"

    expect forbidden(approve(member("mo", :approver(:manager)), b)) == "too_junior"
    expect conflict(dee.post("{b}/approvals", `{"prizes":[]}`)) == "left_over_differs"
    expect approve_over(dee, b, [a.notice]).status() == 200
    expect dee.get("{b}/effect").json_at("left_over") == shown.json_at("left_over")
    expect dee.get("/notices").int_at("items.size") == 1
    expect annul(dee, b).status() == 200

    kill_and_restart()
    expect dee.get(b).json_at("approvals.0.left_over") == json.encode(ids_of([a.notice]))
    expect ann.get("/notices").text_at("items.0.ruling.verdict") == "upheld"
    expect rating_of(ann, "ann") == 1531 and rating_of(ann, "abe") == 1516
    done = dee.get("{b}/effect")
    expect done.json_at("left_over") == "[]" and done.text_at("needs") == "lead"
  })
}

test "an objection that awaits its ruling blocks an incident that costs its player nothing" {
  with_server(() => {
    cast = start_season(narrow_lead_undivided)
    Cast { dee, .. } = cast
    (a, b) = cast.approve_past_objection()
    expect conflict(annul(dee, b)) == "objection_elsewhere"
    expect dee.get("{b}/effect").json_at("left_over") == "[]"
    expect rule_on(dee, a.notice, "overruled").status() == 200
    expect annul(dee, b).status() == 200
  })
}

test "an approval has to name what's left over, and only answers it while it costs nothing" {
  with_server(() => {
    cast = start_season(narrow_lead_undivided)
    Cast { dee, ann, .. } = cast
    (a, b) = cast.approve_past_objection()
    expect rule_on(dee, a.notice, "upheld").status() == 200
    expect conflict(annul(dee, b)) == "left_over_changed" and rating_of(ann, "ann") == 1546
    expect approve_over(dee, b, [a.notice]).status() == 200

    cast.abe_wins_again()
    expect obstacle(dee, b) == "prizes_changed"
    expect dee.get("{b}/effect").json_at("left_over") == "[]"
    expect approve(dee, b).status() == 200 and latest_notice(ann) != a.notice
    wait(48h)
    expect conflict(annul(dee, b)) == "objection_elsewhere"
    expect rule_on(dee, latest_notice(ann), "overruled").status() == 200
    expect annul(dee, b).status() == 200
  })
}

test "an approval names each left-over objection once, in any order, and lapses with its director" {
  with_server(() => {
    cast = start_season(narrow_lead_undivided)
    Cast { dee, ann, .. } = cast
    (a, b) = (cast.set_up(["m1"]), cast.set_up(["m1"]))
    for earlier in [a, b] {
      expect object(ann, earlier.notice).status() == 200
      expect reject(dee, earlier.incident).status() == 200
    }

    cast.ann_wins_again()
    (c, don) = (cast.confirm_over(["m1"]), sign_up("don"))
    expect grant(log_in("root"), don.id, :approver(:director)).status() == 200
    listed = dee.get("{c}/effect").json_at("left_over")
    expect listed.count("won fairly") == 2 and not listed.contains("ruling")
    for extra in [a.notice, "unknown"] {
      expect conflict(approve_over(dee, c, [a.notice, extra])) == "left_over_differs"
      expect conflict(approve_over(dee, c, [a.notice, b.notice, extra])) == "left_over_differs"
    }

    expect approve_over(don.client, c, [b.notice, a.notice]).status() == 200
    expect conflict(approve_over(dee, c, [a.notice, b.notice])) == "already_approved"
    expect grant(log_in("root"), don.id, :approver(:manager)).status() == 200
    expect conflict(annul(dee, c)) == "approver_demoted"
  })
}

test "a left-over objection names its player in an effect, but not on a notice" {
  with_server(() => {
    cast = start_season(narrow_lead_undivided)
    Cast { dee, .. } = cast
    _ = cast.set_up_and_uphold()
    b = cast.set_up(["m1"])
    listed = dee.get("/notices")
    expect listed.int_at("items.1.left_over.size") == 1
    expect fields_of(listed, "items.1.left_over.0") == "notice, statement, ruling"

    cast.ann_wins_again()
    shown = dee.get("{b.incident}/effect")
    expect shown.int_at("left_over.size") == 1
    expect fields_of(shown, "left_over.0") == "notice, player, statement, ruling"
  })
}

test "an approval's prize moves are checked before what's left over" {
  with_server(() => {
    cast = start_season(narrow_lead_undivided)
    _ = cast.set_up_and_uphold()
    b = cast.set_up(["m1"])
    cast.ann_wins_again()
    old_loss = `{"prizes":[{"player":"ann","before":1,"after":null}]}`
    expect conflict(cast.dee.post("{b.incident}/approvals", old_loss)) == "prizes_differ"
  })
}

test "an approval still stands once a ruling has overruled the objection that it names" {
  with_server(() => {
    cast = start_season(narrow_lead_undivided)
    Cast { dee, .. } = cast
    a = cast.set_up_and_uphold()
    b = cast.set_up(["m1"])
    cast.ann_wins_again()
    expect approve_over(dee, b.incident, [a.notice]).status() == 200
    wait(48h)
    ruled = rule_on(dee, b.notice, "overruled")
    expect ruled.status() == 200 and fields_of(ruled, "ruling") == "signed, verdict, reason"

    shown = dee.get("{b.incident}/effect")
    expect shown.json_at("left_over") == "[]" and shown.text_at("needs") == "lead"
    expect shown.json_at("obstacle") == "null"
    expect conflict(dee.post("{b.incident}/approvals", `{"prizes":[]}`)) == "already_approved"
    annulled = annul(dee, b.incident)
    expect annulled.status() == 200 and fields_of(annulled, "closed") == "signed"
  })
}

test "when rulings race a lead's annulment of the same match, it only follows an overruling" {
  with_server(() => {
    cast = start_season(narrow_lead_undivided)
    Cast { dee, ann, .. } = cast
    (a, b) = cast.approve_past_objection()
    raced = cast.race_rulings_and_annulment(a.notice, b)
    expect rating_of(ann, "ann") == if raced.is_annulled { 1531 } else { 1546 }
  })
}

test "a lead may still annul another match than the one that was objected over" {
  with_server(() => {
    cast = start_season(narrow_lead_undivided)
    Cast { dee, .. } = cast
    _ = cast.set_up_and_uphold()
    cast.ann_wins_again()
    b = cast.confirm_over(["m2"])
    expect dee.get("{b}/effect").json_at("left_over") == "[]"
    expect approve(member("lee", :approver(:lead)), b).status() == 200
    expect annul(dee, b).status() == 200
  })
}
