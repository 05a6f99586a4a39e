// Notices, objections and rulings, within one incident.
import server/scenarios { wait }
import ../main { with_server }
import ../samples { played }
import ./fixtures { Case, Cast, firm_lead, narrow_lead_undivided, start_season }
import ./steps {
  annul, approve, conflict, latest_notice, member, object, prizes_in, rating_of, report, rule_on,
  send_login,
}

with scenarios

test "an approval gives notice to those who'd lose a prize, who may object until the deadline" {
  with_server(() => {
    cast = start_season(firm_lead)
    Cast { dee, ann, .. } = cast
    incident = cast.confirm_over(["m0", "m1"])
    cy = member("cy", :player("cy"))
    _ = approve(dee, incident)
    expect ann.get("/notices").json_at("items.0.loss") == `{"player":"ann","before":1,"after":null}`
    expect ann.get("/notices?incident=other").int_at("items.size") == 0
    expect cy.get("/notices").int_at("items.size") == 0
    expect object(cy, latest_notice(ann)).status() == 404

    (delay, status) = each((48h - 1m, 200), (48h, 409))
    wait(delay)
    expect object(ann, latest_notice(ann)).status() == status
  })
}

test "a director rules once on an objection, and upholding it rejects the incident" {
  with_server(() => {
    cast = start_season(firm_lead)
    Cast { game, dee, ann, .. } = cast
    Case { incident, notice } = cast.set_up(["m0", "m1"])
    expect conflict(rule_on(dee, notice, "overruled")) == "no_objection"
    expect object(ann, notice).status() == 200
    expect dee.get("/notices").text_at("items.0.objection.statement") == "ann won fairly"

    for_game = game.get("/notices")
    expect for_game.int_at("items.size") == 1 and not for_game.contains("objection")

    (verdict, status) = each(("upheld", "rejected"), ("overruled", "confirmed"))
    expect rule_on(member("mo", :approver(:manager)), notice, verdict).status() == 403
    expect rule_on(dee, notice, verdict).text_at("incident_status") == status
    expect rule_on(dee, notice, "upheld").status() == 409 and object(ann, notice).status() == 409
    expect ann.get("/notices").text_at("items.0.objection.ruling.verdict") == verdict
  })
}

test "an upheld objection rejects its incident in the director's name, with the ruling's reason" {
  with_server(() => {
    cast = start_season(narrow_lead_undivided)
    a = cast.set_up_and_uphold()
    shown = cast.sam.get(a.incident)
    expect shown.text_at("status") == "rejected"
    expect shown.text_at("closed.reason") == "I read the logs"
    expect shown.text_at("closed.signed.member") == send_login("/login", "dee").text_at("id")
    expect conflict(cast.sam.get("{a.incident}/effect")) == "closed"
  })
}

test "a prize isn't lost until the deadline has passed and any objection is overruled" {
  with_server(() => {
    cast = start_season(firm_lead)
    Cast { dee, ann, .. } = cast
    incident = cast.confirm_over(["m0", "m1"])
    _ = approve(dee, incident)
    wait(48h - 1m)
    expect conflict(annul(dee, incident)) == "objection_period"
    _ = object(ann, latest_notice(ann))
    wait(2m)
    expect conflict(annul(dee, incident)) == "objection_unanswered"

    (verdict, status, winner) = each(("overruled", 200, "cy"), ("upheld", 409, "ann"))
    _ = rule_on(dee, latest_notice(ann), verdict)
    expect annul(dee, incident).status() == status
    expect ann.get("/seasons/s1/standings").text_at("items.0.player") == winner
  })
}

test "a player whom new matches put in line to lose a prize gets the full time to object" {
  with_server(() => {
    cast = start_season(firm_lead)
    Cast { game, dee, .. } = cast
    incident = cast.confirm_over(["m0"])
    expect approve(dee, incident).json_at("approvals.0.prizes") == "[]"
    wait(48h)
    _ = report(game, [played(3, "cy", "di")])
    expect conflict(annul(dee, incident)) == "prizes_changed"
    _ = approve(dee, incident)
    expect conflict(annul(dee, incident)) == "objection_period"
    wait(48h)
    expect annul(dee, incident).status() == 200
  })
}

test "a loss that comes back after its notice has run out gets a new one, with the full time" {
  with_server(() => {
    cast = start_season(narrow_lead_undivided)
    Cast { dee, ann, .. } = cast
    a = cast.set_up(["m1"])
    cast.ann_wins_again()
    expect approve(member("mo", :approver(:manager)), a.incident).json_at("approvals.1.prizes")
      == "[]"
    wait(48h)
    cast.abe_wins_again()
    expect approve(dee, a.incident).status() == 200
    listed = ann.get("/notices")
    expect listed.int_at("items.size") == 2
    expect listed.json_at("items.1.loss") == listed.json_at("items.0.loss")
    expect conflict(annul(dee, a.incident)) == "objection_period"

    wait(48h - 1m)
    expect object(ann, latest_notice(ann)).status() == 200
    expect rule_on(dee, latest_notice(ann), "overruled").status() == 200
    expect conflict(annul(dee, a.incident)) == "objection_period"
    wait(1m)
    expect annul(dee, a.incident).status() == 200
    expect prizes_in(ann.get("/seasons/s1/awards"), "awards") == "abe 1"
    expect rating_of(ann, "abe") == 1531 and rating_of(ann, "ann") == 1531
  })
}

test "a loss that comes back in time, or that no approval was without, keeps its one notice" {
  with_server(() => {
    cast = start_season(narrow_lead_undivided)
    Cast { dee, ann, .. } = cast
    a = cast.set_up(["m1"])
    first = ann.get("/notices").body
    cast.ann_wins_again()
    is_approved_between = each(true, false)
    if is_approved_between {
      expect approve(member("mo", :approver(:manager)), a.incident).status() == 200
    }

    wait(48h - 1m)
    cast.abe_wins_again()
    expect approve(dee, a.incident).status() == if is_approved_between { 200 } else { 409 }
    expect ann.get("/notices").body == first
    expect conflict(annul(dee, a.incident)) == "objection_period"
    wait(1m)
    expect annul(dee, a.incident).status() == 200
  })
}

test "when opposite rulings race an annulment, one stands, and an upheld objection saves the prize" {
  with_server(() => {
    cast = start_season(firm_lead)
    Cast { dee, ann, .. } = cast
    Case { incident, notice } = cast.set_up(["m0", "m1"])
    _ = object(ann, notice)
    wait(48h)
    raced = cast.race_rulings_and_annulment(notice, incident)
    expect ann.get("/notices").text_at("items.0.objection.ruling.verdict") == raced.verdict
    winner = ann.get("/seasons/s1/standings").text_at("items.0.player")
    expect winner == if raced.is_annulled { "cy" } else { "ann" }
  })
}
