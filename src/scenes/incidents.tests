// An incident's review: its confirmation, effect, approvals and annulment.
import tasks
import server/scenarios { wait }
import ../incident { Fault }
import ../main { with_server }
import ../samples { played }
import ./fixtures { Cast, firm_lead, narrow_lead_undivided, start_season, tiered }
import ./steps {
  annul, approve, ask, confirm, conflict, forbidden, grant, group, kill_and_restart, log_in, member,
  obstacle, open_incident, rating_of, reject, report, request_status, sign_up,
}

with scenarios

test "an engineer can only confirm matches that overlapped the fault" {
  with_server(() => {
    Cast { sam, eve, .. } = start_season(firm_lead)
    di = member("di", :player("di"))
    (incident, fault) = (open_incident(sam), samples.fault(1, 1))
    _ = group(sam, incident, [ask(di, "m2")])
    found = eve.get("/seasons/s1/matches?server=eu&began={fault.began}&ended={fault.ended}")
    expect found.int_at("items.size") == 1 and found.text_at("items.0.played.id") == "m1"

    expect confirm(sam, incident, fault, ["m1"]).status() == 403
    expect conflict(confirm(eve, incident, fault, ["m1", "m0"])) == "no_overlap"
    expect conflict(confirm(eve, incident, fault, ["m2"])) == "no_overlap"
    expect confirm(eve, incident, Fault { ..fault, server: "us" }, ["m1"]).status() == 409
    expect conflict(confirm(eve, incident, fault, ["m9"])) == "unknown_match"
    expect confirm(eve, incident, fault, ["m1", "m1"]).json_at("confirmation.matches") == `["m1"]`
    expect conflict(confirm(eve, incident, fault, ["m1"])) == "already_confirmed"
    expect request_status(di) == "declined"
  })
}

test "the effect shows every rating, division and prize that would change" {
  with_server(() => {
    Cast { sam, eve, .. } = start_season(firm_lead)
    incident = open_incident(sam)
    expect conflict(sam.get("{incident}/effect")) == "unconfirmed"

    // Ed wasn't in this match, but went on to lose to its winner.
    _ = confirm(eve, incident, samples.fault(0, 0), ["m0"])
    shown = sam.get("{incident}/effect")
    expect shown.text_at("needs") == "manager" and shown.json_at("changes.prizes") == "[]"
    expect shown.int_at("changes.ratings.size") == 3 and shown.int_at("changes.divisions.size") == 2
    expect shown.json_at("changes.ratings.2") == `{"player":"ed","before":1485,"after":1484}`
    expect shown.json_at("changes.divisions.0")
      == `{"player":"ann","before":"gold","after":"silver"}`
    expect shown.json_at("changes.divisions.1") == `{"player":"bo","before":"silver","after":null}`
    expect rating_of(sam, "ann") == 1531
  })
}

test "an approver has to be senior enough, and to have seen the prize moves" {
  with_server(() => {
    cast = start_season(firm_lead)
    Cast { sam, dee, .. } = cast
    incident = cast.confirm_over(["m0", "m1"])
    mo = member("mo", :approver(:manager))
    expect obstacle(mo, incident) == "unapproved"
    expect forbidden(approve(sam, incident)) == "not_allowed"
    expect forbidden(approve(mo, incident)) == "too_junior"
    expect conflict(dee.post("{incident}/approvals", `{"prizes":[]}`)) == "prizes_differ"
    expect approve(dee, incident).json_at("approvals.0.prizes")
      == `[{"player":"ann","before":1,"after":null},{"player":"cy","before":null,"after":1}]`

    expect conflict(approve(dee, incident)) == "already_approved"
    expect reject(mo, incident).status() == 403 and reject(dee, incident).status() == 200
  })
}

test "an approved annulment does what was shown, once, and grants the requests" {
  with_server(() => {
    cast = start_season(firm_lead)
    Cast { game, sam, ann, .. } = cast
    incident = cast.confirm_over(["m0"])
    bo = member("bo", :player("bo"))
    _ = ask(bo, "m0")
    shown = sam.get("{incident}/effect").json_at("changes")
    expect conflict(annul(sam, incident)) == "unapproved"
    _ = approve(member("mo", :approver(:manager)), incident)
    expect annul(bo, incident).status() == 403
    expect annul(sam, incident).text_at("status") == "annulled"

    kill_and_restart()
    expect rating_of(sam, "ann") == 1516 and rating_of(sam, "ed") == 1484
    expect sam.get("/seasons/s1/standings/bo").status() == 404
    expect sam.get("{incident}/effect").json_at("changes") == shown
    expect request_status(bo) == "granted"
    expect conflict(annul(sam, incident)) == "closed"
    expect conflict(ask(ann, "m0")) == "already_annulled"

    // The game's retry doesn't bring the match back.
    expect report(game, [played(0, "ann", "bo")]).int_at("repeated") == 1
    expect rating_of(sam, "ann") == 1516
  })
}

test "new matches void an approval only if they change who gains or loses a prize" {
  with_server(() => {
    cast = start_season(firm_lead)
    Cast { game, dee, .. } = cast
    incident = cast.confirm_over(["m0", "m1"])
    _ = approve(dee, incident)
    wait(48h)
    _ = report(game, [played(3, "flo", "gus", :draw)])
    expect dee.get("{incident}/effect").json_at("obstacle") == "null"

    // Flo would now gain the prize in Cy's place. Ann's loss is the same, so there's no new wait.
    _ = report(game, [played(4, "flo", "gus"), played(5, "flo", "di")])
    _ = report(game, [played(6, "flo", "gus", :draw)])
    expect conflict(annul(dee, incident)) == "prizes_changed"
    expect approve(dee, incident).text_at("approvals.1.prizes.1.player") == "flo"
    expect annul(dee, incident).status() == 200
  })
}

test "an incident whose match another has annulled needs a new approval, and changes nothing" {
  with_server(() => {
    cast = start_season(narrow_lead_undivided)
    Cast { sam, .. } = cast
    (a, b) = (cast.set_up(["m1"]), cast.set_up(["m1"]))
    wait(48h)
    expect annul(sam, a.incident).status() == 200
    expect sam.get("{b.incident}/effect").body
      == `{"needs":"lead","obstacle":"prizes_changed",`
        + `"changes":{"prizes":[],"divisions":[],"ratings":[]},"left_over":[]}`

    standings = sam.get("/seasons/s1/standings").body
    expect approve(member("lee", :approver(:lead)), b.incident).status() == 200
    expect annul(sam, b.incident).status() == 200
    expect sam.get("/seasons/s1/standings").body == standings
    expect "/incidents/{sam.get("/seasons/s1/matches/m1").text_at("annulled_by")}" == a.incident
  })
}

test "a lead's approval lapses when new matches bring a division into it" {
  with_server(() => {
    cast = start_season(firm_lead)
    Cast { game, .. } = cast
    lee = member("lee", :approver(:lead))
    _ = report(game, [played(3, "bo", "di")])
    incident = cast.confirm_over(["m3"])
    expect approve(lee, incident).status() == 200

    _ = report(game, [played(4, "bo", "ed"), played(5, "bo", "ed")])
    expect conflict(annul(lee, incident)) == "effect_widened"
    _ = approve(member("mo", :approver(:manager)), incident)
    expect annul(lee, incident).status() == 200
  })
}

test "a promoted engineer can't approve their own findings, and a demotion voids an approval" {
  with_server(() => {
    Cast { sam, .. } = start_season(firm_lead)
    (admin, erin, mo) = (log_in("root"), sign_up("erin"), sign_up("mo"))
    incident = open_incident(sam)
    _ = grant(admin, erin.id, :engineer)
    _ = confirm(erin.client, incident, samples.fault(0, 0), ["m0"])
    for promoted in [erin, mo] { _ = grant(admin, promoted.id, :approver(:manager)) }
    expect forbidden(approve(erin.client, incident)) == "own_confirmation"
    expect approve(mo.client, incident).status() == 200

    _ = grant(admin, mo.id, :approver(:lead))
    expect conflict(annul(sam, incident)) == "approver_demoted"
  })
}

test "incidents are found by status, and undecided ones are those that are open or confirmed" {
  with_server(() => {
    cast = start_season(tiered)
    Cast { sam, dee, .. } = cast
    annulled = cast.confirm_over(["m5"])
    _ = (approve(dee, annulled), annul(sam, annulled))
    _ = (open_incident(sam), reject(sam, open_incident(sam)), cast.confirm_over(["m1"]))
    for status in ["open", "confirmed", "annulled", "rejected"] {
      found = sam.get("/incidents?status={status}")
      expect found.int_at("items.size") == 1 and found.text_at("items.0.status") == status
    }

    first = sam.get("/incidents?status=undecided&limit=1")
    second = sam.get("/incidents?status=undecided&limit=1&from={first.text_at("next")}")
    expect first.text_at("items.0.status") == "open"
    expect second.text_at("items.0.status") == "confirmed" and second.json_at("next") == "null"
    expect sam.get("/incidents?season=s1").int_at("items.size") == 4
    expect sam.get("/incidents?status=closed").status() == 400
  })
}

test "when a match races two annulments, just the approved prize moves can happen, once" {
  with_server(() => {
    cast = start_season(firm_lead)
    Cast { game, dee, .. } = cast
    incident = cast.confirm_over(["m0"])
    _ = approve(dee, incident)
    statuses = simulate(only: [], () => tasks.map_index(3, task => {
      if task == 1 {
        report(game, [played(3, "cy", "di")]).status()
      } else {
        annul(dee, incident).status()
      }
    }))

    shown = dee.get("{incident}/effect")
    if dee.get(incident).text_at("status") == "annulled" {
      expect statuses.sorted() == [200, 200, 409] and shown.json_at("changes.prizes") == "[]"
      expect rating_of(dee, "ann") == 1516
    } else {
      expect statuses == [409, 200, 409] and shown.text_at("obstacle") == "prizes_changed"
      expect rating_of(dee, "ann") == 1531
    }

    expect rating_of(dee, "cy") == 1531
  })
}

test "whatever fails, an annulment is saved whole or not at all" {
  with_server(() => {
    cast = start_season(firm_lead)
    Cast { dee, .. } = cast
    incident = cast.confirm_over(["m0"])
    _ = approve(dee, incident)
    reply = simulate(() => annul(dee, incident))

    is_annulled = dee.get(incident).text_at("status") == "annulled"
    if reply.end is :status(200) { expect is_annulled }
    expect (dee.get("/seasons/s1/matches/m0").json_at("annulled_by") != "null") == is_annulled
    expect rating_of(dee, "ann") == if is_annulled { 1516 } else { 1531 }
    expect annul(dee, incident).status() == if is_annulled { 409 } else { 200 }
  })
}
