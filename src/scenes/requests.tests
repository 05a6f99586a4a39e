// Players' requests: filing and grouping them, their status, and how a match shows them.
import json
import tasks
import server/scenarios { Reply, TestClient, wait }
import ../main { with_server }
import ./fixtures {
  Cast, Fixture, firm_lead, lag, lagged, narrow_lead_undivided, start_season, tiered,
}
import ./steps {
  annul, approve, ask, award, close, confirm, conflict, forbidden, group, kill_and_restart, log_in,
  member, open_incident, reject, request_status, requests_until, wait_until,
}

with scenarios

fn search_lag(client: TestClient, paging: Str = "") -> Reply {
  client.get("/seasons/s1/matches?server=eu&began={lag.began}&ended={lag.ended}{paging}")
}

fn requests_of(reader: TestClient, match_id: Str, season_id: Str = "s1") -> Text {
  reader.get("/seasons/{season_id}/matches/{match_id}").json_at("requests")
}

// The JSON of a match's `requests`, if it has these, and all have this status and incident.
fn listing(asked: [Reply], status: Str = "waiting", incident: Str? = none) -> Text {
  incident_id = incident.map(path => json.quote(path.trim_prefix("/incidents/"))) else "null"
  items = asked.map(reply => {
    `{"id":`
      + reply.json_at("id")
      + `,"player":`
      + reply.json_at("player")
      + `,"status":"`
      + status
      + `","incident":`
      + incident_id
      + "}"
  })

  "[{items.join(",")}]"
}

// The search finds m1 and m2 with these requests, on one page or on two.
fn expect_found(staff: TestClient, about_m1: Str, about_m2: Str) {
  (whole, first) = (search_lag(staff), search_lag(staff, "&limit=1"))
  second = search_lag(staff, "&limit=1&from={first.text_at("next")}")
  expect whole.int_at("items.size") == 2 and second.json_at("next") == "null"
  for at, (page, id, requests) in [(first, "m1", about_m1), (second, "m2", about_m2)] {
    expect page.json_at("items") == "[{whole.json_at("items.{at}")}]"
    expect page.text_at("items.0.played.id") == id and page.json_at("items.0.requests") == requests
  }
}

// Bob's only request has that status in his list, on its match and in a search.
fn expect_status(bob: TestClient, asked: Reply, status: Str, incident: Str) {
  expect request_status(bob) == status
    and requests_of(bob, "m1") == listing([asked], status, incident)
  expect "/incidents/{bob.get("/requests").text_at("items.0.incident")}" == incident
  for wanted in ["in_review", "granted", "declined"] {
    for reader in [bob, log_in("sam")] {
      expect reader.get("/requests?status={wanted}").contains(asked.text_at("id"))
        == (wanted == status)
    }
  }
}

test "a player asks once about a match of their own, and only they and staff see that" {
  with_server(() => {
    Cast { game, sam, ann, .. } = start_season(firm_lead)
    bo = member("bo", :player("bo"))
    expect ask(bo, "m0").status() == 201
    expect conflict(ask(bo, "m0")) == "already_requested"
    expect forbidden(ask(bo, "m1")) == "not_your_match"
    expect ask(bo, "m9").status() == 404
    expect ask(game, "m0").status() == 403

    expect bo.get("/requests").text_at("items.0.reason") == "bo lagged"
    expect sam.get("/requests").text_at("items.0.reason") == "bo lagged"
    expect ann.get("/requests").int_at("items.size") == 0
    expect game.get("/requests").status() == 403
  })
}

test "support groups requests by incident, and may regroup one that was declined" {
  with_server(() => {
    cast = start_season(firm_lead)
    Cast { sam, .. } = cast
    cast.add_season("s2", firm_lead)
    bo = member("bo", :player("bo"))
    (asked, first) = (ask(bo, "m0"), open_incident(sam))
    expect sam.get("/requests?status=waiting").int_at("items.size") == 1
    expect group(bo, first, [asked]).status() == 403
    expect conflict(group(sam, open_incident(sam, "s2"), [asked])) == "other_season"

    grouped = group(sam, first, [asked])
    expect grouped.int_at("requests") == 1 and request_status(bo) == "in_review"
    expect sam.get("/requests?status=waiting").int_at("items.size") == 0
    expect sam.get("/requests?incident={grouped.text_at("id")}").int_at("items.size") == 1
    expect sam.get("/requests?incident=other").int_at("items.size") == 0

    expect reject(sam, first).text_at("status") == "rejected" and request_status(bo) == "declined"
    expect conflict(group(sam, first, [asked])) == "closed"
    expect group(sam, open_incident(sam), [asked]).status() == 200
    expect request_status(bo) == "in_review" and sam.get(first).int_at("requests") == 0
    expect sam.get("/incidents").int_at("items.size") == 3 and bo.get(first).status() == 403
  })
}

test "a match shows the requests about it, from their filing to the season's end" {
  with_server(() => {
    cast = start_season(lagged)
    Cast { game, sam, eve, dee, ann } = cast
    bob = member("bob", :player("bob"))
    expect_found(sam, "[]", "[]")
    expect requests_of(ann, "m1") == "[]"

    (bobs, bobs_second) = (ask(bob, "m1"), ask(bob, "m4"))
    expect requests_of(bob, "m1") == listing([bobs])

    (anns, dans) = (ask(ann, "m1"), ask(member("dan", :player("dan")), "m2"))
    elis = ask(member("eli", :player("eli")), "m3")
    expect_found(sam, listing([anns, bobs]), listing([dans]))
    expect requests_of(eve, "m1") == listing([anns, bobs])

    incident = open_incident(sam)
    expect group(sam, incident, [anns, bobs, dans]).status() == 200
    in_review = listing([anns, bobs], "in_review", incident)
    expect_found(sam, in_review, listing([dans], "in_review", incident))
    expect confirm(eve, incident, lag, ["m1"]).status() == 200
    declined = listing([dans], "declined", incident)
    expect_found(sam, in_review, declined)

    expect dee.post("{incident}/approvals", `{"prizes":[]}`).status() == 200
    expect annul(sam, incident).status() == 200
    (annulled, granted) = (search_lag(sam), listing([anns, bobs], "granted", incident))
    expect "/incidents/{annulled.text_at("items.0.annulled_by")}" == incident
    expect_found(sam, granted, declined)
    expect requests_of(sam, "m4") == listing([bobs_second])

    cast.add_season("s2", Fixture { ..lagged, matches: [lagged.matches[0]] })
    expect requests_of(sam, "m1", "s2") == "[]"
    anns_second = ask(ann, "m1", "s2")
    expect requests_of(sam, "m1", "s2") == listing([anns_second])
    expect requests_of(sam, "m1") == granted

    closed = close(game)
    kill_and_restart()
    expect search_lag(sam).body == annulled.body and search_lag(bob).status() == 403

    baseless = open_incident(sam)
    _ = (group(sam, baseless, [bobs_second, elis]), reject(sam, baseless))
    wait_until(requests_until(closed))
    expect award(dee, []).text_at("status") == "final"
    expect search_lag(sam).body == annulled.body
    expect requests_of(sam, "m4") == listing([bobs_second], "declined", baseless)
  })
}

test "a match shows staff both requests, a player just their own, and the game none" {
  with_server(() => {
    Cast { game, sam, eve, dee, ann } = start_season(lagged)
    bob = member("bob", :player("bob"))
    bobs = ask(bob, "m1")
    expect requests_of(ann, "m1") == "[]"

    anns = ask(ann, "m1")
    for staff in [sam, eve, dee, member("lee", :approver(:lead))] {
      expect requests_of(staff, "m1") == listing([anns, bobs])
    }

    expect requests_of(ann, "m1") == listing([anns]) and requests_of(bob, "m1") == listing([bobs])
    expect requests_of(member("bobs-other", :player("bob")), "m1") == listing([bobs])

    for outsider in [game, member("cy", :player("cy")), member("Ann2", :player("Ann"))] {
      expect requests_of(outsider, "m1") == "[]"
    }
  })
}

test "a request that's granted by another incident, or regrouped, shows as it does in the list" {
  with_server(() => {
    Cast { sam, eve, dee, .. } = start_season(lagged)
    (asked, incident) = (ask(member("bob", :player("bob")), "m1"), open_incident(sam))
    _ = (confirm(eve, incident, lag, ["m1"]), approve(dee, incident), annul(sam, incident))
    expect_found(sam, listing([asked], "granted"), "[]")
    expect sam.get("/requests?status=granted").json_at("items.0.incident") == "null"

    later = open_incident(sam)
    expect group(sam, later, [asked]).status() == 200
    expect_found(sam, listing([asked], "granted", later), "[]")
    expect "/incidents/{sam.get("/requests?status=granted").text_at("items.0.incident")}" == later
  })
}

test "a request isn't declined while another undecided incident has confirmed its match" {
  with_server(() => {
    cast = start_season(narrow_lead_undivided)
    Cast { sam, dee, ann, .. } = cast
    bob = member("bob", :player("bob"))
    (asked, _) = (ask(bob, "m1"), ask(ann, "m1"))
    (a, b) = (cast.confirm_over(["m1"]), cast.confirm_over(["m2"]))
    expect group(sam, b, [asked]).status() == 200
    expect_status(bob, asked, "in_review", b)
    expect request_status(ann) == "waiting"

    expect reject(sam, a).status() == 200
    expect_status(bob, asked, "declined", b)
    c = cast.confirm_over(["m1"])
    if each(false, true) {
      expect reject(sam, b).status() == 200
      kill_and_restart()
    }

    expect_status(bob, asked, "in_review", b)
    expect approve(dee, c).status() == 200 and request_status(ann) == "waiting"
    wait(48h)
    expect annul(sam, c).status() == 200
    expect_status(bob, asked, "granted", b)
    expect request_status(ann) == "granted"
  })
}

test "an incident of another season, or one that's unconfirmed, keeps no request in review" {
  with_server(() => {
    cast = start_season(tiered)
    Cast { sam, .. } = cast
    cast.add_season("s2", tiered)
    (bob, own) = (member("bob", :player("bob")), cast.confirm_over(["m2"]))
    asked = ask(bob, "m1")
    _ = (group(sam, own, [asked]), open_incident(sam), cast.confirm_over(["m1"], "s2"))
    expect_status(bob, asked, "declined", own)
  })
}

test "a search that races a request and an annulment shows the match as it was at one moment" {
  with_server(() => {
    Cast { sam, eve, dee, ann, .. } = start_season(lagged)
    bob = member("bob", :player("bob"))
    (bobs, incident) = (ask(bob, "m1"), open_incident(sam))
    _ = (confirm(eve, incident, lag, ["m1"]), approve(dee, incident))
    replies = simulate(only: [], () => tasks.map_index(3, task => match task {
      0 => ask(ann, "m1")
      1 => annul(sam, incident)
      else => search_lag(eve)
    }))

    filed = if replies[0].status() == 201 { [replies[0], bobs][..] } else { [bobs][..] }
    status = if replies[2].json_at("items.0.annulled_by") == "null" { "waiting" } else { "granted" }
    expect [listing([bobs], status), listing(filed, status)].has(
      replies[2].json_at("items.0.requests")
    )
    expect_found(sam, listing(filed, "granted"), "[]")
  })
}
