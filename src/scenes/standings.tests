// Reports of matches, the standings that they make, and prize tiers.
import json
import server/scenarios
import ../ladder { Match }
import ../main { with_server }
import ../samples { played }
import ../season { Season }
import ./fixtures { Cast, Fixture, firm_lead, start_season, tiered }
import ./steps {
  annul, approve, conflict, log_in, member, obstacle, prizes_in, rating_of, report, sign_up,
}

with scenarios

test "reported matches make the standings, best first" {
  with_server(() => {
    Cast { game, .. } = start_season(firm_lead)
    top = game.get("/seasons/s1/standings?limit=1")
    expect top.json_at("items.0")
      == `{"player":"ann","place":1,"rating":1531,"wins":2,"division":"gold",`
        + `"has_prize":true,"prize":1}`

    rest = game.get("/seasons/s1/standings?from={top.text_at("next")}")
    expect rest.int_at("items.size") == 4
    expect rest.json_at("items.0")
      == `{"player":"cy","place":2,"rating":1516,"wins":1,"division":"silver",`
        + `"has_prize":false,"prize":null}`

    expect game.get("/seasons").text_at("items.0.id") == "s1"
    expect game.get("/seasons/s1/matches/m2").int_at("number") == 2
    expect sign_up("stranger").client.get("/seasons/s1/standings").status() == 403
    expect log_in("root").put("/seasons/s1", json.encode(samples.terms)).status() == 409
  })
}

test "matches are rated in the order of their reports, whatever their times say" {
  with_server(() => {
    at_one = Match { ..played(60, "ann", "bob"), id: "m1" }
    at_midnight = Match { ..played(0, "ann", "cy", :loss), id: "m2" }
    Cast { game, .. } = start_season(Fixture { terms: samples.terms, matches: [at_one] })
    expect report(game, [at_midnight]).int_at("added") == 1
    expect game.get("/seasons/s1/matches/m1").int_at("number") == 0
    expect game.get("/seasons/s1/matches/m2").int_at("number") == 1

    standings = game.get("/seasons/s1/standings")
    expect standings.int_at("items.size") == 3
    for at, (player, rating) in [("cy", 1517), ("ann", 1499), ("bob", 1484)] {
      expect standings.text_at("items.{at}.player") == player
      expect standings.int_at("items.{at}.rating") == rating
    }
  })
}

test "a batch is saved whole or not at all, and may be sent again" {
  with_server(() => {
    Cast { game, ann, .. } = start_season(firm_lead)
    expect conflict(report(game, [played(3, "ann", "cy"), played(0, "bo", "ann")])) == "id_taken"
    expect report(game, [played(0, "ann", "bo")]).int_at("repeated") == 1
    expect report(game, [played(3, "ann", "cy")], "unknown").status() == 404
    expect report(ann, [played(3, "ann", "cy")]).status() == 403

    sound = json.object().put("matches", [played(3, "ann", "cy")]).finish()
    for unsound in [sound.replace(`"cy"`, `"ann"`), sound.replace("00:04:00", "00:03:00")] {
      expect game.post("/seasons/s1/matches", unsound).status() == 400
    }

    expect rating_of(game, "ann") == 1531
  })
}

test "tiers have to be positive, rise strictly and end at the last prize place" {
  with_server(() => {
    (admin, terms) = (log_in("root"), json.encode(tiered.terms))
    for unsound in ["[]", "[0,3]", "[-1,3]", "[1,1,3]", "[3,1]", "[2,1,3]", "[1,2]", "[1,4]"] {
      expect admin.put("/seasons/s1", terms.replace("[1,3]", unsound)).status() == 400
    }

    no_places = terms.replace(`"prize_places":3`, `"prize_places":0`)
    for unsound in ["[]", "[0]"] {
      expect admin.put("/seasons/s1", no_places.replace("[1,3]", unsound)).status() == 400
    }

    created = admin.put("/seasons/s1", terms.replace("[1,3]", "[3]"))
    expect created.status() == 201 and created.json_at("terms.prize_tiers") == "[3]"
  })
}

test "moving within a tier is no prize move, though it is in a season without tiers" {
  with_server(() => {
    cast = start_season(tiered)
    lee = member("lee", :approver(:lead))
    top = "/seasons/s1/standings?limit=4"
    expect prizes_in(lee.get(top), "items") == "ann 1, dan 2, abe 2, cy null"

    incident = cast.confirm_over(["m5"])
    shown = lee.get("{incident}/effect")
    expect shown.json_at("changes.prizes") == "[]" and shown.text_at("needs") == "lead"
    expect lee.post("{incident}/approvals", `{"prizes":[]}`).status() == 200
    expect lee.get("/notices").json_at("items") == "[]"
    expect annul(lee, incident).status() == 200
    expect prizes_in(lee.get(top), "items") == "ann 1, abe 2, dan 2, cy null"
    expect prizes_in(lee.get("/seasons/s1/awards"), "awards") == "ann 1, abe 2, dan 2"

    cast.add_season("s2", Fixture { ..tiered, terms: Season { ..tiered.terms, prize_tiers: none } })
    expect prizes_in(lee.get(top.replace("s1", "s2")), "items") == "ann 1, dan 2, abe 3, cy null"
    by_place = lee.get("{cast.confirm_over(["m5"], "s2")}/effect")
    expect by_place.text_at("needs") == "director"
    expect by_place.json_at("changes.prizes")
      == `[{"player":"abe","before":3,"after":2},{"player":"dan","before":2,"after":3}]`
  })
}

test "a lower tier is a loss, whose approval stands until a match changes someone's tier" {
  with_server(() => {
    cast = start_season(tiered)
    Cast { game, dee, .. } = cast
    incident = cast.confirm_over(["m1"])
    expect approve(dee, incident).json_at("approvals.0.prizes")
      == `[{"player":"ann","before":1,"after":2},{"player":"dan","before":2,"after":1}]`

    notices = dee.get("/notices")
    expect notices.int_at("items.size") == 1
    expect notices.json_at("items.0.loss") == `{"player":"ann","before":1,"after":2}`

    // Ann would now end up second, and not third.
    _ = report(game, [played(6, "abe", "cy", :draw)])
    expect obstacle(dee, incident) == "objection_period"

    _ = report(game, [played(7, "fay", "ann")])
    expect obstacle(dee, incident) == "prizes_changed"
    expect dee.get("{incident}/effect").json_at("changes.prizes")
      == `[{"player":"ann","before":2,"after":null},{"player":"fay","before":null,"after":2}]`
  })
}
