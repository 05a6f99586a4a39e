// A scene runs the real server on a simulated network, disk and clock. The ones here try every
// route, and scenes/ has a file for each subject. Their shared helpers are in scenes/steps.tests
// and scenes/fixtures.tests.
import json
import server/access_test { Customer }
import server/request_search
import server/scenarios
import ./samples { played }
import ./season { Season }
import ./scenes/steps {
  annul, approve, ask, award, close, confirm, grant, group, latest_notice, log_in, member, object,
  open_incident, reject, report, requests_until, rule_on, sign_up, wait_until,
}

with scenarios

pub fn with_server(scene: fn()) {
  scenarios.run(main, settings: ["ADMIN_NAME=root", "ADMIN_PASSWORD=root password"], scene)
}

// A customer is a player, whose season has an incident at each stage. The next two tests find every
// route by themselves, and start from these requests.
fn set_up_customer(name: Str) -> Customer {
  (admin, game, player) =
    (log_in("root"), member("{name}-game", :game), member(name, :player(name)))
  (support, engineer) = (member("{name}-support", :support), member("{name}-engineer", :engineer))
  director = member("{name}-director", :approver(:director))
  _ = admin.put("/seasons/{name}", json.encode(samples.terms))
  _ = report(game, [played(0, name, "rival"), played(1, "third", "fourth", :draw)], name)

  (harmless, contested, baseless) =
    (open_incident(support, name), open_incident(support, name), open_incident(support, name))
  _ = confirm(engineer, harmless, samples.fault(1, 1), ["m1"])
  _ = approve(director, harmless)
  _ = annul(support, harmless)
  _ = reject(support, baseless)
  _ = group(support, contested, [ask(player, "m0", name)])
  _ = confirm(engineer, contested, samples.fault(0, 0), ["m0"])
  _ = approve(director, contested)
  _ = object(player, latest_notice(player))
  _ = rule_on(director, latest_notice(player), "overruled")

  // This leaves a notice that's still open.
  pending = open_incident(support, name)
  _ = confirm(engineer, pending, samples.fault(0, 0), ["m0"])
  _ = approve(director, pending)
  _ = latest_notice(player)

  // Another of their seasons has ended.
  past = "{name}-past"
  _ = admin.put("/seasons/{past}", json.encode(Season { ..samples.terms, objection_hours: 1 }))
  _ = report(game, [played(0, name, "rival")], past)
  wait_until(requests_until(close(game, past)))
  _ = award(director, [(name, 1)], past)

  spare = sign_up("{name}-spare")
  _ = grant(game, spare.id, :player(name))
  Customer {
    people: [player],
    staff: [director, engineer, support, game, admin],
    staff_only: [
      "/incidents/*",
      "/members/*",
      "/notices/:id/ruling",
      "PUT /seasons/:id",
      "/seasons/:id/matches",
      "/seasons/:id/closing",
      "POST /seasons/:id/awards",
    ],
    leavers: [(spare.client, admin.new_request("DELETE", "/members/{spare.id}/role", ""))],
  }
}

// The access test has to be shown which ids work for a player, before it will try them on one whose
// role is removed.
fn set_up_searching_customer(name: Str) -> Customer {
  customer = set_up_customer(name)
  (player, spare) = (customer.people[0], customer.leavers[0].0)
  contested = player.get("/requests").text_at("items.0.incident")
  for list in ["/requests", "/notices"] {
    for client in [player, spare] {
      expect client.get("{list}?incident={contested}").int_at("items.size") == 1
    }
  }

  customer
}

test "each route keeps players apart, and out of the staff's work" {
  set_time_limit(5m)

  // The ladder is for every player to see. The tests that follow cover a match's requests.
  access_test.run(with_server, set_up_searching_customer, [
    :shared("GET /seasons"),
    :shared("GET /seasons/:id/standings/*"),
    :shared("GET /seasons/:id/matches/:match_id"),
    :shared("GET /seasons/:id/awards"),
  ])
}

test "no sequence of requests breaks a rule" (seed: request_search.Seed) {
  set_time_limit(5m)
  request_search.run(with_server, seed, set_up_customer)
}
