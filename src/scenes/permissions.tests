// Which roles may use each route.
import server/scenarios { Reply, TestClient, wait }
import ../main { with_server }
import ../samples { played }
import ./fixtures { Cast, as_played, firm_lead, start_season, tiered }
import ./steps {
  annul, ask, award, close, confirm, forbidden, group, latest_notice, log_in, member, object,
  open_incident, reject, report, rule_on, sign_up,
}

with scenarios

// Everyone else is refused first, since a step may only work once. Then the first who's named sends
// it.
fn expect_only(everyone: [TestClient], allowed: [Str], send: fn(TestClient) -> Reply) {
  for client in everyone {
    if not allowed.has(client.name) { expect forbidden(send(client)) == "not_allowed" }
  }

  for client in everyone {
    if client.name == allowed[0] { expect send(client).status() is 200 | 201 }
  }
}

// The names of those who aren't refused for their role.
fn admitted(everyone: [TestClient], send: fn(TestClient) -> Reply) -> List<Text> {
  everyone.filter(client => send(client).status() != 403).map(client => client.name)
}

test "each step of a review refuses every role but its own, even the admin" {
  with_server(() => {
    Cast { game, sam, eve, dee, ann } = start_season(firm_lead)
    everyone = [game, log_in("root"), sam, ann, eve, dee]
    (incident, asked) = (open_incident(sam), ask(ann, "m0"))
    expect_only(everyone, ["game"], it => report(it, [played(3, "flo", "gus", :draw)]))
    expect_only(everyone, ["ann"], it => ask(it, "m1"))
    expect_only(everyone, ["sam"], it => it.post("/incidents", `{"season":"s1","summary":"Lag"}`))
    expect_only(everyone, ["sam"], it => group(it, incident, [asked]))
    expect_only(everyone, ["eve"], it => confirm(it, incident, samples.fault(0, 1), ["m0", "m1"]))
    for path in ["/incidents", "{incident}", "{incident}/effect"] {
      expect_only(everyone, ["eve", "sam", "dee"], it => it.get(path))
    }

    agreed = `{"prizes":` + sam.get("{incident}/effect").json_at("changes.prizes") + "}"
    expect_only(everyone, ["dee"], it => it.post("{incident}/approvals", agreed))
    expect_only(everyone, ["ann"], it => object(it, latest_notice(ann)))
    expect_only(everyone, ["dee"], it => rule_on(it, latest_notice(ann), "overruled"))
    wait(48h)
    expect_only(everyone, ["sam", "dee"], it => annul(it, incident))
    expect_only(everyone, ["dee", "game"], it => close(it))
  })
}

test "each read, and closing an incident, is open to just the roles that README.md gives" {
  with_server(() => {
    Cast { game, sam, eve, ann, .. } = start_season(firm_lead)
    everyone = [
      log_in("root"),
      sign_up("stranger").client,
      game,
      ann,
      sam,
      eve,
      member("lee", :approver(:lead)),
    ]
    staff: List<Text> = ["sam", "eve", "lee"]
    with_roles: List<Text> = ["game", "ann", "sam", "eve", "lee"]
    for path in ["", "/s1/standings", "/s1/standings/ann", "/s1/matches/m0", "/s1/awards"] {
      expect admitted(everyone, it => it.get("/seasons{path}")) == with_roles
    }

    (incident, fault) = (open_incident(sam), samples.fault(0, 0))
    overlapping = "/seasons/s1/matches?server=eu&began={fault.began}&ended={fault.ended}"
    for path in ["/incidents", "{incident}", "{incident}/effect", "{overlapping}"] {
      expect admitted(everyone, it => it.get(path)) == staff
    }

    expect admitted(everyone, it => it.get("/members")) == ["root"]
    expect admitted(everyone, it => it.get("/notices")) == with_roles
    expect admitted(everyone, it => it.get("/requests")) == ["ann", "sam", "eve", "lee"]
    expect admitted(everyone, it => annul(it, incident)) == ["sam", "lee"]
    expect admitted(everyone, it => reject(it, open_incident(sam))) == staff
  })
}

test "the game and directors close a season, and only directors make its awards final" {
  with_server(() => {
    Cast { game, sam, eve, dee, ann } = start_season(tiered)
    everyone = [
      log_in("root"),
      sign_up("stranger").client,
      ann,
      member("lee", :approver(:lead)),
      member("mo", :approver(:manager)),
      game,
      sam,
      eve,
      dee,
    ]
    expect admitted(everyone, it => close(it)) == ["game", "dee"]
    wait(48h)
    expect_only(everyone, ["dee"], it => award(it, as_played))
  })
}
