// The bounds on what callers send.
import json
import server/scenarios
import ../main { with_server }
import ./fixtures { Cast, lag, narrow_lead_undivided, start_season }
import ./steps { member }

with scenarios

test "a reason can't be blank, and its limit counts characters" {
  with_server(() => {
    _ = start_season(narrow_lead_undivided)
    bob = member("bob", :player("bob"))
    for (reason, status) in [
      (" ".repeat(3), 400),
      ("é".repeat(2_001), 400),
      ("é".repeat(2_000), 201),
    ] {
      body = json.object().put("season", "s1").put("match_id", "m1").put("reason", reason)
      expect bob.post("/requests", body.finish()).status() == status
    }
  })
}

test "a search needs a fault that begins before it ends, and a season that exists" {
  with_server(() => {
    Cast { sam, .. } = start_season(narrow_lead_undivided)
    search = "matches?server=eu&began={lag.began}"
    expect sam.get("/seasons/s1/{search}&ended={lag.began}").status() == 400
    expect sam.get("/seasons/s1/{search}&ended={lag.ended}").status() == 200
    expect sam.get("/seasons/unknown/{search}&ended={lag.ended}").status() == 404
  })
}

test "a list's limit is from 1 to 1,000" {
  with_server(() => {
    Cast { sam, .. } = start_season(narrow_lead_undivided)
    for list in ["/requests", "/notices", "/incidents"] {
      for (limit, status) in [(0, 400), (1_001, 400), (1_000, 200)] {
        expect sam.get("{list}?limit={limit}").status() == status
      }
    }
  })
}
