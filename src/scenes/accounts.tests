// Accounts, and the giving and removing of roles.
import tasks
import server/scenarios
import ../main { with_server }
import ./fixtures { Cast, firm_lead, lagged, start_season }
import ./steps { ask, forbidden, grant, kill_and_restart, log_in, member, sign_up }

with scenarios

test "logging out ends just that login, for good" {
  with_server(() => {
    _ = member("bob", :player("bob"))
    (first, second) = (log_in("bob"), log_in("bob"))
    expect first.post("/logout", "").status() == 204
    if each(false, true) { kill_and_restart() }
    expect first.get("/requests").status() == 401 and second.get("/requests").status() == 200
  })
}

test "the admin gives out roles, and the game only links new accounts to players" {
  with_server(() => {
    (admin, game, ann) = (log_in("root"), sign_up("game"), sign_up("ann"))
    expect grant(ann.client, ann.id, :player("ann")).status() == 403
    expect grant(admin, "nobody", :game).status() == 404
    expect grant(admin, game.id, :game).status() == 200

    kill_and_restart()
    expect grant(game.client, ann.id, :approver(:director)).status() == 403
    expect grant(game.client, ann.id, :player("ann")).status() == 200
    expect grant(game.client, ann.id, :player("bo")).status() == 403
    expect game.client.delete("/members/{ann.id}/role").status() == 403

    expect admin.delete("/members/{game.id}/role").status() == 204
    expect grant(game.client, sign_up("bo").id, :player("bo")).status() == 403
  })
}

test "the admin can see who has which role" {
  with_server(() => {
    (admin, sam) = (log_in("root"), member("sam", :support))
    first = admin.get("/members?limit=1")
    expect first.text_at("items.0.name") == "root"
    expect admin.get("/members?from={first.text_at("next")}").text_at("items.0.role") == "support"
    expect sam.get("/members").status() == 403
  })
}

test "once the admin has removed an account's role, only the admin gives it one again" {
  with_server(() => {
    Cast { game, ann, .. } = start_season(firm_lead)
    (admin, stolen) = (log_in("root"), sign_up("stolen"))
    _ = ask(ann, "m0")
    expect grant(game, stolen.id, :player("ann")).status() == 200
    expect admin.delete("/members/{stolen.id}/role").status() == 204
    if each(false, true) { kill_and_restart() }

    expect forbidden(grant(game, stolen.id, :player("ann"))) == "not_allowed"
    expect stolen.client.get("/requests").status() == 403

    expect grant(admin, stolen.id, :player("ann")).status() == 200
    expect stolen.client.get("/requests").text_at("items.0.reason") == "ann lagged"
  })
}

test "whether the game links an account before or after the admin's removal, it has no role" {
  with_server(() => {
    (game, admin, stolen) = (member("game", :game), log_in("root"), sign_up("stolen"))
    if each(false, true) {
      expect grant(game, stolen.id, :player("ann")).status() == 200
    }

    statuses = simulate(only: [], () => tasks.map_index(3, task => {
      if task == 1 {
        admin.delete("/members/{stolen.id}/role").status()
      } else {
        grant(game, stolen.id, :player("ann")).status()
      }
    }))

    expect statuses is [200, 204, 403] | [403, 204, 200 | 403]
    expect grant(game, stolen.id, :player("ann")).status() == 403
    expect stolen.client.get("/requests").status() == 403
  })
}

test "the game can't link the admin's own account" {
  with_server(() => {
    (game, admin) = (member("game", :game), log_in("root"))
    expect forbidden(grant(game, admin.get("/members").text_at("items.0.id"), :player("ann")))
      == "not_allowed"
    expect admin.get("/requests").status() == 403
    expect grant(game, sign_up("ann").id, :player("ann")).status() == 200
    expect grant(game, "nobody", :player("ann")).status() == 404
  })
}
