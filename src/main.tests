// These tests run the real server on a simulated network, disk and clock.
import json
import server/scenarios { Reply, TestClient, anonymous, as_user, kill, start }
import ./role { Role }

with scenarios

fn with_server(scene: fn()) {
  scenarios.run(main, settings: ["ADMIN_NAME=root", "ADMIN_PASSWORD=root password"], scene)
}

fn send_login(path: Str, name: Str) -> Reply {
  anonymous().post(path, "name={name}&password={name}+password", :form)
}

fn log_in(name: Str) -> TestClient { as_user(name).with_login(send_login("/login", name)) }

data Account { id: Text, client: TestClient }

fn sign_up(name: Str) -> Account {
  joined = send_login("/join", name)
  Account { id: joined.text_at("id"), client: as_user(name).with_login(joined) }
}

fn grant(granter: TestClient, id: Str, granted: Role) -> Reply {
  granter.put("/members/{id}/role", json.object().put("role", granted).finish())
}

test "the admin gives out roles, and the game only links new accounts to players" {
  with_server(() => {
    (admin, game, ann) = (log_in("root"), sign_up("game"), sign_up("ann"))
    expect grant(ann.client, ann.id, :player("ann")).status() == 403
    expect grant(admin, "nobody", :game).status() == 404
    expect grant(admin, game.id, :game).status() == 200

    kill()
    start([])
    expect grant(game.client, ann.id, :approver(:director)).status() == 403
    expect grant(game.client, ann.id, :player("ann")).status() == 200
    expect grant(game.client, ann.id, :player("bo")).status() == 403
    expect game.client.delete("/members/{ann.id}/role").status() == 403

    expect admin.delete("/members/{game.id}/role").status() == 204
    expect grant(game.client, sign_up("bo").id, :player("bo")).status() == 403
  })
}
