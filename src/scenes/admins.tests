// Adding a later admin, and removing an earlier one.
import json
import tasks
import server/scenarios { Reply, anonymous, as_user, start }
import ../main { with_server }
import ../samples
import ./steps { Account, forbidden, grant, log_in, member, send_login, sign_up }

with scenarios

// Restarts the server with that name as ADMIN_NAME, and logs in with it.
fn restart_with_admin(name: Str) -> Account {
  start(["ADMIN_NAME={name}", "ADMIN_PASSWORD={name} password"])
  entered = send_login("/login", name)
  Account { id: entered.text_at("id"), client: as_user(name).with_login(entered) }
}

fn remove_role(admin: Account, member: Account) -> Reply {
  admin.client.delete("/members/{member.id}/role")
}

test "a later admin shuts an earlier one out for good, and not the other way round" {
  with_server(() => {
    (game, root) = (member("game", :game), restart_with_admin("root"))
    root2 = restart_with_admin("root2")
    expect grant(root.client, root.id, :approver(:director)).status() == 200
    expect forbidden(remove_role(root, root2)) == "not_allowed"
    before = root2.client.get("/members")
    for at, is_admin in [true, false, true] {
      expect before.json_at("items.{at}.admin") == "{is_admin}"
    }

    expect remove_role(root2, root).status() == 204
    tokens = [
      root.client,
      if each(false, true) { restart_with_admin("root").client } else { log_in("root") },
    ]
    for stolen in tokens {
      expect stolen.get("/members").status() == 403 and stolen.get("/incidents").status() == 403
      expect grant(stolen, root.id, :approver(:director)).status() == 403
      expect stolen.put("/seasons/s1", json.encode(samples.terms)).status() == 403
      expect stolen.delete("/members/{root2.id}/role").status() == 403
    }

    expect grant(game, root.id, :player("ann")).status() == 403
    after = root2.client.get("/members")
    expect after.json_at("items.0") == `{"id":"` + root.id + `","name":"root","admin":false}`
    expect after.json_at("items.2.admin") == "true"
  })
}

test "each admin may remove any who came before, however often the server has restarted" {
  with_server(() => {
    (first, second) = (restart_with_admin("root"), restart_with_admin("root2"))
    _ = (restart_with_admin("root"), restart_with_admin("root2"))
    third = restart_with_admin("root3")
    expect remove_role(first, second).status() == 403 and remove_role(second, third).status() == 403
    expect remove_role(third, second).status() == 204 and remove_role(first, third).status() == 403
    expect remove_role(second, first).status() == 403 and remove_role(third, first).status() == 204

    // They may still be given an ordinary role.
    expect grant(third.client, first.id, :support).status() == 200
    expect first.client.get("/incidents").status() == 200
    expect first.client.get("/members").status() == 403
  })
}

test "a new password, or a name that someone has taken, adds no admin" {
  with_server(() => {
    start(["ADMIN_NAME=root", "ADMIN_PASSWORD=another password"])
    expect anonymous().post("/login", "name=root&password=another+password", :form).status() == 401
    expect log_in("root").get("/members").status() == 200

    _ = sign_up("taken")
    expect restart_with_admin("taken").client.get("/members").status() == 403
  })
}

test "an admin whose writes race their removal, or are repeated after it, keeps nothing" {
  with_server(() => {
    (root, root2) = (restart_with_admin("root"), restart_with_admin("root2"))
    repeating = root.client.with_header("idempotency-key", "granted-once")
    statuses = simulate(only: [], () => tasks.map_index(3, task => match task {
      0 => grant(repeating, root.id, :approver(:director)).status()
      1 => remove_role(root2, root).status()
      else => remove_role(root, root2).status()
    }))

    expect statuses is [200 | 403, 204, 403]
    expect grant(repeating, root.id, :approver(:director)).status()
      == if statuses[0] == 200 { 409 } else { 403 }
    expect root.client.get("/incidents").status() == 403
    expect root.client.get("/members").status() == 403
  })
}

test "an admin who removes their own role is still an admin" {
  with_server(() => {
    root = restart_with_admin(each("root", "root2"))
    expect grant(root.client, root.id, :support).status() == 200
    expect remove_role(root, root).status() == 204
    expect root.client.get("/incidents").status() == 403
    expect grant(root.client, root.id, :support).status() == 200
  })
}
