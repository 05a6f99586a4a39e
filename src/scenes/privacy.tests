// What a player has asked or objected is hidden from other players and from the game.
import server/scenarios { anonymous, wait }
import server/two_worlds
import ../main { with_server }
import ./fixtures { Case, Cast, firm_lead, lagged, narrow_lead, start_season }
import ./steps {
  approve, ask, conflict, grant, group, latest_notice, log_in, member, object, reject, rule_on,
  sign_up,
}

with scenarios

test "no other player can tell that Ann has asked or objected" {
  set_time_limit(5m)
  two_worlds.run(with_server, worlds => {
    cast = start_season(firm_lead)
    Cast { ann, .. } = cast
    Case { incident, notice } = cast.set_up(["m0", "m1"])
    bo = member("bo", :player("bo"))
    _ = worlds.secretly(owner: ann, outsiders: [bo, anonymous()], () => {
      _ = ask(ann, "m0")
      object(ann, notice)
    })
  })
}

test "the game can't tell who has asked or objected, or been overruled" {
  set_time_limit(5m)
  two_worlds.run(with_server, worlds => {
    cast = start_season(firm_lead)
    Cast { game, sam, dee, ann, .. } = cast
    Case { incident, notice } = cast.set_up(["m0", "m1"])
    outsiders = [game, sign_up("stranger").client]
    _ = worlds.secretly(owner: ann, outsiders: outsiders, () => {
      expect group(sam, incident, [ask(ann, "m0")]).status() == 200
      expect object(ann, notice).status() == 200
      rule_on(dee, notice, "overruled")
    })
  })
}

test "the game and other players can't tell that an objection is left over, or was answered" {
  set_time_limit(5m)
  two_worlds.run(with_server, worlds => {
    cast = start_season(narrow_lead)
    Cast { game, dee, ann, .. } = cast
    (a, b) = (cast.set_up(["m1"]), cast.set_up(["m1"]))
    outsiders = [game, member("abe", :player("abe"))]
    _ = worlds.secretly(owner: ann, outsiders: outsiders, () => object(ann, a.notice))
    expect reject(dee, a.incident).status() == 200
    wait(48h)
    _ = worlds.secretly(owner: ann, outsiders: outsiders, () => rule_on(dee, b.notice, "overruled"))
  })
}

test "an account that's no longer Ann's can't reach her records, even by repeating a write" {
  with_server(() => {
    cast = start_season(firm_lead)
    Cast { dee, .. } = cast
    incident = cast.confirm_over(["m0", "m1"])
    (admin, former) = (log_in("root"), sign_up("former"))
    _ = grant(admin, former.id, :player("ann"))
    _ = approve(dee, incident)
    (notice, repeating) =
      (latest_notice(former.client), former.client.with_header("idempotency-key", "asked-once"))
    for _ in 0..2 {
      expect ask(repeating, "m0").text_at("reason") == "former lagged"
    }

    is_relinked = each(false, true)
    if is_relinked {
      expect grant(admin, former.id, :player("cy")).status() == 200
    } else {
      expect admin.delete("/members/{former.id}/role").status() == 204
    }

    expect conflict(ask(repeating, "m0")) == "already_done"
    expect ask(former.client, "m1").status() == 403
    expect object(former.client, notice).status() == if is_relinked { 404 } else { 403 }
    for list in ["/requests", "/notices"] {
      listed = former.client.get(list)
      if is_relinked {
        expect listed.json_at("items") == "[]"
      } else {
        expect listed.status() == 403
      }
    }
  })
}
