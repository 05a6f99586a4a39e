// Signing up, logging in and giving out roles. An account can do nothing until it has a role.
import error
import json { Json }
import server/http { Anyone, NoLimit, Request, Response, SignedIn, Staff }
import server/members
import server/verbs { Verbs }
import ./access
import ./admins
import ./paging { Page, Wanted }
import ./role { Role }
import ./state { database }

pub fn add_routes(edit router: http.Router<Text>) {
  router.write("POST /logout", log_out)
  router.read("GET /members", list)
  router.write("PUT /members/:id/role", grant_role)
  router.write("DELETE /members/:id/role", revoke_role)

  // These hash a password, so they get a longer time limit.
  router.with(members.slow, group => {
    group.write("POST /join", join)
    group.write("POST /login", log_in)
  })
}

// server/members limits these two itself.
fn join(_: Anyone<NoLimit>, request: Request) -> Response {
  members.sign_up_by_name(request, database)
}

fn log_in(_: Anyone<NoLimit>, request: Request) -> Response {
  members.log_in_by_name(request, database)
}

fn log_out(caller: SignedIn<Text>, request: Request) -> Response {
  members.log_out(request, caller, database)
}

data MemberView is Json { id: Text, name: Text, role: Role?, admin: Bool }

fn list(_: Staff<Text>, wanted: Wanted) -> Page<MemberView> {
  (state, page) = (database.state(), database.members().list(wanted.from, wanted.limit))
  items = page.items.map(it => MemberView {
    id: it.id,
    name: it.name,
    role: state.roles.get(it.id),
    admin: admins.is_admin(it),
  })

  Page { items, next: page.next }
}

data Grant is Json { role: Role }

fn grant_role(caller: SignedIn<Text>, request: Request, id: Str, grant: Grant) -> Response {
  database.write(request, caller, (state, tx) => {
    access.permit_grant(state, tx, id, grant.role)
    _ = error.found(tx.members.get(id))
    state.roles.put(id, grant.role)
    tx.withhold_stored_responses(id)
    http.json_of(200, grant)
  })
}

fn revoke_role(admin: Staff<Text>, request: Request, id: Str) -> Response {
  database.write(request, admin, (state, tx) => {
    if access.permit_removal(tx, id) is :role_and_rank {
      members.set_role(edit tx, id, admins.no_rank, members.as_staff(admin), database)
    }

    state.roles.remove(id)
    state.revoked.put(id, tx.now)
    tx.withhold_stored_responses(id)
    http.empty(204)
  })
}
