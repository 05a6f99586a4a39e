// A service that reviews requests to annul ranked matches after a server fault. review.stet and
// objections.stet have the steps of a review, disputes.stet follows an objection into other
// incidents, and season_end.stet has the steps that end a season. state.stet has the data, and
// state_rules.stet has `State.rules`. role.stet says who may do what, and admins.stet who's an
// admin.
//
// What must never happen, and what stops it:
// - A rating differs from a fresh replay. `Ladder.is_fresh` is proved of every route.
// - A match is added by anyone but the game, or thrown out without being confirmed to overlap a
//   fault. `State.rules` refuses both.
// - An annulment takes effect on a stale or too junior approval, or over a player's right to
//   object. `readiness.obstacle` claims otherwise, and `State.rules` holds every route to it.
// - A match is annulled over anyone's objection that no director has overruled, under any incident
//   that shares it, even a rejected one. The same two stop that.
// - A prize is taken on a notice that a later approval had overtaken, or while another is open.
//   `State.rules` refuses both.
// - An effect leaves out a move. `change_rules.effects_are_true` is proved of every route.
// - A step of a review is forged, removed or rewritten. `State.rules` refuses that.
// - A player is shown to have objected in words that they didn't write. `State.rules` refuses
//   another's objection, and `notice_routes.view` claims to show just what was saved.
// - A role that the admin removed comes back without them. `State.rules` refuses that.
// - An admin who has been removed acts as one. `State.rules` refuses a removal that leaves them
//   their rights, and the claim below says that nothing gives those back.
// - A closed season reopens, or takes a new match or a late request. `State.rules` refuses those.
// - A season is made final while a player may ask, or a request or an incident is undecided.
//   `awards.obstacle` claims otherwise, and `State.rules` holds every route to it.
// - A final season's awards change. They're read from its standings, which `State.rules` fixes.
// - A request is declined while its match may be annulled. `status_of` claims otherwise.
// - A player reads what another wrote. `Viewer.read` is the only way to it.
// - A match shows a request that's about another match, that differs from the list of requests or
//   that its reader may not see, or it hides one from staff. `request_routes.about_match` claims
//   otherwise.

import cores
import settings
import system
import server/auth
import server/config
import server/http
import server/members
import server/private_rows
import server/saved_state
import ./access
import ./accounts
import ./admins
import ./incident_routes
import ./notice_routes
import ./request_routes
import ./season_routes
import ./state { database }

// This is the only way to what a player wrote, so its claims cover every route.
claim never uses private_rows.read_as except [access.Viewer.read]

// No account that exists is ever made an admin, so one who's removed stays out.
claim before members.set_role(_, _, rank, _, _) { rank < admins.lowest_rank }

fn add_routes(edit router: http.Router<Text>) {
  accounts.add_routes(edit router)
  season_routes.add_routes(edit router)
  request_routes.add_routes(edit router)
  incident_routes.add_routes(edit router)
  notice_routes.add_routes(edit router)
  router.health("/healthz", () => true)
}

fn sign_in(request: http.SignInRequest) -> auth.SignIn<Text> {
  members.identify_caller(request, database.members())
}

fn main() {
  system.private_file_modes()  // so that this machine's other users can't read what it saves
  host = settings.host("HOST") else "127.0.0.1"
  port = settings.port("PORT") else 8080
  http_config = http.Config {
    max_body: 65_536,
    staff_role: admins.lowest_rank,
    logged_params: ["id"],  // The log shows each write's :id, so it mustn't be a secret.
  }

  // Check the settings first, since opening the data may upgrade it, and that can't be undone.
  http_config.validate(host)
  with saved_state.Store = database.open() {
    rank = admins.next_rank(database.members())
    members.add_admin_from_env("ADMIN_NAME", "ADMIN_PASSWORD", database, role: rank)
    cores.each(config.core_count(port), _ => {
      http.serve(
        host,
        port,
        http_config,
        sign_in,
        http.coded_errors,
        add_routes,
        store: database.upkeep(),
      )
    })
  }
}
