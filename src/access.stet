// Who may do what. Handlers ask here, and don't test the caller's role themselves.
import error
import server/saved_state { Tx }
import ./role { Action, Role }
import ./state { State, admin_role }

pub fn permit(state: State, member: Str, action: Action) {
  claim succeeds == state.allows(member, action)

  if not state.allows(member, action) { fail not_allowed() }
}

// The game knows who its players are, so it may say which of them a new account belongs to.
pub fn permit_grant(state: State, tx: Tx, member: Str, granted: Role) {
  if tx.role >= admin_role { return }
  permit(state, tx.user_id, :link_player)
  if granted is not :player(_) or state.roles.has(member) { fail not_allowed() }
}

fn not_allowed() -> error.Error {
  error.forbidden("Your role can't do that.", code: "not_allowed")
}
