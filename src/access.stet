// Who may do what. Handlers ask here, and don't test the caller's role themselves.
import error
import server/private_rows { Private }
import server/saved_state { Tx }
import ./admins
import ./incident { Signature }
import ./names { PlayerId, Remark }
import ./role { Action, Role, Seniority, may }
import ./state { State }

pub fn permit(state: State, member: Str, action: Action) {
  claim succeeds == state.allows(member, action)

  if not state.allows(member, action) { fail not_allowed() }
}

pub fn seniority(state: State, member: Str) -> Seniority {
  some(:approver(held)) = state.roles.get(member) else fail not_allowed()
  held
}

pub fn signature(tx: Tx) -> Signature { Signature { member: tx.user_id, at: tx.now } }

// The game knows who its players are, so it may say which of them a new account belongs to.
pub fn permit_grant(state: State, tx: Tx, member: Str, granted: Role) {
  if admins.caller_is_admin(tx) { return }
  permit(state, tx.user_id, :link_player)
  is_admin = tx.members.get(member) is some(account) and admins.is_admin(account)
  is_new = not (state.roles.has(member) or state.revoked.has(member) or is_admin)
  if granted is not :player(_) or not is_new { fail not_allowed() }
}

// What an account loses when an admin removes its role.
pub type Removal = role_only | role_and_rank

// Only a later admin may end an admin's rights, so a stolen account can't shut out its replacement.
// An admin who removes their own role keeps their rank.
pub fn permit_removal(tx: Tx, member: Str) -> Removal {
  account = error.found(tx.members.get(member))
  if member == tx.user_id or not admins.is_admin(account) { return :role_only }
  if not admins.caller_outranks(tx, account) { fail not_allowed() }
  :role_and_rank
}

// A caller who has a role.
pub check Viewer { role: Role }

pub fn viewer(state: State, member: Str) -> Viewer {
  claim if succeeds { state.roles.row(member) == result.role }

  Viewer { role: state.roles.get(member) else fail not_allowed() }
}

pub fn Viewer.player(self) -> PlayerId? {
  claim every id: PlayerId { (result == id) == (@role == :player(id)) }

  if @role is :player(id) { id } else { none }
}

// Whether the viewer is some other player.
pub fn Viewer.is_rival_of(self, player: Str) -> Bool { @role is :player(id) and id != player }

pub spec fn Viewer.is_game(self) -> Bool { @role is :game }
pub spec fn Viewer.is_staff(self) -> Bool { @role is :support | :engineer | :approver(_) }

// Whose rows a list shows.
pub type Scope = everyone | own(PlayerId)

// `see_all` is the action that lets someone see every player's rows.
pub fn Viewer.scope(self, see_all: Action) -> Scope {
  if may(@role, see_all) { :everyone } else { :own(@player() else fail not_allowed()) }
}

// What a player wrote, and the answer to it, is only for them and for the staff who review it.
pub fn Viewer.may_read(self, player: Str) -> Bool { may(@role, :review) or @player() == player }

pub fn Viewer.read(self, written: Private<Remark>) -> Remark? {
  claim if result is not none and @role is :player(id) { id == written.owner }
  claim if @role is :game { result is none }
  claim if result is some(text) { written == Private<Remark>(written.owner, text) }

  if not @may_read(written.owner) { return none }
  written.read(private_rows.read_as(written.owner))
}

pub fn not_allowed() -> error.Error {
  error.forbidden("Your role can't do that.", code: "not_allowed")
}
