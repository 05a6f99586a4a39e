// The stored data, and the rules that it follows. Rows are kept in memory, and each change is
// synced to a log on disk before its response is sent.
import server/saved_state { Tx }
import server/store
import ./role { Action, Role, may }

// The admin's role in server/members. Every other role is in `State.roles`.
pub const admin_role = 1

pub type State {
  pub roles: store.Table<Text, Role> = store.Table(),  // by member id
}

pub State is store.Tables

pub const database = saved_state.Database<State>.new()

pub fn State.allows(self, member: Str, action: Action) -> Bool {
  @roles.get(member) is some(held) and may(held, action)
}

pub State is saved_state.Stored {
  keeps_members = true

  // This runs after every change, whichever route made it. If a rule is broken, nothing is saved.
  fn rules(before: State, after: State, edit tx: Tx) {
    // A new table won't compile until it's listed here.
    State { roles } = after

    granted_properly = roles.all_changes(before.roles, (_, was, now) => {
      tx.role >= admin_role
        or (was is none and now is some(:player(_)) and before.allows(tx.user_id, :link_player))
    })

    tx.guard_rule("the admin sets roles, and the game only links new players", granted_properly)
  }
}
