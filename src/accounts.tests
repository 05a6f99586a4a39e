import server/saved_state
import ./samples { minute }

test "a new admin outranks every account, whichever page that's on" {
  var tx = saved_state.fake_tx("root", minute(0))
  expect next_admin_role(tx.members) == admin_role

  // Earlier releases gave every admin the same role.
  latest = each(0..5)
  for at in 0..5 {
    id = members.add_account(edit tx, "admin{at}", members.no_password(), database).id
    level = if at == latest { admin_role + 1 } else { admin_role }
    members.set_role(edit tx, id, level, members.allowed_by_app(), database)
  }

  expect next_admin_role(tx.members, page_size: 2) == admin_role + 2
}
