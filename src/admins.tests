import server/saved_state
import ./samples { minute }
import ./state { database }

test "a new admin outranks every account, whichever page that's on" {
  var tx = saved_state.fake_tx("root", minute(0))
  expect next_rank(tx.members) == lowest_rank

  // Earlier releases gave every admin the same rank.
  latest = each(0..5)
  for at in 0..5 {
    id = members.add_account(edit tx, "admin{at}", members.no_password(), database).id
    rank = if at == latest { lowest_rank + 1 } else { lowest_rank }
    members.set_role(edit tx, id, rank, members.allowed_by_app(), database)
  }

  expect next_rank(tx.members, page_size: 2) == lowest_rank + 2
}
