// Who is an admin. Each admin has a *rank*, and a later one outranks those before them.
// server/members saves that number, and calls it the account's `role`. It has nothing to do with a
// `Role`, which an admin may have as well.
import server/members { Member }
import server/saved_state { Tx }
import ./paging { PageSize }

pub const no_rank = 0      // an account that isn't an admin
pub const lowest_rank = 1  // the first admin, and all whom earlier releases added

pub fn is_admin(account: Member) -> Bool { is_admins_rank(account.role) }
pub fn caller_is_admin(tx: Tx) -> Bool { is_admins_rank(tx.role) }
pub fn caller_outranks(tx: Tx, account: Member) -> Bool { tx.role > account.role }

fn is_admins_rank(rank: Int) -> Bool { rank >= lowest_rank }

// The rank for an admin who's added now. Nobody can remove the latest admin, so it only ever rises.
pub fn next_rank(everyone: members.Members, page_size: PageSize = 1_000) -> Int {
  var rank = lowest_rank, from = ""
  loop {
    page = everyone.list(from, page_size)
    for account in page.items { rank = max(rank, account.role + 1) }
    from = page.next else return rank
  }
}
