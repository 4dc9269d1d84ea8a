// Adding an admin at a start. A new admin outranks every account that was saved before them, so
// that they can disable an admin who was lost.
import settings
import server/db { Tx }
import server/members
import server/members_sql
import server/row
import ./access { Role, accounts }
import ./locks

// A new admin's rank, if no other account's is above `highest`.
fn rank_above(highest: Int) -> Int { max(highest + 1, Int(Role.admin)) }

// The first account's rank is at most `admin`'s, each later one raises that limit by one, and none
// is ever deleted.
fn highest_possible_rank(account_count: Int) -> Int { Int(Role.admin) + account_count - 1 }

// Adds the admin whom the settings name, unless that name has been used.
pub fn add_from_settings() {
  // The ranks are read before the name, or another copy could add this admin in between, and
  // `highest` would be their own rank.
  listed = members_sql.list().items
  highest = listed.map(member => member.role).max() else 0
  is_taken = settings.text("ADMIN_NAME") is some(name) and members_sql.by_name(name) is not none

  // The library leaves a taken name's account alone, and warns if it's disabled or below `rank`.
  rank = if is_taken { Int(Role.admin) } else { rank_above(highest) }
  members.add_admin_from_env_with("ADMIN_NAME", "ADMIN_PASSWORD", accounts, rank, (tx, added) => {
    keep_on_top(edit tx, added.id, listed.size)
  })
}

// Raises a new admin's rank if accounts were added since it was chosen, as one may be another
// copy's admin. The lock lasts until the commit, so each new admin counts all the earlier ones.
fn keep_on_top(edit tx: Tx, id: Str, listed_count: Int) {
  locks.acquire(edit tx, :admins, :alone)
  count =
    row.required(tx.one<Int>("select count(*) from {members_sql.member_names()} where id <> {id}"))
  if count == listed_count { return }

  // The library doesn't let a transaction read ranks, so this assumes the worst.
  rank = rank_above(highest_possible_rank(count))
  members.set_role(edit tx, id, rank, members.allowed_by_app(), accounts)
}
