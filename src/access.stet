// Who is calling, and what they may do.
import json { Json }
import server/auth
import server/http
import server/members
import server/members_sql
import server/verbs

// In order of rank, since the library stores a role as its number. Each includes those before it.
pub type Role = auditor | clerk | admin
pub Role is Json

pub const accounts = members_sql.Accounts { options: members.Options { lifetime: 12h } }

pub fn sign_in(request: http.SignInRequest) -> auth.SignIn<Text> {
  members_sql.identify_caller(request, accounts)
}

// A clerk, or the admin.
pub type Clerk = verbs.HasRole<Text, clerk_rank>
const clerk_rank = 1
expect clerk_rank == Int(Role.clerk)
