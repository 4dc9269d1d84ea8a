// Who is calling, and what they may do.
import json { Json }
import server/auth
import server/http
import server/members
import server/members_sql

// In order of rank, since the library stores a role as its number. Each includes those before it.
pub type Role = auditor | clerk | admin
pub Role is Json

pub const accounts = members_sql.Accounts { options: members.Options { lifetime: 12h } }

pub fn sign_in(request: http.SignInRequest) -> auth.SignIn<Text> {
  members_sql.identify_caller(request, accounts)
}
