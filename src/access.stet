// Who is calling, and what they may do.
import error
import json { Json }
import server/api_keys_sql
import server/auth
import server/db { Tx }
import server/http { SignedIn }
import server/members
import server/members_sql
import server/row
import server/verbs

// In order of rank, since the library stores a role as its number. Each includes those before it.
// The first admin has `admin`'s number, and each later one has a higher one.
pub type Role = auditor | clerk | admin
pub Role is Json

pub const accounts = members_sql.Accounts { options: members.Options { lifetime: 12h } }

pub fn sign_in(request: http.SignInRequest) -> auth.SignIn<Text> {
  by_session = members_sql.identify_caller(request, accounts)
  if by_session is not :unknown { return by_session }
  api_keys_sql.by_api_key(request.bearer(), members_sql.account_of)
}

// The booking system's keys work only on the routes that have these options.
pub const people_and_keys = http.Options { caller_kinds: ["_", "device"] }

// A clerk, or the admin.
pub type Clerk = verbs.HasRole<Text, clerk_rank>
const clerk_rank = 1
expect clerk_rank == Int(Role.clerk)

// The ledger names a key as "key:ID", and a person mustn't pass for one.
pub type PersonName = Text where not it.contains(":"), "can't have a colon"

pub fn name_of(edit tx: Tx, person: SignedIn<Text>) -> PersonName {
  // allow(slow-guard): A name is short, and one with a colon mustn't reach the ledger.
  row.required(tx.one<Text>("select name from {members_sql.member_names()} where id = {person.id}"))
}

// A clerk, the admin or the booking system, who may book, amend and cancel trades. The ledger
// records them by `name`.
pub check Booker { pub readonly name: Text }

pub Booker is verbs.Caller<Text> {
  checks = ["clerk or key"]
  fn admit(take by: SignedIn<Text>, _given: (), edit tx: Tx) -> Booker {
    claim if succeeds {
      api_keys_sql.caller_key_id(by) is not none or by.role >= Int(Role.clerk)
    }

    if api_keys_sql.caller_key_id(by) is some(key_id) { return Booker { name: "key:{key_id}" } }
    if by.role < Int(Role.clerk) { fail error.forbidden("an auditor can't change a trade") }
    Booker { name: name_of(edit tx, by) }
  }
}
