// The routes for people's accounts. An admin adds clerks and auditors, and admins.stet adds admins.
import json { Json }
import server/account { Password }
import server/db { Tx }
import server/http { Anyone, NoLimit, Request, Response, SignedIn, Staff }
import server/idempotency_sql
import server/members { Member }
import server/members_sql
import server/verbs { Verbs }
import ./access { PersonName, Role, accounts }

pub fn add_routes(edit router: http.Router<Text>) {
  router.with(members.slow, group => {
    group.write("POST /login", log_in)
    group.write("POST /password", change_password)
    group.write("POST /accounts", add_account)
  })

  router.write("POST /logout", log_out)
  router.read("GET /accounts", list_accounts)
  router.change("POST /accounts/:id/disable", disable_account)
}

data Account is Json { id: Text, name: Text, role: Role, is_disabled: Bool }

fn Account.of(member: Member) -> Account {
  role = Role.all.get(min(member.role, Int(Role.admin))) else panic("a rank is never negative")
  Account { id: member.id, name: member.name, role, is_disabled: member.disabled }
}

fn show(status: u16, member: Member) -> Response {
  http.json(status, json.encode(Account.of(member)))
}

data Login is Json { name: Text, password: Password }

// The library limits guesses at a password, and adds the session's token to the reply.
fn log_in(_: Anyone<NoLimit>, request: Request, login: Login) -> Response {
  members.log_in(request, members.Login(login.name, login.password), accounts, (_, member) => {
    show(200, member)
  })
}

fn log_out(caller: SignedIn<Text>, request: Request) -> Response {
  members.log_out(request, caller, accounts)
}

data NewPassword is Json { old_password: Password, new_password: Password }

fn change_password(caller: SignedIn<Text>, request: Request, sent: NewPassword) -> Response {
  members.new_password(
    request,
    caller,
    sent.old_password,
    sent.new_password,
    accounts,
    (_, member) => { show(200, member) },
  )
}

// Only the settings can add an admin.
type GivenRole = Role where it != :admin, "must be auditor or clerk"

data NewAccount is Json { name: PersonName, password: Text, role: GivenRole }

fn add_account(admin: Staff<Text>, request: Request, new: NewAccount) -> Response {
  hash = members.hash_password(new.password, accounts)
  idempotency_sql.write(request, http.caller_of_staff(admin), tx => {
    added = members.add_account(edit tx, new.name, hash, accounts)
    members.set_role(edit tx, added.id, Int(new.role), members.as_staff(admin), accounts)
    show(201, Member { ..added.to_member(), role: Int(new.role) })
  })
}

data Accounts is Json { items: List<Account> }

fn list_accounts(_: Staff<Text>) -> Accounts {
  Accounts { items: members_sql.list().items.map(Account.of) }
}

// An account is never deleted or renamed, so a name in the ledger always means the same person.
fn disable_account(admin: Staff<Text>, edit tx: Tx, id: Str) {
  members.disable(edit tx, id, members.as_staff(admin), accounts)
}
