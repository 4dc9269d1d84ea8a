// The keys that the booking system signs in with. They're the library's keys for a device, so they
// work until they're revoked, whatever becomes of the admin who made them.
import error
import json { Json }
import server/account { Password }
import server/api_keys_sql { Key }
import server/auth
import server/http { Request, Response, Staff }
import server/idempotency_sql
import server/members
import server/verbs { Verbs }
import ./access { accounts }

const device_id: Str = "booking-system"

pub fn add_routes(edit router: http.Router<Text>) {
  router.with(members.slow, group => group.write("POST /keys", add_key))
  router.read_with_access("GET /keys", list_keys)
  router.write("DELETE /keys/:id", revoke_key)
}

data NewKey is Json { label: Text, password: Password }

// A key outlasts the session that makes it, so this asks for the admin's password again.
fn add_key(admin: Staff<Text>, request: Request, new: NewKey) -> Response {
  caller = http.caller_of_staff(admin)
  members.confirm_caller(request, caller, new.password, accounts)
  idempotency_sql.write(request, caller, tx => {
    token = auth.new_prefixed_token("key_")
    options = api_keys_sql.Options { sessions: accounts.sessions() }
    rights = api_keys_sql.device_key_rights(device_id)
    key = api_keys_sql.add(edit tx, caller, new.label, token, options, rights)
    http.json(201, json.encode(key)).with_token("key", token)
  })
}

data KeyList is Json { items: List<Key> }

fn list_keys(_: Staff<Text>) -> KeyList {
  KeyList { items: api_keys_sql.list_device_keys(device_id) }
}

// A mistyped id gets 404, so that the admin doesn't take a live key for a revoked one.
fn revoke_key(admin: Staff<Text>, request: Request, id: Str) -> Response {
  if not api_keys_sql.list_device_keys(device_id).any(key => key.id == id) {
    fail error.not_found()
  }

  idempotency_sql.write(request, http.caller_of_staff(admin), tx => {
    api_keys_sql.revoke_device_keys(edit tx, device_id, id)
    http.empty(204)
  })
}
