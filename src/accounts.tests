import keys { FakeKeys }
import server/scenarios { as_user }
import ./desk { hire, new_account, password_of, signed_in, try_password, with_server }

with scenarios, Keys, KeyChecks = FakeKeys.with_keys([("DATABASE_URL", "".bytes)])

test "the admin from the settings logs in, but only with their password" {
  with_server(() => {
    expect try_password("admin", password_of("admin")).text_at("name") == "admin"
    expect try_password("admin", "a wrong guess").status() == 401
  })
}

test "only the admin adds accounts, for clerks and auditors" {
  with_server(() => {
    (admin, ann) = (signed_in("admin"), hire("ann", "clerk"))
    expect ann.post("/accounts", new_account("bo", "auditor")).status() == 403
    expect admin.post("/accounts", new_account("bo", "admin")).status() == 400
    expect admin.post("/accounts", new_account("Ann", "auditor")).status() == 409
    expect admin.post("/accounts", new_account("bo", "auditor")).text_at("role") == "auditor"

    listed = admin.get("/accounts")
    expect listed.int_at("items.size") == 3 and listed.text_at("items.1.role") == "clerk"
  })
}

test "a disabled account is shut out at once" {
  with_server(() => {
    (admin, ann) = (signed_in("admin"), hire("ann", "clerk"))
    id = admin.get("/accounts").text_at("items.1.id")
    expect admin.post("/accounts/{id}/disable", "").status() == 204
    expect ann.post("/logout", "").status() == 401
    expect try_password("ann", password_of("ann")).status() == 403
  })
}

test "a new password ends the old sessions, and logging out ends the new one" {
  with_server(() => {
    before = hire("ann", "clerk")
    body = `{"old_password":"the password of ann","new_password":"only ann knows this"}`
    after = as_user("ann").with_login(before.post("/password", body))
    expect before.post("/logout", "").status() == 401
    expect after.post("/logout", "").status() == 204
    expect after.post("/logout", "").status() == 401
    expect try_password("ann", "only ann knows this").status() == 200
  })
}
