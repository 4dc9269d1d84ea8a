// What a start does with ADMIN_NAME and ADMIN_PASSWORD, and when it warns about them.
import keys { FakeKeys }
import server/scenarios {
  Checkpoint, Reply, TestClient, TestHost, anonymous, as_user, becomes_true, checkpoint, host,
  main_host, start, start_command, wait,
}
import server/test_db
import ./desk {
  admin_settings, hire, listed_texts, new_account, password_of, signed_in, try_password,
  with_server,
}

with scenarios, Keys, KeyChecks = FakeKeys.with_keys([("DATABASE_URL", "".bytes)])

const first_password: Text = password_of("admin")

type Warning = not_working | not_added | other(Text)

fn warnings_in(log: [Text]) -> List<Warning> {
  log.filter(line => line.contains("WARNING")).map(line => {
    if line.contains("no working admin has the admin's name") { return Warning.not_working }
    if line.contains("the admin can't be added") { Warning.not_added } else { Warning.other(line) }
  })
}

// Restarts the server, which has to go on serving, and returns its warnings.
fn start_as(name: Str, password: Str = first_password) -> List<Warning> {
  since = checkpoint()
  start(admin_settings(name, password))
  expect anonymous().get("/healthz").status() == 200
  warnings_in(since.log_lines())
}

// Begins to start another copy of the server, on a machine of its own.
fn start_copy(machine: Str, name: Str) -> TestHost {
  url = test_db.url.replace("127.0.0.1", "server")
  _ = host(machine)
    .start_command("DATABASE_URL={url} ADMIN_NAME={name} ADMIN_PASSWORD='{first_password}'")
  host(machine)
}

fn is_serving(machine: TestHost) -> Bool { Checkpoint {}.was_logged("listening on", machine) }

fn admin_named(name: Str) -> TestClient {
  as_user(name).with_login(try_password(name, first_password))
}

fn account_names() -> List<Text> { listed_texts(signed_in("admin").get("/accounts"), "name") }

// Disables the account that's listed at this position, and returns the status.
fn disable(admin: TestClient, at: Int) -> Int {
  admin.post("/accounts/{admin.get("/accounts").text_at("items.{at}.id")}/disable", "").status()
}

test "a new admin can shut out the one who was lost" {
  with_server(() => {
    lost = signed_in("admin")
    expect start_as("successor") == []
    admin = admin_named("successor")
    id = admin.get("/accounts").text_at("items.0.id")
    expect admin.post("/accounts/{id}/disable", "").status() == 204
    expect lost.get("/trades").status() == 401
    expect try_password("admin", password_of("admin")).status() == 403
  })
}

test "the latest admin can shut out anyone else, and nobody can shut out a later admin" {
  (by, target) = (each(0..5), each(0..5))
  with_server(() => {
    var admins: List<TestClient> = [admin_named("admin")]
    for name in ["second", "third"] {
      expect start_as(name) == []
      admins.push(admin_named(name))
    }

    people = admins + [hire("ann", "clerk"), hire("bo", "auditor")]

    // A copy that still has the old settings doesn't put the first admin back on top.
    expect start_as("admin") == []
    listed = admin_named("admin").get("/accounts")
    expect List.filled_by(5, at => listed.text_at("items.{at}.role"))
      == ["admin", "admin", "admin", "clerk", "auditor"]

    may_disable = by < admins.size and (target < by or target >= admins.size)
    reply = people[by].post("/accounts/{listed.text_at("items.{target}.id")}/disable", "")
    expect reply.status() == if may_disable { 204 } else { 403 }
    for at, person in people {
      expect person.get("/trades").status() == if may_disable and at == target { 401 } else { 200 }
    }
  })
}

test "neither a restart nor a second copy warns about an admin who works" {
  with_server(() => {
    expect is_serving(main_host()) and warnings_in(Checkpoint {}.log_lines()) == []
    expect start_as("admin") == []
    expect start_as("ADMIN") == []

    since = checkpoint()
    other = start_copy("other", "admin")
    expect becomes_true(1m, () => is_serving(other))
    expect warnings_in(since.log_lines()) == []
    expect account_names() == ["admin"]
  })
}

test "a restart with another password, or none, doesn't warn or change the admin's" {
  with_server(() => {
    expect start_as("admin", "another password") == []
    expect start_as("admin", "") == []  // An empty setting counts as one that isn't set.
    expect try_password("admin", first_password).status() == 200
    expect try_password("admin", "another password").status() == 401
  })
}

test "a start as an earlier admin doesn't warn, or put them back on top" {
  with_server(() => {
    for name in ["second", "second", "admin"] { expect start_as(name) == [] }
    expect account_names() == ["admin", "second"]
    expect disable(admin_named("admin"), 1) == 403
    expect disable(admin_named("second"), 0) == 204
  })
}

test "a start as a disabled admin warns, and leaves them disabled" {
  with_server(() => {
    expect start_as("second") == []
    expect disable(admin_named("second"), 0) == 204
    expect start_as("admin") == [:not_working]
    expect try_password("admin", first_password).status() == 403
    expect start_as("second") == []
  })
}

test "a start as a clerk or an auditor warns, and leaves their role and password" {
  role = each("clerk", "auditor")
  with_server(() => {
    _ = hire("ann", role)
    expect start_as("ann") == [:not_working]
    expect try_password("ann", password_of("ann")).text_at("role") == role
    expect try_password("ann", first_password).status() == 401
  })
}

test "a start warns if its new admin can't be added" {
  with_server(() => {
    expect start_as("second", "x") == [:not_added]
    expect account_names() == ["admin"]
  })
}

// There are few names, so that steps often meet an account that's there already.
table Name | text: Str        | in_capitals: Str {
  admin    | "admin"          | "ADMIN"
  plain    | "ann"            | "Ann"
  accented | "émile"          | "ÉMILE"
  address  | "bo@example.com" | "BO@Example.com"
}

table GivenPassword | text: Str               | is_allowed: Bool {
  first             | "the password of admin" | true
  another           | "another password"      | true
  short             | "x"                     | false
  unset             | ""                      | false
}

type Step =
  | start(Name, is_in_capitals: Bool, GivenPassword)
  | hire(Name, is_clerk: Bool)
  | disable(Name)

// What an account should be. The model lists them in the order that they were added.
data Person { name: Name, password: Text, role: Text, is_disabled: Bool = false }

fn Person.is_working_admin(self) -> Bool { @role == "admin" and not @is_disabled }
fn Person.log_in(self) -> Reply { try_password(@name.text, @password) }

fn stored_accounts() -> List<List<Text?>> { test_db.rows("select * from st_member") }

fn take_step(edit people: List<Person>, step: Step) {
  latest = people.last_where(person => person.role == "admin") else panic("there's always one")
  admin = as_user(latest.name.text).with_login(latest.log_in())
  match step {
    :start(name, is_in_capitals, password) => {
      before = stored_accounts()
      warnings = start_as(if is_in_capitals { name.in_capitals } else { name.text }, password.text)
      if password.is_allowed and not people.any(person => person.name == name) {
        people.push(Person { name, password: password.text, role: "admin" })
      }

      works = people.any(person => person.name == name and person.is_working_admin())
      expect warnings.size == if works { 0 } else { 1 }
      after = stored_accounts()
      expect after.size == people.size and before.all(row => after.has(row))
    }
    :hire(name, is_clerk) => {
      if people.any(person => person.name == name) { return }
      role = if is_clerk { "clerk" } else { "auditor" }
      expect admin.post("/accounts", new_account(name.text, role)).status() == 201
      people.push(Person { name, password: password_of(name.text), role })
    }
    :disable(name) => {
      if name == latest.name { return }
      at = people.find_where(person => person.name == name) else return
      expect disable(admin, at) == 204
      people[at].is_disabled = true
    }
  }
}

test "any start warns exactly when no working admin has its name, and changes no account" (
  steps: [Step; 10],
) {
  set_time_limit(5m)
  with_server(() => {
    var people: List<Person> = [Person { name: :admin, password: first_password, role: "admin" }]
    for step in steps { take_step(edit people, step) }

    // Whatever came before, each name gets the right answer at the end.
    for name in Name.all { take_step(edit people, :start(name, false, :unset)) }
    for person in people {
      reply = person.log_in()
      if person.is_disabled {
        expect reply.status() == 403
      } else {
        expect reply.text_at("role") == person.role
      }
    }
  })
}

// Starts one copy, and freezes it at each point of its start in turn, while another copy starts.
// Neither may warn. Returns the accounts' names as the first was frozen, and a second later.
fn overlap_starts(slow_name: Str, quick_name: Str) -> (List<Text>, List<Text>) {
  last_ms = 250
  (delay_ms, since) = (each(0..=last_ms), checkpoint())
  slow = start_copy("slow", slow_name)
  wait(1ms * delay_ms)
  if delay_ms == last_ms { expect is_serving(slow) }  // So no point was left out.

  slow.pause(2s)
  quick = start_copy("quick", quick_name)
  at_first = account_names()
  wait(1s)
  meanwhile = account_names()
  expect becomes_true(1m, () => is_serving(slow) and is_serving(quick))
  expect warnings_in(since.log_lines()) == []
  (at_first, meanwhile)
}

test "a copy doesn't warn if another adds its new admin, at any point in its start" {
  set_time_limit(5m)
  with_server(() => {
    _ = overlap_starts("second", "second")
    expect account_names() == ["admin", "second"]
  })
}

test "if two starts with new names overlap, the admin who's added later can disable the other" {
  set_time_limit(5m)
  with_server(() => {
    (at_first, meanwhile) = overlap_starts("slow", "quick")
    (slow_at, quick_at) = if account_names()[1] == "slow" { (1, 2) } else { (2, 1) }
    is_slow_on_top = disable(admin_named("slow"), quick_at) == 204
    if not is_slow_on_top { expect disable(admin_named("quick"), slow_at) == 204 }

    // Nobody outranks an admin who was added after them.
    for names in [at_first, meanwhile] {
      if names.size == 2 { expect is_slow_on_top == names.has("quick") }
    }
  })
}
