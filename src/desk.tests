// What the scenes share. They run the real server beside an empty database, on a simulated network
// and clock.
import json
import sql
import tasks
import server/db { Schema }
import server/scenarios { Reply, TestClient, anonymous, as_user }
import server/test_db
import ./bodies { BondBody, TradeBody, gb_2027, gilt_trade, sample_bond, sample_gilt, sample_trade }
import ./database
import ./main

// The database starts with `migrations` applied, and the rows of `inserts`. The server runs any
// later migrations itself.
pub fn with_database(migrations: [db.Step], inserts: [Sql], scene: fn()) {
  settings = admin_settings("admin", password_of("admin"))
  test_db.run(main.main, migrations, settings: settings, inserts: inserts, scene)
}

pub fn with_server(scene: fn()) { with_database(database.Migrations.steps, [], scene) }

pub fn admin_settings(name: Str, password: Str) -> List<Text> {
  ["ADMIN_NAME={name}", "ADMIN_PASSWORD={password}"]
}

// ## People

pub fn password_of(name: Str) -> Text { "the password of {name}" }

pub fn try_password(name: Str, password: Str) -> Reply {
  anonymous().post("/login", json.object().put("name", name).put("password", password).finish())
}

pub fn signed_in(name: Str) -> TestClient {
  as_user(name).with_login(try_password(name, password_of(name)))
}

pub fn new_account(name: Str, role: Str) -> Text {
  json.object().put("name", name).put("password", password_of(name)).put("role", role).finish()
}

pub fn hire(name: Str, role: Str) -> TestClient {
  expect signed_in("admin").post("/accounts", new_account(name, role)).status() == 201
  signed_in(name)
}

// Returns a new key's id, and a client that sends the key.
pub fn issue_key() -> (Text, TestClient) {
  body = json.object().put("label", "booking system").put("password", password_of("admin")).finish()
  reply = signed_in("admin").post("/keys", body)
  client = as_user("booking system").with_header("authorization", "Bearer {reply.text_at("key")}")
  (reply.text_at("id"), client)
}

// ## Requests

pub fn send_bond(client: TestClient, bond: BondBody) -> Reply { client.post("/bonds", bond.json()) }

pub fn send_trade(client: TestClient, trade: TradeBody) -> Reply {
  client.post("/trades", trade.json())
}

// Returns a clerk, who has entered the sample bond.
pub fn open_desk() -> TestClient {
  clerk = hire("ann", "clerk")
  expect send_bond(clerk, sample_bond).status() == 201
  clerk
}

// Returns the trade's path.
pub fn book_sample(booker: TestClient) -> Text {
  "/trades/{send_trade(booker, sample_trade).int_at("id")}"
}

pub fn correct(client: TestClient, holidays: [Text], year: Int = 2027, code: Str = "GB") -> Reply {
  body = json.object().put("holidays", holidays.map(day => "{year}-{day}")).finish()
  client.put("/calendars/{code}/years/{year}", body)
}

// Adds the calendar GB, with only 2027.
pub fn add_gb(clerk: TestClient) {
  expect clerk.post("/calendars", `{"code":"GB"}`).status() == 201
  expect clerk.post("/calendars/GB/years", gb_2027()).status() == 201
}

// Returns a clerk, who has entered GB and the bond.
pub fn gilt_desk(bond: BondBody = sample_gilt) -> TestClient {
  clerk = hire("ann", "clerk")
  add_gb(clerk)
  expect send_bond(clerk, bond).status() == 201
  clerk
}

pub fn book_gilt(client: TestClient, day: Str) -> Reply { send_trade(client, gilt_trade(day)) }

// It's for 10,000,000, and accrues 98,076.92.
pub fn book_in_march(clerk: TestClient, reference: Str) {
  booking = TradeBody { ..gilt_trade("2027-03-01"), reference }
  expect net_accrued(send_trade(clerk, booking)) == "98076.92"
}

// Amends the first trade's settlement date.
pub fn move_to(client: TestClient, day: Str) -> Reply {
  client.post("/trades/1/amendments", json.object().put("settlement_date", day).finish())
}

// ## Replies

// The status, and a refusal's code if it has one.
pub fn outcome(reply: Reply) -> Text {
  if reply.status() < 400 or not reply.body.contains(`"code"`) { return "{reply.status()}" }
  "{reply.status()} {reply.text_at("code")}"
}

// The amount in the reply to an edit that has to be accepted, as it's written there.
pub fn net_accrued(reply: Reply) -> Text {
  expect reply.status() == 201
  reply.json_at("net_accrued")
}

// One field of each item in a list.
pub fn listed_texts(reply: Reply, field: Str) -> List<Text> {
  List.filled_by(reply.int_at("items.size"), at => reply.text_at("items.{at}.{field}"))
}

// ## The database

// The first column of each row that the query finds.
pub fn stored(query: Sql) -> List<Text> {
  test_db.rows(query).map(columns => columns[0] else panic("the query has no nulls"))
}

pub const entry_amounts: Sql = "select amount from entry order by trade_id, number"

pub const entry_lines: Sql =
  "select concat_ws(' ', event, kind, amount) from entry order by trade_id, number"

// Stands for another program, which holds the statement's lock for that long.
pub fn hold_lock(lock: sql.Statement, time: Duration) {
  with db.Pool = db.new_pool(), db.Db = test_db.of_scene() {
    db.transaction_no_retry(tx => {
      // A transaction that's idle for 3 s is ended.
      for _ in 0..20 {
        _ = tx.execute_and_count(lock)
        _ = tasks.sleep(time / 20)
      }
    })
  }
}
