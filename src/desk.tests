// What the scenes share. They run the real server beside an empty database, on a simulated network
// and clock.
import json
import sql
import server/db { Schema }
import server/scenarios { Reply, TestClient, anonymous, as_user }
import server/test_db
import ./database
import ./main
import ./samples

// The database starts with `migrations` applied, and the rows of `inserts`. The server runs any
// later migrations itself.
pub fn with_database(migrations: [db.Step], inserts: [Sql], scene: fn()) {
  settings = admin_settings("admin", password_of("admin"))
  test_db.run(main.main, migrations, settings: settings, inserts: inserts, scene)
}

pub fn with_server(scene: fn()) { with_database(database.Migrations.steps, [], scene) }

pub fn admin_settings(name: Str, password: Str) -> List<Text> {
  ["ADMIN_NAME={name}", "ADMIN_PASSWORD={password}"]
}

pub fn password_of(name: Str) -> Text { "the password of {name}" }

pub fn try_password(name: Str, password: Str) -> Reply {
  anonymous().post("/login", json.object().put("name", name).put("password", password).finish())
}

pub fn signed_in(name: Str) -> TestClient {
  as_user(name).with_login(try_password(name, password_of(name)))
}

pub fn new_account(name: Str, role: Str) -> Text {
  json.object().put("name", name).put("password", password_of(name)).put("role", role).finish()
}

pub fn hire(name: Str, role: Str) -> TestClient {
  expect signed_in("admin").post("/accounts", new_account(name, role)).status() == 201
  signed_in(name)
}

// It has the terms of `samples.five_percent`.
pub const sample_bond: Str = """
  \{"code":"DESK-2035","coupon_rate":5,"frequency":"semiannual","day_count":"actual_actual",
  "issue_date":"2025-03-15","maturity_date":"2035-03-15","coupon_day":15,"ex_coupon_days":7}
  """

// Returns a clerk, who has entered the sample bond.
pub fn open_desk() -> TestClient {
  clerk = hire("ann", "clerk")
  expect clerk.post("/bonds", sample_bond).status() == 201
  clerk
}

// It accrues 15,745.86.
pub const sample_trade: Str = """
  \{"reference":"T-1","bond":"DESK-2035","quantity":1000000,"price":99.5,
  "settlement_date":"2027-01-07"}
  """

// Returns the trade's path.
pub fn book_sample(booker: TestClient) -> Text {
  "/trades/{booker.post("/trades", sample_trade).int_at("id")}"
}

// Returns a new key's id, and a client that sends the key.
pub fn issue_key() -> (Text, TestClient) {
  body = json.object().put("label", "booking system").put("password", password_of("admin")).finish()
  reply = signed_in("admin").post("/keys", body)
  client = as_user("booking system").with_header("authorization", "Bearer {reply.text_at("key")}")
  (reply.text_at("id"), client)
}

// The body that enters a year. Each holiday is written as MM-DD.
pub fn year_of(year: Int, holidays: [Text]) -> Text {
  json.object().put("year", year).put("holidays", holidays.map(day => "{year}-{day}")).finish()
}

pub fn correct(client: TestClient, holidays: [Text], year: Int = 2027, code: Str = "GB") -> Reply {
  body = json.object().put("holidays", holidays.map(day => "{year}-{day}")).finish()
  client.put("/calendars/{code}/years/{year}", body)
}

pub fn gb_2027() -> Text { year_of(2027, samples.holidays_2027) }
pub fn gb_2028() -> Text { year_of(2028, samples.holidays_2028) }

// Adds the calendar GB, with only 2027.
pub fn add_gb(clerk: TestClient) {
  expect clerk.post("/calendars", `{"code":"GB"}`).status() == 201
  expect clerk.post("/calendars/GB/years", gb_2027()).status() == 201
}

// It pays on 7 June and 7 December, and goes ex-coupon 7 of GB's business days before.
pub const sample_gilt: Str = """
  \{"code":"GILT","coupon_rate":4.25,"frequency":"semiannual","day_count":"actual_actual",
  "issue_date":"2025-06-07","maturity_date":"2035-06-07","coupon_day":7,"ex_coupon_days":7,
  "calendar":"GB"}
  """

pub fn january_gilt() -> Text { sample_gilt.replace("-06-07", "-01-07") }

// Returns a clerk, who has entered GB and the bond.
pub fn gilt_desk(bond: Str = sample_gilt) -> TestClient {
  clerk = hire("ann", "clerk")
  add_gb(clerk)
  expect clerk.post("/bonds", bond).status() == 201
  clerk
}

// Its reference is the bond's code and the day.
pub fn gilt_trade(day: Str, bond: Str = "GILT") -> Text {
  sample_trade
    .replace("DESK-2035", bond)
    .replace("1000000", "10000000")
    .replace("2027-01-07", day)
    .replace("T-1", "{bond}/{day}")
}

pub fn book_gilt(client: TestClient, day: Str) -> Reply { client.post("/trades", gilt_trade(day)) }

// Amends the first trade's settlement date.
pub fn move_to(client: TestClient, day: Str) -> Reply {
  client.post("/trades/1/amendments", json.object().put("settlement_date", day).finish())
}

// The status, and a refusal's code if it has one.
pub fn outcome(reply: Reply) -> Text {
  if reply.status() < 400 or not reply.body.contains(`"code"`) { return "{reply.status()}" }
  "{reply.status()} {reply.text_at("code")}"
}

// The amount in the reply to an edit that has to be accepted, as it's written there.
pub fn net_accrued(reply: Reply) -> Text {
  expect reply.status() == 201
  reply.json_at("net_accrued")
}

// One field of each item in a list.
pub fn listed_texts(reply: Reply, field: Str) -> List<Text> {
  List.filled_by(reply.int_at("items.size"), at => reply.text_at("items.{at}.{field}"))
}

// The first column of each row that the query finds.
pub fn stored(query: Sql) -> List<Text> {
  test_db.rows(query).map(columns => columns[0] else panic("the query has no nulls"))
}

pub const entry_amounts: Sql = "select amount from entry order by trade_id, number"

pub const entry_lines: Sql =
  "select concat_ws(' ', event, kind, amount) from entry order by trade_id, number"
