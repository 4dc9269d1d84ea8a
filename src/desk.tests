// What the scenes share. They run the real server beside an empty database, on a simulated network
// and clock.
import json
import server/db { Schema }
import server/scenarios { Reply, TestClient, anonymous, as_user }
import server/test_db
import ./database
import ./main
import ./samples

pub fn with_server(scene: fn()) {
  settings: List<Text> = ["ADMIN_NAME=admin", "ADMIN_PASSWORD={password_of("admin")}"]
  test_db.run(main.main, database.Migrations.steps, settings: settings, scene)
}

pub fn password_of(name: Str) -> Text { "the password of {name}" }

pub fn try_password(name: Str, password: Str) -> Reply {
  anonymous().post("/login", json.object().put("name", name).put("password", password).finish())
}

pub fn signed_in(name: Str) -> TestClient {
  as_user(name).with_login(try_password(name, password_of(name)))
}

pub fn new_account(name: Str, role: Str) -> Text {
  json.object().put("name", name).put("password", password_of(name)).put("role", role).finish()
}

pub fn hire(name: Str, role: Str) -> TestClient {
  expect signed_in("admin").post("/accounts", new_account(name, role)).status() == 201
  signed_in(name)
}

// It has the terms of `samples.five_percent`.
pub const sample_bond: Str = """
  \{"code":"DESK-2035","coupon_rate":5,"frequency":"semiannual","day_count":"actual_actual",
  "issue_date":"2025-03-15","maturity_date":"2035-03-15","coupon_day":15,"ex_coupon_days":7}
  """

// Returns a clerk, who has entered the sample bond.
pub fn open_desk() -> TestClient {
  clerk = hire("ann", "clerk")
  expect clerk.post("/bonds", sample_bond).status() == 201
  clerk
}

// It accrues 15,745.86.
pub const sample_trade: Str = """
  \{"reference":"T-1","bond":"DESK-2035","quantity":1000000,"price":99.5,
  "settlement_date":"2027-01-07"}
  """

// Returns the trade's path.
pub fn book_sample(booker: TestClient) -> Text {
  "/trades/{booker.post("/trades", sample_trade).int_at("id")}"
}

// Returns a new key's id, and a client that sends the key.
pub fn issue_key() -> (Text, TestClient) {
  body = json.object().put("label", "booking system").put("password", password_of("admin")).finish()
  reply = signed_in("admin").post("/keys", body)
  client = as_user("booking system").with_header("authorization", "Bearer {reply.text_at("key")}")
  (reply.text_at("id"), client)
}

// The body that enters a year. Each holiday is written as MM-DD.
pub fn year_of(year: Int, holidays: [Text]) -> Text {
  json.object().put("year", year).put("holidays", holidays.map(day => "{year}-{day}")).finish()
}

pub fn correct(client: TestClient, holidays: [Text], year: Int = 2027, code: Str = "GB") -> Reply {
  body = json.object().put("holidays", holidays.map(day => "{year}-{day}")).finish()
  client.put("/calendars/{code}/years/{year}", body)
}

pub fn gb_2027() -> Text { year_of(2027, samples.holidays_2027) }
pub fn gb_2028() -> Text { year_of(2028, samples.holidays_2028) }

// Adds the calendar GB, with only 2027.
pub fn add_gb(clerk: TestClient) {
  expect clerk.post("/calendars", `{"code":"GB"}`).status() == 201
  expect clerk.post("/calendars/GB/years", gb_2027()).status() == 201
}

// It pays on 7 June and 7 December, and goes ex-coupon 7 of GB's business days before.
pub const sample_gilt: Str = """
  \{"code":"GILT","coupon_rate":4.25,"frequency":"semiannual","day_count":"actual_actual",
  "issue_date":"2025-06-07","maturity_date":"2035-06-07","coupon_day":7,"ex_coupon_days":7,
  "calendar":"GB"}
  """

// Returns a clerk, who has entered GB and the bond.
pub fn gilt_desk(bond: Str = sample_gilt) -> TestClient {
  clerk = hire("ann", "clerk")
  add_gb(clerk)
  expect clerk.post("/bonds", bond).status() == 201
  clerk
}

// Its reference is the bond's code and the day.
pub fn gilt_trade(day: Str, bond: Str = "GILT") -> Text {
  sample_trade
    .replace("DESK-2035", bond)
    .replace("1000000", "10000000")
    .replace("2027-01-07", day)
    .replace("T-1", "{bond}/{day}")
}
