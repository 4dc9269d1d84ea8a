import keys { FakeKeys }
import server/scenarios { Reply, TestClient, anonymous }
import server/test_db
import ./bodies { gb_2027, gb_2028, year_of }
import ./desk { add_gb, gilt_desk, hire, issue_key, with_server }
import ./samples { first_days }

with scenarios, Keys, KeyChecks = FakeKeys.with_keys([("DATABASE_URL", "".bytes)])

test "a calendar is added once, and shows its years and their holidays in order" {
  with_server(() => {
    (clerk, auditor) = (hire("ann", "clerk"), hire("bo", "auditor"))
    added = clerk.post("/calendars", `{"code":"GB"}`)
    expect added.status() == 201 and added.body == `{"code":"GB","years":[]}`
    again = clerk.post("/calendars", `{"code":"GB"}`)
    expect again.status() == 409 and again.text_at("code") == "code_taken"
    expect clerk.post("/calendars", `{"code":"gb"}`).status() == 400

    // 1 January 2028 is a Saturday.
    expect clerk.post("/calendars/GB/years", year_of(2028, ["12-25", "01-01"])).status() == 201
    entered = hire("cy", "clerk").post("/calendars/GB/years", year_of(2027, []))
    expect entered.status() == 201 and entered.body == auditor.get("/calendars/GB").body
    expect entered.int_at("years.size") == 2
    expect entered.int_at("years.0.year") == 2027 and entered.json_at("years.0.holidays") == "[]"
    expect entered.text_at("years.0.recorded_by") == "cy"
    expect entered.text_at("years.0.recorded_at").starts_with("2027-03-01T09:")
    expect entered.json_at("years.1.holidays") == `["2028-01-01","2028-12-25"]`
    expect entered.text_at("years.1.recorded_by") == "ann"
  })
}

test "calendars are listed by code, a page at a time" {
  with_server(() => {
    clerk = hire("ann", "clerk")
    for code in ["US", "GB", "JP"] { _ = clerk.post("/calendars", "\{\"code\":\"{code}\"}") }
    page = hire("bo", "auditor").get("/calendars?limit=2")
    expect page.json_at("items") == `[{"code":"GB"},{"code":"JP"}]`
    expect clerk.get("/calendars?after={page.text_at("next")}").json_at("items")
      == `[{"code":"US"}]`
  })
}

test "a year that's refused changes nothing" {
  with_server(() => {
    clerk = hire("ann", "clerk")
    add_gb(clerk)
    before = clerk.get("/calendars/GB").body

    again = clerk.post("/calendars/GB/years", year_of(2027, ["07-01"]))
    expect again.status() == 409 and again.text_at("code") == "year_entered"
    for body in [
      Text(`{"year":2028,"holidays":["2029-01-01"]}`),
      Text(`{"year":2028}`),
      year_of(2028, ["01-03", "04-14", "01-03"]),
      year_of(2028, ["02-30"]),
      year_of(2028, first_days(101)),
      year_of(1899, []),
      year_of(2201, []),
    ] {
      expect clerk.post("/calendars/GB/years", body).status() == 400
    }

    expect clerk.post("/calendars/XX/years", gb_2028()).status() == 404
    expect clerk.get("/calendars/GB").body == before

    for body in [year_of(2028, first_days(100)), year_of(1900, []), year_of(2200, [])] {
      expect clerk.post("/calendars/GB/years", body).status() == 201
    }
  })
}

// Unlike `year_of` and `correct`, these two take whole dates, which may be in another year.
fn post_dates(clerk: TestClient, year: Int, dates: List<Text>) -> Reply {
  clerk.post("/calendars/GB/years", json.object().put("year", year).put("holidays", dates).finish())
}

fn put_dates(clerk: TestClient, year: Int, dates: List<Text>) -> Reply {
  clerk.put("/calendars/GB/years/{year}", json.object().put("holidays", dates).finish())
}

fn complaint(reply: Reply) -> Text {
  expect reply.status() == 400
  reply.text_at("error")
}

test "of a list's faults, a new year is told of a stray date first, and a correction of a repeat" {
  with_server(() => {
    clerk = gilt_desk()
    twice: List<Text> = ["2029-01-01", "2029-01-01"]
    expect complaint(post_dates(clerk, 2028, twice)) == "each holiday must be in that year"
    expect complaint(put_dates(clerk, 2027, twice)) == "a holiday can't be repeated"

    too_many = (first_days(100) + ["01-01"]).map(day => "2029-{day}")
    expect complaint(post_dates(clerk, 2028, too_many)) == "a year can have at most 100 holidays"
    expect complaint(put_dates(clerk, 2027, too_many)) == "a year can have at most 100 holidays"
  })
}

test "a list that's far too long is refused as it's read, by its field's name" {
  with_server(() => {
    (clerk, dates) = (gilt_desk(), first_days(365).map(day => "2027-{day}"))
    for reply in [post_dates(clerk, 2027, dates), put_dates(clerk, 2027, dates)] {
      expect complaint(reply) == "holidays: a year can have at most 100 holidays"
    }
  })
}

test "a list with a repeat is told of that, even under an Idempotency-Key that has been used" {
  with_server(() => {
    sender = gilt_desk().with_header("idempotency-key", "year 1")
    expect post_dates(sender, 2028, []).status() == 201
    twice: List<Text> = ["2028-01-03", "2028-01-03"]
    for reply in [post_dates(sender, 2028, twice), put_dates(sender, 2028, twice)] {
      expect complaint(reply) == "a holiday can't be repeated"
    }
  })
}

test "a correction's list is checked if its year isn't entered, but not if that's out of range" {
  with_server(() => {
    clerk = gilt_desk()
    expect complaint(put_dates(clerk, 2028, ["2029-01-01"])) == "each holiday must be in that year"
    expect put_dates(clerk, 2201, ["2029-01-01"]).status() == 404
    expect put_dates(clerk, 2201, ["2201-01-01", "2201-01-01"]).status() == 404
  })
}

test "an auditor can't change a calendar, and a key or a stranger can't even read one" {
  with_server(() => {
    add_gb(hire("ann", "clerk"))
    (auditor, booking_system) = (hire("bo", "auditor"), issue_key().1)
    for (client, status) in [(auditor, 403), (copy booking_system, 401), (anonymous(), 401)] {
      expect client.post("/calendars", `{"code":"US"}`).status() == status
      expect client.post("/calendars/GB/years", gb_2028()).status() == status
      expect client.put("/calendars/GB/years/2027", `{"holidays":[]}`).status() == status
      expect client.delete("/calendars/GB").status() == status
    }

    for path in ["/calendars", "/calendars/GB"] {
      expect booking_system.get(path).status() == 401 and anonymous().get(path).status() == 401
    }
  })
}

test "a calendar is deleted with its own years, and can be added again with none" {
  with_server(() => {
    clerk = hire("ann", "clerk")
    add_gb(clerk)
    expect clerk.post("/calendars", `{"code":"US"}`).status() == 201
    expect clerk.post("/calendars/US/years", gb_2027()).int_at("years.size") == 1

    expect clerk.delete("/calendars/GB").status() == 204
    expect clerk.get("/calendars/GB").status() == 404
    expect clerk.delete("/calendars/GB").status() == 404
    expect test_db.rows("select year from calendar_year").size == 1

    expect clerk.post("/calendars", `{"code":"GB"}`).status() == 201
    expect clerk.get("/calendars/GB").json_at("years") == "[]"
  })
}
