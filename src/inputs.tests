// No route for trades, bonds or calendars acts on a request that it has only partly understood.
import keys { FakeKeys }
import server/scenarios { Reply, TestClient, anonymous, served_routes }
import server/test_db
import ./bodies { gb_2028, gilt_trade, sample_bond }
import ./desk {
  book_in_march, book_sample, entry_lines, gilt_desk, hire, issue_key, listed_texts, net_accrued,
  open_desk, send_bond, signed_in, stored, with_server,
}

with scenarios, Keys, KeyChecks = FakeKeys.with_keys([("DATABASE_URL", "".bytes)])

// A request that works, if those before it in `examples` have been sent. `takes` has its route's
// query parameters.
type Example { route: Text, target: Text, body: Text = "", takes: List<Text> = [] }

fn examples() -> List<Example> {
  [
    Example { route: "POST /calendars", target: "/calendars", body: `{"code":"US"}` },
    Example { route: "GET /calendars", target: "/calendars", takes: ["after", "limit"] },
    Example { route: "GET /calendars/:code", target: "/calendars/US" },
    Example {
      route: "POST /calendars/:code/years",
      target: "/calendars/US/years",
      body: gb_2028(),
    },
    Example {
      route: "PUT /calendars/:code/years/:year",
      target: "/calendars/US/years/2028",
      body: `{"holidays":[]}`,
    },
    Example { route: "DELETE /calendars/:code", target: "/calendars/US" },
    Example { route: "POST /bonds", target: "/bonds", body: sample_bond.json() },
    Example { route: "GET /bonds", target: "/bonds", takes: ["after", "limit"] },
    Example { route: "GET /bonds/:code", target: "/bonds/GILT" },
    Example {
      route: "GET /bonds/:code/coupons",
      target: "/bonds/GILT/coupons?year=2027",
      takes: ["year"],
    },
    Example { route: "DELETE /bonds/:code", target: "/bonds/DESK-2035" },
    Example { route: "POST /trades", target: "/trades", body: gilt_trade("2027-03-01").json() },
    Example { route: "GET /trades", target: "/trades", takes: ["reference", "after", "limit"] },
    Example { route: "GET /trades/:id", target: "/trades/1" },
    Example {
      route: "POST /trades/:id/amendments",
      target: "/trades/1/amendments",
      body: `{"price":99}`,
    },
    Example { route: "GET /trades/:id/amendments", target: "/trades/1/amendments" },
    Example { route: "GET /trades/:id/entries.csv", target: "/trades/1/entries.csv" },
    Example { route: "POST /trades/:id/cancellation", target: "/trades/1/cancellation" },
  ]
}

fn Example.send(self, client: TestClient) -> Reply {
  client.call(@route.cut(' ').0, @target, @body)
}

// Calls `check` on each route's example, which mustn't change a row, and then sends the example.
fn for_each_route(check: fn(TestClient, Example)) {
  with_server(() => {
    clerk = gilt_desk()
    for example in examples() {
      before = test_db.read_rows()
      check(clerk, example)
      expect test_db.read_rows() == before
      expect example.send(clerk).status() < 300
    }
  })
}

test "each route for trades, bonds and calendars has an example" {
  with_server(() => {
    served = served_routes()
      .filter(((_, path)) => ["/trades", "/bonds", "/calendars"].any(top => path.starts_with(top)))
      .map(((method, path)) => "{method} {path}")
    expect served.sorted() == examples().map(example => example.route).sorted()
  })
}

test "a write whose body has anything that it doesn't take is refused, and changes nothing" {
  for_each_route((clerk, example) => {
    if example.route.starts_with("GET ") { return }
    fields = if example.body.is_empty() { "}" } else { ",{example.body[1..]}" }
    extras = [`"part":1`, `"part":null`, `"":{}`].map(extra => "\{{extra}{fields}")
    for body in extras + ["[]", "null", "0", `""`, " ", "junk", "\{}\{}", "{example.body}[]"] {
      expect Example { ..example, body }.send(clerk).status() == 400
    }
  })
}

fn Example.with_query(self, more: Str) -> Example {
  Example { ..self, target: "{@target}{if @target.contains("?") { "&" } else { "?" }}{more}" }
}

test "a query parameter that a route doesn't take is refused by name, and changes nothing" {
  set_time_limit(2m)
  names = ["reference", "year", "after", "limit", "Limit", "years", "yea", "code", "number"]
  for_each_route((clerk, example) => {
    for at, name in names.filter(name => not example.takes.has(name)) {
      refused = example.with_query(name + ["=1", "=", ""][at % 3]).send(clerk)
      expect refused.status() == 400 and refused.text_at("field") == name
      expect refused.text_at("error").contains(name)
    }

    for odd in ["=1", "%FF=1", "%", "limit[]=1", "limit+=1"] {
      expect example.with_query(odd).send(clerk).status() == 400
    }
  })
}

test "a parameter that's misspelt is named, and not the one that's then missing" {
  with_server(() => {
    expect gilt_desk().get("/bonds/GILT/coupons?yaer=2027").text_at("field") == "yaer"
  })
}

test "each list is still paged, and the routes for accounts still ignore a query" {
  with_server(() => {
    clerk = gilt_desk()
    expect send_bond(clerk, sample_bond).status() == 201
    expect clerk.post("/calendars", `{"code":"DE"}`).status() == 201
    for (path, second) in [("/bonds", "GILT"), ("/calendars", "GB")] {
      next = clerk.get("{path}?limit=1").text_at("next")
      expect clerk.get("{path}?limit=1&after={next}").text_at("items.0.code") == second
    }

    expect signed_in("admin").get("/accounts?x=1").status() == 200
    expect clerk.post("/logout?x=1", "").status() < 300
  })
}

test "a caller who may not use a route is told that first" {
  with_server(() => {
    (auditor, key) = (hire("bo", "auditor"), issue_key().1)
    for example in examples() {
      odd = example.with_query("x=1")
      expect odd.send(anonymous()).status() == 401
      if not odd.route.starts_with("GET ") { expect odd.send(auditor).status() == 403 }
      if not odd.target.starts_with("/trades") { expect odd.send(key).status() == 401 }
    }
  })
}

// ## Slips that would change or find the wrong trade

test "a cancellation that asks for anything more is refused, and the trade can be amended" {
  with_server(() => {
    clerk = gilt_desk()
    book_in_march(clerk, "T-1")
    for body in [`{"quantity": 4000000}`, `{"number": 7}`, `[]`, `junk`] {
      expect clerk.post("/trades/1/cancellation", body).status() == 400
    }

    expect clerk.post("/trades/1/cancellation?quantity=4000000", "").status() == 400
    expect clerk.get("/trades/1").json_at("is_cancelled") == "false"
    expect stored(entry_lines) == ["booking accrual 98076.92"]

    amended = clerk.post("/trades/1/amendments", `{"quantity":6000000}`)
    expect net_accrued(amended) == "58846.15" and amended.int_at("amendments") == 1
  })
}

test "a cancellation has no body, or an empty object" {
  with_server(() => {
    clerk = gilt_desk()
    for at, body in ["", `{}`, " \{ }\n"] {
      book_in_march(clerk, "T-{at}")
      expect net_accrued(clerk.post("/trades/{at + 1}/cancellation", body)) == "0.00"
      expect stored(entry_lines)[2 * at..]
        == ["booking accrual 98076.92", "cancellation reversal -98076.92"]
    }
  })
}

test "a blank reference is refused, and doesn't find another trade" {
  with_server(() => {
    clerk = open_desk()
    _ = book_sample(clerk)
    expect clerk.get(each("/trades?reference=", "/trades?reference")).status() == 400
  })
}

test "a mistyped filter is refused by name, and finds no other trade" {
  with_server(() => {
    clerk = gilt_desk()
    for reference in ["T-1", "T-2"] { book_in_march(clerk, reference) }
    for (query, name) in [
      ("refrence=T-2", "refrence"),
      ("Reference=T-2", "Reference"),
      ("bond=GILT", "bond"),
      ("reference=T-2&x=1", "x"),
    ] {
      refused = clerk.get("/trades?{query}")
      expect refused.status() == 400 and refused.text_at("error").contains(name)
    }

    first = clerk.get("/trades?limit=1")
    expect listed_texts(first, "reference") == ["T-1"]
    expect listed_texts(clerk.get("/trades?after={first.text_at("next")}"), "reference") == ["T-2"]
    expect listed_texts(clerk.get("/trades?reference=T-2"), "reference") == ["T-2"]
    expect listed_texts(clerk.get("/trades?%72eference=T-2&"), "reference") == ["T-2"]
    expect anonymous().get("/trades?refrence=T-2").status() == 401
  })
}

test "an amendment's number in the query is refused, as is a filter that a route lacks" {
  with_server(() => {
    clerk = gilt_desk()
    book_in_march(clerk, "T-1")
    for target in [
      "/bonds?code=GILT",
      "/calendars?code=GB",
      "/trades/1/entries.csv?from=2028-01-01",
      "/bonds/GILT/coupons?year=2027&x=1",
    ] {
      expect clerk.get(target).status() == 400
    }

    expect clerk.post("/trades/1/amendments?number=7", `{"quantity": 5}`).status() == 400
    expect clerk.get("/trades/1/amendments").int_at("items.size") == 0

    coupons = clerk.get("/bonds/GILT/coupons?year=2027")
    expect [0, 1].map(at => coupons.text_at("items.{at}.ex_coupon_date"))
      == ["2027-05-26", "2027-11-26"]
  })
}

test "a deletion takes an empty object, and shutting someone out ignores its body" {
  with_server(() => {
    (clerk, auditor, admin) = (gilt_desk(), hire("bo", "auditor"), signed_in("admin"))
    for path in ["/bonds/GILT", "/calendars/GB"] {
      expect clerk.call("DELETE", path, `{}`).status() == 204
    }

    (key_id, booking_system) = issue_key()
    auditor_id = admin.get("/accounts").text_at("items.2.id")
    expect admin.call("DELETE", "/keys/{key_id}", "junk").status() == 204
    expect clerk.post("/logout", "junk").status() == 204
    expect admin.post("/accounts/{auditor_id}/disable", "junk").status() == 204
    for client in [booking_system, clerk, auditor] { expect client.get("/trades").status() == 401 }
  })
}
