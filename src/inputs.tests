// No route for trades, bonds or calendars acts on a request that it has only partly understood.
import keys { FakeKeys }
import server/scenarios { Reply, TestClient, anonymous, served_routes }
import server/test_db
import ./bodies { gb_2028, gilt_trade, sample_bond }
import ./desk { gilt_desk, hire, issue_key, send_bond, signed_in, with_server }

with scenarios, Keys, KeyChecks = FakeKeys.with_keys([("DATABASE_URL", "".bytes)])

// A request that works, if those before it in `examples` have been sent. `takes` has its route's
// query parameters.
type Example { route: Text, target: Text, body: Text = "", takes: List<Text> = [] }

fn examples() -> List<Example> {
  [
    Example { route: "POST /calendars", target: "/calendars", body: `{"code":"US"}` },
    Example { route: "GET /calendars", target: "/calendars", takes: ["after", "limit"] },
    Example { route: "GET /calendars/:code", target: "/calendars/US" },
    Example {
      route: "POST /calendars/:code/years",
      target: "/calendars/US/years",
      body: gb_2028(),
    },
    Example {
      route: "PUT /calendars/:code/years/:year",
      target: "/calendars/US/years/2028",
      body: `{"holidays":[]}`,
    },
    Example { route: "DELETE /calendars/:code", target: "/calendars/US" },
    Example { route: "POST /bonds", target: "/bonds", body: sample_bond.json() },
    Example { route: "GET /bonds", target: "/bonds", takes: ["after", "limit"] },
    Example { route: "GET /bonds/:code", target: "/bonds/GILT" },
    Example {
      route: "GET /bonds/:code/coupons",
      target: "/bonds/GILT/coupons?year=2027",
      takes: ["year"],
    },
    Example { route: "DELETE /bonds/:code", target: "/bonds/DESK-2035" },
    Example { route: "POST /trades", target: "/trades", body: gilt_trade("2027-03-01").json() },
    Example { route: "GET /trades", target: "/trades", takes: ["reference", "after", "limit"] },
    Example { route: "GET /trades/:id", target: "/trades/1" },
    Example {
      route: "POST /trades/:id/amendments",
      target: "/trades/1/amendments",
      body: `{"price":99}`,
    },
    Example { route: "GET /trades/:id/amendments", target: "/trades/1/amendments" },
    Example { route: "GET /trades/:id/entries.csv", target: "/trades/1/entries.csv" },
    Example { route: "POST /trades/:id/cancellation", target: "/trades/1/cancellation" },
  ]
}

fn Example.send(self, client: TestClient) -> Reply {
  client.call(@route.cut(' ').0, @target, @body)
}

// Calls `check` on each route's example, which mustn't change a row, and then sends the example.
fn for_each_route(check: fn(TestClient, Example)) {
  with_server(() => {
    clerk = gilt_desk()
    for example in examples() {
      before = test_db.read_rows()
      check(clerk, example)
      expect test_db.read_rows() == before
      expect example.send(clerk).status() < 300
    }
  })
}

test "each route for trades, bonds and calendars has an example" {
  with_server(() => {
    served = served_routes()
      .filter(((_, path)) => ["/trades", "/bonds", "/calendars"].any(top => path.starts_with(top)))
      .map(((method, path)) => "{method} {path}")
    expect served.sorted() == examples().map(example => example.route).sorted()
  })
}

test "a write whose body has anything that it doesn't take is refused, and changes nothing" {
  for_each_route((clerk, example) => {
    if example.route.starts_with("GET ") { return }
    fields = if example.body.is_empty() { "}" } else { ",{example.body[1..]}" }
    extras = [`"part":1`, `"part":null`, `"":{}`].map(extra => "\{{extra}{fields}")
    for body in extras + ["[]", "null", "0", `""`, " ", "junk", "\{}\{}", "{example.body}[]"] {
      expect Example { ..example, body }.send(clerk).status() == 400
    }
  })
}

fn Example.with_query(self, more: Str) -> Example {
  Example { ..self, target: "{@target}{if @target.contains("?") { "&" } else { "?" }}{more}" }
}

test "a query parameter that a route doesn't take is refused by name, and changes nothing" {
  set_time_limit(2m)
  names = ["reference", "year", "after", "limit", "Limit", "years", "yea", "code", "number"]
  for_each_route((clerk, example) => {
    for at, name in names.filter(name => not example.takes.has(name)) {
      refused = example.with_query(name + ["=1", "=", ""][at % 3]).send(clerk)
      expect refused.status() == 400 and refused.text_at("field") == name
      expect refused.text_at("error").contains(name)
    }

    for odd in ["=1", "%FF=1", "%", "limit[]=1", "limit+=1"] {
      expect example.with_query(odd).send(clerk).status() == 400
    }
  })
}

test "a parameter that's misspelt is named, and not the one that's then missing" {
  with_server(() => {
    expect gilt_desk().get("/bonds/GILT/coupons?yaer=2027").text_at("field") == "yaer"
  })
}

test "each list is still paged, and the routes for accounts still ignore a query" {
  with_server(() => {
    clerk = gilt_desk()
    expect send_bond(clerk, sample_bond).status() == 201
    expect clerk.post("/calendars", `{"code":"DE"}`).status() == 201
    for (path, second) in [("/bonds", "GILT"), ("/calendars", "GB")] {
      next = clerk.get("{path}?limit=1").text_at("next")
      expect clerk.get("{path}?limit=1&after={next}").text_at("items.0.code") == second
    }

    expect signed_in("admin").get("/accounts?x=1").status() == 200
    expect clerk.post("/logout?x=1", "").status() < 300
  })
}

test "a caller who may not use a route is told that first" {
  with_server(() => {
    (auditor, key) = (hire("bo", "auditor"), issue_key().1)
    for example in examples() {
      odd = example.with_query("x=1")
      expect odd.send(anonymous()).status() == 401
      if not odd.route.starts_with("GET ") { expect odd.send(auditor).status() == 403 }
      if not odd.target.starts_with("/trades") { expect odd.send(key).status() == 401 }
    }
  })
}
