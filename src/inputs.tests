// No route for trades, bonds or calendars acts on a request that it has only partly understood.
import keys { FakeKeys }
import server/scenarios { Reply, TestClient, served_routes }
import server/test_db
import ./desk { gb_2028, gilt_desk, gilt_trade, sample_bond, sample_gilt, with_server }

with scenarios, Keys, KeyChecks = FakeKeys.with_keys([("DATABASE_URL", "".bytes)])

// A request that works, if those before it in `examples` have been sent.
type Example { route: Text, target: Text, body: Text = "" }

fn examples() -> List<Example> {
  [
    Example { route: "POST /calendars", target: "/calendars", body: `{"code":"US"}` },
    Example { route: "GET /calendars", target: "/calendars" },
    Example { route: "GET /calendars/:code", target: "/calendars/US" },
    Example {
      route: "POST /calendars/:code/years",
      target: "/calendars/US/years",
      body: gb_2028(),
    },
    Example {
      route: "PUT /calendars/:code/years/:year",
      target: "/calendars/US/years/2028",
      body: `{"holidays":[]}`,
    },
    Example { route: "DELETE /calendars/:code", target: "/calendars/US" },
    Example { route: "POST /bonds", target: "/bonds", body: sample_bond },
    Example { route: "GET /bonds", target: "/bonds" },
    Example { route: "GET /bonds/:code", target: "/bonds/GILT" },
    Example { route: "GET /bonds/:code/coupons", target: "/bonds/GILT/coupons?year=2027" },
    Example { route: "DELETE /bonds/:code", target: "/bonds/DESK-2035" },
    Example { route: "POST /trades", target: "/trades", body: gilt_trade("2027-03-01") },
    Example { route: "GET /trades", target: "/trades" },
    Example { route: "GET /trades/:id", target: "/trades/1" },
    Example {
      route: "POST /trades/:id/amendments",
      target: "/trades/1/amendments",
      body: `{"price":99}`,
    },
    Example { route: "GET /trades/:id/amendments", target: "/trades/1/amendments" },
    Example { route: "GET /trades/:id/entries.csv", target: "/trades/1/entries.csv" },
    Example { route: "POST /trades/:id/cancellation", target: "/trades/1/cancellation" },
  ]
}

fn Example.send(self, client: TestClient) -> Reply {
  client.call(@route.cut(' ').0, @target, @body)
}

// Calls `check` on each route's example, which mustn't change a row, and then sends the example.
fn for_each_route(check: fn(TestClient, Example)) {
  with_server(() => {
    clerk = gilt_desk()
    for example in examples() {
      before = test_db.read_rows()
      check(clerk, example)
      expect test_db.read_rows() == before
      expect example.send(clerk).status() < 300
    }
  })
}

test "each route for trades, bonds and calendars has an example" {
  with_server(() => {
    served = served_routes()
      .filter(((_, path)) => ["/trades", "/bonds", "/calendars"].any(top => path.starts_with(top)))
      .map(((method, path)) => "{method} {path}")
    expect served.sorted() == examples().map(example => example.route).sorted()
  })
}

test "a write whose body has anything that it doesn't take is refused, and changes nothing" {
  for_each_route((clerk, example) => {
    if example.route.starts_with("GET ") { return }
    fields = if example.body.is_empty() { "}" } else { ",{example.body[1..]}" }
    extras = [`"part":1`, `"part":null`, `"":{}`].map(extra => "\{{extra}{fields}")
    for body in extras + ["[]", "null", "0", `""`, " ", "junk", "\{}\{}", "{example.body}[]"] {
      expect Example { ..example, body }.send(clerk).status() == 400
    }
  })
}
