// Inputs that refuse what the library would ignore. Whoever sends more than a route takes meant
// something else by the request, so it mustn't be carried out.
import error
import format
import json { Json }
import url
import server/http { Input }

pub data NoFields is Json, http.Query {}

// For a write that takes no body. It allows an empty JSON object too.
pub type NoBody {}

pub NoBody is Input {
  source = :body
  fn read(request: http.Request, _name: Str) -> NoBody {
    sent = request.any_sent().body()
    if sent.is_empty() { return NoBody {} }
    _ = json.decode_strict<NoFields>(sent) catch _ {
      fail error.bad_request("this request takes no body, or an empty JSON object")
    }

    NoBody {}
  }
}

// Refuses any query parameter that isn't a field of A or B, which the handler takes too. It goes
// before the other inputs, so that a misspelt parameter is named, and not the one that's missing.
pub type Only<A, B = NoFields> {}
pub type NoQuery = Only<NoFields>

pub Only<A: http.Query, B: http.Query> is Input {
  source = :query
  fn read(request: http.Request, _name: Str) -> Only<A, B> {
    taken = names_in<A>() + names_in<B>()
    for param in url.parse_query(request.target().cut('?').1 else "") {
      if not taken.has(param.name) {
        fail error.with_field(
          error.bad_request("isn't a query parameter of this route"),
          param.name,
        )
      }
    }

    Only {}
  }
}

fn names_in<Q: http.Query>() -> List<Str> {
  format.names_of<Q, http.InQuery>() catch _ { panic("a query is a record") }
}
