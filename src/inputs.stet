// Inputs that refuse what the library would ignore. Whoever sends more than a route takes meant
// something else by the request, so it mustn't be carried out.
import error
import json { Json }
import server/http { Input }

// For a write that takes no body. It allows an empty JSON object too.
pub type NoBody {}
data NoFields is Json {}

pub NoBody is Input {
  source = :body
  fn read(request: http.Request, _name: Str) -> NoBody {
    sent = request.any_sent().body()
    if sent.is_empty() { return NoBody {} }
    _ = json.decode_strict<NoFields>(sent) catch _ {
      fail error.bad_request("this request takes no body, or an empty JSON object")
    }

    NoBody {}
  }
}
