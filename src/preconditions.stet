// Refusing a request whose headers ask for something that the server doesn't do. If it ignored
// them, it could replace or delete a file that the sender meant to keep.
import error
import server/http { Request }

pub fn require_none(request: Request) {
  if request.header_bytes("if-match") is not none {
    fail error.bad_request("this request can't be conditional, so leave out If-Match")
  }

  if request.header_bytes("if-none-match") is not none {
    fail error.bad_request("this request can't be conditional, so leave out If-None-Match")
  }

  if request.header_bytes("if-unmodified-since") is not none {
    fail error.bad_request("this request can't be conditional, so leave out If-Unmodified-Since")
  }
}
