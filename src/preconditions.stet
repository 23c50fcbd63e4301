// Refusing a request whose headers ask for something that the server doesn't do. If it ignored
// them, it could replace or delete a file that the sender meant to keep.
import error
import server/http { Request }

pub fn require_none(request: Request) {
  if request.header_bytes("if-match") is not none {
    fail error.bad_request("this request can't be conditional, so leave out If-Match")
  }

  if request.header_bytes("if-none-match") is not none {
    fail error.bad_request("this request can't be conditional, so leave out If-None-Match")
  }

  if request.header_bytes("if-unmodified-since") is not none {
    fail error.bad_request("this request can't be conditional, so leave out If-Unmodified-Since")
  }
}

// An upload stores its body as it's sent, as the whole file, in place of any that has its name. A
// sender who asks for something else is refused.
pub fn require_plain_upload(request: Request, length: Size?) {
  require_none(request)
  require_no_encoding(request)
  if request.header("content-range") is some(range) and not is_whole_file(range, length) {
    fail error.bad_request("an upload can't be resumed, so send the whole file")
  }
}

pub fn require_no_encoding(request: Request) {
  if request.header_bytes("content-encoding") is some(coding)
      and not coding.equals_no_case_ascii("identity") {
    fail error.bad_request("an upload isn't decoded, so its Content-Encoding can only be identity")
  }
}

fn is_whole_file(content_range: Str, length: Size?) -> Bool {
  length is some(size) and content_range == "bytes 0-{size - 1}/{size}"
}
