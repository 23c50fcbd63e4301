// Which part of a file a download asks for.
//
// Request.check_preconditions would do this job, but it also answers with 304 and 412, and a
// download ignores those conditions.
import error
import server/http { Request }
import ./byte_ranges { ByteRange }

// `outside` is a range that has none of the file's bytes.
pub type Portion = whole | part(ByteRange) | outside

pub spec fn Portion.start(self) -> Int {
  if self is :part(part) { part.offset } else { 0 }
}

// `tag` is the file's ETag, with its quotes.
pub fn portion_for(request: Request, tag: Str, file_bytes: Size) -> Portion {
  claim if succeeds and result is :part(part) { part.length > 0 and part.end() <= file_bytes }

  // Someone who names another file's tag is never sent a part, nor told that they have it all.
  claim if succeeds and result is not :whole {
    if request.header_bytes(http.HeaderToRead.of("if-range")) is some(named) { named == tag.bytes }
  }

  // A header that's sent twice can't be read, which is one more reason to ignore the range.
  range = range_that_counts(request, tag) catch error.Error { status: 400, .. } { none }
  portion_of(range else return :whole, file_bytes)
}

fn range_that_counts(request: Request, tag: Str) -> List<u8>? {
  if request.method != "GET"
      or request.header_bytes("if-match") is not none
      or request.header_bytes("if-unmodified-since") is not none {
    return none
  }

  if request.header_bytes("if-range") is some(expected) and expected != tag.bytes { return none }
  request.header_bytes("range")
}

// A number that's too large for a Size is past the end of any file, and so is the largest Size.
fn portion_of(range: [u8], file_bytes: Size) -> Portion {
  (from, some(to)) = (range.strip_prefix("bytes=") else return :whole).cut('-') else return :whole
  match (from.parse_size_clamped(), to.parse_size_clamped()) {
    (some(first), some(last)) if not is_below(to, from) => between(first, min(last + 1, file_bytes))
    (some(first), none) if to.is_empty() => between(first, file_bytes)
    (none, some(count)) if from.is_empty() => between(max(file_bytes - count, 0), file_bytes)
    else => :whole
  }
}

fn between(start: Size, end: Size) -> Portion {
  if start < end { :part(ByteRange { offset: start, length: end - start }) } else { :outside }
}

// Compares two numbers by their digits, however many they have.
fn is_below(left: [u8], right: [u8]) -> Bool {
  (a, b) = (left.trim_start_chars("0"), right.trim_start_chars("0"))
  a.size < b.size or (a.size == b.size and a < b)
}
