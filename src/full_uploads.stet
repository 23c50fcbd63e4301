// Storing a file whose bytes are all sent, in one request or in the pieces of an unfinished upload.
import error
import server/http { Created, Reply, Request }
import server/rules { Actor }
import server/saved_state { Tx }
import ./access { Viewer }
import ./catalog
import ./damage
import ./disk { StoredFile }
import ./housekeeping
import ./preconditions
import ./quota
import ./state { Entry, FileName, State, Upload, database, public_collection }
import ./survey { Survey, Surveyor }

// The limits for a route that calls `receive`.
pub const upload_options = http.Options {
  max_body: quota.max_file_bytes,
  stream_body: true,
  time_limit: 12h,
}

// Stores the request's body under `name` in the viewer's collection.
pub fn receive(
  by: Actor<Text>,
  viewer: Viewer,
  asked_name: http.Later<FileName>,
  request: Request,
  edit out: http.Stream,
) {
  // The router would give a bad name 404.
  name = asked_name.read() catch _ { fail error.bad_request("that can't be a file's name") }
  length = length_of(request)
  require_plain_upload(request, length)
  saved = quota.with_room_to_arrive(viewer, name, length, max_bytes => {
    var bytes_left = max_bytes
    store(
      () => {
        chunk = try out.next_chunk(request)
        bytes_left = Size.of(bytes_left - chunk.size) else fail quota.exceeded()
        chunk
      },
      (file, survey) => {
        database.change(by, (state, tx) => save_upload(edit state, tx, name, file, survey))
      },
    )
  })

  out.send(Created(saved).respond())
}

pub fn length_of(request: Request) -> Size? {
  Size.of(try request.header("content-length")?.to_int())
}

// An upload stores its body as it's sent, as the whole file, in place of any that has its name. A
// sender who asks for something else is refused.
fn require_plain_upload(request: Request, length: Size?) {
  preconditions.require_none(request)
  require_no_encoding(request)
  if request.header("content-range") is some(range) and not is_whole_file(range, length) {
    fail error.bad_request("an upload can't be resumed, so send the whole file")
  }
}

pub fn require_no_encoding(request: Request) {
  if request.header_bytes("content-encoding") is some(coding)
      and not coding.equals_no_case_ascii("identity") {
    fail error.bad_request("an upload isn't decoded, so its Content-Encoding can only be identity")
  }
}

fn is_whole_file(content_range: Str, length: Size?) -> Bool {
  length is some(size) and content_range == "bytes 0-{size - 1}/{size}"
}

// Writes the chunks to a new file, for `save` to record in a change.
pub fn store(
  source: fn() -> List<u8>? fails error.Error,
  save: fn(StoredFile, Survey) -> catalog.EntryReply fails error.Error,
) -> catalog.EntryReply {
  var surveyor = Surveyor()
  file = disk.write(() => {
    chunk = try source()
    surveyor.add(chunk)
    chunk
  })

  save(file, surveyor.survey()) catch failure {
    // If the change may have been saved, the file has to stay. The next start looks at it again.
    if failure.had_no_effect() { as_cleanup(() => disk.remove(file.id)) }
    fail failure
  }
}

pub fn save_upload(
  edit state: State,
  tx: Tx,
  name: FileName,
  file: StoredFile,
  survey: Survey,
) -> catalog.EntryReply {
  viewer = access.writer(state, tx)
  quota.require_room(state, viewer, name, file.size)

  upload = file.id
  entry = Entry(upload, file, tx.now)
  state.uploads.insert(upload, Upload {
    file,
    compare_at: housekeeping.time_after(tx.now),
    was_published: viewer.collection == public_collection,
  })

  state.surveys.insert(upload, survey)
  catalog.put(edit state, viewer, name, entry)
  damage.record_upload(edit state, viewer, file)
  catalog.describe(name, entry)
}
