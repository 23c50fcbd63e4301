// Storing a file whose bytes are all sent, in one request or in the pieces of an unfinished upload.
import error
import server/http { Created, Reply, Request }
import server/rules { Actor }
import server/saved_state { Tx }
import ./access { Viewer }
import ./catalog
import ./damage
import ./disk { StoredFile }
import ./housekeeping
import ./preconditions
import ./quota
import ./state { Entry, FileName, State, Upload, database, public_collection }
import ./survey { Survey, Surveyor }

// The limits for a route that calls `receive`.
pub const upload_options = http.Options {
  max_body: quota.max_file_bytes,
  stream_body: true,
  time_limit: 12h,
}

// Stores the request's body under `name` in the viewer's collection.
pub fn receive(
  by: Actor<Text>,
  viewer: Viewer,
  asked_name: http.Later<FileName>,
  request: Request,
  edit out: http.Stream,
) {
  // The router would give a bad name 404.
  name = asked_name.read() catch _ { fail error.bad_request("that can't be a file's name") }
  length = length_of(request)
  preconditions.require_plain_upload(request, length)
  saved = quota.with_room_to_arrive(viewer, name, length, max_bytes => {
    var bytes_left = max_bytes
    store(
      () => {
        chunk = try out.next_chunk(request)
        bytes_left = Size.of(bytes_left - chunk.size) else fail quota.exceeded()
        chunk
      },
      (file, survey) => {
        database.change(by, (state, tx) => save_upload(edit state, tx, name, file, survey))
      },
    )
  })

  out.send(Created(saved).respond())
}

pub fn length_of(request: Request) -> Size? {
  Size.of(try request.header("content-length")?.to_int())
}

// Writes the chunks to a new file, for `save` to record in a change.
pub fn store(
  source: fn() -> List<u8>? fails error.Error,
  save: fn(StoredFile, Survey) -> catalog.EntryReply fails error.Error,
) -> catalog.EntryReply {
  var surveyor = Surveyor()
  file = disk.write(() => {
    chunk = try source()
    surveyor.add(chunk)
    chunk
  })

  save(file, surveyor.survey()) catch failure {
    // If the change may have been saved, the file has to stay. The next start looks at it again.
    if failure.had_no_effect() { as_cleanup(() => disk.remove(file.id)) }
    fail failure
  }
}

pub fn save_upload(
  edit state: State,
  tx: Tx,
  name: FileName,
  file: StoredFile,
  survey: Survey,
) -> catalog.EntryReply {
  viewer = access.writer(state, tx)
  quota.require_room(state, viewer, name, file.size)

  upload = file.id
  entry = Entry(upload, file, tx.now)
  state.uploads.insert(upload, Upload {
    file,
    compare_at: housekeeping.time_after(tx.now),
    was_published: viewer.collection == public_collection,
  })

  state.surveys.insert(upload, survey)
  catalog.put(edit state, viewer, name, entry)
  damage.record_upload(edit state, viewer, file)
  catalog.describe(name, entry)
}
