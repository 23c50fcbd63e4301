// Full uploads and downloads.
import error
import server/attachments
import server/http { Created, Reply, Request }
import server/jobs
import server/rules { Actor }
import server/saved_state { Tx }
import ./access { Viewer }
import ./byte_ranges
import ./catalog
import ./ids
import ./quota
import ./sharing
import ./state { Entry, FileName, State, Upload, database }
import ./storage
import ./survey { Survey, Surveyor }

pub const max_file_bytes = 8 << 30

// The limits for a route that calls `receive`.
pub const upload_options = http.Options {
  max_body: max_file_bytes,
  stream_body: true,
  time_limit: 12h,
}

// Stores the request's body under `name` in the viewer's collection.
pub fn receive(
  by: Actor<Text>,
  viewer: Viewer,
  name: FileName,
  request: Request,
  edit out: http.Stream,
) {
  // This spares a long transfer that can't be saved. The quota is checked again at its end.
  if request.header("content-length")?.to_int() is some(length) and Size.of(length) is some(size) {
    quota.require_room(database.state(), viewer, name, size)
  }

  (upload, survey) = store_body(by, request, edit out)
  saved = database.change(by, (state, tx) => list_upload(edit state, edit tx, name, upload, survey))
  out.send(Created(saved).respond())
}

fn list_upload(
  edit state: State,
  edit tx: Tx,
  name: FileName,
  upload: Str,
  survey: Survey,
) -> catalog.EntryReply {
  some(Upload { file, stage: :unlisted(_) }) =
    state.uploads.get(upload) else fail error.unavailable("the upload took too long to save")

  viewer = access.writer(state, tx)
  entry = Entry(upload, file, tx.now)
  quota.require_room(state, viewer, name, entry.size)

  state.uploads.put(upload, Upload { file, stage: :listed })
  state.surveys.insert(upload, survey)
  catalog.put(edit state, viewer, name, entry)
  sharing.schedule(edit tx, upload, file)
  catalog.describe(name, entry)
}

// Returns the new upload's id and its survey. The library's change can't see what's worked out
// while the body arrives, so the caller saves the survey and the entry in a second one.
fn store_body(by: Actor<Text>, request: Request, edit out: http.Stream) -> (Text, Survey) {
  // The library counts a stored file against one owner for as long as anyone holds it. So that no
  // count of a client's depends on who else holds a file, each upload is its own owner.
  upload = ids.random()
  var surveyor = Surveyor()
  attachments.create(
    by,
    upload,
    database.upload_folder(),
    max_file_bytes,
    () => {
      chunk = try out.next_chunk(request)
      surveyor.add(chunk)
      chunk
    },
    database,
    (state, tx, file) => state.uploads.insert(upload, Upload {
      file,
      stage: :unlisted(tx.now + 1m),
    }),
  )

  (upload, surveyor.survey())
}

// Removes the uploads whose second change was refused, or was lost in a crash.
pub fn add_job(edit router: http.Router<Text>) {
  router.background(
    () => jobs.when_due(database, state => state.uploads.times(it => it.abandoned), discard)
  )
}

fn discard(edit state: State, edit _tx: Tx, upload: Str) { catalog.release(edit state, upload) }

// This doesn't use `attachments.send`, whose ETag names the stored file. That changes when an
// upload is shared, and so would reveal that someone else has the same bytes.
pub fn send(viewer: Viewer, name: Str, edit out: http.Stream) {
  entry = viewer.entry(database.state(), name)
  out.send_with(http.download(name, []), body => {
    body.set_length(entry.size)
    for range in byte_ranges.pieces(storage.chunk_bytes, entry.size) {
      body.add(error.found(storage.read(viewer, entry.upload, range)))
    }
  })
}
