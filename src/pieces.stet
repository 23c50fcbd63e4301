// The routes on which a tester sends a file in pieces, and so can carry on after a break.
import error
import file_changes { Spool }
import settings
import tasks
import server/http { Created, Request, Response, SignedIn }
import server/jobs
import server/saved_state { Tx }
import server/verbs { Verbs }
import ./access { Viewer }
import ./byte_ranges
import ./catalog { EntryReply }
import ./declarations { Declaration }
import ./disk { Unreadable }
import ./full_uploads
import ./ids
import ./paging { Listing, PageQuery }
import ./preconditions
import ./state { State, Unfinished, database }
import ./storage
import ./unfinished { UploadReply }

// How long an upload lasts after it began or last took a piece. `main` gives this to the routes.
pub data Lifetime { length: Duration }

pub const usual_lifetime = 7 * 24h

fn lifetime() -> Duration { settings.Given<Lifetime>.get().length }

// A stream's CPU limit has to cover copying a whole piece, though that lets other tasks run.
const piece_options = http.Options { ..full_uploads.upload_options, max_body: 64 << 20, cpu: 10s }

// A finish goes through the whole file, and may wait for another that does. It gets 40 times `cpu`
// in all, and 8 GiB takes some 20 seconds of that.
const finish_options = http.Options { time_limit: 2h, cpu: 15s }

pub fn add_routes(edit router: http.Router<Text>) {
  router.write("POST /uploads", begin)
  router.read("GET /uploads", list)
  router.read("GET /uploads/:id", show)
  router.with(piece_options, group => group.write_stream("PUT /uploads/:id", receive))
  router.with(finish_options, group => group.write("POST /uploads/:id/finish", finish))
  router.write("DELETE /uploads/:id", drop)
  router.background(
    () => jobs.when_due(
      database,
      state => state.unfinished.times(it => it.expires),
      unfinished.expire,
    )
  )
}

// This makes a change and not a write, whose repeat would give an old count of the bytes received.
fn begin(caller: SignedIn<Text>, request: Request, declared: Declaration) -> Response {
  preconditions.require_none(request)
  id = ids.random()
  beginning = database.change(caller, (state, tx) => {
    unfinished.begin(edit state, access.tester_in(state, tx), declared, id, tx.now, lifetime())
  })

  match beginning {
    :begun(upload) => http.json_of(201, upload)
    :found(upload) => http.json_of(200, upload)
  }
}

fn list(caller: SignedIn<Text>, request: Request, query: PageQuery) -> Listing<UploadReply> {
  now = Clock.now()
  database.read(request, state => unfinished.list(state, access.tester(state, caller), query, now))
}

fn show(caller: SignedIn<Text>, request: Request, id: Str) -> UploadReply {
  now = Clock.now()
  database.read(request, state => {
    unfinished.describe(id, unfinished.find(state, access.tester(state, caller), id, now))
  })
}

data PieceQuery is http.Query { offset: Int }

// A piece takes no lock until it has all arrived, so one that stalls doesn't hold up its retry.
fn receive(
  caller: SignedIn<Text>,
  edit out: http.Stream,
  request: Request,
  id: Str,
  query: PieceQuery,
) {
  viewer = access.tester(database.state(), caller)
  preconditions.require_none(request)
  preconditions.require_no_encoding(request)

  // This spares a transfer that can't count. It's checked again at the end.
  upload = look_up(viewer, id)
  if full_uploads.length_of(request) is some(length) {
    unfinished.require_fit(upload, query.offset, length)
  }

  counted = disk.with_piece(
    () => {
      chunk = try out.next_chunk(request)
      _ = look_up(viewer, id)  // Once an upload has ended, none of its bytes may stay on the disk.
      chunk
    },
    piece => disk.with_lock(
      disk.partial_name(id),
      () => keep(caller, id, query.offset, edit piece),
    ),
  )

  out.send(http.json_of(200, counted))
}

fn look_up(viewer: Viewer, id: Str) -> Unfinished {
  unfinished.find(database.state(), viewer, id, Clock.now())
}

fn keep(caller: SignedIn<Text>, id: Str, offset: Int, edit piece: Spool) -> UploadReply {
  // No piece counts until it's on the disk.
  claim if succeeds { disk.append(id, _, _) returned _ }
  claim before unfinished.count_piece(_, _, counted, _, _, _, _) {
    disk.append(counted, _, _) returned _
  }

  length = piece.size

  // This is a change, though it edits nothing, so that it comes after an earlier piece's. That may
  // still be on its way to the disk if its request was canceled.
  received = database.change(caller, (state, tx) => {
    upload = unfinished.find(state, access.tester_in(state, tx), id, tx.now)
    unfinished.require_fit(upload, offset, length)
    upload.received
  })

  disk.append(id, received, edit piece)
  database.change(caller, (state, tx) => {
    unfinished.count_piece(
      edit state,
      access.tester_in(state, tx),
      id,
      offset,
      length,
      tx.now,
      lifetime(),
    )
  })
}

fn finish(caller: SignedIn<Text>, request: Request, id: Str) -> Created<EntryReply> {
  viewer = access.tester(database.state(), caller)
  preconditions.require_none(request)
  _ = look_up(viewer, id)  // Nobody else may take the upload's lock, or wait for it.

  disk.with_lock(disk.partial_name(id), () => {
    entry = copy_to_file(caller, viewer, id) catch error.Error(failure) {
      if failure.client_code() == unfinished.wrong_checksum().client_code() {
        database.change(caller, (state, tx) => drop_in(edit state, edit tx, id))
      }

      fail failure
    }

    // A job does this too, but a stop could come first, and leave a restored store with two copies.
    disk.remove(disk.partial_name(id)) catch failure {
      Log.line("couldn't delete a finished upload's partial file yet: {failure}")
    }

    Created(entry)
  })
}

// The file is a copy, so a crash leaves the upload as it was. And if the store is restored from
// before the finish, the upload that comes back can't change or delete the file.
fn copy_to_file(caller: SignedIn<Text>, viewer: Viewer, id: Str) -> EntryReply {
  upload = unfinished.ready_to_finish(database.state(), viewer, id, Clock.now())
  var ranges = byte_ranges.slices(storage.chunk_bytes, upload.size).reversed()
  full_uploads.store(
    () => read(viewer, id, try ranges.pop()),
    (file, survey) => {
      database.change(caller, (state, tx) => unfinished.finish(edit state, tx, id, file, survey))
    },
  )
}

fn read(viewer: Viewer, id: Str, range: byte_ranges.ByteRange) -> List<u8> {
  if not tasks.yield_now() { fail error.unavailable("finishing the upload was cut short") }

  _ = look_up(viewer, id)  // If it has ended meanwhile, its bytes are waiting to be deleted.
  disk.read_partial(id, range) catch Unreadable(failure) {
    fail if failure.is_disk_error { failure.cause } else { unfinished.wrong_checksum() }
  }
}

fn drop(caller: SignedIn<Text>, request: Request, id: Str) -> Response {
  preconditions.require_none(request)
  database.write(request, caller, (state, tx) => {
    drop_in(edit state, edit tx, id)
    http.empty(204)
  })
}

fn drop_in(edit state: State, edit tx: Tx, id: Str) {
  tx.allow_when_full()
  unfinished.drop(edit state, access.tester_in(state, tx), id, tx.now)
}
