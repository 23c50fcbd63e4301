// The routes on which a tester sends a file in pieces, and so can carry on after a break.
import file_changes { Spool }
import server/http { Request, Response, SignedIn }
import server/jobs
import server/verbs { Verbs }
import ./access { Viewer }
import ./disk
import ./paging { Listing, PageQuery }
import ./preconditions
import ./state { Unfinished, database }
import ./transfers
import ./unfinished { NewUpload, UploadReply }

// A stream's CPU limit has to cover copying a whole piece, though that lets other tasks run.
const piece_options = http.Options { ..transfers.upload_options, max_body: 64 << 20, cpu: 10s }

pub fn add_routes(edit router: http.Router<Text>) {
  router.write("POST /uploads", begin)
  router.read("GET /uploads", list)
  router.read("GET /uploads/:id", show)
  router.with(piece_options, group => group.write_stream("PUT /uploads/:id", receive))
  router.write("DELETE /uploads/:id", drop)
  router.background(
    () => jobs.when_due(
      database,
      state => state.unfinished.times(it => it.expires),
      unfinished.expire,
    )
  )
}

// This makes a change and not a write, whose repeat would give an old count of the bytes received.
fn begin(caller: SignedIn<Text>, request: Request, new: NewUpload) -> Response {
  preconditions.require_none(request)
  beginning = database.change(caller, (state, tx) => {
    unfinished.begin(edit state, access.tester_in(state, tx), new, tx.now)
  })

  match beginning {
    :begun(upload) => http.json_of(201, upload)
    :found(upload) => http.json_of(200, upload)
  }
}

fn list(caller: SignedIn<Text>, request: Request, query: PageQuery) -> Listing<UploadReply> {
  now = Clock.now()
  database.read(request, state => unfinished.list(state, access.tester(state, caller), query, now))
}

fn show(caller: SignedIn<Text>, request: Request, id: Str) -> UploadReply {
  now = Clock.now()
  database.read(request, state => {
    unfinished.describe(id, unfinished.find(state, access.tester(state, caller), id, now))
  })
}

data Place is http.Query { offset: Int }

// A piece takes no lock until it has all arrived, so one that stalls doesn't hold up its retry.
fn receive(caller: SignedIn<Text>, edit out: http.Stream, request: Request, id: Str, place: Place) {
  viewer = access.tester(database.state(), caller)
  preconditions.require_none(request)
  transfers.require_no_encoding(request)

  // This spares a transfer that can't count. It's checked again at the end.
  upload = look_up(viewer, id)
  if transfers.length_of(request) is some(length) {
    unfinished.require_fit(upload, place.offset, length)
  }

  counted = disk.with_piece(
    () => {
      chunk = try out.next_chunk(request)
      _ = look_up(viewer, id)  // Once an upload has ended, none of its bytes may stay on the disk.
      chunk
    },
    piece => disk.with_lock(
      disk.partial_name(id),
      () => keep(caller, id, place.offset, edit piece),
    ),
  )

  out.send(http.json_of(200, counted))
}

fn look_up(viewer: Viewer, id: Str) -> Unfinished {
  unfinished.find(database.state(), viewer, id, Clock.now())
}

fn keep(caller: SignedIn<Text>, id: Str, offset: Int, edit piece: Spool) -> UploadReply {
  length = piece.size

  // This is a change, though it edits nothing, so that it comes after an earlier piece's. That may
  // still be on its way to the disk if its request was canceled.
  received = database.change(caller, (state, tx) => {
    upload = unfinished.find(state, access.tester_in(state, tx), id, tx.now)
    unfinished.require_fit(upload, offset, length)
    upload.received
  })

  disk.append(id, received, edit piece)
  database.change(caller, (state, tx) => {
    unfinished.count_piece(edit state, access.tester_in(state, tx), id, offset, length, tx.now)
  })
}

fn drop(caller: SignedIn<Text>, request: Request, id: Str) -> Response {
  preconditions.require_none(request)
  database.write(request, caller, (state, tx) => {
    tx.allow_when_full()
    unfinished.drop(edit state, access.tester_in(state, tx), id, tx.now)
    http.empty(204)
  })
}
