// The routes on which a tester sends a file in pieces, and so can carry on after a break.
import server/http { Request, Response, SignedIn }
import server/jobs
import server/verbs { Verbs }
import ./access
import ./paging { Listing, PageQuery }
import ./preconditions
import ./state { database }
import ./unfinished { NewUpload, UploadReply }

pub fn add_routes(edit router: http.Router<Text>) {
  router.write("POST /uploads", begin)
  router.read("GET /uploads", list)
  router.read("GET /uploads/:id", show)
  router.write("DELETE /uploads/:id", drop)
  router.background(
    () => jobs.when_due(
      database,
      state => state.unfinished.times(it => it.expires),
      unfinished.expire,
    )
  )
}

// This makes a change and not a write, whose repeat would give an old count of the bytes received.
fn begin(caller: SignedIn<Text>, request: Request, new: NewUpload) -> Response {
  preconditions.require_none(request)
  beginning = database.change(caller, (state, tx) => {
    unfinished.begin(edit state, access.tester_in(state, tx), new, tx.now)
  })

  match beginning {
    :begun(upload) => http.json_of(201, upload)
    :found(upload) => http.json_of(200, upload)
  }
}

fn list(caller: SignedIn<Text>, request: Request, query: PageQuery) -> Listing<UploadReply> {
  now = Clock.now()
  database.read(request, state => unfinished.list(state, access.tester(state, caller), query, now))
}

fn show(caller: SignedIn<Text>, request: Request, id: Str) -> UploadReply {
  now = Clock.now()
  database.read(request, state => {
    unfinished.describe(id, unfinished.find(state, access.tester(state, caller), id, now))
  })
}

fn drop(caller: SignedIn<Text>, request: Request, id: Str) -> Response {
  preconditions.require_none(request)
  database.write(request, caller, (state, tx) => {
    tx.allow_when_full()
    unfinished.drop(edit state, access.tester_in(state, tx), id, tx.now)
    http.empty(204)
  })
}
