// A tester's routes for their client's files.
import error
import server/http { Request, Response, SignedIn }
import server/rules
import server/verbs { Verbs }
import ./access
import ./catalog { EntryReply }
import ./downloads
import ./full_uploads
import ./paging { Listing, PageQuery }
import ./preconditions
import ./quota { Usage }
import ./state { FileName, database }

pub fn add_routes(edit router: http.Router<Text>) {
  router.with(full_uploads.upload_options, group => group.write_stream("PUT /files/:name", receive))
  router.read("GET /files/:name", show)
  router.stream_with_access("GET /files/:name/content", send)
  router.write("DELETE /files/:name", delete)
  router.read("GET /files", list)
  router.read("GET /usage", usage)
}

fn receive(
  caller: SignedIn<Text>,
  edit out: http.Stream,
  request: Request,
  name: http.Later<FileName>,
) {
  viewer = access.tester(database.state(), caller)
  full_uploads.receive(rules.caller(caller), viewer, name, request, edit out)
}

fn show(caller: SignedIn<Text>, request: Request, name: FileName) -> EntryReply {
  database.read(request, state => {
    catalog.describe(name, access.tester(state, caller).entry(state, name))
  })
}

fn send(caller: SignedIn<Text>, edit out: http.Stream, request: Request, name: FileName) {
  downloads.send(caller, access.tester(database.state(), caller), name, request, edit out)
}

fn delete(caller: SignedIn<Text>, request: Request, name: FileName) -> Response {
  preconditions.require_none(request)
  database.write(request, caller, (state, tx) => {
    catalog.remove(edit state, access.tester_in(state, tx), name)
    http.empty(204)
  })
}

fn list(caller: SignedIn<Text>, request: Request, query: PageQuery) -> Listing<EntryReply> {
  database.read(request, state => catalog.list(state, access.tester(state, caller), query))
}

fn usage(caller: SignedIn<Text>, request: Request) -> Usage {
  database.read(
    request,
    state => error.found(quota.usage(state, access.tester(state, caller).collection)),
  )
}
