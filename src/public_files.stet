// The routes for the public collection, which operators fill and every tester may list.
import server/http { Request, Response, SignedIn, Staff }
import server/rules
import server/verbs { Verbs }
import ./access
import ./catalog { EntryReply }
import ./full_uploads
import ./paging { Listing, PageQuery }
import ./preconditions
import ./state { FileName, database }

pub fn add_routes(edit router: http.Router<Text>) {
  router.with(
    full_uploads.upload_options,
    group => group.write_stream("PUT /public/:name", publish),
  )
  router.write("DELETE /public/:name", withdraw)
  router.read("GET /public", list)
}

fn publish(
  operator: Staff<Text>,
  edit out: http.Stream,
  request: Request,
  name: http.Later<FileName>,
) {
  full_uploads.receive(rules.staff(operator), access.publisher(operator), name, request, edit out)
}

fn withdraw(operator: Staff<Text>, request: Request, name: FileName) -> Response {
  preconditions.require_none(request)
  database.write(request, operator, (state, _) => {
    catalog.remove(edit state, access.publisher(operator), name)
    http.empty(204)
  })
}

fn list(_: SignedIn<Text>, request: Request, query: PageQuery) -> Listing<EntryReply> {
  database.read(request, state => catalog.list_public(state, query))
}
