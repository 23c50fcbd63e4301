// The operator's routes for clients' contracts.
import error
import json { Json }
import server/http { Created, Reply, Request, Response, Staff }
import server/verbs { Verbs }
import ./ids
import ./paging { Listing, PageQuery }
import ./quota { Usage }
import ./state { Client, Label, State, database }

pub fn add_routes(edit router: http.Router<Text>) {
  router.write("POST /clients", open_contract)
  router.read("GET /clients", list)
}

data NewClient is Json { name: Label, quota_bytes: Size = quota.default_bytes }
data ClientReply is Json { id: Text, name: Text, usage: Usage }

fn describe(state: State, id: Str, client: Client) -> ClientReply {
  ClientReply { id, name: client.name, usage: error.found(quota.usage(state, id)) }
}

fn open_contract(operator: Staff<Text>, request: Request, new: NewClient) -> Response {
  id = ids.random()
  client = Client { name: new.name, quota_bytes: new.quota_bytes }
  database.write(request, operator, (state, _) => {
    state.clients.insert(id, client)
    Created(describe(state, id, client)).respond()
  })
}

fn list(_: Staff<Text>, request: Request, query: PageQuery) -> Listing<ClientReply> {
  database.read(request, state => {
    rows = state.clients.all()
    page = rows.page(query.from, query.limit, (id, client) => describe(state, id, client))
    Listing { items: page.items, next: page.next }
  })
}
