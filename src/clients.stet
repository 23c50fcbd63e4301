// The operator's routes for clients' contracts.
import error
import json { Json }
import server/http { Created, Reply, Request, Response, Staff }
import server/verbs { Verbs }
import ./catalog
import ./ids
import ./paging { Listing, PageQuery }
import ./quota { Usage }
import ./state { Client, Label, State, database }

pub fn add_routes(edit router: http.Router<Text>) {
  router.write("POST /clients", open_contract)
  router.read("GET /clients", list)

  // With a time limit, the change may take as long as a client with 10,000 files needs.
  router.with(
    http.Options { time_limit: 2m },
    group => group.write("DELETE /clients/:client", end_contract),
  )
}

data NewClient is Json { name: Label, quota_bytes: Size = quota.default_bytes }
data ClientReply is Json { id: Text, name: Text, usage: Usage }

fn describe(state: State, id: Str, client: Client) -> ClientReply {
  ClientReply { id, name: client.name, usage: error.found(quota.usage(state, id)) }
}

fn open_contract(operator: Staff<Text>, request: Request, new: NewClient) -> Response {
  id = ids.random()
  client = Client { name: new.name, quota_bytes: new.quota_bytes }
  database.write(request, operator, (state, _) => {
    state.clients.insert(id, client)
    Created(describe(state, id, client)).respond()
  })
}

fn list(_: Staff<Text>, request: Request, query: PageQuery) -> Listing<ClientReply> {
  database.read(request, state => {
    rows = state.clients.all()
    page = rows.page(query.from, query.limit, (id, client) => describe(state, id, client))
    Listing { items: page.items, next: page.next }
  })
}

// The client's open challenges are left to expire, since no key remains that could answer them.
fn end_contract(operator: Staff<Text>, request: Request, client: Str) -> Response {
  database.write(request, operator, (state, tx) => {
    if not state.clients.has(client) { fail error.not_found() }

    tx.allow_when_full()
    catalog.remove_all(edit state, client)
    _ = state.damage.remove_range(:under(client))
    _ = state.unfinished.remove_range(:under(client))
    remove_keys(edit state, client)
    state.clients.remove(client)
    http.empty(204)
  })
}

fn remove_keys(edit state: State, client: Str) {
  claim identical(state, State { ..old state, keys: state.keys })
  claim every id: Text { state.keys.row(id)?.client != client }

  ids = state.keys.all_with_key(it => it.client, client).keys()
  for key in ids { state.keys.remove(key) }
}
