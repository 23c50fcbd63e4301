// The keys with which testers sign in, and the operator's routes for them.
import codec
import error
import json { Json }
import server/auth
import server/http { Created, Reply, Request, Response, Staff }
import server/verbs { Verbs }
import ./ids
import ./paging { Listing, PageQuery }
import ./state { Label, TesterKey, database }

const max_keys_per_client = 1_000

pub fn add_routes(edit router: http.Router<Text>) {
  router.write("POST /clients/:client/keys", issue)
  router.read("GET /clients/:client/keys", list)
  router.write("DELETE /clients/:client/keys/:id", revoke)
}

pub fn sign_in(request: http.SignInRequest) -> auth.SignIn<Text> {
  auth.by_hash(request.bearer(), hash => {
    (id, _) = database.state().keys.find(it => it.token_hash, codec.hex(hash)) else return :unknown
    :found(id, 0)
  })
}

data NewKey is Json { tester: Label }
data KeyReply is Json { id: Text, tester: Text }

fn issue(operator: Staff<Text>, request: Request, client: Str, new: NewKey) -> Response {
  id = ids.random()
  token = auth.new_token()
  database.write(request, operator, (state, _) => {
    if not state.clients.has(client) { fail error.not_found() }
    if state.keys.count_by(it => it.client, client) >= max_keys_per_client {
      fail error.conflict(code: "too_many_keys")
    }

    state.keys.insert(id, TesterKey {
      client,
      tester: new.tester,
      token_hash: codec.hex(token.hash),
    })

    Created(KeyReply { id, tester: new.tester }).respond().with_token("token", token)
  })
}

fn list(_: Staff<Text>, request: Request, client: Str, query: PageQuery) -> Listing<KeyReply> {
  database.read(request, state => {
    if not state.clients.has(client) { fail error.not_found() }

    rows = state.keys.all_with_key(it => it.client, client)
    page = rows.page(query.from, query.limit, (id, key) => KeyReply { id, tester: key.tester })
    Listing { items: page.items, next: page.next }
  })
}

fn revoke(operator: Staff<Text>, request: Request, client: Str, id: Str) -> Response {
  database.write(request, operator, (state, _) => {
    if error.found(state.keys.get(id)).client != client { fail error.not_found() }

    state.keys.remove(id)
    http.empty(204)
  })
}
