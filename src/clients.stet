// The operator's routes for clients' contracts.
import json { Json }
import server/http { Created, Reply, Request, Response, Staff }
import server/verbs { Verbs }
import ./ids
import ./state { Client, Label, database }

pub fn add_routes(edit router: http.Router<Text>) { router.write("POST /clients", open_contract) }

data NewClient is Json { name: Label, quota_bytes: Size = 1 << 40 }
data ClientReply is Json { id: Text, name: Text }

fn open_contract(operator: Staff<Text>, request: Request, new: NewClient) -> Response {
  id = ids.random()
  database.write(request, operator, (state, _) => {
    state.clients.insert(id, Client { name: new.name, quota_bytes: new.quota_bytes })
    Created(ClientReply { id, name: new.name }).respond()
  })
}
