// The stored data, and the rules that every change to it follows.
import error
import server/saved_state { Tx }
import server/store

pub const operator_role = 1

pub type Label = Text where 1 <= it.size <= 200

// A company whose contract is running.
pub data Client { name: Label, quota_bytes: Size }

// Lets one tester act for one client. The key's id is the id that they sign in with.
pub data TesterKey { client: Text, tester: Label, token_hash: Text }
pub data KeyIndexes { client: store.Index<Text>, token_hash: store.Index<Text> }

pub KeyIndexes is store.Indexes<Text, TesterKey> {
  fn add_keys(edit self, _id: Text, key: TesterKey) {
    @client.add(key.client)
    @token_hash.add_unique(key.token_hash)
  }
}

pub type State {
  pub clients: store.Table<Text, Client> = store.Table(),
  pub keys: store.Table<Text, TesterKey, store.InMemory, KeyIndexes> = store.Table(),
}

pub State is store.Tables

pub const database = saved_state.Database<State>.new()

pub State is saved_state.Stored {
  // A key can be revoked while one of its requests, such as a long upload, is still running.
  fn check_caller(self, user: saved_state.AppUser, _now: Moment) {
    if user.key_hash is not none and not @keys.has(user.id) {
      fail error.new(401, code: "key_revoked")
    }
  }

  fn rules(before: State, after: State, edit tx: Tx) {
    State { clients, keys } = after
    is_operator = tx.role >= operator_role

    by_operator = clients.all_changes(before.clients, (_, _, _) => is_operator)
      and keys.all_changes(before.keys, (_, _, _) => is_operator)
    tx.guard_rule("only an operator changes contracts and keys", by_operator)
  }
}
