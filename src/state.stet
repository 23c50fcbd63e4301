// The stored data, and the rules that every change to it follows.
import server/saved_state { Tx }
import server/store

pub type Label = Text where 1 <= it.size <= 200

// A company whose contract is running.
pub data Client { name: Label, quota_bytes: Size }

pub type State { pub clients: store.Table<Text, Client> = store.Table() }
pub State is store.Tables

pub const database = saved_state.Database<State>.new()

pub const operator_role = 1

pub State is saved_state.Stored {
  fn rules(before: State, after: State, edit tx: Tx) {
    State { clients } = after

    by_operator = clients.all_changes(before.clients, (_, _, _) => tx.role >= operator_role)
    tx.guard_rule("only an operator changes contracts", by_operator)
  }
}
