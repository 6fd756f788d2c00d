// The stored data, and the rules that every change to it has to pass.
import server/saved_state { Tx }
import server/store
import ./access
import ./territory { Neighborhood, Store }

pub data StoreIndexes { owner: store.Index<Text> }

pub StoreIndexes is store.Indexes<Text, Store> {
  fn add_keys(edit self, _id: Text, row: Store) {
    for contract in row.contracts { @owner.add(contract.owner) }
  }
}

pub type State {
  pub neighborhoods: store.Table<Text, Neighborhood> = store.Table(),
  pub stores: store.Table<Text, Store, store.InMemory, StoreIndexes> = store.Table(),
}

pub State is store.Tables

pub const database = saved_state.Database<State>.new()

pub State is saved_state.Stored {
  keeps_members = true

  fn rules(before: State, after: State, edit tx: Tx) {
    // A new table won't compile until it's listed here, so give it a rule.
    State { neighborhoods, stores } = after
    writer = access.writer_for(tx)

    is_same_map = neighborhoods.all_changes(before.neighborhoods, (_, _, _) => false)
      and stores.all_changes(before.stores, (_, _, _) => false)
    tx.guard_rule("only headquarters changes the map", is_same_map or writer.may(:edit_map))
  }
}
