// The stored data, and the rules that every change to it has to pass.
import json
import server/saved_state { Tx }
import server/store

pub type Role = reporter | checker | editor | lawyer
pub Role is json.Json

// The account level of the station manager, who gives out roles.
pub const manager_level = 1

pub type State {
  pub staff: store.Table<Text, Role> = store.Table(),  // by member
}

pub State is store.Tables

pub const database = saved_state.Database<State>.new()

pub State is saved_state.Stored {
  keeps_members = true

  fn rules(before: State, after: State, edit tx: Tx) {
    // A new table won't compile until it's listed here.
    State { staff } = after

    by_manager = staff.all_changes(before.staff, (_, _, _) => tx.role >= manager_level)
    tx.guard_rule("only the station manager gives out roles", by_manager)
  }
}
