// The stored data, and the rules that every change to it has to pass.
import server/saved_state { Tx }
import server/store
import ./names

// A place off the mountain that keeps copies independently of the other sites.
pub data Site { registered_at: Moment }

pub type State {
  pub sites: store.Table<Text, Site> = store.Table(),  // by name
}

pub State is store.Tables

pub const database = saved_state.Database<State>.new()

pub State is saved_state.Stored {
  fn rules(before: State, after: State, edit tx: Tx) {
    // A new table won't compile until it's listed here.
    State { sites } = after

    are_elsewhere = sites.all_changes(before.sites, (name, _, _) => name != names.summit)
    tx.guard_rule("the summit is never a site", are_elsewhere)
  }
}
