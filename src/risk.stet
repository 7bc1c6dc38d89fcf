// Finds the files at risk, which have been cleared and are now short of sites.
import server/store
import ./custody
import ./exposure { Exposure }
import ./state { max_indexed_sites, State }

pub spec fn is_at_risk(state: State, file: Exposure) -> Bool {
  file.local is none and not custody.has_sites(file, state.disks, state.policy.required_sites)
}

// Every file that's at risk is among these, so finding them doesn't read the whole history. They're
// in the order of their names, so that no file can move past a client who is paging through them.
pub fn cleared_with_few_archives(
  state: State,
) -> store.Iter<Text, Exposure, store.InMemory, store.ByIndex<Text>> {
  from state
  claim not result.has_started and result.plan.is_exact and not result.plan.is_limited
  claim every name: Text {
    if state.files.row(name) is some(file) and is_at_risk(state, file) {
      result.rows_left().has(name)
    }
  }

  claim every name: Text {
    if result.rows_left().get(name) is some(file) {
      identical(state.files.row(name), some(file)) and file.local is none
    }
  }

  if state.policy.required_sites > max_indexed_sites {
    return state.files.all_with_key(it => it.held, false)
  }

  state.files.all_with_key(it => it.short_of, state.policy.required_sites)
}

pub spec fn has_at_risk(state: State, count: Int) -> Bool {
  any names: SpecSet<Text> {
    names.size() == count and every name: Text {
      names.has(name) == (state.files.row(name) is some(file) and is_at_risk(state, file))
    }
  }
}

pub fn count_at_risk(state: State) -> Int {
  claim has_at_risk(state, result)

  spec var counted = SpecSet<Text>()
  var count = 0
  for row in cleared_with_few_archives(state) {
    invariant counted.size() == count
    invariant every name: Text {
      counted.has(name)
        == (state.files.row(name) is some(file)
          and is_at_risk(state, file)
          and not _rest.rows_left().has(name))
    }

    if not state.is_safe(row.value()) {
      count += 1
      spec counted = counted.with_key(row.key())
    }
  }

  count
}
