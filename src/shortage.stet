// How far the mountain is from the operator's goal, which also decides the queue's order.
import ./custody
import ./exposure { Exposure }
import ./space { RealDisk }
import ./state { State }

// The bytes that the goal would still be short by, once every safe file was cleared.
pub fn short_of_goal(state: State, real_disk: RealDisk) -> Int {
  claim if state.goal_bytes == 0 { result == 0 }

  bytes_to_free = state.goal_bytes - space.room(state, real_disk)
  if state.goal_bytes == 0 or bytes_to_free <= 0 { return 0 }
  max(bytes_to_free - clearable_bytes(state), 0)
}

// The total size of those of the files that have enough sites.
pub spec fn safe_bytes(state: State, files: SpecMap<Text, Exposure>) -> Int {
  files.entry_list().sum(entry => {
    is_safe = custody.has_sites(entry.value, state.disks, state.policy.required_sites)
    if is_safe { entry.value.fingerprint.size } else { 0 }
  })
}

pub spec fn held_files(state: State) -> SpecMap<Text, Exposure> {
  state.files.rows_with(it => it.held, true)
}

fn clearable_bytes(state: State) -> Int {
  claim result == safe_bytes(state, held_files(state))

  spec var left = held_files(state)
  var bytes = 0
  for row in state.files.all_with_key(it => it.held, true) {
    invariant every name: Text { identical(left.get(name), _rest.rows_left().get(name)) }
    invariant bytes + safe_bytes(state, left) == safe_bytes(state, held_files(state))

    file = row.value()
    if state.is_safe(file) { bytes += file.fingerprint.size }
    spec left = left.without(row.key())
  }

  bytes
}
