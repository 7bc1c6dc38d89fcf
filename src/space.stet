// How much room there is for an upload. The policy's capacity may be more than the real disk has,
// and receipts and clearings can't be saved on a disk that uploads have filled.
import error
import unix { FileInfo }
import ./state { database, State }

// The store refuses an instrument's uploads once it holds this many files, however small they are.
pub const max_files_per_instrument = 1_000_000

// The store may take twelve times the size of its rows, and a file's row is up to about 1 KiB. The
// rest is for the batches that it writes before it next compacts itself.
fn headroom(state: State) -> Int { (64 << 20) + state.files.size() * (12 << 10) }

// What the real disk could hold if it had nothing more than the files: those that are held, and
// its free space. Later uploads leave that as it is, so it's still good once a body has arrived.
// It's too low by any bytes that are still arriving or waiting to be deleted, and it's none if the
// file system doesn't say.
pub type RealDisk { bytes: Int? }

pub fn RealDisk.unknown() -> RealDisk { RealDisk { bytes: none } }

pub fn RealDisk.measure() -> RealDisk {
  used = database.state().used_bytes()

  // The files' folder may be a link to another disk, and isn't made until the first upload.
  data = database.upload_folder().path
  var answer = FileInfo.disk_space("{data}/blobs")
  if answer is :failed(:missing) { answer = FileInfo.disk_space(data) }
  :ok(space) = answer else fail error.other("the disk's free space can't be read")
  RealDisk { bytes: if space.total == 0 { none } else { used + space.available } }
}

// The most that uploads may add, by the capacity and by the real disk. It may be negative.
pub fn room(state: State, disk: RealDisk) -> Int {
  bytes = disk.bytes else return state.room()
  min(state.room(), bytes - state.used_bytes() - headroom(state))
}

pub fn check_room(state: State, disk: RealDisk, size: Int) {
  if size > state.room() {
    fail error.new(507, "The mountain has no room.", code: "no_room")
  }

  if size > room(state, disk) {
    fail error.new(507, "The mountain's disk is nearly full.", code: "disk_nearly_full")
  }
}
