// Adds up files, for tonight's plan and the goal.
import json { Json }

pub data Tally is Json { files: Int, bytes: Int }

pub fn Tally.of<T>(files: [T], size_of: pure fn(T) -> Size) -> Tally {
  Tally { files: files.size, bytes: files.sum(file => size_of(file)) }
}

// How many of the files, from the first on, it takes to free `bytes`, or all of them if they can't.
pub fn count_to_free(sizes: [Size], bytes: Int) -> Size {
  claim result <= sizes.size
  claim result == sizes.size or sizes[..result].sum() >= bytes
  claim result == 0 or sizes[..result - 1].sum() < bytes

  var freed = 0
  for count, size in sizes {
    if freed >= bytes { return count }
    freed += size
  }

  sizes.size
}
