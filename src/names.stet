// The names that callers choose.

const name_bytes = ascii_set_where(byte => byte is 'a'..='z' | '0'..='9' | '-')

// The name of a site, an account or a disk. It has one spelling, so "Tucson" can't be registered
// beside "tucson" and count as a second site.
pub type Name = Text
  where 1 <= it.size <= 64 and it.bytes.all(byte => name_bytes.has(byte)),
    "must be 1 to 64 lower-case letters, digits and hyphens"

// What the API calls the mountain. It isn't a site, since a copy there is no independent copy.
pub const summit = "summit"

const file_name_bytes = ascii_set_where(byte => {
  byte is 'a'..='z' | 'A'..='Z' | '0'..='9' | '.' | '_' | '-' | '+' | ':'
})

// Archives and technicians will use this as a name on their own disks, so it can't be a path, a
// hidden file or a command's option.
pub type FileName = Text
  where is_file_name(it),
    "must be 1 to 200 letters, digits and . _ - + :, and begin with a letter or a digit"

fn is_file_name(name: Str) -> Bool {
  first = name.get(0) else return false
  (first.is_letter() or first.is_digit())
    and name.size <= 200
    and name.bytes.all(byte => file_name_bytes.has(byte))
}

// The most files that one request may name, or one reply list.
pub const max_batch = 1000

pub type FileNames = List<FileName> where it.size <= max_batch
pub type PageSize = Int where 1 <= it <= max_batch
