// The names that callers choose.

const name_bytes = ascii_set_where(byte => byte is 'a'..='z' | '0'..='9' | '-')

// The name of a site, an account or a disk. It has one spelling, so "Tucson" can't be registered
// beside "tucson" and count as a second site.
pub type Name = Text
  where 1 <= it.size <= 64 and it.bytes.all(byte => name_bytes.has(byte)),
    "must be 1 to 64 lower-case letters, digits and hyphens"

// What the API calls the mountain. It isn't a site, since a copy there is no independent copy.
pub const summit = "summit"
