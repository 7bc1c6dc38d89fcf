// One file from an instrument, and what's known of its copies.
import time { Date }
import server/attachments

const hex_digits = ascii_set("0123456789abcdef")

pub type Checksum = Text
  where it.size == 64 and it.bytes.all(byte => hex_digits.has(byte)),
    "must be a SHA-256, as 64 lower-case hex digits"

// Higher is more urgent.
pub type Priority = Int where 0 <= it <= 9

// What a copy has to match.
pub data Fingerprint { size: Size, sha256: Text }

pub fn Fingerprint.of(file: attachments.File) -> Fingerprint {
  Fingerprint { size: file.blob.size, sha256: file.sha256 }
}

pub data Exposure {
  fingerprint: Fingerprint,
  night: Date,
  priority: Priority,
  instrument: Text,
  received_at: Moment,
  // The bytes on the mountain. The store deletes them once this is none.
  local: attachments.File?,
}

pub fn Exposure.is_held(self) -> Bool { @local is not none }

pub fn Exposure.holds_original(self) -> Bool {
  @local is some(bytes) and Fingerprint.of(bytes) == @fingerprint
}
