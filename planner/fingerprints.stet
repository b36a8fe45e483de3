// Fingerprints for a tool that has none of its own. Tools save these, so don't change their format.

import sha256 { Sha256 }
import ./trees { Entry, Fingerprint }

pub fn of_file(contents: [u8]) -> Fingerprint { copy sha256.sha256(contents)[..] }

pub fn of_folder(entries: [Entry]) -> Fingerprint? {
  var hash = Sha256.new()
  for entry in entries.sorted_by(entry => entry.name[..]) {
    (kind, fingerprint) = match entry.item {
      :file(version) => ("file", version)
      :folder(contents) => ("folder", try contents)
      :unreadable(_) => return none
    }

    add_field(edit hash, entry.name)
    add_field(edit hash, kind)
    add_field(edit hash, fingerprint)
  }

  copy hash.digest()[..]
}

// The size comes first, so that different fields can't run together into the same bytes.
pub fn add_field(edit hash: Sha256, field: [u8]) {
  hash.add(u64(field.size).be_bytes())
  hash.add(field)
}
