// The files that one garden has been saved to or opened from.
import ./record { Record }

pub type OwnFiles {
  // The latest is first.
  pub readonly names: List<Text> = [],
  // What the latest held when it was added. Another window may have changed it since.
  pub readonly last_record: Record? = none,
}
  claim @names.is_empty() == (@last_record is none)

pub fn OwnFiles.new() -> OwnFiles { OwnFiles {} }

// This is the one that saving offers, and that leaving checks.
pub fn OwnFiles.latest(self) -> read Text? { @names.first() }

// The record has just been written to this file, or found in it.
pub fn OwnFiles.add(edit self, name: Str, take record: Record) {
  claim @latest() == name and @last_record == record

  @names.retain(other => other != name)
  @names.insert(0, name)
  @last_record = record
}
