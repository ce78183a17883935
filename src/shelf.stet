// The folder of saved patches, which has a file NAME.json for each.
import io
import ./record { Record }

// The longest name of a file. Some disks count its bytes, and others its characters.
const max_file_name = 255

pub table BadName | message: Str {
  has_slash       | "A name can't have a slash in it."
  has_null        | "A name can't have a null character in it."
  too_long        | "That name is too long."
}

// Fails with a BadName, or with `exists` if the name is taken.
pub fn save_new(folder: Path, name: Str, record: Record) {
  claim if succeeds {
    any io.save_new(_, written) returned _ { written == record.encode().bytes }
  }

  file = "{name}.json"
  if file.contains("/") { fail BadName.has_slash }
  if file.contains("\0") { fail BadName.has_null }
  if file.char_count() > max_file_name { fail BadName.too_long }

  io.make_folders(folder)
  io.save_new("{folder}/{file}", record.encode()) catch e {
    if e.reason is :invalid and file.size > max_file_name { fail BadName.too_long }
    fail e
  }
}

// Returns whether the file now holds the record, which it may have done already.
pub fn save_unless_taken(folder: Path, name: Str, record: Record) -> Bool {
  claim if succeeds and result {
    (any save_new(_, written, saved) returned _ { written == name and saved == record })
      or any load(_, loaded) returned found { loaded == name and found == record }
  }

  {
    save_new(folder, name, record)
    true
  } catch io.Error { reason: :exists, .. } {
    confirm_on_disk(folder, name, record)
  }
}

// Returns whether the file has the record. If it has, this syncs the folder, so that it would still
// have it after a power cut.
pub fn confirm_on_disk(folder: Path, name: Str, record: Record) -> Bool {
  claim if succeeds {
    any load(_, loaded) returned found { loaded == name and result == (found == record) }
  }

  if load(folder, name) != record { return false }

  // Whoever wrote it may have been stopped before its name had reached the disk.
  io.sync(folder)
  true
}

pub fn overwrite(folder: Path, name: Str, record: Record) {
  claim if succeeds {
    any io.save(_, written) returned _ { written == record.encode().bytes }
  }

  io.save("{folder}/{name}.json", record.encode())
}

// In the order of the files' names, byte by byte. The folder isn't made until the first save.
pub fn names(folder: Path) -> List<Text> {
  files = io.list_names(folder) catch io.Error { reason: :missing, .. } { return [] }
  files.filter_map(file => copy file.strip_suffix(".json"))
}

pub fn load(folder: Path, name: Str) -> Record {
  claim if succeeds {
    any io.read(_) returned bytes {
      every saved: Record {
        if bytes == saved.encode().bytes { result == saved }
      }
    }
  }

  Record.decode(io.read("{folder}/{name}.json"))
}
