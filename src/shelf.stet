// The folder of saved patches, which has a file NAME.json for each.
import io
import ./record { Record }

// Fails with `exists` if the name is taken.
pub fn save_new(folder: Path, name: Str, record: Record) {
  claim if succeeds {
    any io.save_new(_, written) returned _ { written == record.encode().bytes }
  }

  io.make_folders(folder)
  io.save_new("{folder}/{name}.json", record.encode())
}

pub fn overwrite(folder: Path, name: Str, record: Record) {
  claim if succeeds {
    any io.save(_, written) returned _ { written == record.encode().bytes }
  }

  io.save("{folder}/{name}.json", record.encode())
}

// In the order of the files' names, byte by byte. The folder isn't made until the first save.
pub fn names(folder: Path) -> List<Text> {
  files = io.list_names(folder) catch io.Error { reason: :missing, .. } { return [] }
  files.filter_map(file => copy file.strip_suffix(".json"))
}

pub fn load(folder: Path, name: Str) -> Record {
  claim if succeeds {
    any io.read(_) returned bytes {
      every saved: Record {
        if bytes == saved.encode().bytes { result == saved }
      }
    }
  }

  Record.decode(io.read("{folder}/{name}.json"))
}
