// The folder of saved patches, which has a file NAME.json for each.
import io
import ./record { Record }

// Fails with `exists` if the name is taken.
pub fn save_new(folder: Path, name: Str, record: Record) {
  io.make_folders(folder)
  io.save_new("{folder}/{name}.json", record.encode())
}

pub fn overwrite(folder: Path, name: Str, record: Record) {
  io.save("{folder}/{name}.json", record.encode())
}
