// Writes a file's new contents under a hidden name, to be put in place when the caller says.
// file_changes.save_many won't do for that, since it puts a large file in place by itself.
import file_changes { PendingFile }
import io

pub type Draft { folder: read io.Folder, name: Str, pending: read PendingFile }

// The draft is removed afterward, unless `work` has put it in place.
pub fn with_draft(folder: io.Folder, name: Str, work: fn(Draft) fails io.Error) {
  options = file_changes.SaveOptions { mode: 0o666 }
  file_changes.with_uncommitted_file_in(folder, name, options, pending => {
    work(Draft { folder, name, pending })
  })
}

const chunk_size = 1 << 16

// Writes all that `fill` adds, and syncs it, since some disks only then say that they're full.
pub fn Draft.write(self, fill: fn(fn([u8]) fails io.Error) fails io.Error) {
  var chunk = List<u8>(), written = 0
  fill(piece => {
    chunk.extend(piece)
    if chunk.size >= chunk_size {
      @write_at(written, chunk)
      written += chunk.size
      chunk.clear()
    }
  })

  @write_at(written, chunk)
  @pending.file.sync() catch reason { fail @folder.error(@name, reason) }
}

fn Draft.write_at(self, at: Int, bytes: [u8]) {
  @pending.file.write_at(at, bytes) catch reason { fail @folder.error(@name, reason) }
}

// This only renames it, so that several can follow one another closely. Sync the folder after them.
pub fn Draft.put_in_place(self) { @pending.commit_unsynced() }
