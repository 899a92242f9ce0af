// Reads the kernel's files, which may go at any moment if they're a process's.
import io

// A file that doesn't say what the kernel documents.
pub data Unexpected { file: Text }

internal fn read_start(folder: Path, name: Str, size: Size) -> Text? {
  var start = List.filled(size, u8(0))
  found = io.open("{folder}/{name}").read_at(0, edit start) catch e {
    if has_ended(folder, e) { return none }
    fail e
  }

  start[..found].utf8_lossy()
}

// The names of files and threads needn't be UTF-8.
internal fn read_if_alive(folder: Path, name: Str) -> Text? {
  contents = io.read("{folder}/{name}") catch e {
    if has_ended(folder, e) { return none }
    fail e
  }

  contents.utf8_lossy()
}

// A thread that ends between an open and a read gives ESRCH, which has no reason of its own. So
// does a process that ends while its folder is being looked for, and after that it's missing.
internal fn has_ended(folder: Path, error: io.Error) -> Bool {
  error.reason is :missing
    or not (io.exists(folder) catch io.Error { reason: :other, .. } { io.exists(folder) })
}
