// The file that's named by --report.
import error
import file_changes
import io

// A pipe is kept open from the start, since its reader would take a close for the end.
pub type ReportFile = named(Path) | pipe(io.File)

type Rehearsed {}

// Fails if a report couldn't be saved at `path`. It finds that out by beginning a save and giving
// it up, so the file stays as it was, or missing, for the stages to see.
pub fn prepare(path: Path) -> ReportFile {
  // A terminal or /dev/null keeps nothing, so it may be shared.
  if io.stat(path) is some(found) and found.kind is not :char_device {
    if io.is_same_file(path, "/proc/self/fd/0") { fail error.other("the input comes from there") }
    if io.is_same_file(path, "/proc/self/fd/1") { fail error.other("the output goes there") }
    if io.is_same_file(path, "/proc/self/fd/2") { fail error.other("standard error goes there") }
    if found.kind is :pipe { return :pipe(file_changes.create(path)) }
  }

  io.save_or_print(path, _ => { fail Rehearsed {} }) catch Rehearsed(_) {}
  :named(path)
}

// Returns whether the report was saved, and says why if it wasn't. A new file takes the old one's
// place, so nothing that still has that open can add to the report.
pub fn ReportFile.save(self, text: Str) -> Bool {
  claim result == (io.save_or_print returned _ or io.File.add returned _)

  match self {
    :named(path) => io.save_or_print(path, add => add("{text}\n"))
    :pipe(pipe) => pipe.add("{text}\n")
  } catch e {
    Log.line("holdup: --report can't be saved, so the report follows: {e}")
    return false
  }

  true
}
