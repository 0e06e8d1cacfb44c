// One of the two pipes that a relay is given.
import exec
import net

// `id` is the relay's own end. The other end can be opened by `path`, if the pipe has one.
pub data Pipe { id: net.ConnId, path: Path? = none }

// Whether its reader has yet to read some of what was written.
pub fn Pipe.has_unread(self) -> Bool {
  @open(:reads) is some(read_end) and Net.peek(read_end.id()) is :has_input
}

// The result mustn't be kept, or the stage at that end could close it unnoticed.
pub fn Pipe.open(self, way: exec.Direction) -> net.Conn? {
  :ok(end) = Exec.open_stream(try @path, way) else return none
  end
}
