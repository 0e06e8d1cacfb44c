// What a relay does when its reader quits early. It shuts the writer out, and counts what that had
// written, so that the main process can tell whether a plain pipe would have stopped it.
import net
import ./joint { Joint, chunk_bytes }
import ./pipe { Pipe }

// A reader such as head is gone this soon after its last read. In a shell, that's usually before a
// blocked writer has used the room.
const time_to_quit = 5ms

const plug_mark = "holdup has plugged this pipe"

// What a joint had of its writer's bytes when its reader quit. `held` is what it had read and not
// passed on in time. `has_more` says that the writer's pipe wasn't empty either, and `has_filled`
// that the reader's had been full.
pub data Quit { passed: Int, held: Int, has_more: Bool, has_filled: Bool }

// Closes the writer's pipe, so that its next write fails. That may wait for the pipe's lock.
pub fn shut_out_writer(joint: Joint, source: Pipe, sink: Pipe) -> Quit {
  late = bytes_too_late(joint, sink)
  has_more = Net.peek(source.id) is not :quiet or plug(source)
  Net.close(source.id)
  Quit {
    passed: joint.bytes_passed - late,
    held: joint.bytes_held() + late,
    has_more,
    has_filled: joint.last_wait is not none,
  }
}

// A write between our last look at a pipe and its closing would neither fail nor be counted. So
// this fills the writer's pipe, and returns whether the writer got in first.
fn plug(source: Pipe) -> Bool {
  write_end = source.open(:writes) else return false
  _ = Net.write_some(write_end.id(), plug_mark.pad_end(chunk_bytes))

  // Reading less than a page makes no room.
  var front = List<u8>()
  _ = Net.read_some(source.id, edit front, plug_mark.size)
  front != plug_mark.bytes
}

// Returns how many bytes only got into the room that the reader made as it quit, and weren't read.
fn bytes_too_late(joint: Joint, sink: Pipe) -> Int {
  wait = joint.last_wait else return 0
  if Clock.monotonic() - wait.end > time_to_quit { return 0 }

  read_end = sink.open(:reads) else return 0
  var unread = List<u8>()
  _ = Net.read_some(read_end.id(), edit unread, chunk_bytes)
  since = joint.bytes_passed - wait.bytes_passed
  if since <= unread.size { since } else { 0 }
}
