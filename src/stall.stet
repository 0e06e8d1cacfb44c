// Tells whether a call on a pipe was held up by the pipe's lock. A program that splices to or from
// a slow disk or socket holds that lock as it waits, and then even a nonblocking call waits too.
import ./procfs

// Copying a chunk takes about a tenth of this.
const shortest_stall = 250us

// `queued` is how long we had been in line for a processor, in all, when we last looked.
pub type Detector { queued: Duration = 0s }

pub fn Detector.new() -> Detector { Detector {} }

// Call this with the time that a call has just taken. It isn't a stall if we may only have lost the
// processor meanwhile.
pub fn Detector.is_stall(edit self, taken: Duration) -> Bool {
  if taken < shortest_stall { return false }
  queued = procfs.own_time_queued() else return false
  (queued - replace(edit @queued, queued)) * 2 < taken
}
