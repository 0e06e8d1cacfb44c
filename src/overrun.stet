// A joint takes up to three times as much as a plain pipe. So when its reader quits, the writer may
// have got past a write at which a shell would have blocked it, and then sent it SIGPIPE. If it
// never writes again, it could wait for ever, so we have to find it and send the signal ourselves.
import ./joint { chunk_bytes }
import ./posture { Streams }
import ./procfs { Process, StreamId, Tree }
import ./quit { Quit }

// A stage has written at most so many bytes, of which only `fitted` would have gone into a pipe.
pub data Overrun { written: Int, fitted: Int }

// Returns none if all the writer's bytes would have fitted. `reader` is the overrun of the stage
// that quit, if it had one itself.
pub fn at(quit: Quit, reader: Overrun?) -> Overrun? {
  // Until the reader's pipe has filled, the relay may only have been late in passing bytes on.
  var fitted = if quit.has_filled { quit.passed } else { max(quit.passed, chunk_bytes) }

  // Once it was blocked, the reader would have left the same share of its input unread.
  if reader is some(blocked) {
    fitted = min(fitted, Int(i128(quit.passed) * blocked.fitted / blocked.written) + chunk_bytes)
  }

  written = quit.passed + quit.held + (if quit.has_more { chunk_bytes } else { 0 })
  if written > fitted { Overrun { written, fitted } } else { none }
}

// A process whose standard output is the stage's. `written` counts its writes to any file.
pub data Writer { process: Process, written: Int }

// `by_ended` is what the stage's programs that have ended wrote.
data Writers { alive: List<Writer> = [], by_ended: i128 = 0 }

fn writers_in(tree: Tree, output: StreamId) -> Writers {
  var found = Writers {}
  for process in tree.processes {
    written = procfs.bytes_written(process) else continue
    found.by_ended += written.by_ended
    if procfs.descriptor(process.pid, 1)?.stream == output {
      found.alive.push(Writer { process, written: written.own })
    }
  }

  found
}

// Returns the process that wrote the bytes which didn't fit, unless that may have ended.
pub fn Overrun.writer(self, tree: Tree, streams: Streams) -> Writer? {
  output = try streams.output
  var writers = writers_in(tree, output)

  // A write isn't counted until it returns, and a filter takes a moment to get back to its input.
  if writers.by_ended <= @fitted and writers.alive.all(one => one.written <= @fitted) {
    posture.wait_for_rest(writers.alive.map(one => one.process), streams)
    writers = writers_in(tree, output)
  }

  // A script's next program may have written just as much, but to a file of its own.
  if writers.by_ended > @fitted {
    return writers.alive.last_where(one => one.written > @fitted and not one.has_other_outputs())
  }

  // What a filter splices isn't counted as written.
  writers.alive.last_where(one => one.written > @fitted)
    else writers.alive.last_where(one => posture.is_reading(one.process, streams))
}

fn Writer.has_other_outputs(self) -> Bool {
  procfs.descriptor_numbers(@process.pid).any(number => {
    number > 2 and procfs.descriptor(@process.pid, number) is some(open) and open.is_writable()
  })
}

// The writer's own count is usually the closer one.
pub fn Overrun.by(self, writer: Writer) -> Overrun {
  if writer.written > @fitted {
    Overrun { ..self, written: min(@written, writer.written) }
  } else {
    self
  }
}
