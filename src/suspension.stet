// Tells a suspension, as by Ctrl-Z, from a pass of the loop that's slow for any other reason.
import sockets { SignalQueue }
import tasks
import ./procfs

// Anything shorter stays in the times.
const shortest = 2s

// `continues` gets each SIGCONT. `queued` is how long we had been in line for a processor, in all,
// at the last sample.
pub type Watch { continues: read SignalQueue, last_pass: MonotonicTime, queued: Duration = 0s }

pub fn Watch.new(continues: SignalQueue) -> Watch {
  Watch { continues, last_pass: Clock.monotonic() }
}

pub fn Watch.sample(edit self) { @queued = procfs.own_time_queued() else 0s }

pub data Pass { start: MonotonicTime, end: MonotonicTime, was_suspended: Bool }

// Ends a pass of the loop, whose wait went on for `overslept` past its limit.
pub fn Watch.end_pass(edit self, overslept: Duration) -> Pass {
  // We may be stopped at any line, so this looks for the signal on both sides of the clock.
  was_continued = @was_continued()
  end = Clock.monotonic()
  start = replace(edit @last_pass, end)
  was_suspended =
    end - start > shortest and (was_continued or @was_continued() or @was_frozen(overslept))

  Pass { start, end, was_suspended }
}

fn Watch.was_continued(self) -> Bool {
  tasks.uncanceled(forever, () => {
    var count = 0
    while @continues.next(wait: 0s) is not none { count += 1 }
    count > 0
  })
}

// A job that's frozen, as by `docker pause`, gets no signal. It just doesn't run when it should.
fn Watch.was_frozen(self, overslept: Duration) -> Bool {
  in_line = (procfs.own_time_queued() else 0s) - @queued
  overslept - in_line > shortest
}
