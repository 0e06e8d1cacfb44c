// The helper that looks into our own input or output, where that's a pipe, and takes nothing from
// it.
import exec
import json { Json }
import net
import ./helper { Link }

// A pipe whose writer has gone counts as holding something, since its reader doesn't have to wait.
// Whether a pipe is full can't be seen without an ioctl.
pub type Contents = nothing | something | unknown

pub Contents is Json

pub type Request = look

pub Request is Json

// The main process's side of a lookout.
pub type Lookout { link: Link, is_late: Bool = false }

pub fn start_on_input() -> Lookout? {
  (_, link) = try helper.start("/proc/self/exe --look-at-input", input: :inherit, output: :discard)
  Lookout { link: Link(link) }
}

pub fn start_on_output() -> Lookout? {
  (_, link) = try helper.start("/proc/self/exe --look-at-output", input: :discard, output: :inherit)
  Lookout { link: Link(link) }
}

// Asks for a look, unless it's still at an earlier one. A late answer is of no use.
pub fn Lookout.ask(edit self) {
  if @is_late and @link.receive<Contents>().is_empty() { return }
  @is_late = false
  @link.send<Request>(:look)
}

// Waits a short time for what it saw.
pub fn Lookout.answer(edit self) -> Contents {
  if @is_late { return :unknown }
  seen = @link.receive_until<Contents>(_ => true).last()
  @is_late = seen is none
  seen else :unknown
}

// Opening a pipe waits for its lock, and peeking doesn't, so the input is opened just once.
pub fn serve_input(take link: Link) {
  input = helper.own_stream(:input)
  serve(link, () => contents_of(input))
}

// The output's read end is only open for a moment, or the last stage wouldn't get SIGPIPE when our
// reader quits. Opening it fails if it's another user's.
pub fn serve_output(take link: Link) {
  serve(link, () => match Exec.open_stream("/proc/self/fd/1", :reads) {
    :ok(reader) => contents_of(reader.id())
    else => :unknown
  })
}

fn serve(take link: Link, look: fn() -> Contents) {
  while link.is_open {
    _ = helper.wait_for_any([:readable(link.id())], forever)
    if link.receive<Request>().has(:look) and link.is_open { link.send<Contents>(look()) }
  }
}

fn contents_of(reader: net.ConnId) -> Contents {
  if Net.peek(reader) is :quiet { :nothing } else { :something }
}
