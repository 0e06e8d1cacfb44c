// holdup [--shell PROGRAM] [--faster PLAN]... [--report FILE] STAGE...
import cli
import io
import sockets
import ./helper
import ./lookout
import ./outcome
import ./pipe { Pipe }
import ./pipeline
import ./plan
import ./relay
import ./report
import ./report_file { ReportFile }

// As with env and timeout, this code means that the tool itself failed.
const own_failure: u8 = 125

// Runs the stages as a pipeline, and reports which of them holds up the rest.
data Options {
  stages: Commands,     // a shell command, such as 'gzip -dc reads.gz'
  shell: cli.Setting?,  // the shell that runs each stage, in place of sh
  faster: List<Text>,   // forecast a plan: 1=4,6=2.5 is stage 1 four times as fast, and 6 at 2.5
  report: cli.File?,    // save the report in this file, in place of standard error
}

Options is cli.Cli {
  stages as "STAGE",
  shell as "--shell PROGRAM",
  faster as "--faster PLAN",
  report as "--report FILE"
}

type Commands = List<Text> where it.size > 0

// The main process starts its helpers with these options, which aren't for users.
table Job | option: Str {
  relay   | "--relay"
  input   | "--look-at-input"
  output  | "--look-at-output"
}

fn help(job: Job) {
  helper.run(link => match job {
    :relay => {
      source = Pipe { id: helper.own_stream(:input), path: "/proc/self/fd/0" }
      sink = Pipe { id: helper.own_stream(:output), path: "/proc/self/fd/1" }
      _ = relay.serve(source, sink, link)
    }
    :input => lookout.serve_input(link)
    :output => lookout.serve_output(link)
  })
}

spec fn is_report_delivered() -> Bool { ReportFile.save returned true or io.print_error called }

fn main() -> u8 {
  // A run that ends is reported before we exit, and its stages' outcomes give the exit code.
  claim after pipeline.run returned _ { report.render called and is_report_delivered() }
  claim every pipeline.run returned run {
    code = outcome.exit_code(run.outcomes)
    result == (if code == 0 and ReportFile.save returned false { 125 } else { code })
  }

  claim before Signals.exit_with_signal(signal) {
    is_report_delivered() and last pipeline.run returned run and run.interruption == signal
  }

  // Nothing is saved unless the stages have run, and none starts once the file has been refused.
  claim before ReportFile.save { pipeline.run returned _ }
  claim before pipeline.run { report_file.prepare never failed }
  claim before report_file.prepare { pipeline.run never called and plan.parse never failed }

  // A report that has been saved isn't printed too.
  claim before io.print_error { ReportFile.save never returned true }

  if Env.args() is [word] and Job.all.first_where(job => word == job.option) is some(job) {
    help(job) catch e { return io.report(own_failure, "holdup: {e}") }
    return 0
  }

  options = cli.read<Options>("holdup") catch e { return cli.report(e) }
  plans = options.faster.map(typed => plan.parse(typed, options.stages.size)) catch e {
    return cli.report(cli.invalid("holdup", e.message))
  }

  file = options.report.map(named => report_file.prepare(named.path())) catch e {
    return cli.report(cli.invalid("holdup", "--report: {e}"))
  }

  // The pipeline catches the signals that it can act on. Any others would only lose the report.
  (run, text, is_saved) = sockets.ignore_signals(helper.stop_signals, () => {
    ended = pipeline.run(options.shell?.setting() else "sh", options.stages)
    rendered = report.render(options.stages, ended, plans).trim_end()
    (ended, Text(rendered), file is some(ready) and ready.save(rendered))
  }) catch e {
    return io.report(own_failure, "holdup: {e}")
  }

  if not is_saved { io.print_error(text) }

  // A shell script only stops at Ctrl-C if the program that it was running died of it.
  if run.interruption is some(signal) { Signals.exit_with_signal(signal) }
  code = u8(outcome.exit_code(run.outcomes))
  if code == 0 and file is not none and not is_saved { own_failure } else { code }
}
