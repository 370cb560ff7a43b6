// The command line of planread. Only this module touches files.
must only panic explicitly

import cli
import io
import system
import ./analysis { Analysis }
import ./capture { Capture }
import ./comparison { Comparison }
import ./counters { BadReadings, Count, Revision }
import ./estimates { Factor }
import ./estimates_report
import ./plan { WorkerId }
import ./plan_report
import ./profile
import ./redact
import ./samples
import ./wire

// No file is ever replaced, changed or removed.
claim never uses files except [io.read, io.save_new]

// Reads captures of query plans, and shows where the time and the bad estimates began.
type Command =
  | sample(SampleOptions)                     // write a sample capture
  | show(file: cli.File, ReportOptions)       // print the annotated plan and its slowest steps
  | estimates(file: cli.File, ReportOptions)  // find the earliest badly wrong row estimates
  // show what changed between two runs
  | compare(before: cli.File, after: cli.File, ReportOptions, CompareOptions)
  | redact(file: cli.File, RedactOptions)  // write a copy with its private names replaced

data ReportOptions {
  factor: Factor = 10,  // an estimate is bad if it's this many times too low or too high
}

data CompareOptions {
  min_ms: Count = 0,  // leave out changes of under this many milliseconds
}

data SampleOptions {
  out: cli.File,  // the new file to write
  revision: Int = 2,  // 1 stores running totals, and 2 stores increments
  without_worker: List<WorkerId>,  // leave out this worker's section
  joins: Size?,  // make a random plan with this many joins, in place of the usual one
  seed: Int?,  // choose another random plan
  stopped: Bool,  // make a query that was stopped early, in place of the usual one
  fast: Bool,  // make a fast run of the usual query, to compare it with
}
  where seed is none or joins is not none, "--seed needs --joins",
    not stopped or joins is none, "--stopped can't be used with --joins",
    not fast or (joins is none and not stopped), "--fast can't be used with --joins or --stopped"

data RedactOptions {
  out: cli.File,    // the new file to write
  like: cli.File?,  // agree with the redacted copy of this original, so the two can be compared
}

Command is cli.Cli
CompareOptions is cli.Cli
RedactOptions is cli.Cli { out as "-o --out" }
ReportOptions is cli.Cli
SampleOptions is cli.Cli { out as "-o --out" }

data BadUsage { message: Text }
data Damaged { file: cli.File, message: Text }

// Reads a capture, and refuses it if its bytes or its counters are damaged. The counters are left
// to `prepare`, since a report checks them anyway as it adds them up.
fn load<T>(file: cli.File, prepare: fn(take Capture) -> T fails BadReadings) -> T {
  prepare(decode_file(file)) catch failure {
    match failure {
      wire.Unreadable(e) => fail Damaged { file, message: e.message() }
      BadReadings(e) => fail Damaged { file, message: e.message }
      io.Error(e) => fail e
    }
  }
}

fn decode_file(file: cli.File) -> Capture { wire.decode(io.read(file.path())) }

fn analyze(file: cli.File, factor: Factor) -> Analysis {
  load(file, (take capture) => Analysis(capture, factor))
}

fn load_original(file: cli.File) -> Capture {
  load(file, (take capture) => {
    profile.check_counters(capture)
    capture
  })
}

fn save(capture: Capture, out: cli.File) { io.save_new(out.path(), wire.encode(capture)) }

fn print(text: Str) { io.with_stdout(add => add(text)) }

fn sample(options: SampleOptions) -> Capture {
  revision = Revision.numbered(options.revision)
    else fail BadUsage { message: "--revision must be 1 or 2" }
  var made = match options.joins {
    some(joins) => samples.random_joins(revision, joins, options.seed else 0)
    none if options.stopped => samples.stopped(revision)
    none if options.fast => samples.fast(revision)
    none => samples.refunds(revision)
  }

  for worker in options.without_worker {
    if not made.sections.has(worker) {
      fail BadUsage { message: "the sample has no worker {worker}" }
    }
  }

  made.sections.retain((worker, _) => not options.without_worker.has(worker))
  made
}

fn compare(before: cli.File, after: cli.File, factor: Factor) -> Comparison {
  Comparison(analyze(before, factor), analyze(after, factor))
}

fn redacted(file: cli.File, like: cli.File?) -> Capture {
  other = like else return redact.without_private_names(load_original(file))
  before = load_original(other)
  redact.without_private_names(load_original(file), before.names)
}

fn run(command: Command) {
  // All that `redact` ever saves is the redacted form of a capture that it read.
  claim before io.save_new(_, bytes) {
    command is :sample(_) or any decode_file(_) returned original {
      if command is :redact(_, options) and options.like is not none {
        any decode_file(_) returned before {
          bytes == wire.encode(redact.without_private_names(original, before.names))
        }
      } else {
        bytes == wire.encode(redact.without_private_names(original))
      }
    }
  }

  match command {
    :sample(options) => save(sample(options), options.out)
    :show(file, options) => print(plan_report.text(analyze(file, options.factor)))
    :estimates(file, options) => print(estimates_report.text(analyze(file, options.factor)))
    :compare(before, after, options, CompareOptions { min_ms }) =>
      print(compare(before, after, options.factor).text(min_ms))
    :redact(file, options) => save(redacted(file, options.like), options.out)
  }
}

fn Command.reads_two_captures(self) -> Bool {
  match self {
    :compare(..) => true
    :redact(_, options) => options.like is not none
    :sample(..) | :show(..) | :estimates(..) => false
  }
}

fn refuse(exit_code: u8, message: Str) -> u8 {
  io.report(exit_code, "planread: {system.unquoted_line(message)}")
}

fn main() -> u8 {
  // Nothing gets around the rule in `run` on what's saved.
  claim never uses files except [run]

  command = cli.read<Command>("planread") catch e { return cli.report(e) }
  run(command) catch failure {
    return match failure {
      Damaged(e) if command.reads_two_captures() =>
        io.report(1, "planread: {e.file}: {system.unquoted_line(e.message)}")
      Damaged(e) => refuse(1, e.message)
      BadUsage(e) => refuse(2, e.message)
      io.Error(e) => io.report(3, "planread: {e}")
    }
  }

  0
}
