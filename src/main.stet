// The command line of planread. Only this module touches files.
must only panic explicitly

import cli
import io
import system
import ./capture { Capture }
import ./counters { Revision }
import ./plan { WorkerId }
import ./samples
import ./wire

// No file is ever replaced, changed or removed.
claim never uses files except [io.read, io.save_new]

// Reads captures of query plans, and shows where the time and the bad estimates began.
type Command =
  | sample(SampleOptions)  // write a sample capture

data SampleOptions {
  out: cli.File,                   // the new file to write
  revision: Int = 2,               // 1 stores running totals, and 2 stores increments
  without_worker: List<WorkerId>,  // leave out this worker's section
}

Command is cli.Cli
SampleOptions is cli.Cli { out as "-o --out" }

data Failure { exit_code: u8, message: Text }

fn bad_usage(take message: Text) -> Failure { Failure { exit_code: 2, message } }

fn save(capture: Capture, out: cli.File) { io.save_new(out.path(), wire.encode(capture)) }

fn sample(options: SampleOptions) -> Capture {
  revision = Revision.numbered(options.revision) else fail bad_usage("--revision must be 1 or 2")
  var made = samples.refunds(revision)
  for worker in options.without_worker {
    if not made.sections.has(worker) { fail bad_usage("the sample has no worker {worker}") }
  }

  made.sections.retain((worker, _) => not options.without_worker.has(worker))
  made
}

fn run(command: Command) {
  match command {
    :sample(options) => save(sample(options), options.out)
  }
}

fn main() -> u8 {
  command = cli.read<Command>("planread") catch e { return cli.report(e) }
  run(command) catch failure {
    return match failure {
      Failure(e) => io.report(e.exit_code, "planread: {system.unquoted_line(e.message)}")
      io.Error(e) => io.report(3, "planread: {e}")
    }
  }

  0
}
