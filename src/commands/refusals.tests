// The options and the files that commands refuse, with their messages and exit codes.
import server/scenarios { CommandResult, read_file_bytes, run_command, write_file }
import ../capture { Capture }
import ../main { contents, with_samples }
import ../samples
import ../wire

fn refusal(exit_code: u8, message: Str) -> CommandResult {
  CommandResult { exit_code, stderr: "planread: {message}\n" }
}

test "a wrong option for sample is refused, and nothing is written" with scenarios {
  with_samples([], () => {
    expect run_command("sample -o new --revision 3") == refusal(2, "--revision must be 1 or 2")
    expect run_command("sample -o new --seed 3") == refusal(2, "--seed needs --joins (see --help)")
    expect run_command("sample -o new --stopped --joins 2")
      == refusal(2, "--stopped can't be used with --joins (see --help)")
    for other in ["--joins 2", "--stopped"] {
      expect run_command("sample -o new --fast {other}")
        == refusal(2, "--fast can't be used with --joins or --stopped (see --help)")
    }

    expect run_command("sample -o new --stopped --without-worker 3")
      == refusal(2, "the sample has no worker 3")
    expect run_command("sample -o new --without-worker 4")
      == refusal(2, "the sample has no worker 4")
    expect read_file_bytes("new") is none
    expect run_command("--help").stdout.contains("usage")
  })
}

test "--min-ms takes a whole number from 0 to 2^63 - 1, and only for compare" with scenarios {
  command = each(
    "compare slow slow --min-ms -1",
    "compare slow slow --min-ms 9223372036854775808",
    "compare slow slow --min-ms 1.5",
    "compare slow slow --min-ms 20ms",
    "compare slow slow --min-ms=",
    "compare slow slow --min-ms",
    "show slow --min-ms 1",
    "estimates slow --min-ms 1",
    "redact slow -o new --min-ms 1",
    "sample -o new --min-ms 1",
  )
  with_samples([:slow], () => {
    refused = run_command(command)
    expect refused.exit_code == 2 and refused.stdout == "" and refused.stderr.contains("--min-ms")
  })
}

test "no command overwrites a file" with scenarios {
  command = each("sample", "redact slow", "redact slow_partial", "redact slow --like slow_partial")
  with_samples([:slow, :slow_partial], () => {
    before = contents("slow_partial")
    expect run_command("{command} -o slow_partial")
      == refusal(3, "\"slow_partial\": it already exists")
    expect contents("slow_partial") == before
  })
}

test "a redacted copy isn't overwritten by another" with scenarios {
  with_samples([:fast, :slow_partial_rev1], () => {
    expect run_command("redact fast -o safe") == CommandResult {}
    before = contents("safe")
    expect run_command("redact slow_partial_rev1 -o safe")
      == refusal(3, "\"safe\": it already exists")
    expect contents("safe") == before
  })
}

fn write_damaged_files() {
  write_file("text", "hello")
  write_file("broken.qpln", "QPLNH")
  write_file("truncated", contents("slow")[..20])

  // The sample's increments shrink, so they can't be running totals.
  write_file("mislabeled", wire.encode(Capture {
    ..samples.refunds(:increments),
    revision: :running_totals,
  }))
}

test "a file that can't be read or understood is refused" with scenarios {
  command = each("show", "estimates", "redact -o new")
  with_samples([:slow], () => {
    write_damaged_files()
    expect run_command("{command} text") == refusal(1, "this isn't a plan capture")
    expect run_command("{command} truncated") == refusal(1, "section at byte 11: it's cut short")
    expect run_command("{command} mislabeled") == refusal(1, "a running total goes down")
    expect run_command("{command} absent") == refusal(3, "\"absent\": no such file or folder")
    expect read_file_bytes("new") is none
  })
}

const refusals: List<(Text, u8, Text)> = [
  ("text", 1, "text: this isn't a plan capture"),
  ("broken.qpln", 1, "broken.qpln: section at byte 4: it's cut short"),
  ("truncated", 1, "truncated: section at byte 11: it's cut short"),
  ("mislabeled", 1, "mislabeled: a running total goes down"),
  ("absent", 3, "\"absent\": no such file or folder"),
]

test "of two files, the one that's refused is named, and BEFORE is checked first" with scenarios {
  command = each("compare BEFORE AFTER", "redact AFTER --like BEFORE -o new")
  with_samples([:slow], () => {
    write_damaged_files()
    for (bad, exit_code, message) in refusals {
      expected = refusal(exit_code, message)
      expect run_command(command.replace("BEFORE", "slow").replace("AFTER", bad)) == expected
      for after in ["slow", "text", "mislabeled", "absent"] {
        expect run_command(command.replace("BEFORE", bad).replace("AFTER", after)) == expected
      }
    }

    expect read_file_bytes("new") is none
  })
}
