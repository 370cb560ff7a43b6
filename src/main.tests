// These tests run the real main on a simulated machine.
import server/scenarios {
  CommandResult, check_concurrent, read_file_bytes, run_command, start_command, write_file,
}

// The machine starts with the sample in `whole`, and with worker 2's section lost in `partial`.
fn with_tool(scene: fn()) {
  scenarios.run(main, autostart: false, () => {
    expect run_command("sample -o whole") == CommandResult {}
    expect run_command("sample -o partial --without-worker 2") == CommandResult {}
    scene()
  })
}

fn refusal(exit_code: u8, message: Str) -> CommandResult {
  CommandResult { exit_code, stderr: "planread: {message}\n" }
}

fn contents(name: Str) -> List<u8> { read_file_bytes(name) else panic("the file should exist") }

test "sample writes the revision and the workers that were asked for" with scenarios {
  with_tool(() => {
    expect run_command("sample -o old --revision 1 --without-worker 3 --without-worker 0")
      == CommandResult {}
    expect wire.decode(contents("old")).revision == :running_totals
    expect wire.decode(contents("old")).missing_workers() == [0, 3]
    expect wire.decode(contents("whole")).revision == :increments
    expect wire.decode(contents("whole")).missing_workers().is_empty()
  })
}

test "a wrong option is refused, and nothing is written" with scenarios {
  with_tool(() => {
    expect run_command("sample -o new --revision 3") == refusal(2, "--revision must be 1 or 2")
    expect run_command("sample -o new --without-worker 4")
      == refusal(2, "the sample has no worker 4")
    expect read_file_bytes("new") is none
    expect run_command("--help").stdout.contains("usage")
  })
}

test "sample doesn't overwrite a file" with scenarios {
  with_tool(() => {
    before = contents("partial")
    expect run_command("sample -o partial") == refusal(3, "\"partial\": it already exists")
    expect contents("partial") == before
  })
}

table Concurrent | arguments: Str {
  sample_new     | "sample -o new"
  sample_old     | "sample -o new --revision 1"
}

test "two commands at once act as if one ran after the other" (
  first: Concurrent,
  second: Concurrent,
) with scenarios {
  with_tool(() => check_concurrent(first.arguments, second.arguments))
}
