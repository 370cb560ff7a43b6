// What `show`, `estimates` and `compare` all have to say alike.
import server/scenarios { run_command }
import ../main { scan_orders, with_samples, write_capture }
import ../plan { Step }

test "a step isn't called too high while a worker is stuck in it with no rows yet" with scenarios {
  command = each("show FILE", "estimates FILE", "compare FILE FILE")
  scan = Step { ..scan_orders, workers: [0, 1] }
  with_samples([], () => {
    write_capture("done", [(scan, [(5, 1, 1000), (0, 1, 9_000_000)])])
    expect run_command(command.replace("FILE", "done")).stdout.contains("400x too high")

    write_capture("stuck", [(scan, [(5, 1, 1000), (0, 0, 9_000_000)])])
    printed = run_command(command.replace("FILE", "stuck"))
    expect printed.exit_code == 0 and not printed.stdout.contains("x too ")
  })
}

test "the largest miss that a capture can hold is printed in full" with scenarios {
  command = each("show most", "estimates most", "compare most most")
  most = Int.max_value()
  with_samples([], () => {
    write_capture("most", [(Step { ..scan_orders, estimate: most }, [(0, most, 0)])])
    expect run_command(command).stdout
      .contains(" 85,070,591,730,234,615,847,396,907,784,232,501,249x too high")
  })
}
