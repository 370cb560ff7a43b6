// What's left on the disk when commands overlap, or the machine fails.
import server/scenarios { check_all_or_nothing, check_concurrent }
import ../main { with_samples }

table Concurrent | arguments: Str {
  sample_new     | "sample -o new"
  sample_old     | "sample -o new --revision 1"
  redact         | "redact slow -o new"
  show           | "show new"
}

test "two commands at once act as if one ran after the other" (
  first: Concurrent,
  second: Concurrent,
) with scenarios {
  with_samples([:slow], () => check_concurrent(first.arguments, second.arguments))
}

test "whatever fails, a redacted copy is whole or absent" with scenarios {
  with_samples([:slow], () => {
    check_all_or_nothing("redact slow -o safe", reads: ["show safe", "show slow"])
  })
}
