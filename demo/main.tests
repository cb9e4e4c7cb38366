import system { FakeLog, FakeStdout }

test "the demo refunds repeats, settles a conflict and lands near the truth" {
  var stdout = FakeStdout.new()
  code = with Console = edit stdout, Log = FakeLog.new() { main() }
  expect code == 0

  printed = stdout.out.utf8_lossy()
  expect printed.contains("Repeats gave back $104, and $107 is left.")
  expect printed.contains("club 335 leaves out an entry in council that led to it.")
  expect printed.ends_with("595 ± 16  21536 ± 1022\n\nThe truth is 590 clubs and 21554 people.\n")
}
