import system { FakeLog, FakeStdout }
import ../readme { expect_in_readme }

const source: Str = embed "main.stet"

test "README.md has this example, and what it prints" {
  var stdout = FakeStdout.new()
  code = with Console = edit stdout, Log = FakeLog.new() { main() }
  expect code == 0
  expect_in_readme(source, stdout.out.utf8_lossy())
}
