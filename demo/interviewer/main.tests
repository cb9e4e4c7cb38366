import system { FakeLog, FakeStdout }

const readme: Str = embed "../../README.md"
const source: Str = embed "main.stet"

test "README.md has this example, and what it prints" {
  var stdout = FakeStdout.new()
  code = with Console = edit stdout, Log = FakeLog.new() { main() }
  expect code == 0

  body = source.cut_text("import multiframe").1 else panic("the example imports the package")
  expect readme.contains("```stet\nimport survey/multiframe{body}```")
  expect readme.contains("```text\n{stdout.out.utf8_lossy()}```")
}
