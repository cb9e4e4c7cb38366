const readme: Str = embed "../README.md"

// README.md has to show the example's code, as another project would import the package, and then
// all that it prints.
pub fn expect_in_readme(source: Str, printed: Str) {
  body = source.cut_text("import multiframe").1 else panic("the example imports the package")
  expect readme.contains("```stet\nimport survey/multiframe{body}```\n\n```text\n{printed}```")
}
