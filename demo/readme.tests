import system { FakeLog, FakeStdout }

const readme: [u8] = embed "../README.md"
const source: [u8] = embed "readme.stet"

test "README.md shows this program, and what it prints" {
  program = source.utf8_lossy().cut_text("\n\n").1 else panic("it follows a comment")
  expect readme.contains(
    "```stet\n" + program.replace("import ratchet", "import local/ratchet") + "```"
  )

  var stdout = FakeStdout.new()
  with Console = edit stdout, Log = FakeLog.new() { main() }
  printed = stdout.out.utf8_lossy().lines().map(line => "    {line}\n").join("")
  expect readme.contains("\n\n{printed}\n")
}
