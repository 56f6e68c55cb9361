import system { FakeLog, FakeStdout }

const readme: [u8] = embed "../README.md"
const source: [u8] = embed "glass.stet"

test "README.md shows this program, and what it prints" {
  var stdout = FakeStdout.new()
  code = with Console = edit stdout, Log = FakeLog.new() { main() }
  expect code == 0

  shown = source.utf8_lossy().replace("import spectra", "import color/spectra")
  expect readme.contains("```stet\n{shown}```\n```text\n{stdout.out.utf8_lossy()}```\n")
}
