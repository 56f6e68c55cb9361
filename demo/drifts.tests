import system { FakeLog, FakeStdout }
import ./readme { readme_shows }

const source: [u8] = embed "drifts.stet"

test "README.md shows this program, and what it prints" {
  var stdout = FakeStdout.new()
  code = with Console = edit stdout, Log = FakeLog.new() { main() }
  expect code == 0
  expect readme_shows(source, stdout.out)
}
