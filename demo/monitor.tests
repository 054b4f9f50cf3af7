// monitor.stet is the README's live loop, which users copy.
import system { FakeLog, FakeStdout }

const readme: [u8] = embed "../README.md"
const program: [u8] = embed "monitor.stet"

test "the README shows this program, and what it prints" {
  var stdout = FakeStdout.new()
  code = with Console = edit stdout, Log = FakeLog.new() { main() }
  expect code == 0

  shown = program.utf8_lossy().replace("import staleness", "import local/staleness")
  expect readme.contains("```stet\n{shown}```\n\n```text\n{stdout.out.utf8_lossy()}```\n")
}
