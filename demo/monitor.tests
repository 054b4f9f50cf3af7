// monitor.stet is the README's live loop, which users copy.
import system { FakeLog, FakeStdout }

const readme: [u8] = embed "../README.md"
const program: [u8] = embed "monitor.stet"

test "the README shows this program, and what it prints" {
  var stdout = FakeStdout.new()
  code = with Console = edit stdout, Log = FakeLog.new() { main() }
  expect code == 0

  shown = program.utf8_lossy().replace("import staleness", "import local/staleness")
  expect readme.contains("```stet\n{shown}```\n\n```text\n{stdout.out.utf8_lossy()}```\n")
}

// The times are in seconds.
fn update(source: Str, created: Int, arrived: Int) -> Update {
  Update { source, created: began + created * 1s, arrived: began + arrived * 1s }
}

// The lines that the loop prints, if it's given each update in the minute in which it arrives.
fn run(view: [Str], updates: [Update], minutes: Int) -> List<Text> {
  var history = History.new(), stdout = FakeStdout.new()
  with Console = edit stdout {
    monitor(edit history, view, minutes, minute => updates.filter(one => minute_of(one) == minute))
  }

  stdout.out.utf8_lossy().lines().map(line => "{line}")
}

fn minute_of(update: Update) -> Int {
  max((update.arrived - began).micros().ceil_div(1m.micros()), 1)
}

// What the lines say about the minute that starts at this second.
fn said(lines: [Text], start: Int) -> List<Text> {
  lines.filter_map(line => line.strip_prefix("{start}s to {start + 60}s: ").map(rest => "{rest}"))
}

test "the cause is the input that was over the limit, and not the one that's usually older" {
  var updates = List<Update>()
  for second in 0..180 {
    if second % 20 == 0 { updates.push(update("stock", second, second)) }
    if not (40 <= second <= 74) { updates.push(update("prices", second, second + 1)) }
  }

  lines = run(["prices", "stock"], updates, 3)
  expect said(lines, 59) == ["too old for 7s, because of prices"]
  for start in [-1, 119] {
    expect not said(lines, start).any(line => line.contains("because"))
  }
}
