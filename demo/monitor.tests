// monitor.stet is the README's live loop, which users copy.
import random
import system { FakeLog, FakeStdout }

const readme: [u8] = embed "../README.md"
const program: [u8] = embed "monitor.stet"

test "the README shows this program, and what it prints" {
  var stdout = FakeStdout.new()
  code = with Console = edit stdout, Log = FakeLog.new() { main() }
  expect code == 0

  shown = program.utf8_lossy().replace("import staleness", "import local/staleness")
  expect readme.contains("```stet\n{shown}```\n\n```text\n{stdout.out.utf8_lossy()}```\n")
}

// The times are in seconds.
fn update(source: Str, created: Int, arrived: Int) -> Update {
  Update { source, created: began + created * 1s, arrived: began + arrived * 1s }
}

// The lines that the loop prints, if it reads the updates from a log that's `lag` behind.
fn run(view: [Str], updates: [Update], minutes: Int, lag: Duration = 0s) -> List<Text> {
  var history = History.new(), stdout = FakeStdout.new()
  with Console = edit stdout {
    monitor(edit history, view, minutes, lag, minute => {
      updates.filter(one => minute_of(one.arrived + lag) == minute)
    })
  }

  stdout.out.utf8_lossy().lines().map(line => "{line}")
}

fn minute_of(moment: Moment) -> Int { max((moment - began).micros().ceil_div(1m.micros()), 1) }

// What the lines say about the minute that starts at this second.
fn said(lines: [Text], start: Int) -> List<Text> {
  lines.filter_map(line => line.strip_prefix("{start}s to {start + 60}s: ").map(rest => "{rest}"))
}

test "the cause is the input that was over the limit, and not the one that's usually older" {
  var updates = List<Update>()
  for second in 0..180 {
    if second % 20 == 0 { updates.push(update("stock", second, second)) }
    if not (40 <= second <= 74) { updates.push(update("prices", second, second + 1)) }
  }

  lines = run(["prices", "stock"], updates, 3)
  expect said(lines, 59) == ["too old for 7s, because of prices"]
  for start in [-1, 119] {
    expect not said(lines, start).any(line => line.contains("because"))
  }
}

const drawn_minutes = 4

// Each source starts late or early, and has its own rate and delays, and one outage.
fn drawn_updates(edit rng: random.Rng) -> List<Update> {
  var updates = List<Update>()
  for source in ["a", "b", "c"] {
    period = 1 + rng.below(40)
    longest_delay = rng.below(15)
    outage = rng.below(240)
    outage_end = outage + rng.below(80)
    for created in rng.below(150) - 50..drawn_minutes * 60 by period {
      if outage <= created < outage_end { continue }
      updates.push(update(source, created, created + rng.below(longest_delay + 1)))
    }
  }

  updates
}

// A name may be repeated, and "silent" never sends anything.
fn drawn_view(edit rng: random.Rng) -> List<Text> {
  names: List<Text> = ["a", "b", "c", "a", "b", "c", "silent"]
  List.filled_by(1 + rng.below(4), _ => names[rng.below(names.size)])
}

// A source's age as a second starts, worked out without the package.
fn age(updates: [Update], source: Str, second: Int) -> Duration? {
  now = began + second * 1s
  updates
    .filter(one => one.source == source and one.arrived <= now)
    .map(one => now - one.created)
    .min()
}

// The seconds of a minute in which one of these inputs is over the limit, and the view is known.
fn seconds_over(updates: [Update], inputs: [Str], view: [Str], start: Int) -> Int {
  List.filled_by(60, n => start + n).count(second => {
    view.all(name => age(updates, name, second) is not none)
      and inputs.any(name => age(updates, name, second) is some(own) and own >= limit)
  })
}

fn expect_right_cause(lines: [Text], updates: [Update], view: [Str], start: Int) {
  causes = said(lines, start).filter(line => line.contains("because"))
  over = seconds_over(updates, view, view, start)
  if over == 0 {
    expect causes.is_empty()
  } else {
    worst = view.max_by(name => seconds_over(updates, [name], view, start)) else panic("no inputs")
    expect causes == ["too old for {over}s, because of {worst}"]
  }
}

test "a cause is named just when there's a breach, and was over the limit for longest" (seed: u64) {
  var rng = random.new(seed)
  updates = drawn_updates(edit rng)
  view = drawn_view(edit rng)
  lines = run(view, updates, drawn_minutes)
  for minute in 0..drawn_minutes { expect_right_cause(lines, updates, view, minute * 60 - 1) }
}

test "a misspelled input is named, and the view is reported as unknown" {
  lines = run(["prices", "stok"], [update("prices", 0, 1)], 2)
  expect said(lines, 59) == ["unknown for 60s, waiting for stok"]
}

test "a minute with both unknown time and a breach reports both" {
  lines = run(["prices", "stock"], [update("prices", 0, 1), update("stock", 100, 100)], 2)
  expect said(lines, 59)
    == ["unknown for 41s, waiting for stock", "too old for 19s, because of prices"]
}

test "an input that's named twice is waited for once, in the order first named" {
  lines = run(["b", "a", "b"], [update("a", 70, 70), update("b", 80, 80)], 2)
  expect said(lines, 59) == ["unknown for 21s, waiting for b, a", "too old for 19s, because of a"]
}

fn expect_right_unknown_time(lines: [Text], updates: [Update], view: [Str], start: Int) {
  var unknown = 0, missing = List<Text>()
  for second in start..start + 60 {
    absent = view.filter(name => age(updates, name, second) is none)
    if not absent.is_empty() { unknown += 1 }
    for name in absent { missing.push_unique(name) }
  }

  rest = said(lines, start).filter(line => not line.contains("because"))
  if unknown > 0 {
    expect rest == ["unknown for {unknown}s, waiting for {missing.join(", ")}"]
  } else if seconds_over(updates, view, view, start) > 0 {
    expect rest.is_empty()
  } else {
    expect rest == ["within the limit"]
  }
}

test "unknown time is always reported, and only a minute with none can be good news" (seed: u64) {
  var rng = random.new(seed)
  updates = drawn_updates(edit rng)
  view = drawn_view(edit rng)
  lines = run(view, updates, drawn_minutes)
  for minute in 0..drawn_minutes {
    expect_right_unknown_time(lines, updates, view, minute * 60 - 1)
  }
}

test "a sender's fast clock neither stops the loop nor makes a breach" {
  updates = List.filled_by(3600, second => {
    sent = began + second * 1s
    created = if second < 600 { sent } else { sent + 50ms }
    Update { source: "prices", created, arrived: sent + 20ms }
  })

  lines = run(["prices"], updates, 60)
  expect not lines.any(line => line.contains("too old"))
  expect said(lines, 539) == ["within the limit"]
  expect said(lines, 3539) == ["within the limit", "updates corrected so far: 3000"]
}

test "however far ahead an update is stamped, it counts as created when it arrived" (seed: u64) {
  var rng = random.new(seed)
  var updates = drawn_updates(edit rng), stamped = List<Update>()
  leads = [1us, 1ms, 45s, 365 * 24h]
  for edit one in updates {
    if rng.below(3) == 0 {
      one.created = one.arrived
      stamped.push(Update { ..one, created: one.arrived + leads[rng.below(leads.size)] })
    } else {
      stamped.push(one)
    }
  }

  view = drawn_view(edit rng)
  lines = run(view, stamped, drawn_minutes)
  with_right_clocks = run(view, updates, drawn_minutes)
  for minute in 1..=drawn_minutes {
    start = minute * 60 - 61
    var expected = said(with_right_clocks, start)
    count = stamped.count(one => one.created > one.arrived and minute_of(one.arrived) <= minute)
    if count > 0 { expected.push("updates corrected so far: {count}") }
    expect said(lines, start) == expected
  }
}

test "a log that's a minute behind makes no false breach" {
  updates = List.filled_by(600, second => update("feed", second, second + 1))
  lines = run(["feed"], updates, 10, lag: 1m)
  expect not lines.any(line => line.contains("too old"))
  expect lines.last() == "479s to 539s: within the limit"
}

test "however far behind the log is, each minute is reported as it really was" (seed: u64) {
  var rng = random.new(seed)
  updates = drawn_updates(edit rng)
  view = drawn_view(edit rng)

  // It may be further behind than the ten minutes that the loop keeps.
  lag = rng.below(each(90, 900))
  minutes = drawn_minutes + lag / 60
  lines = run(view, updates, minutes, lag * 1s)

  var starts = lines.filter_map(line => line.cut('s').0.to_int())
  starts.dedup()
  expect starts == List.filled_by(minutes, minute => starts[0] + minute * 60)
  for start in starts {
    expect_right_cause(lines, updates, view, start)
    expect_right_unknown_time(lines, updates, view, start)
  }
}

test "after a restart, the loop's first window starts at the chosen moment" {
  lag = each(0s, 1m)
  moment = began - lag - longest_delay
  var history = History.new(), stdout = FakeStdout.new()
  history.record("stock", created: moment - 1h, arrived: moment - 1h)
  history.forget_before(moment)
  with Console = edit stdout { monitor(edit history, ["stock"], 1, lag, _ => []) }
  expect stdout.out.utf8_lossy()
    == "{moment - began} to {moment + 1m - began}: too old for 60s, because of stock\n"
}
