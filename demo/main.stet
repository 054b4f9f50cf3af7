// A shop's dashboard shows prices and stock. Prices are sent every second over a slow link, which
// drops them for two minutes. Stock arrives almost at once, but is only sent once a minute.
import staleness { History, Report }

fn hour_of_updates(opening: Moment) -> History {
  var history = History.new()
  for second in 0..3600 {
    created = opening + second * 1s
    if second % 60 == 0 { history.record("stock", created, arrived: created + 50ms) }

    if 1800 <= second < 1920 {
      history.record_undelivered("prices", created)
    } else {
      // One price in ten is held up, so that later ones overtake it.
      delay = if second % 10 == 5 { 7s } else { 3s }
      history.record("prices", created, arrived: created + delay)
    }
  }

  history
}

fn print_report(report: Report) {
  Console.print(report.sources.map(source => source.name).join(" + "))
  Console.print("  unknown for {report.unknown}, over the limit for {report.over_limit}")
  if report.age is some(age) {
    Console.print("  average age {age.average}, peak {age.peak}")
    Console.print(
      "  {age.average_production} from production, {age.average_delivery} from delivery"
    )
  }

  if report.most_to_blame is some(name) { Console.print("  most to blame: {name}") }
  for source in report.sources {
    waste = "{source.wasted} of {source.received} updates wasted"
    Console.print("  {source.name}: oldest for {source.blamed}, {waste}")
  }
}

fn main() {
  opening = Moment.from_seconds(1_800_000_000)
  history = hour_of_updates(opening)
  views: List<List<Text>> = [["prices"], ["stock"], ["prices", "stock"]]
  for inputs in views {
    print_report(history.measure(inputs, start: opening, end: opening + 1h, limit: 30s))
  }
}
