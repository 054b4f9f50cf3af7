// Takes the likeness of two histories' sources to the answers of their real queries.
import ../../../staleness { History }
import ../../window { Window }
import ../breach_laws
import ../report_laws
import ./likeness { are_interchangeable }

pub proof fn same_answers(a: History, b: History, names: [Str], window: Window, limit: Duration) {
  require every name: Text { are_interchangeable(a.source(name), b.source(name), window) }
  require if b.cutoff is some(cutoff) and window.start < cutoff { a.cutoff == cutoff }
  claim if a.measure(names, window.start, window.end, limit) returns report {
    b.measure(names, window.start, window.end, limit) == report
  }

  claim if a.list_breaches(names, window.start, window.end, limit) returns report {
    b.list_breaches(names, window.start, window.end, limit) == report
  }

  if a.measure(names, window.start, window.end, limit) returns first
      and b.measure(names, window.start, window.end, limit) returns second {
    report_laws.same_report(first, second, a.inputs(names), b.inputs(names), window, limit)
  }

  if a.list_breaches(names, window.start, window.end, limit) returns first
      and b.list_breaches(names, window.start, window.end, limit) returns second {
    breach_laws.compare_lists(first, second, a.inputs(names), b.inputs(names), window, limit)
  }
}
