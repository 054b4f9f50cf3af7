// The terms in which proved.stet states its laws about `measure`.
part lemmas/report_comparison, lemmas/report_consistency, lemmas/report_joining

import ../meaning {
  actual_ages, blamed_ticks, describes_input, doubled_integral, has_right_ages, is_nearest_mean,
  is_oldest, is_right, known_ticks, newest, no_update, production_ages, shown, shown_instantly,
}
import ../report { AccumulatedAge, Report, SourceReport }
import ../source { Input }
import ../update { Update }
import ../window { Window, is_cut }
import ./lemmas/likeness {
  agree_as_delivered, agree_if_instant, are_interchangeable, have_same_newest, same_shown,
  same_shown_instantly,
}

// What a reader of a report takes for granted. This uses none of the definitions in
// meaning.stet, and no helper of the code's, so it doesn't share their mistakes.
pub spec fn is_consistent(report: Report, window: Window, limit: Duration) -> Bool {
  report.known.micros() + report.unknown.micros() == window.end.micros() - window.start.micros()
    and 0s <= report.over_limit <= report.known
    and (report.age is none) == (report.known == 0s)
    and (report.most_to_blame is none) == (report.known == 0s)
    and (every source in report.sources { source.unknown <= report.unknown })
    and (every source in report.sources { 0s <= source.blamed <= report.known })
    and (every source in report.sources { 0 <= source.wasted <= source.received })
    and if report.age is some(age) {
      age.average <= age.peak and (report.over_limit > 0s) == (age.peak > limit)
    } else {
      report.total.doubled_square_micros == 0
    }
}

// They agree on everything but the counts of updates, and how the age is divided into shares.
pub spec fn are_equally_fresh(a: Report, b: Report) -> Bool {
  a.unknown == b.unknown
    and a.known == b.known
    and a.over_limit == b.over_limit
    and a.total == b.total
    and a.age?.average == b.age?.average
    and a.age?.peak == b.age?.peak
    and a.most_to_blame == b.most_to_blame
    and a.sources.size == b.sources.size
    and every i in 0..a.sources.size {
      a.sources[i].name == b.sources[i].name
        and a.sources[i].unknown == b.sources[i].unknown
        and a.sources[i].blamed == b.sources[i].blamed
    }
}

// A source has received this many more updates, and wasted them all.
pub spec fn wastes_more(before: SourceReport, after: SourceReport, count: Int) -> Bool {
  after.received == before.received + count and after.wasted == before.wasted + count
}

// Any age that has changed shares has gone from production to delivery.
pub spec fn shifts_only_to_delivery(before: Report, after: Report) -> Bool {
  after.production.doubled_square_micros <= before.production.doubled_square_micros
    and after.delivery.doubled_square_micros >= before.delivery.doubled_square_micros
}

// Every time, total and count of the whole is the sum of the parts', and its peak is the higher
// one.
pub spec fn is_sum(whole: Report, first: Report, second: Report) -> Bool {
  is_time_sum(whole.unknown, first.unknown, second.unknown)
    and is_time_sum(whole.known, first.known, second.known)
    and is_time_sum(whole.over_limit, first.over_limit, second.over_limit)
    and is_age_sum(whole.total, first.total, second.total)
    and is_age_sum(whole.production, first.production, second.production)
    and is_age_sum(whole.delivery, first.delivery, second.delivery)
    and peak(whole) == max(peak(first), peak(second))
    and whole.sources.size == first.sources.size
    and whole.sources.size == second.sources.size
    and every i, source in whole.sources {
      is_source_sum(source, first.sources[i], second.sources[i])
    }
}

spec fn is_source_sum(whole: SourceReport, first: SourceReport, second: SourceReport) -> Bool {
  whole.name == first.name
    and whole.name == second.name
    and is_time_sum(whole.unknown, first.unknown, second.unknown)
    and is_time_sum(whole.blamed, first.blamed, second.blamed)
    and whole.received == first.received + second.received
    and whole.wasted == first.wasted + second.wasted
}

spec fn is_time_sum(whole: Duration, first: Duration, second: Duration) -> Bool {
  whole.micros() == first.micros() + second.micros()
}

spec fn is_age_sum(whole: AccumulatedAge, first: AccumulatedAge, second: AccumulatedAge) -> Bool {
  whole.doubled_square_micros == first.doubled_square_micros + second.doubled_square_micros
}

spec fn peak(report: Report) -> Duration { report.age?.peak else 0s }
