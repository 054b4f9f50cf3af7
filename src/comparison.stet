// How two reports can compare. The laws in proved.stet are stated in these terms.
part lemmas/same_freshness, lemmas/reordering, lemmas/extra_update, lemmas/joining
part lemmas/forgetting, lemmas/restarting

import ./meaning {
  actual_ages, arrivals_from, blamed_ticks, describes_input, is_left_of, is_nearest_mean, is_right,
  known_ticks, loses_nothing, newest, no_update, production_ages, shown, shown_instantly,
}
import ./report { AccumulatedAge, Report, SourceReport }
import ./source { Input, Source }
import ./update { Update }
import ./window { Window }

// They agree on everything but the counts of updates, and how the age is divided into shares.
pub spec fn are_equally_fresh(a: Report, b: Report) -> Bool {
  a.unknown == b.unknown
    and a.known == b.known
    and a.over_limit == b.over_limit
    and a.total == b.total
    and a.age?.average == b.age?.average
    and a.age?.peak == b.age?.peak
    and a.most_to_blame == b.most_to_blame
    and a.sources.size == b.sources.size
    and every i in 0..a.sources.size {
      a.sources[i].name == b.sources[i].name
        and a.sources[i].unknown == b.sources[i].unknown
        and a.sources[i].blamed == b.sources[i].blamed
    }
}

// A source has received this many more updates, and wasted them all.
pub spec fn wastes_more(before: SourceReport, after: SourceReport, count: Int) -> Bool {
  after.received == before.received + count and after.wasted == before.wasted + count
}

// Any age that has changed shares has gone from production to delivery.
pub spec fn shifts_only_to_delivery(before: Report, after: Report) -> Bool {
  after.production.doubled_square_micros <= before.production.doubled_square_micros
    and after.delivery.doubled_square_micros >= before.delivery.doubled_square_micros
}

// Every time, total and count of the whole is the sum of the parts', and its peak is the higher
// one.
pub spec fn is_sum(whole: Report, first: Report, second: Report) -> Bool {
  is_time_sum(whole.unknown, first.unknown, second.unknown)
    and is_time_sum(whole.known, first.known, second.known)
    and is_time_sum(whole.over_limit, first.over_limit, second.over_limit)
    and is_age_sum(whole.total, first.total, second.total)
    and is_age_sum(whole.production, first.production, second.production)
    and is_age_sum(whole.delivery, first.delivery, second.delivery)
    and peak(whole) == max(peak(first), peak(second))
    and whole.sources.size == first.sources.size
    and whole.sources.size == second.sources.size
    and every i, source in whole.sources {
      is_source_sum(source, first.sources[i], second.sources[i])
    }
}

spec fn is_source_sum(whole: SourceReport, first: SourceReport, second: SourceReport) -> Bool {
  whole.name == first.name
    and whole.name == second.name
    and is_time_sum(whole.unknown, first.unknown, second.unknown)
    and is_time_sum(whole.blamed, first.blamed, second.blamed)
    and whole.received == first.received + second.received
    and whole.wasted == first.wasted + second.wasted
}

spec fn is_time_sum(whole: Duration, first: Duration, second: Duration) -> Bool {
  whole.micros() == first.micros() + second.micros()
}

spec fn is_age_sum(whole: AccumulatedAge, first: AccumulatedAge, second: AccumulatedAge) -> Bool {
  whole.doubled_square_micros == first.doubled_square_micros + second.doubled_square_micros
}

spec fn peak(report: Report) -> Duration { report.age?.peak else 0s }
