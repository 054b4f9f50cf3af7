// How two reports can compare. The laws in proved.stet are stated in these terms.
part lemmas/same_freshness, lemmas/reordering, lemmas/extra_update

import ./meaning {
  actual_ages, blamed_ticks, describes_input, is_nearest_mean, is_right, known_ticks, newest,
  no_update, production_ages, shown, shown_instantly,
}
import ./report { Report, SourceReport }
import ./source { Input, Source }
import ./timeline { Update }
import ./window { Window }

// They agree on everything but the counts of updates, and how the age is divided into shares.
pub spec fn are_equally_fresh(a: Report, b: Report) -> Bool {
  a.unknown == b.unknown
    and a.known == b.known
    and a.over_limit == b.over_limit
    and a.total == b.total
    and a.age?.average == b.age?.average
    and a.age?.peak == b.age?.peak
    and a.most_to_blame == b.most_to_blame
    and a.sources.size == b.sources.size
    and every i in 0..a.sources.size {
      a.sources[i].name == b.sources[i].name
        and a.sources[i].unknown == b.sources[i].unknown
        and a.sources[i].blamed == b.sources[i].blamed
    }
}

// A source has received this many more updates, and wasted them all.
pub spec fn wastes_more(before: SourceReport, after: SourceReport, count: Int) -> Bool {
  after.received == before.received + count and after.wasted == before.wasted + count
}

// Any age that has changed shares has gone from production to delivery.
pub spec fn shifts_only_to_delivery(before: Report, after: Report) -> Bool {
  after.production.doubled_square_micros <= before.production.doubled_square_micros
    and after.delivery.doubled_square_micros >= before.delivery.doubled_square_micros
}
