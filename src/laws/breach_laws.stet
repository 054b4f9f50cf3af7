// The terms in which proved.stet states its laws about `list_breaches`.
part lemmas/breach_comparison, lemmas/breach_consistency, lemmas/breach_joining
part lemmas/breach_lengths

import ../breach_meaning {
  are_charges, are_the_breaches, charged_inputs, describes_breach, has_right_totals, is_breached,
  is_breached_instantly, is_charge, is_charged, is_charged_instantly, is_culprit, is_ever_charged,
  is_right, is_view_time, ticks_of,
}
import ../breach_report { Breach, BreachReport, Charge, TimeOver }
import ../meaning { no_update, shown }
import ../report { Report }
import ../source { Input }
import ../window { Window, is_cut }
import ./lemmas/likeness { agree_as_delivered, agree_if_instant, same_shown, same_shown_instantly }

// Listing and measuring tell the same story.
pub spec fn agrees_with(listed: BreachReport, measured: Report) -> Bool {
  listed.unknown == measured.unknown
    and listed.over_limit.total == measured.over_limit
    and listed.breaches.sum(breach => breach.length.total.micros()) == measured.over_limit.micros()
}

// What a reader of a list of breaches takes for granted. This uses none of the definitions in
// breach_meaning.stet, and no helper of the code's, so it doesn't share their mistakes.
pub spec fn is_consistent(report: BreachReport, window: Window, limit: Duration) -> Bool {
  has_sound_parts(report.over_limit)
    and (every input in report.inputs { is_within(input.over_limit, report.over_limit) })
    and every breach in report.breaches {
      window.start + report.unknown <= breach.start and is_sound_breach(breach, limit)
    }
}

spec fn is_sound_breach(breach: Breach, limit: Duration) -> Bool {
  breach.peak > limit
    and has_sound_parts(breach.length)
    and (any input in breach.inputs { input.name == breach.culprit })
    and every input in breach.inputs {
      input.over_limit.total > 0s and is_within(input.over_limit, breach.length)
    }
}

// An input is never over the limit for longer than its view, with instant delivery or without.
spec fn is_within(input: TimeOver, view: TimeOver) -> Bool {
  has_sound_parts(input) and input.total <= view.total and input.production <= view.production
}

spec fn has_sound_parts(time: TimeOver) -> Bool {
  time.production >= 0s
    and time.delivery >= 0s
    and time.production.micros() + time.delivery.micros() == time.total.micros()
}

// They agree on everything but how each time is divided between production and delivery.
pub spec fn differ_only_in_split(a: BreachReport, b: BreachReport) -> Bool {
  a.unknown == b.unknown
    and a.over_limit.total == b.over_limit.total
    and a.new_breaches == b.new_breaches
    and a.culprit == b.culprit
    and have_same_totals(a.inputs, b.inputs)
    and a.breaches.size == b.breaches.size
    and every k in 0..a.breaches.size { is_same_but_for_split(a.breaches[k], b.breaches[k]) }
}

spec fn is_same_but_for_split(a: Breach, b: Breach) -> Bool {
  a.start == b.start
    and a.end == b.end
    and a.peak == b.peak
    and a.length.total == b.length.total
    and a.is_carried_in == b.is_carried_in
    and a.culprit == b.culprit
    and have_same_totals(a.inputs, b.inputs)
}

spec fn have_same_totals(a: [Charge], b: [Charge]) -> Bool {
  a.size == b.size and every i in 0..a.size { has_same_total(a[i], b[i]) }
}

spec fn has_same_total(a: Charge, b: Charge) -> Bool {
  a.name == b.name and a.over_limit.total == b.over_limit.total
}

// Every time of the whole, and its number of new breaches, is the sum of the parts'.
pub spec fn is_sum(whole: BreachReport, first: BreachReport, second: BreachReport) -> Bool {
  whole.unknown.micros() == first.unknown.micros() + second.unknown.micros()
    and whole.new_breaches == first.new_breaches + second.new_breaches
    and is_time_sum(whole.over_limit, first.over_limit, second.over_limit)
    and whole.inputs.size == first.inputs.size
    and whole.inputs.size == second.inputs.size
    and every i, input in whole.inputs { is_charge_sum(input, first.inputs[i], second.inputs[i]) }
}

spec fn is_charge_sum(whole: Charge, first: Charge, second: Charge) -> Bool {
  whole.name == first.name
    and whole.name == second.name
    and is_time_sum(whole.over_limit, first.over_limit, second.over_limit)
}

spec fn is_time_sum(whole: TimeOver, first: TimeOver, second: TimeOver) -> Bool {
  whole.total.micros() == first.total.micros() + second.total.micros()
    and whole.production.micros() == first.production.micros() + second.production.micros()
    and whole.delivery.micros() == first.delivery.micros() + second.delivery.micros()
}
