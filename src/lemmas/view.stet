// The oldest of the inputs' timelines shows what meaning.stet says that a view does.
part of view

spec fn is_oldest_at(oldest: Timeline, timelines: [Timeline], tick: Int) -> Bool {
  (every timeline in timelines { oldest.at(tick) <= timeline.at(tick) })
    and any timeline in timelines { oldest.at(tick) == timeline.at(tick) }
}

proof fn oldest_is_shown(oldest: Timeline, timelines: [Timeline], inputs: [Input], tick: Int) {
  require timelines.size == inputs.size, is_oldest_at(oldest, timelines, tick)
  require every i in 0..inputs.size {
    timelines[i].at(tick) == newest(inputs[i].source.delivered, tick)
  }

  claim oldest.at(tick) == shown(inputs, tick)
}

proof fn oldest_is_shown_instantly(
  oldest: Timeline,
  timelines: [Timeline],
  inputs: [Input],
  tick: Int,
) {
  require timelines.size == inputs.size, is_oldest_at(oldest, timelines, tick)
  require every i in 0..inputs.size {
    timelines[i].at(tick) == newest(inputs[i].source.instant, tick)
  }

  claim oldest.at(tick) == shown_instantly(inputs, tick)
}
