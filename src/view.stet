// Builds the timelines that both queries start from.
part lemmas/view

import ./meaning { newest, shown, shown_instantly }
import ./source { Input }
import ./timeline { Timeline }
import ./window { Window }

// A view's timeline, and one for each of its inputs.
pub data ViewTimelines { view: Timeline, inputs: List<Timeline> }

// Returns what really happened, in the window and in the microsecond before it.
pub fn ViewTimelines.actual(inputs: [Input], window: Window) -> ViewTimelines {
  require not inputs.is_empty()
  claim result.inputs.size == inputs.size
  claim every i in 0..inputs.size {
    every tick: Int {
      if window.has_tick(tick) or window.has_tick(tick + 1) {
        result.inputs[i].at(tick) == newest(inputs[i].source.delivered, tick)
      }
    }
  }

  claim every tick in window.start.micros() - 1..window.end.micros() {
    if window.start < window.end { result.view.at(tick) == shown(inputs, tick) }
  } by {
    // The view shows whatever its oldest input does.
    oldest_is_shown(result.view, result.inputs, inputs, tick)
  }

  ViewTimelines.of(inputs.map(input => Timeline.of(input.source.delivered, window)))
}

// Returns what instant delivery would have given. That would also end the unknown time sooner, but
// unknown time has no age to divide, so this takes just the part of a window that's really known.
pub fn ViewTimelines.instant(inputs: [Input], known: Window) -> ViewTimelines {
  require not inputs.is_empty()
  claim result.inputs.size == inputs.size
  claim every i in 0..inputs.size {
    every tick in known.start.micros()..known.end.micros() {
      result.inputs[i].at(tick) == newest(inputs[i].source.instant, tick)
    }
  }

  claim every tick in known.start.micros()..known.end.micros() {
    result.view.at(tick) == shown_instantly(inputs, tick)
  } by {
    oldest_is_shown_instantly(result.view, result.inputs, inputs, tick)
  }

  ViewTimelines.of(inputs.map(input => Timeline.of(input.source.instant, known)))
}

fn ViewTimelines.of(take inputs: List<Timeline>) -> ViewTimelines {
  require not inputs.is_empty()

  ViewTimelines { view: Timeline.oldest_of(inputs), inputs }
}
