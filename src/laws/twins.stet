// Any mix of recording and forgetting, beside a history that's given the same updates and keeps
// them all.
import ../../staleness { History }
import ../meaning
import ./calls { Call, gains, holds_just, make_call }
import ./lemmas/forgetting

pub type Step = record(Call) | forget(Moment)

pub spec fn accepted_calls(steps: [Step]) -> [Call] {
  claim every call in result { call.is_accepted() }

  last = steps.last() else return []
  earlier = accepted_calls(steps[..steps.size - 1])
  if last is :record(call) and call.is_accepted() { earlier + [call] } else { earlier }
}

// Two histories that are given the same updates. Only one of them is ever told to forget.
pub data Twins { forgetful: History, complete: History }

pub fn twins_after(steps: [Step]) -> Twins {
  claim result.agree() and is_latest(result.forgetful.cutoff, steps)
  claim holds_just(result.complete, accepted_calls(steps))

  // Just after forgetting, what's held is bounded by the recorded updates that aren't old.
  claim if steps.last() is some(:forget(_)) { result.have_just_forgotten() }

  var twins = Twins { forgetful: History.new(), complete: History.new() }
  for index, step in steps {
    invariant holds_just(twins.complete, accepted_calls(steps[..index]))

    match step {
      :record(call) => twins.record(call)
      :forget(cutoff) => twins.forget_before(cutoff)
    }
  }

  twins
}

fn Twins.record(edit self, call: Call) {
  proved require @agree()
  claim @agree() and @forgetful.cutoff == old @forgetful.cutoff
  claim gains(@complete, old @complete, call)

  make_call(edit @forgetful, call)
  make_call(edit @complete, call)
  prove every name: Text {
    forgetting.stands_in_for(@forgetful.source(name), @complete.source(name), @forgetful.cutoff)
  } by {
    spec kept = (old self).forgetful.source(name)
    spec complete = (old self).complete.source(name)
    if @forgetful.cutoff is some(cutoff) {
      // The call adds the same to both twins' arrivals, and to their creations.
      forgetting.recording_loses_nothing(
        kept.delivered,
        complete.delivered,
        call.delivered(name),
        cutoff,
      )
      forgetting.recording_loses_nothing(kept.instant, complete.instant, call.instant(name), cutoff)
    }
  }
}

fn Twins.forget_before(edit self, cutoff: Moment) {
  proved require @agree()
  claim @agree() and @have_just_forgotten()
  claim @forgetful.cutoff == max(cutoff, (old self).forgetful.cutoff else cutoff)

  spec before = @forgetful
  @forgetful.forget_before(cutoff)
  spec latest = @forgetful.cutoff else cutoff
  prove every name: Text {
    meaning.is_left_of(@forgetful.source(name), @complete.source(name), latest)
  } by {
    forgetting.forgetting_again(
      @forgetful.source(name),
      before.source(name),
      @complete.source(name),
      before.cutoff,
      latest,
    )
  }
}

pub spec fn Twins.agree(self) -> Bool {
  @complete.cutoff is none and every name: Text {
    forgetting.stands_in_for(@forgetful.source(name), @complete.source(name), @forgetful.cutoff)
  }
}

spec fn Twins.have_just_forgotten(self) -> Bool {
  @forgetful.cutoff is some(cutoff) and every name: Text {
    meaning.is_left_of(@forgetful.source(name), @complete.source(name), cutoff)
  }
}

// Whether a cutoff is the latest that any of the steps gave.
spec fn is_latest(cutoff: Moment?, steps: [Step]) -> Bool {
  (every step in steps {
    if step is :forget(given) { cutoff is some(latest) and given <= latest }
  }) and if cutoff is some(latest) { steps.has(:forget(latest)) }
}
