// What has been recorded about one source.
import ./meaning { arrivals_from, is_left_of, loses_nothing }
import ./update { Update, sift }

pub type Source {
  pub readonly delivered: List<Update> = [],
  // Every update as it would have been if it had arrived the instant that it was created.
  pub readonly instant: List<Update> = [],
}
  // Whatever arrived was created, which is why production is never more than the whole age.
  claim every update in @delivered {
    @instant.has(Update { created: update.created, arrived: update.created })
  }

// One of a view's inputs.
pub data Input { name: Str, source: read Source }

pub fn Source.new() -> Source { Source {} }

pub fn Source.record(edit self, update: Update) {
  @record_creation(update.created)
  @delivered.push(update)
}

pub fn Source.record_creation(edit self, created: Moment) { add_creation(edit @instant, created) }

// This takes just the list, since `forget_before` calls it while Source's claim doesn't hold.
fn add_creation(edit instant: List<Update>, created: Moment) {
  instant.push(Update { created, arrived: created })
}

// The lists are replaced and not edited, so that the room which a burst needed is freed too.
pub fn Source.forget_before(edit self, cutoff: Moment) {
  claim is_left_of(self, old self, cutoff)

  @delivered = left_after_forgetting(@delivered, cutoff)
  @instant = left_after_forgetting(@instant, cutoff)

  // That left only the newest creation before the cutoff, which is all that a query reads. But
  // Source's claim needs the creation of every arrival that's kept, so the older ones go back in.
  spec relevant = @instant
  for index, update in @delivered {
    invariant @instant.size
      == relevant.size + @delivered[..index].count(kept => kept.created < cutoff)
    invariant every kept in @delivered[..index] {
      @instant.has(Update { created: kept.created, arrived: kept.created })
    }

    if update.created < cutoff { add_creation(edit @instant, update.created) }
  }
}

fn left_after_forgetting(updates: [Update], cutoff: Moment) -> List<Update> {
  claim loses_nothing(result, updates, cutoff)
  claim result.size <= arrivals_from(updates, cutoff).size + 1
  claim every update in result { updates.has(update) }

  var sifted = sift(updates, cutoff, end: none)
  if sifted.carried_in is some(update) { sifted.arrivals.push(update) }
  sifted.arrivals
}
