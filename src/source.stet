// What has been recorded about one source.
import ./meaning
import ./timeline { relevant_from }
import ./update { Update }

pub type Source {
  pub readonly delivered: List<Update> = [],
  // Every update as it would have been if it had arrived the instant that it was created.
  pub readonly instant: List<Update> = [],
}
  claim every update in @delivered {
    @instant.has(Update { created: update.created, arrived: update.created })
  }

// One of a view's inputs.
pub data Input { name: Str, source: read Source }

pub fn Source.new() -> Source { Source {} }

pub fn Source.record(edit self, update: Update) {
  @record_creation(update.created)
  @delivered.push(update)
}

pub fn Source.record_creation(edit self, created: Moment) {
  @instant.push(Update { created, arrived: created })
}

// The lists are replaced and not edited, so that the room which a burst needed is freed too.
pub fn Source.forget_before(edit self, cutoff: Moment) {
  claim meaning.is_left_of(self, old self, cutoff)

  @delivered = relevant_from(@delivered, cutoff)
  @instant = relevant_from(@instant, cutoff)

  // An update that's kept is kept whole, however long ago it was created.
  spec relevant = @instant
  for index, update in @delivered {
    invariant @instant.size
      == relevant.size + @delivered[..index].count(kept => kept.created < cutoff)
    invariant every kept in @delivered[..index] {
      @instant.has(Update { created: kept.created, arrived: kept.created })
    }

    if update.created < cutoff {
      @instant.push(Update { created: update.created, arrived: update.created })
    }
  }
}
