// What has been recorded about one source.
import ./timeline { Update }

pub type Source {
  pub readonly delivered: List<Update> = [],
  // Every update as it would have been if it had arrived the instant that it was created.
  pub readonly instant: List<Update> = [],
}
  claim every update in @delivered {
    @instant.has(Update { created: update.created, arrived: update.created })
  }

// One of a view's inputs.
pub data Input { name: Str, source: read Source }

pub fn Source.new() -> Source { Source {} }

pub fn Source.record(edit self, update: Update) {
  @record_creation(update.created)
  @delivered.push(update)
}

pub fn Source.record_creation(edit self, created: Moment) {
  @instant.push(Update { created, arrived: created })
}
