// When a piece of information was created, and when it arrived.
pub data Update { created: Moment, arrived: Moment } where created <= arrived

// Any update is newer than none.
pub fn Update.is_newer_than(self, other: Update?) -> Bool {
  if other is some(update) { @created > update.created } else { true }
}
