// No query can tell in what order a source's updates were recorded.
import ../../../staleness { History }
import ../../meaning { newest }
import ../../source { Source }
import ../../update { Update }
import ../../window { Window }
import ../calls { Call, holds_just }
import ./likeness { are_interchangeable }

pub proof fn histories_are_interchangeable(
  a: History,
  b: History,
  calls: [Call],
  reordered: [Call],
  window: Window,
) {
  require is_permutation(calls, reordered), holds_just(a, calls), holds_just(b, reordered)
  claim every name: Text { are_interchangeable(a.source(name), b.source(name), window) } by {
    reordered_parts(calls, reordered, call => call.delivered(name))
    reordered_parts(calls, reordered, call => call.instant(name))

    // No definition depends on the order of a source's updates.
    reordering_is_interchangeable(a.source(name), b.source(name), window)
  }
}

spec fn is_reordering(a: Source, b: Source) -> Bool {
  is_permutation(a.delivered, b.delivered) and is_permutation(a.instant, b.instant)
}

proof fn reordering_is_interchangeable(a: Source, b: Source, window: Window) {
  require is_reordering(a, b)
  claim are_interchangeable(a, b, window)

  same_newest(a.delivered, b.delivered)  // This covers the ages.
  same_newest(a.instant, b.instant)      // This covers undelivered updates.
}

proof fn same_newest(a: [Update], b: [Update]) {
  require is_permutation(a, b)
  claim every tick: Int { newest(a, tick) == newest(b, tick) }
}

pub proof fn reordered_parts<T: Exact>(a: [T], b: [T], updates: fn(T) -> [Update]) {
  require is_permutation(a, b)
  claim is_permutation(a.flat_map(updates), b.flat_map(updates))

  prove every update in a.flat_map(updates) + b.flat_map(updates) {
    a.flat_map(updates).count_of(update) == b.flat_map(updates).count_of(update)
  } by {
    count_in_parts(a, updates, update)
    count_in_parts(b, updates, update)  // Both counts are sums over the same items.

    // A sum is the same in any order.
    permutation_sum(a, b, item => updates(item).count_of(update))
  }
}

proof fn count_in_parts<T: Exact>(items: [T], updates: fn(T) -> [Update], update: Update) {
  claim items.flat_map(updates).count_of(update)
    == items.sum(item => updates(item).count_of(update))
}
