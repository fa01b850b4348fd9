// A value for each round, which is set a range at a time. Neither setting nor reading takes time
// for the length of a range, or for the other ranges that overlap it.
import sorted { Entry, SortedMap }
import ./rounds { Rounds }

pub type Timeline<T: Plain + Equal> {
  // Each run of rounds is kept under its last round, and starts just after the run before it.
  runs: SortedMap<Int, T?>,
}
  claim @runs.is_valid()

pub fn Timeline.new<T: Plain + Equal>() -> Timeline<T> {
  claim every round: Int { result.at(round) is none }

  Timeline { runs: SortedMap.new() }
}

pub fn Timeline.at<T: Plain + Equal>(self, round: Int) -> T? { (try @run_at(round)).value }

fn Timeline.run_at<T: Plain + Equal>(self, round: Int) -> Entry<Int, T?>? {
  claim if result is some(run) { run.key >= round and @runs.get(run.key) == some(run.value) }
  claim every end: Int {
    if end >= round and @runs.has(end) { result is some(run) and run.key <= end }
  }

  var later = @runs.iter().at_least(round)
  try later.next()
}

pub fn Timeline.set<T: Plain + Equal>(edit self, first: Rounds, last: Rounds, value: T) {
  require first <= last
  claim every round: Int {
    @at(round) == if first <= round <= last { some(value) } else { (old self).at(round) }
  }

  _ = @runs.put(first - 1, @at(first - 1))
  _ = @runs.put(last, value)

  // `remove_range` would take time for every block of the map, however few runs it removed.
  while @run_at(first) is some(run) and run.key < last {
    invariant @runs.is_valid() and @runs.has(first - 1) and @runs.get(last) == some(some(value))
    invariant every round: Int {
      if round < first or round > last { @at(round) == (old self).at(round) }
    }

    _ = @runs.remove(run.key)
  }
}
