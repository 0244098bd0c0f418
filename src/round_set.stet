// The rounds that any of some spans has, kept so that their overlap costs no time or memory.
import ./loss { Interval, Span }

type Width = Int where it >= 1

// A run is an interval of rounds that are all in the set. Each mark says whether the set has any of
// `width` rounds, which spares most searches of `runs`. If that's a single round, the mark is the
// answer, so only the runs beyond the marks are kept.
pub type RoundSet { width: Width, marks: List<Bool>, runs: List<Interval> }
  claim are_apart(@runs)

// This many take the same memory as a run. It doesn't change what's in a set.
const max_marks_per_run = 16

spec fn are_apart(runs: [Interval]) -> Bool {
  (every run in runs { run.first <= run.last }) and every later in 0..runs.size {
    every earlier in 0..later { runs[earlier].last < runs[later].first }
  }
}

spec fn any_has(runs: [Interval], round: Int) -> Bool {
  any run in runs { run.first <= round <= run.last }
}

pub fn RoundSet.new(spans: [Span]) -> RoundSet {
  claim every round: Int {
    round < 1 or result.has(round) == any span in spans { span.has(round) }
  }

  runs =
    merge(spans.map(span => Interval { first: span.first, last: span.last else Int.max_value() }))

  // The last run may have no end, so the marks stop where it starts.
  marks_end = max(runs.last()?.first else 0, 0)

  // This is the least width for which there are at most `max_marks` marks.
  max_marks = max_marks_per_run * runs.size
  width = 1 + marks_end / (max_marks + 1)
  RoundSet {
    width,
    marks: mark(runs, width, marks_end / width),
    runs: runs.filter(run => width > 1 or run.last >= marks_end),
  }
}

fn merge(take runs: List<Interval>) -> List<Interval> {
  claim are_apart(result)
  claim every round: Int { any_has(result, round) == any_has(old runs, round) }

  runs.sort_by_int(run => run.first)
  var merged = List<Interval>()
  for at, run in runs {
    invariant every kept in merged {
      every later in at..runs.size { kept.first <= runs[later].first }
    }

    invariant every round: Int { any_has(merged, round) == any_has(runs[..at], round) }

    if merged.last() is some(latest) and run.first <= latest.last {
      merged[merged.size - 1].last = max(latest.last, run.last)
    } else if run.first <= run.last {
      merged.push(run)
    }
  }

  merged
}

fn mark(runs: [Interval], width: Width, count: Size) -> List<Bool> {
  claim result.size == count and every at, is_marked in result {
    is_marked == any run in runs { run.first / width <= at <= run.last / width }
  }

  var marks = List.filled(count, false)
  for run in runs {
    for at in max(run.first / width, 0)..=min(run.last / width, count - 1) { marks[at] = true }
  }

  marks
}

pub fn RoundSet.has(self, round: Int) -> Bool {
  claim result
    == if @marks.get(round / @width) is some(is_marked) {
      is_marked and (@width == 1 or any_has(@runs, round))
    } else {
      any_has(@runs, round)
    }

  if @marks.get(round / @width) is some(is_marked) and (@width == 1 or not is_marked) {
    return is_marked
  }

  @runs.get(@runs.partition_point(run => run.last < round)) is some(run) and run.first <= round
}
