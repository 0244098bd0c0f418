// The rounds that any of some spans has, kept so that their overlap costs no time or memory.
import ./loss { Span }

data Run { first: Int, last: Int }

// A round is looked up in `marks` if that reaches so far, and otherwise searched for in `runs`.
pub type RoundSet { marks: List<Bool>, runs: List<Run> }
  claim are_apart(@runs)

// This many take the same memory as a run. It doesn't change what's in a set.
const max_marks_per_run = 16

spec fn are_apart(runs: [Run]) -> Bool {
  (every run in runs { run.first <= run.last }) and every later in 0..runs.size {
    every earlier in 0..later { runs[earlier].last < runs[later].first }
  }
}

spec fn any_has(runs: [Run], round: Int) -> Bool {
  any run in runs { run.first <= round <= run.last }
}

pub fn RoundSet.new(spans: [Span]) -> RoundSet {
  claim every round: Int {
    round < 1 or result.has(round) == any span in spans { span.has(round) }
  }

  runs = merge(spans.map(span => Run { first: span.first, last: span.last else Int.max_value() }))
  marked = min(max_marks_per_run * runs.size, max(runs.last()?.first else 0, 0))
  RoundSet { marks: mark(runs, marked), runs: runs.filter(run => run.last >= marked) }
}

fn merge(take runs: List<Run>) -> List<Run> {
  claim are_apart(result)
  claim every round: Int { any_has(result, round) == any_has(old runs, round) }

  runs.sort_by_int(run => run.first)
  var merged = List<Run>()
  for at, run in runs {
    invariant every kept in merged {
      every later in at..runs.size { kept.first <= runs[later].first }
    }

    invariant every round: Int { any_has(merged, round) == any_has(runs[..at], round) }

    if merged.last() is some(latest) and run.first <= latest.last {
      merged[merged.size - 1].last = max(latest.last, run.last)
    } else if run.first <= run.last {
      merged.push(run)
    }
  }

  merged
}

fn mark(runs: [Run], count: Size) -> List<Bool> {
  claim result.size == count and every round, is_in in result { is_in == any_has(runs, round) }

  var marks = List.filled(count, false)
  for run in runs {
    for round in max(run.first, 0)..=min(run.last, count - 1) { marks[round] = true }
  }

  marks
}

pub fn RoundSet.has(self, round: Int) -> Bool {
  claim result == (@marks.get(round) else any_has(@runs, round))

  if @marks.get(round) is some(is_in) { return is_in }
  @runs.get(@runs.partition_point(run => run.last < round)) is some(run) and run.first <= round
}
