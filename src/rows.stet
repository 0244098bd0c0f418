// The rows of the printed table. Neighboring thresholds that end the same way share one.
import ./glider { Choice, Threshold }
import ./sweep { Outcome }

// What the gliders decide with each threshold from `first` to `last`.
pub data Row { first: Threshold, last: Threshold, decisions: List<Choice> }

pub spec fn Row.has(self, threshold: Int) -> Bool { @first <= threshold <= @last }

pub spec fn are_consecutive(outcomes: [Outcome]) -> Bool {
  every at, outcome in outcomes { outcome.threshold == outcomes[0].threshold + at }
}

pub fn merge_into_rows(outcomes: [Outcome]) -> List<Row> {
  proved require are_consecutive(outcomes)

  // Each threshold is in exactly one row, which has that threshold's own decisions.
  claim every outcome in outcomes { result.count(row => row.has(outcome.threshold)) == 1 }
  claim every outcome in outcomes {
    every row in result {
      if row.has(outcome.threshold) { row.decisions == outcome.decisions }
    }
  }

  // No row is empty, or has a threshold that wasn't tried.
  claim every row in result {
    outcomes[0].threshold <= row.first <= row.last < outcomes[0].threshold + outcomes.size
  }

  // The rows are in order, and no two of them could be merged.
  claim every at in 1..result.size {
    result[at].first == result[at - 1].last + 1 and result[at].decisions != result[at - 1].decisions
  }

  var rows = List<Row>()
  for done, outcome in outcomes {
    invariant if done == 0 {
      rows.is_empty()
    } else {
      rows.size > 0 and rows[rows.size - 1].last == outcomes[done - 1].threshold
    }

    invariant every row in rows {
      outcomes[0].threshold <= row.first <= row.last < outcomes[0].threshold + done
    }

    invariant every at, each in outcomes {
      rows.count(row => row.has(each.threshold)) == Int(at < done)
    }

    threshold = outcome.threshold
    if rows.last() is some(row) and row.decisions == outcome.decisions {
      rows[rows.size - 1].last = threshold
    } else {
      rows.push(Row { first: threshold, last: threshold, decisions: outcome.decisions })
    }
  }

  rows
}
