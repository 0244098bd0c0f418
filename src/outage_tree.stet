// Finds whether any of a list of outages covers a message, without looking at them all.
import ./loss { Outage, Span, Transmission }

pub type OutageTree = leaf(List<Outage>) | fork(Branch, Branch)

// `bounds` covers all that the tree does, so a search that misses it can skip the tree.
pub type Branch { bounds: Outage, tree: OutageTree }
  claim every sent: Transmission {
    if any_covers(@tree.outages(), sent) { @bounds.covers(sent) }
  }

// Each level of the tree halves its outages along the next of these, so that the bounds get tight
// in all three.
pub type Axis = rounds | senders | receivers

// This only affects speed.
const max_leaf_size = 8

pub spec fn any_covers(outages: [Outage], sent: Transmission) -> Bool {
  any outage in outages { outage.covers(sent) }
}

pub spec fn OutageTree.outages(self) -> [Outage] {
  match self {
    :leaf(outages) => outages
    :fork(left, right) => left.tree.outages() + right.tree.outages()
  }
}

pub fn OutageTree.new(outages: [Outage], axis: Axis = :rounds) -> OutageTree {
  claim every sent: Transmission {
    any_covers(result.outages(), sent) == any_covers(outages, sent)
  }

  if outages.size <= max_leaf_size { return :leaf(copy outages) }

  var sorted = copy outages
  sorted.sort_by_int(outage => span_along(axis, outage).first)
  middle = sorted.size / 2
  :fork(Branch(sorted[..middle], next_axis(axis)), Branch(sorted[middle..], next_axis(axis)))
}

fn span_along(axis: Axis, outage: Outage) -> Span {
  match axis {
    :rounds => outage.rounds
    :senders => outage.senders
    :receivers => outage.receivers
  }
}

table next_axis(axis: Axis) -> Axis {
  :rounds    => :senders
  :senders   => :receivers
  :receivers => :rounds
}

fn Branch.new(outages: [Outage], axis: Axis) -> Branch {
  require not outages.is_empty()

  claim every sent: Transmission {
    any_covers(result.tree.outages(), sent) == any_covers(outages, sent)
  }

  var bounds = outages[0]
  for at, outage in outages {
    invariant every sent: Transmission {
      if any_covers(outages[..at], sent) { bounds.covers(sent) }
    }

    bounds = Outage {
      senders: enclosing(bounds.senders, outage.senders),
      receivers: enclosing(bounds.receivers, outage.receivers),
      rounds: enclosing(bounds.rounds, outage.rounds),
    }
  }

  Branch { bounds, tree: OutageTree(outages, axis) }
}

fn enclosing(a: Span, b: Span) -> Span {
  last = if a.last is some(a_last) and b.last is some(b_last) { max(a_last, b_last) } else { none }
  Span { first: min(a.first, b.first), last }
}

pub fn OutageTree.covers(self, sent: Transmission) -> Bool {
  claim result == any_covers(@outages(), sent)

  match self {
    :leaf(outages) => outages.any(outage => outage.covers(sent))
    :fork(left, right) => (left.bounds.covers(sent) and left.tree.covers(sent))
      or (right.bounds.covers(sent) and right.tree.covers(sent))
  }
}
