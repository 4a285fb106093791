// Which transmitters clash, for keys and pages alike. Pages ask this of every transmitter in every
// frame, so the county's overlaps are indexed by name.
import ./county { Name, Overlap }

pub spec fn interfere(overlaps: [Overlap], first: Name, second: Name) -> Bool {
  first == second or overlaps.has((first, second)) or overlaps.has((second, first))
}

pub type Coverage {
  pub readonly overlaps: ProofOnly<List<Overlap>>,
  neighbors: Map<Name, List<Name>>,
}
  claim indexes(@neighbors, @overlaps)

spec fn indexes(neighbors: Map<Name, List<Name>>, overlaps: [Overlap]) -> Bool {
  every first: Name {
    every second: Name {
      (neighbors.get(first) is some(near) and near.has(second))
        == (overlaps.has((first, second)) or overlaps.has((second, first)))
    }
  }
}

pub fn Coverage.new(overlaps: List<Overlap>) -> Coverage {
  claim result.overlaps == overlaps

  var neighbors = Map<Name, List<Name>>()
  for at, (first, second) in overlaps {
    invariant indexes(neighbors, overlaps[..at])

    neighbors.get_or_insert(first, []).push(second)
    neighbors.get_or_insert(second, []).push(first)
  }

  Coverage { overlaps: proof_only(overlaps), neighbors }
}

// Whether the transmitter is one of the others, or overlaps one.
pub fn Coverage.clashes(self, transmitter: Name, others: Set<Name>) -> Bool {
  claim result == any other in others { interfere(@overlaps, transmitter, other) }

  @clashes_where(transmitter, other => others.has(other))
}

// The same, for a caller that would have to build the set at every request.
pub fn Coverage.clashes_where(self, transmitter: Name, is_taken: pure fn(Name) -> Bool) -> Bool {
  is_taken(transmitter)
    or (@neighbors.get(transmitter) is some(near) and near.any(neighbor => is_taken(neighbor)))
}
