// Which transmitters clash. Pages ask this of every transmitter in every frame, so the county's
// overlaps are indexed by name.
import ./county { Name, Overlap }

pub spec fn interfere(overlaps: [Overlap], first: Name, second: Name) -> Bool {
  first == second or overlaps.has((first, second)) or overlaps.has((second, first))
}

pub type Coverage {
  pub readonly overlaps: ProofOnly<List<Overlap>>,
  neighbors: Map<Name, List<Name>>,
}

pub fn Coverage.new(overlaps: List<Overlap>) -> Coverage {
  var neighbors = Map<Name, List<Name>>()
  for (first, second) in overlaps {
    neighbors.get_or_insert(first, []).push(second)
    neighbors.get_or_insert(second, []).push(first)
  }

  Coverage { overlaps: proof_only(overlaps), neighbors }
}

// Whether the transmitter is one of the others, or overlaps one.
pub fn Coverage.clashes(self, transmitter: Name, others: Set<Name>) -> Bool {
  others.has(transmitter)
    or (@neighbors.get(transmitter) is some(near) and near.any(neighbor => others.has(neighbor)))
}
