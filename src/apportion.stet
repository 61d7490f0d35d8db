// Shares a whole number of points among several parts, in proportion to their weights.

type Whole = Decimal(0)

pub data Part { weight: Size, minimum: Size }

pub spec fn whole_weight(parts: [Part]) -> Int { parts.sum(part => part.weight) }

// Every part's exact proportion is at least its minimum.
pub spec fn meets_minimums(total: Int, parts: [Part]) -> Bool {
  parts.all(part => part.minimum * whole_weight(parts) <= total * part.weight)
}

// `share` is less than 1 away from `total * weight / whole`.
pub spec fn is_near(share: Int, total: Int, weight: Int, whole: Int) -> Bool {
  (share - 1) * whole < total * weight < (share + 1) * whole
}

// Splits `total` by the largest remainder method. A tie goes to the earlier part.
fn split(total: Size, weights: [Int]) -> List<Int> {
  require weights.all(weight => weight >= 0) and weights.sum() > 0
  claim result.size == weights.size and result.sum() == total
  claim every i in 0..weights.size { is_near(result[i], total, weights[i], weights.sum()) }

  shares = Whole.units(total).split_by_weights(weights) else panic("some weight is positive")
  shares.map(share => share.units)
}

// Returns each part's share. A part whose proportion is less than its minimum gets that minimum,
// and the other parts share what's left.
pub fn shares(total: Size, parts: [Part]) -> List<Int> {
  require parts.sum(part => part.minimum) <= total
  require parts.sum(part => part.weight) > 0
  claim result.size == parts.size and result.sum() == total
  claim every i in 0..parts.size { result[i] >= parts[i].minimum }

  // If no minimum gets in the way, each share is within a point of its exact proportion.
  claim if meets_minimums(total, parts) {
    every i in 0..parts.size {
      is_near(result[i], total, parts[i].weight, whole_weight(parts))
    }
  }

  // A part that's held at its minimum has its points in `held`, and no weight.
  var weights: List<Int> = parts.map(part => part.weight)
  var held = List.filled(parts.size, 0)
  loop {
    invariant if meets_minimums(total, parts) {
      weights == parts.map(part => Int(part.weight)) and held == List.filled(parts.size, 0)
    }

    rest = split(total - held.sum(), weights)
    found = List.filled_by(parts.size, i => held[i] + rest[i])
    short = first_short(found, parts) else return found
    prove if meets_minimums(total, parts) {
      held.sum() == 0 and weights.sum() == whole_weight(parts)
    }

    prove if meets_minimums(total, parts) {
      parts[short].minimum * whole_weight(parts) < (found[short] + 1) * whole_weight(parts)
    }

    held[short] = parts[short].minimum
    weights[short] = 0
  }
}

fn first_short(found: [Int], parts: [Part]) -> Size? {
  for i, part in parts {
    if found[i] < part.minimum { return i }
  }

  none
}
