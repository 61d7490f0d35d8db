// Shares a whole number of points among several parts, in proportion to their weights.

type Whole = Decimal(0)

pub data Part { weight: Size, minimum: Size }

// Splits `total` by the largest remainder method. A tie goes to the earlier part.
fn split(total: Size, weights: [Int]) -> List<Int> {
  require weights.all(weight => weight >= 0) and weights.sum() > 0
  claim result.size == weights.size and result.sum() == total
  claim every i in 0..weights.size {
    (result[i] - 1) * weights.sum() < total * weights[i] < (result[i] + 1) * weights.sum()
  }

  shares = Whole.units(total).split_by_weights(weights) else panic("some weight is positive")
  shares.map(share => share.units)
}

// Returns each part's share. A part whose proportion is less than its minimum gets that minimum,
// and the other parts share what's left.
pub fn shares(total: Size, parts: [Part]) -> List<Int> {
  require parts.sum(part => part.minimum) <= total
  require parts.sum(part => part.weight) > 0
  claim result.size == parts.size and result.sum() == total
  claim every i in 0..parts.size { result[i] >= parts[i].minimum }

  // A part that's held at its minimum has its points in `held`, and no weight.
  var weights: List<Int> = parts.map(part => part.weight)
  var held = List.filled(parts.size, 0)
  loop {
    rest = split(total - held.sum(), weights)
    found = List.filled_by(parts.size, i => held[i] + rest[i])
    short = first_short(found, parts) else return found
    held[short] = parts[short].minimum
    weights[short] = 0
  }
}

fn first_short(found: [Int], parts: [Part]) -> Size? {
  for i, part in parts {
    if found[i] < part.minimum { return i }
  }

  none
}
